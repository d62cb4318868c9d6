import ./hours { Period }

expect "{date_of(first_day)} {date_of(last_day)}" == "0001-01-01 9998-12-31"

test "special hours for a range leave its days off closed" {
  short: Hours = [Period { opens: 600, closes: 720 }]
  regular: Hours = [Period { opens: 540, closes: 960 }]
  expect HoursChange.special(short).apply([]) == short
  expect HoursChange.special_on_trading_days(short).apply([]).is_empty()
  expect HoursChange.special_on_trading_days(short).apply(regular) == short
  expect HoursChange.regular.apply(regular) == regular
}

type FewDays = Int where 0 <= it <= 8

test "normalizing keeps each date's change, whatever order the entries came in" (
  drawn: List<(FewDays, FewDays, Bool)>,
) {
  entries = drawn.map(((a, b, change)) => Entry { first: min(a, b), last: max(a, b), change })
  joined = normalize(entries) catch e {
    on_day = entries.filter(entry => entry.covers(e.day))
    expect on_day.any(entry => entry.change) and on_day.any(entry => not entry.change)
    return
  }

  expect normalize(entries.reversed()) == joined
  for day in 0..=9 {
    expect joined.count(entry => entry.covers(day)) == Int(entries.any(entry => entry.covers(day)))
    for entry in entries {
      if entry.covers(day) { expect change_on(joined, day) == entry.change }
    }
  }
}

test "a range equals its dates listed one by one" {
  one_by_one = [
    Entry { first: 2, last: 2, change: true },
    Entry { first: 1, last: 1, change: true },
  ]
  expect normalize(one_by_one) == [Entry { first: 1, last: 2, change: true }]
}
