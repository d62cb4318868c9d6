import ./notices { Entry }
import ./samples { from_to, hours_notice, week_notice, week_of, weekdays }

fn book_of(received: [Notice]) -> Book { Book(weekdays(), received) }

fn holiday(serial: Serial, day: Day, replaces: List<Serial> = []) -> Notice {
  Notice { serial, replaces, hours: [Entry { first: day, last: day, change: :closed }] }
}

test "the higher serial wins, in either order" {
  for received in [[holiday(9, 1), holiday(10, 1)], [holiday(10, 1), holiday(9, 1)]] {
    expect book_of(received).ruling(:hours, 1) == :follows(holiday(10, 1))
    expect book_of(received).ruling(:hours, 2) == :no_notice
  }
}

test "a zone notice leaves an earlier holiday standing" {
  moved = Notice { serial: 2, zones: [Entry { first: 0, last: 9, change: "Asia/Dubai" }] }
  book = book_of([holiday(1, 5), moved])
  expect book.ruling(:hours, 5) == :follows(holiday(1, 5))
  expect book.ruling(:zone, 5) == :follows(moved)
}

test "a replaced notice is gone from all its dates, and stays gone" {
  book = book_of([holiday(1, 1), holiday(2, 2, [1]), holiday(3, 3, [2])])
  expect book.ruling(:hours, 1) == :no_notice
  expect book.ruling(:hours, 2) == :no_notice
  expect book.ruling(:hours, 3) == :follows(holiday(3, 3, [2]))
}

test "a notice that's sent twice is no conflict" {
  book = book_of([holiday(1, 1), holiday(1, 1)])
  expect book.conflicts().is_empty()
  expect book.ruling(:hours, 1) == :follows(holiday(1, 1))
}

test "a conflict leaves both versions' dates undecided, unless a later notice decides one" {
  book = book_of([holiday(1, 1), holiday(2, 1), holiday(2, 2), holiday(2, 3), holiday(3, 3)])
  expect book.conflicts() == [2]
  expect book.ruling(:hours, 1) == :disputed(2)
  expect book.ruling(:hours, 2) == :disputed(2)
  expect book.ruling(:hours, 3) == :follows(holiday(3, 3))
}

test "replacing a conflict settles it" {
  book = book_of([holiday(1, 1), holiday(1, 2), Notice { serial: 2, replaces: [1] }])
  expect book.conflicts().is_empty()
  expect book.ruling(:hours, 1) == :no_notice
}

test "a conflict replaces a notice only if all its versions say so" {
  agreed = book_of([holiday(1, 1), holiday(2, 2, [1]), holiday(2, 3, [1])])
  expect agreed.ruling(:hours, 1) == :no_notice

  split = book_of([holiday(1, 1), holiday(2, 2, [1]), holiday(2, 2), holiday(3, 3, [2])])
  expect split.ruling(:hours, 1) == :disputed(1)
  expect split.conflicts() == [2]
}

fn opening_at(opens: Int, serial: Serial = 1) -> Notice {
  week_notice(serial, "2027-01-01", "2027-01-31", week_of(5, from_to(opens, 16)))
}

// These agree only if the date regularly opens at `opens`.
fn half_days(opens: Int) -> List<Notice> {
  [
    hours_notice(5, "2027-01-08", :early_close(13 * 60)),
    hours_notice(5, "2027-01-08", :special(from_to(opens, 13))),
  ]
}

test "a week can make or end a conflict, until it's replaced" {
  expect book_of(half_days(9) + [opening_at(10)]).conflicts() == [5]
  expect book_of(half_days(10) + [opening_at(10)]).conflicts().is_empty()

  withdrawn = [opening_at(10), Notice { serial: 2, replaces: [1] }]
  expect book_of(half_days(9) + withdrawn).conflicts().is_empty()
  expect book_of(half_days(10) + withdrawn).conflicts() == [5]
}

test "hours have to agree under each version of the winning week, and under no other" {
  versions = half_days(each(10, 11)) + [opening_at(10), opening_at(11)]
  expect book_of(versions).conflicts() == [1, 5]
  expect book_of(half_days(12) + [opening_at(10), opening_at(12, serial: 2)]).conflicts().is_empty()
}
