import engine/hours { Period }

test "a week has groups of days, and a day that isn't listed is closed" {
  long: Hours = [Period { opens: 600, closes: 720 }, Period { opens: 780, closes: 1050 }]
  short: Hours = [Period { opens: 600, closes: 840 }]
  text = each(
    "Mon-Thu 10:00-12:00, 13:00-17:30; Fri 10:00-14:00",
    "FRI 10:00 - 14:00;sat-sun Closed ; Mon - Thu 13:00-17:30,10:00-12:00",
    "Mon 10:00-12:00, 13:00-17:30; Tue-Thu 10:00-12:00, 13:00-17:30; Fri 10:00-14:00",
  )

  expect parse_week(text) == [long, long, long, long, short, [], []]
}

test "a run of days may pass the end of the week, and its sessions may run overnight" {
  night: Hours = [Period { opens: -420, closes: 1020 }]
  expect parse_week("Sat-Mon 17:00(-1)-17:00") == [night, [], [], [], [], night, night]
  expect parse_week("Mon-Sun closed").all(hours => hours.is_empty())
}

test "a malformed week is refused" {
  text = each(
    "",
    "closed",
    "10:00-15:00",
    "Mon-Fri",
    "Mon-Fri10:00-15:00",
    "Mon-Fri: 10:00-15:00",
    "Mon-Fri 10:00-15:00;",
    "Mon-Thu 10:00-15:00, Fri 10:00-14:00",
    "Mon, Wed 10:00-15:00",
    "Monday 10:00-15:00",
    "Mon-Wed-Fri 10:00-15:00",
    "Mon-Fri regular",
    "Mon-Fri close at 13:00",
    "Mon-Fri closed 10:00-15:00",
    "Mon-Fri 15:00-10:00",
  )

  expect parse_week(text) fails Invalid { .. }
}

test "a day can't be named twice, even with the same hours" {
  again = each("Wed closed", "Wed 10:00-15:00")
  expect parse_week("Mon-Fri 10:00-15:00; {again}") fails Invalid {
    reason: "Wed already has hours",
  }
}

test "a week's sessions can't overlap, even from Sunday to Monday" {
  text = each(
    "Mon 09:00-12:00, 11:00-13:00",
    "Mon-Fri 17:00(-1)-17:01",
    "Sun 20:00-09:01(+1); Mon 09:00-16:00",
    "Sat 20:00-20:00(+1); Mon 19:00(-1)-16:00",
  )

  expect parse_week(text) fails Invalid { .. }
}
