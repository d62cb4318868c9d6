import ./hours { Period }
import ./notices { Entry, HoursChange }
import ./samples {
  day, from_to, hours_notice, new_york, utc, week_notice, week_of, weekdays, zone_notice,
}

fn Calendar.on(self, date: Str) -> TradingDay { @days(day(date), day(date))[0] }

fn session(opens: Str, closes: Str) -> Session {
  Session { opens: utc(opens), closes: utc(closes) }
}

test "regular sessions keep their wall times when the clocks shift" {
  expect new_york([]).days(day("2027-03-12"), day("2027-03-15")).map(each => each.sessions) == [
    [session("2027-03-12 14:00", "2027-03-12 21:00")],
    [],
    [],
    [session("2027-03-15 13:00", "2027-03-15 20:00")],
  ]
}

test "an early close cuts the regular session, whatever an earlier notice said" {
  calendar = new_york([
    hours_notice(1, "2027-01-08", :special(from_to(6, 20))),
    hours_notice(2, "2027-01-08", :early_close(18 * 60)),
  ])

  expect calendar.on("2027-01-08").sessions == [session("2027-01-08 14:00", "2027-01-08 21:00")]
  expect calendar.on("2027-01-08").serials == [2]
}

test "a change of zone moves the sessions, and keeps a holiday" {
  calendar = new_york([
    hours_notice(1, "2027-01-07", :closed),
    zone_notice(2, "2027-01-06", "2027-01-07", "UTC-04:00"),
  ])

  expect calendar.on("2027-01-06").sessions == [session("2027-01-06 13:00", "2027-01-06 20:00")]
  expect calendar.on("2027-01-07").sessions.is_empty()
  expect calendar.on("2027-01-08").sessions == [session("2027-01-08 14:00", "2027-01-08 21:00")]
}

test "a date says whose Hours win it, even if it cites a notice whose Hours lost" {
  week = week_notice(1, "2027-01-06", "2027-01-08", weekdays())
  calendar = new_york([
    Notice {
      ..week,
      hours: [Entry { first: day("2027-01-06"), last: day("2027-01-07"), change: :closed }],
    },
    hours_notice(2, "2027-01-07", :regular),
    zone_notice(3, "2027-01-06", "2027-01-08", "UTC"),
  ])

  days = calendar.days(day("2027-01-06"), day("2027-01-08"))
  expect days.map(each => each.serials) == [[1, 3], [1, 2, 3], [1, 3]]
  expect days.map(each => each.hours_serial) == [1, 2, none]
}

test "the latest week that stands gives the regular hours" {
  calendar = new_york([
    week_notice(2, "2027-01-08", "2027-01-08", week_of(4, from_to(9, 16))),
    week_notice(1, "2027-01-08", "2027-01-09", week_of(6, from_to(10, 18))),
    week_notice(3, "2027-01-01", "2027-01-31", week_of(7, from_to(0, 24))),
    Notice { serial: 4, replaces: [3] },
  ])

  days = calendar.days(day("2027-01-07"), day("2027-01-10"))
  expect days.map(each => each.serials) == [[], [2], [1], []]
  expect days.map(each => each.sessions) == [
    [session("2027-01-07 14:00", "2027-01-07 21:00")],
    [],
    [session("2027-01-09 15:00", "2027-01-09 23:00")],
    [],
  ]
}

test "hours apply on top of a week, whichever serial is higher" {
  changes: List<(HoursChange, List<Session>)> = [
    (:closed, []),
    (:regular, [session("2027-01-09 15:00", "2027-01-09 23:00")]),
    (:early_close(17 * 60), [session("2027-01-09 15:00", "2027-01-09 22:00")]),
    (:special_on_trading_days(from_to(8, 9)), [session("2027-01-09 13:00", "2027-01-09 14:00")]),
  ]

  serial = each(1, 3)
  week = week_notice(2, "2027-01-01", "2027-01-31", week_of(6, from_to(10, 18)))
  for (change, sessions) in changes {
    saturday = new_york([week, hours_notice(serial, "2027-01-09", change)]).on("2027-01-09")
    expect saturday.sessions == sessions and saturday.serials == [2, serial]
  }
}

test "a week that's in dispute makes even a holiday unknown" {
  calendar = new_york([
    week_notice(1, "2027-01-01", "2027-01-31", week_of(5, from_to(10, 18))),
    week_notice(1, "2027-01-01", "2027-01-31", week_of(6, from_to(10, 18))),
    hours_notice(2, "2027-01-08", :closed),
  ])

  expect calendar.on("2027-01-08").doubt == :disputed(1)
}

test "a session that starts in a skipped hour is reported" {
  shortened = new_york([hours_notice(1, "2027-03-14", :special(from_to(2, 4)))]).on("2027-03-14")
  expect shortened.skipped_opens == [120]
  expect shortened.sessions == [session("2027-03-14 07:00", "2027-03-14 08:00")]

  inside: Hours = [Period { opens: 130, closes: 170 }]
  lost = new_york([hours_notice(1, "2027-03-14", :special(inside))]).on("2027-03-14")
  expect lost.skipped_opens == [130] and lost.sessions.is_empty()
}

test "sessions that would overlap put both dates in doubt" {
  calendar = new_york([hours_notice(1, "2027-01-06", :special(from_to(20, 34)))])
  expect calendar.on("2027-01-06").doubt == :overlaps(day("2027-01-07"))
  expect calendar.on("2027-01-07").doubt == :overlaps(day("2027-01-06"))

  touching = new_york([hours_notice(1, "2027-01-06", :special(from_to(20, 33)))])
  expect touching.on("2027-01-06").doubt is none
}

test "an overlap is found between dates four days apart" {
  calendar = new_york([
    hours_notice(1, "2027-01-04", :special(from_to(47, 48))),
    zone_notice(2, "2027-01-04", "2027-01-04", "UTC-14:00"),
    hours_notice(3, "2027-01-08", :special(from_to(-24, -20))),
    zone_notice(4, "2027-01-08", "2027-01-08", "UTC+14:00"),
  ])

  expect calendar.on("2027-01-08").doubt == :overlaps(day("2027-01-04"))
}

test "a disputed date covers the hours of each version" {
  disputed = new_york([
    hours_notice(1, "2027-01-08", :closed),
    hours_notice(1, "2027-01-08", :special(from_to(20, 26))),
  ]).on("2027-01-08")

  expect disputed.doubt == :disputed(1)
  expect (disputed.begins, disputed.ends) == (utc("2027-01-08 05:00"), utc("2027-01-09 07:00"))
}

test "a disputed date covers its sessions under any week that stands, even one that loses" {
  received = [
    week_notice(1, "2027-01-01", "2027-01-31", week_of(6, from_to(-4, 16))),
    week_notice(2, "2027-01-01", "2027-01-31", week_of(5, from_to(9, 16))),
    hours_notice(3, "2027-01-09", :closed),
    hours_notice(3, "2027-01-09", :special(from_to(9, 12))),
    hours_notice(0, "2027-01-09", :special_on_trading_days(from_to(20, 26))),
  ]

  saturday = new_york(received).on("2027-01-09")
  expect (saturday.begins, saturday.ends) == (utc("2027-01-09 01:00"), utc("2027-01-10 07:00"))

  // Without the week that trades on Saturdays, the range's sessions skip it.
  day_off = new_york(received[..] + [Notice { serial: 4, replaces: [1] }]).on("2027-01-09")
  expect (day_off.begins, day_off.ends) == (utc("2027-01-09 05:00"), utc("2027-01-10 05:00"))
}

test "a replaced notice doesn't widen a disputed date" {
  conflict = [hours_notice(2, "2027-01-08", :closed), hours_notice(2, "2027-01-08", :regular)]
  replaced = [
    hours_notice(1, "2027-01-08", :special(from_to(20, 26))),
    Notice { serial: 3, replaces: [1] },
  ]

  expect new_york(conflict[..] + replaced).on("2027-01-08") == new_york(conflict).on("2027-01-08")
}

test "the first and last dates can be worked out" {
  expect new_york([]).days(first_day, first_day).size == 1
  expect new_york([]).days(last_day, last_day).size == 1
}

test "a long range is the same when it's visited in batches" {
  calendar = new_york([hours_notice(1, "1972-09-26", :special(from_to(20, 34)))])
  last = each(0, 999, 1000, 2500)
  var visited = List<TradingDay>()
  calendar.each_day(0, last, trading_day => visited.push(trading_day))
  expect visited == calendar.days(0, last)
}
