import zone
import ./notices { Entry, Notice }
import ./samples { day, from_to, hours_notice, new_york, utc, week_notice, week_of }

fn Reply.summary(self) -> Text {
  match @answer {
    :session(session, _) => zone.format("%F %R", session.opens)
    :no_session => "none"
    :unknown(_) => "unknown"
  }
}

fn at(received: [Notice], instant: Str) -> Text {
  session_at(new_york(received), utc(instant)).summary()
}

fn next(received: [Notice], instant: Str) -> Text {
  next_session(new_york(received), utc(instant)).summary()
}

fn closed(first: Day, last: Day) -> Notice {
  Notice { serial: 1, hours: [Entry { first, last, change: :closed }] }
}

test "a session includes its opening, but not its close" {
  expect at([], "2027-01-08 13:59") == "none"
  expect at([], "2027-01-08 14:00") == "2027-01-08 14:00"
  expect at([], "2027-01-08 20:59") == "2027-01-08 14:00"
  expect at([], "2027-01-08 21:00") == "none"
}

test "an overnight session is found from either side of its date" {
  late = [hours_notice(1, "2027-01-08", :special(from_to(20, 48)))]
  expect at(late, "2027-01-10 04:59") == "2027-01-09 01:00"

  early = [hours_notice(1, "2027-01-11", :special(from_to(-24, 16)))]
  expect at(early, "2027-01-10 05:00") == "2027-01-10 05:00"
  expect next(early, "2027-01-09 00:00") == "2027-01-10 05:00"
}

test "the next opening is after the instant, and skips days off" {
  expect next([], "2027-01-08 13:59") == "2027-01-08 14:00"
  expect next([], "2027-01-08 14:00") == "2027-01-11 14:00"
  expect next([hours_notice(1, "2027-01-11", :closed)], "2027-01-08 14:00") == "2027-01-12 14:00"
}

test "a long closure is passed over, and an endless one has no next opening" {
  long = closed(day("2027-01-01"), day("9000-01-01"))
  expect next([long], "2027-01-08 00:00") == "9000-01-02 14:00"
  expect next([long, hours_notice(2, "3000-01-01", :regular)], "2027-01-08 00:00")
    == "3000-01-01 14:00"
  expect next([closed(day("2027-01-01"), last_day)], "2027-01-08 00:00") == "none"
  expect next([], "9998-12-31 23:59") == "none"
  expect at([], "0001-01-01 00:00") == "none"
}

test "a new week's first session is found, however far off" {
  shut = week_notice(1, "2027-01-01", "9998-12-31", week_of(0, []))
  mondays = week_notice(2, "9000-01-01", "9998-12-31", week_of(1, from_to(10, 12)))
  expect next([shut], "2027-01-08 00:00") == "none"
  expect next([shut, mondays], "2027-01-08 00:00") == "9000-01-06 15:00"
}

test "a conflict makes only the answers that rest on it unknown" {
  conflict = [hours_notice(1, "2027-01-07", :closed), hours_notice(1, "2027-01-07", :regular)]
  expect at(conflict, "2027-01-07 04:59") == "none"
  expect at(conflict, "2027-01-07 15:00") == "unknown"
  expect next(conflict, "2027-01-06 00:00") == "2027-01-06 14:00"
  expect next(conflict, "2027-01-06 15:00") == "unknown"
  expect next(conflict, "2027-01-08 05:00") == "2027-01-08 14:00"
}

test "a known opening is the answer when a doubt begins at the same instant" {
  received = [
    hours_notice(1, "2027-01-07", :closed),
    hours_notice(1, "2027-01-07", :regular),
    hours_notice(2, "2027-01-08", :special(from_to(-24, -20))),
  ]

  expect next(received, "2027-01-06 22:00") == "2027-01-07 05:00"
}

test "a skipped opening is reported with the answers that it bears on" {
  calendar = new_york([hours_notice(1, "2027-03-14", :special(from_to(2, 3)))])
  expect session_at(calendar, utc("2027-03-14 07:00")).shifted.size == 1
  expect session_at(calendar, utc("2027-03-15 07:00")).shifted.is_empty()
  expect next_session(calendar, utc("2027-03-13 00:00")).shifted.size == 1
  expect next_session(calendar, utc("2027-03-12 00:00")).shifted.is_empty()
}
