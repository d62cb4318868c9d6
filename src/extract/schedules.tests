import engine/hours { Hours, Period }

const heading = "Exchange: XSAU\nZone: Asia/Riyadh\n"

test "a run of days may pass the end of the week" {
  schedules = parse("# Gulf\n{heading}\nSun-Thu: 10:00-15:00  # no lunch\nFri: closed\n")
  hours: Hours = [Period { opens: 600, closes: 900 }]
  expect schedules.keys() == ["XSAU"]
  expect schedules["XSAU"].zone_name == "Asia/Riyadh"
  expect schedules["XSAU"].week == [hours, hours, hours, hours, [], [], hours]
}

test "a mistake is reported with its line" {
  expect parse("Mon: 10:00-15:00") fails ScheduleError { line: 1, .. }
  expect parse("Exchange: A\nMon: 10:00-15:00") fails ScheduleError { line: 1, .. }
  expect parse(heading) fails ScheduleError { line: 1, .. }
  expect parse("{heading}Zone: UTC") fails ScheduleError { line: 3, .. }
  expect parse("{heading}Exchange: xsau") fails ScheduleError { line: 3, .. }
  expect parse("{heading}Monday") fails ScheduleError { line: 3, .. }
  expect parse("{heading}Mo: 10:00-15:00") fails ScheduleError { line: 3, .. }
  expect parse("{heading}Mon: 15:00-10:00") fails ScheduleError { line: 3, .. }
  expect parse("{heading}Mon-Fri: 10:00-15:00\nWed: closed") fails ScheduleError { line: 4, .. }
}

test "regular sessions can't overlap overnight" {
  expect parse("{heading}Mon-Fri: 17:00(-1)-17:00").size == 1
  expect parse("{heading}Mon-Fri: 17:00(-1)-17:01") fails ScheduleError {
    line: 1,
    reason: "two of XSAU's sessions overlap overnight",
  }
}
