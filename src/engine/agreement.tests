import ./hours { Hours }
import ./notices { Entry, HoursChange, last_day }
import ./samples { day, from_to, hours_notice, week_notice, week_of, weekdays, zone_notice }
import ./timetable { lay_out }

fn usual() -> Timetable { lay_out(weekdays(), []) }

fn range_notice(first: Day, last: Day, change: HoursChange) -> Notice {
  Notice { serial: 1, hours: [Entry { first, last, change }] }
}

test "a range agrees with its dates, unless naming one opens a day off" {
  thursday = day("2027-12-30")
  for (last, is_alike) in [(thursday + 1, true), (thursday + 2, false)] {
    named = range_notice(thursday, last, :special(from_to(8, 12)))
    range = range_notice(thursday, last, :special_on_trading_days(from_to(8, 12)))
    expect are_alike(usual(), named, range) == is_alike
  }
}

test "hours agree if they come to the same sessions" {
  early = hours_notice(1, "2027-12-30", :early_close(13 * 60))
  expect are_alike(usual(), early, hours_notice(1, "2027-12-30", :special(from_to(9, 13))))
  expect not are_alike(usual(), early, hours_notice(1, "2027-12-30", :special(from_to(8, 13))))
  expect not are_alike(usual(), early, Notice { ..early, replaces: [0] })
}

test "giving a date its regular hours isn't leaving it alone, since that overrules a holiday" {
  expect not are_alike(usual(), hours_notice(1, "2027-12-30", :regular), Notice { serial: 1 })
}

test "ranges that differ only far ahead disagree" {
  endless = range_notice(0, last_day, :closed)
  expect not are_alike(usual(), endless, range_notice(0, last_day - 1, :closed))
  expect are_alike(usual(), endless, range_notice(0, last_day, :early_close(0)))

  year = zone_notice(1, "2027-01-01", "2027-12-31", "UTC")
  expect not are_alike(usual(), year, zone_notice(1, "2027-01-01", "2028-01-01", "UTC"))
  expect not are_alike(usual(), year, zone_notice(1, "2027-01-01", "2027-12-31", "Asia/Dubai"))
}

test "weeks agree if they cover the same dates and give each the same hours" {
  six_days = week_of(6, from_to(9, 16))
  to_friday = week_notice(1, "2027-01-04", "2027-01-08", weekdays())
  to_saturday = week_notice(1, "2027-01-04", "2027-01-09", weekdays())
  expect are_alike(usual(), to_friday, week_notice(1, "2027-01-04", "2027-01-08", six_days))
  expect not are_alike(usual(), to_saturday, week_notice(1, "2027-01-04", "2027-01-09", six_days))
  expect not are_alike(usual(), to_friday, to_saturday)
  expect not are_alike(usual(), to_friday, Notice { serial: 1 })
}

test "hours are compared under each date's regular hours, however far off a week begins" {
  early = range_notice(0, last_day, :early_close(13 * 60))
  morning = range_notice(0, last_day, :special_on_trading_days(from_to(9, 13)))
  for (opens, is_alike) in [(9, true), (10, false)] {
    week = week_notice(2, "9000-01-01", "9000-01-07", week_of(1, from_to(opens, 18)))
    expect are_alike(lay_out(weekdays(), [week]), early, morning) == is_alike
  }
}
