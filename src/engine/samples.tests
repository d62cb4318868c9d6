// Short ways to write schedules and notices in the engine's tests.
import time
import ./calendar { Calendar, Schedule }
import ./hours { Hours, Period, Week }
import ./notices { Day, Entry, HoursChange, Notice, Serial }

pub fn day(date: Str) -> Day {
  (time.Date.parse(date) else panic("no such date")).day_number()
}

// Reads a time in UTC, such as "2027-01-04 14:30".
pub fn utc(text: Str) -> Moment {
  time.parse("{text.replace(" ", "T")}:00Z") else panic("no such time")
}

pub fn from_to(opens: Int, closes: Int) -> Hours {
  [Period { opens: opens * 60, closes: closes * 60 }]
}

// It has these hours on the first `count` days from Monday.
pub fn week_of(count: Int, hours: Hours) -> Week {
  week: List<Hours> = List.filled_by(7, i => if i < count { hours } else { [] })
  week
}

// It trades from 09:00 to 16:00, Monday to Friday.
pub fn weekdays() -> Week { week_of(5, from_to(9, 16)) }

pub fn new_york(received: [Notice]) -> Calendar {
  Calendar(Schedule { zone_name: "America/New_York", week: weekdays() }, received)
}

pub fn hours_notice(serial: Serial, date: Str, change: HoursChange) -> Notice {
  Notice { serial, hours: [Entry { first: day(date), last: day(date), change }] }
}

pub fn zone_notice(serial: Serial, first: Str, last: Str, name: Str) -> Notice {
  Notice { serial, zones: [Entry<Text> { first: day(first), last: day(last), change: name }] }
}

pub fn week_notice(serial: Serial, first: Str, last: Str, week: Week) -> Notice {
  Notice { serial, weeks: [Entry { first: day(first), last: day(last), change: week }] }
}
