import ./notices { date_of, first_day, last_day }

fn placed(name: Str, date: Str, minute: Minute) -> (Text, Bool) {
  local = load_zone(name) else panic("no such zone")
  day = (time.Date.parse(date) else panic("no such date")).day_number()
  found = place(local, day, minute)
  (zone.format("%F %R", found.at), found.is_skipped)
}

test "a wall time follows its zone's clocks" {
  expect placed("America/New_York", "2027-03-12", 570) == ("2027-03-12 14:30", false)
  expect placed("America/New_York", "2027-03-15", 570) == ("2027-03-15 13:30", false)
  expect placed("America/New_York", "2027-03-15", -420) == ("2027-03-14 21:00", false)
  expect placed("UTC+04:30", "2027-03-15", 1500) == ("2027-03-15 20:30", false)
  expect placed("UTC-03:00", "2027-03-15", 0) == ("2027-03-15 03:00", false)
}

test "a skipped time is placed at the jump, and a repeated one at its first showing" {
  expect placed("America/New_York", "2027-03-14", 120) == ("2027-03-14 07:00", true)
  expect placed("America/New_York", "2027-03-14", 179) == ("2027-03-14 07:00", true)
  expect placed("America/New_York", "2027-03-14", 180) == ("2027-03-14 07:00", false)
  expect placed("America/New_York", "2027-11-07", 90) == ("2027-11-07 05:30", false)

  // Samoa skipped this whole date.
  expect placed("Pacific/Apia", "2011-12-30", 600) == ("2011-12-30 10:00", true)
}

test "other names aren't zones" {
  expect load_zone(
    each("", "Mars/Olympus", "UTC+4", "UTC+24:00", "UTC+25:00", "UTC 04:00", "UTCé4:00")
  ) is none
}

test "the first and last dates have room for overnight sessions" {
  local = load_zone(each("UTC+23:59", "UTC-23:59")) else panic("no such zone")
  expect utc_day(place(local, first_day, -1440).at) >= first_day - 2
  expect utc_day(place(local, last_day, 2880).at) <= last_day + 2
}

test "in every zone, a later time is never placed sooner around a clock change" {
  set_time_limit(120s)
  for name in tzdata.names() {
    local = load_zone(name) else panic("a listed zone loads")
    var since = utc_midnight(20_000)  // late in 2024
    while local.next_change(since) is some(change) and utc_day(change) < 21_300 {
      day = local.to_local(change).date.day_number()
      for minute in -120..1500 by 30 {
        expect place(local, day, minute).at <= place(local, day, minute + 30).at
      }

      since = change
    }
  }
}

// The zone library finds the instant by another method.
fn by_library(local: Zone, day: Day, minute: Minute) -> Placed {
  midnight = zone.LocalTime { date: date_of(day), time: time.time_of_day(Moment.epoch()) }
  match local.to_moment(midnight.plus(1m * minute) else panic("no such time")) {
    :unique(at) | :ambiguous(at, _) => Placed { at, is_skipped: false }
    :skipped(before_jump, _) => {
      Placed { at: local.next_change(before_jump) else panic("no jump"), is_skipped: true }
    }
  }
}

test "at every zone's clock changes up to 2040, times are placed as the library places them" {
  set_time_limit(120s)
  for name in tzdata.names() {
    local = load_zone(name) else panic("a listed zone loads")
    var since = utc_midnight(first_day)
    while local.next_change(since) is some(change) and utc_day(change) < 25_600 {
      for offset in [local.offset_at(since).seconds, local.offset_at(change).seconds] {
        wall = (change.seconds() + offset).floor_div(60)
        day = wall.floor_div(minutes_per_day)
        for minute in wall - 1..=wall + 1 {
          in_day = minute - day * minutes_per_day
          expect place(local, day, in_day) == by_library(local, day, in_day)
        }
      }

      since = change
    }
  }
}

// A date's sessions are only looked for nearby, which relies on this. By 2100, every zone is down
// to a yearly rule.
test "no zone is a whole day from UTC" {
  set_time_limit(120s)
  for name in tzdata.names() {
    local = load_zone(name) else panic("a listed zone loads")
    var since = utc_midnight(first_day)
    while utc_day(since) < 47_500 {
      expect local.offset_at(since).seconds.abs() < 24 * 3600
      since = local.next_change(since) else break
    }
  }
}
