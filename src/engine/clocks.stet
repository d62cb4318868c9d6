// Turns wall-clock times into instants.
pub module

import time
import tzdata
import zone { Zone }
import ./hours { Minute, minutes_per_day }
import ./notices { Day, date_of }

// Finds a zone by its IANA name, or makes one with a fixed offset from a name like UTC+04:00.
pub fn load_zone(name: Str) -> Zone? {
  if tzdata.load(name) is some(known) { return known }

  offset = try name.strip_prefix("UTC")
  if offset.size != "+04:00".size { return none }
  sign = match offset[0] {
    '+' => 1
    '-' => -1
    else => return none
  }

  clock = try time.TimeOfDay.parse(offset.bytes[1..])
  seconds = sign * (clock.hour * 3600 + clock.minute * 60)
  Zone.from_changes(zone.Offset { seconds, name }, [])
}

pub data Placed { at: Moment, is_skipped: Bool }

// Returns the first instant at which the zone's clocks reach this time. For a time that's skipped,
// that's the jump, and for one that's repeated, it's the first of the two. Using one rule for both
// ends of a session means that a later time is never placed sooner, so sessions keep their order
// and an early close stays early.
pub fn place(local: Zone, day: Day, minute: Minute) -> Placed {
  midnight = zone.LocalTime { date: date_of(day), time: time.time_of_day(Moment.epoch()) }
  wall = midnight.plus(1m * minute) else panic("Day leaves room for overnight sessions")
  match local.to_moment(wall) {
    :unique(at) | :ambiguous(at, _) => Placed { at, is_skipped: false }
    :skipped(before_jump, _) => {
      jump = local.next_change(before_jump) else panic("a skipped time comes from a clock change")
      Placed { at: jump, is_skipped: true }
    }
  }
}

pub fn utc_midnight(day: Int) -> Moment { Moment.epoch() + 1m * minutes_per_day * day }

pub fn utc_day(instant: Moment) -> Int { instant.seconds().floor_div(minutes_per_day * 60) }
