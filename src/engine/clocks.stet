// Turns wall-clock times into instants.
pub module

import time
import tzdata
import zone { Zone }
import ./hours { Minute, minutes_per_day }
import ./notices { Day }

// Finds a zone by its IANA name, or makes one with a fixed offset from a name like UTC+04:00.
pub fn load_zone(name: Str) -> Zone? {
  if tzdata.load(name) is some(known) { return known }

  offset = try name.strip_prefix("UTC")
  if offset.size != "+04:00".size { return none }
  sign = match offset[0] {
    '+' => 1
    '-' => -1
    else => return none
  }

  clock = try time.TimeOfDay.parse(offset.bytes[1..])
  seconds = sign * (clock.hour * 3600 + clock.minute * 60)
  Zone.from_changes(zone.Offset { seconds, name }, [])
}

pub data Placed { at: Moment, is_skipped: Bool }

// Wall times are compared as microseconds since the clocks showed 1970-01-01 00:00.
pub spec fn wall_time(day: Int, minute: Int) -> Int { (day * 24 * 60 + minute) * 60_000_000 }

pub spec fn shown(local: Zone, instant: Moment) -> Int {
  instant.micros() + local.offset_at(instant).seconds * 1_000_000
}

pub spec fn first_reaches(local: Zone, wall: Int, instant: Moment) -> Bool {
  shown(local, instant) >= wall and every earlier: Moment {
    if earlier < instant { shown(local, earlier) < wall }
  }
}

// No zone's offset is this large.
const offset_limit = 8 * 24h

// Returns the first instant at which the zone's clocks reach this time. For a time that's skipped,
// that's the jump, and for one that's repeated, it's the first of the two. Using one rule for both
// ends of a session means that a later time is never placed sooner, so sessions keep their order
// and an early close stays early.
pub fn place(local: Zone, day: Day, minute: Minute) -> Placed {
  claim first_reaches(local, wall_time(day, minute), result.at)
  claim result.is_skipped == (shown(local, result.at) != wall_time(day, minute))
  claim never panics
  claim terminates

  // Each pass tries the stretch between two clock changes.
  in_utc = utc_midnight(day) + 1m * minute
  var since = in_utc - offset_limit
  loop {
    invariant every earlier: Moment {
      if earlier < since { shown(local, earlier) < wall_time(day, minute) }
    }

    decreases in_utc.micros() + offset_limit.micros() - since.micros()

    exact = in_utc - 1s * local.offset_at(since).seconds
    if exact < since { return Placed { at: since, is_skipped: true } }
    if local.next_change(since) is some(change) and change <= exact {
      since = change
    } else {
      return Placed { at: exact, is_skipped: false }
    }
  }
}

// This holds in any zone, however its clocks jump.
pub proof fn later_is_never_sooner(local: Zone, day: Day, minute: Minute, later: Minute) {
  require minute <= later
  claim place(local, day, minute).at <= place(local, day, later).at
}

// The zone is never a whole day from UTC.
pub spec fn is_real(local: Zone) -> Bool {
  every instant: Moment { -24 * 3600 < local.offset_at(instant).seconds < 24 * 3600 }
}

pub proof fn placed_within_a_day(local: Zone, day: Day, minute: Minute) {
  require is_real(local)
  claim wall_time(day - 1, minute)
    < place(local, day, minute).at.micros()
    < wall_time(day + 1, minute)

  prove shown(local, utc_midnight(day + 1) + 1m * minute - 1s) >= wall_time(day, minute)
}

pub fn utc_midnight(day: Int) -> Moment { Moment.epoch() + 1m * minutes_per_day * day }

pub fn utc_day(instant: Moment) -> Int { instant.seconds().floor_div(minutes_per_day * 60) }
