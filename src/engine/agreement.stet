// Decides whether two versions of a notice say the same thing, however they're worded.
pub module

import ./hours { Week }
import ./notices { Day, Notice, change_on, first_day, regular_hours, same_changes, treats_alike }

// They replace the same notices, and give every date the same regular hours, sessions and zone. So
// "close at 13:00" agrees with "09:30-13:00" on a date that regularly opens at 09:30.
pub spec fn agree(week: Week, a: Notice, b: Notice) -> Bool {
  a.replaces == b.replaces and every day: Day { agree_on(week, a, b, day) }
}

pub spec fn agree_on(week: Week, a: Notice, b: Notice, day: Day) -> Bool {
  regular = regular_hours(week, day)
  a.regular_on(day) == b.regular_on(day)
    and a.hours_on(regular, day) == b.hours_on(regular, day)
    and change_on(a.zones, day) == change_on(b.zones, day)
}

// A range may run for millennia, but it repeats each week. So only the first week after each
// boundary is compared.
pub fn are_alike(week: Week, a: Notice, b: Notice) -> Bool {
  claim result == agree(week, a, b)

  if a == b { return true }
  if a.replaces != b.replaces { return false }

  boundaries = a.boundaries() + b.boundaries()
  for at, boundary in boundaries {
    invariant every done in boundaries[..at] { agree_between(week, a, b, done, done + 7) }

    for number in boundary..boundary + 7 {
      invariant agree_between(week, a, b, boundary, number)

      if Day.of(number) is some(day) and differ_on(week, a, b, day) { return false }
    }
  }

  prove every day: Day { agree_on(week, a, b, day) } by { repeats_weekly(week, a, b, day) }
  true
}

fn differ_on(week: Week, a: Notice, b: Notice, day: Day) -> Bool {
  regular = regular_hours(week, day)
  change_on(a.zones, day) != change_on(b.zones, day)
    or a.regular_on(day) != b.regular_on(day)
    or a.hours_on(regular, day) != b.hours_on(regular, day)
}

spec fn agree_between(week: Week, a: Notice, b: Notice, start: Int, end: Int) -> Bool {
  every day: Day {
    if start <= day < end { agree_on(week, a, b, day) }
  }
}

spec fn agree_near_boundaries(week: Week, a: Notice, b: Notice, of: Notice) -> Bool {
  (every entry in of.weeks { agree_near_ends(week, a, b, entry.first, entry.last) })
    and (every entry in of.hours { agree_near_ends(week, a, b, entry.first, entry.last) })
    and every entry in of.zones { agree_near_ends(week, a, b, entry.first, entry.last) }
}

spec fn agree_near_ends(week: Week, a: Notice, b: Notice, first: Day, last: Day) -> Bool {
  agree_between(week, a, b, first, first + 7) and agree_between(week, a, b, last + 1, last + 8)
}

// A date that's a week or more past every boundary is like the date a week before it.
proof fn repeats_weekly(week: Week, a: Notice, b: Notice, day: Day) {
  require agree_near_boundaries(week, a, b, a) and agree_near_boundaries(week, a, b, b)
  claim agree_on(week, a, b, day)
  decreases day - first_day

  if day - 7 >= first_day and treats_alike(a, day, day - 7) and treats_alike(b, day, day - 7) {
    repeats_weekly(week, a, b, day - 7)
    same_changes(a, day, day - 7)
    same_changes(b, day, day - 7)
  }
}
