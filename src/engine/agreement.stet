// Decides whether two versions of a notice say the same thing, however they're worded.
pub module

import ./hours { Hours, Week }
import ./notices {
  Day, Entry, Notice, change_on, first_day, last_day, lists_boundaries, regular_hours, same_changes,
  treats_alike,
}
import ./timetable { Timetable, during, is_listed }

// They replace the same notices, and give every date the same regular hours, sessions and zone. So
// "close at 13:00" agrees with "09:30-13:00" on a date that regularly opens at 09:30.
pub spec fn agree(timetable: Timetable, a: Notice, b: Notice) -> Bool {
  a.replaces == b.replaces and every day: Day {
    every regular: Hours {
      if is_listed(timetable, day, regular) { agree_on(regular, a, b, day) }
    }
  }
}

pub spec fn agree_on(regular: Hours, a: Notice, b: Notice, day: Day) -> Bool {
  a.regular_on(day) == b.regular_on(day)
    and a.hours_on(regular, day) == b.hours_on(regular, day)
    and change_on(a.zones, day) == change_on(b.zones, day)
}

pub fn are_alike(timetable: Timetable, a: Notice, b: Notice) -> Bool {
  claim result == agree(timetable, a, b)

  if a == b { return true }
  if a.replaces != b.replaces { return false }

  // Neither says anything about the dates outside its boundaries.
  boundaries = a.boundaries() + b.boundaries()
  start = boundaries.min() else return true
  end = boundaries.max() else return true
  prove every day: Day {
    if day < start or end <= day {
      every regular: Hours { agree_on(regular, a, b, day) }
    }
  }

  during(timetable, start, end - 1).all(stretch => are_alike_during(stretch, a, b, boundaries))
}

// A stretch may run for millennia, but it repeats each week. So only its first week is compared,
// and the first after each boundary.
fn are_alike_during(stretch: Entry<Week>, a: Notice, b: Notice, boundaries: [Int]) -> Bool {
  proved require lists_boundaries(boundaries, a) and lists_boundaries(boundaries, b)
  claim result == agree_between(stretch, a, b, first_day, last_day + 1)

  if not are_alike_from(stretch, a, b, stretch.first) { return false }
  for at, boundary in boundaries {
    invariant every done in boundaries[..at] { agree_between(stretch, a, b, done, done + 7) }

    if not are_alike_from(stretch, a, b, boundary) { return false }
  }

  prove every day: Day {
    if stretch.covers(day) { agree_on(regular_hours(stretch.change, day), a, b, day) }
  } by {
    repeats_weekly(stretch, a, b, day)
  }

  true
}

fn are_alike_from(stretch: Entry<Week>, a: Notice, b: Notice, start: Int) -> Bool {
  claim result == agree_between(stretch, a, b, start, start + 7)

  for day in max(start, stretch.first)..min(start + 7, stretch.last + 1) {
    invariant agree_between(stretch, a, b, start, day)

    if differ_on(regular_hours(stretch.change, day), a, b, day) { return false }
  }

  true
}

fn differ_on(regular: Hours, a: Notice, b: Notice, day: Day) -> Bool {
  change_on(a.zones, day) != change_on(b.zones, day)
    or a.regular_on(day) != b.regular_on(day)
    or a.hours_on(regular, day) != b.hours_on(regular, day)
}

spec fn agree_between(stretch: Entry<Week>, a: Notice, b: Notice, start: Int, end: Int) -> Bool {
  every day: Day {
    if start <= day < end and stretch.covers(day) {
      agree_on(regular_hours(stretch.change, day), a, b, day)
    }
  }
}

spec fn agree_near_boundaries(stretch: Entry<Week>, a: Notice, b: Notice, of: Notice) -> Bool {
  (every entry in of.weeks { agree_near_ends(stretch, a, b, entry.first, entry.last) })
    and (every entry in of.hours { agree_near_ends(stretch, a, b, entry.first, entry.last) })
    and every entry in of.zones { agree_near_ends(stretch, a, b, entry.first, entry.last) }
}

spec fn agree_near_ends(stretch: Entry<Week>, a: Notice, b: Notice, first: Day, last: Day) -> Bool {
  agree_between(stretch, a, b, first, first + 7)
    and agree_between(stretch, a, b, last + 1, last + 8)
}

// A date that's a week or more past every boundary is like the date a week before it.
proof fn repeats_weekly(stretch: Entry<Week>, a: Notice, b: Notice, day: Day) {
  require agree_near_boundaries(stretch, a, b, a) and agree_near_boundaries(stretch, a, b, b)
  require agree_between(stretch, a, b, stretch.first, stretch.first + 7) and stretch.covers(day)
  claim agree_on(regular_hours(stretch.change, day), a, b, day)
  decreases day - first_day

  if day - 7 >= stretch.first and treats_alike(a, day, day - 7) and treats_alike(b, day, day - 7) {
    repeats_weekly(stretch, a, b, day - 7)
    same_changes(a, day, day - 7)
    same_changes(b, day, day - 7)
  }
}
