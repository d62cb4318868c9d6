// Refuses a notice that was read whole, but may not mean what it says. This comes after the parts
// of a mail are compared, so that such a notice isn't let pass as garbled HTML, and its cover note
// is still known as one.
import engine/calendar { Schedule }
import engine/hours { Hours, Minute, Week, close_early, minutes_per_day }
import engine/notices { Day, Entry, date_of, regular_hours }
import ./fields { Finding }
import ./values { zone_ambiguity }

pub fn refuse_if_ambiguous(take finding: Finding, schedules: Map<Text, Schedule>) -> Finding {
  claim result.flaw is not none or result == finding
  claim if result.flaw is none and finding.exchange is some(code) and schedules.has(code) {
    every close in finding.unmarked_closes { is_clear(close, schedules[code].week) }
  }

  reason = zone_problem(finding) else close_problem(finding, schedules) else return finding
  finding.spoiled(:invalid(reason))
}

fn zone_problem(finding: Finding) -> Text? {
  for entry in (try finding.notice).zones {
    if zone_ambiguity(entry.change) is some(reason) { return reason }
  }

  none
}

fn close_problem(finding: Finding, schedules: Map<Text, Schedule>) -> Text? {
  schedule = try schedules.get(try finding.exchange)
  for close in finding.unmarked_closes {
    day = first_needing_mark(close, schedule.week) else continue
    time = "{(close.change / 60).zero_pad(2)}:{(close.change % 60).zero_pad(2)}"
    return "on {date_of(day)}, \"close at {time}\" is in a session only on the day before or "
      + "after. Mark an overnight time (-1) or (+1)"
  }

  none
}

spec fn is_clear(close: Entry<Minute>, week: Week) -> Bool {
  every day: Day {
    if close.covers(day) { not needs_mark(regular_hours(week, day), close.change) }
  }
}

// A range may run for millennia, but its first week has every weekday.
fn first_needing_mark(close: Entry<Minute>, week: Week) -> Day? {
  claim (result is none) == is_clear(close, week)

  for day in close.first..min(close.first + 7, close.last + 1) {
    if needs_mark(regular_hours(week, day), close.change) { return day }
  }

  prove every day: Day {
    if close.covers(day) {
      regular_hours(week, day) == regular_hours(week, close.first + (day - close.first) % 7)
    }
  }

  none
}

fn needs_mark(regular: Hours, cutoff: Minute) -> Bool {
  // The harm to avoid: trading doesn't stop at the time given, though a session runs through it.
  claim result or every period in regular {
    every days in -1..=1 {
      if period.opens < cutoff + days * minutes_per_day <= period.closes {
        any kept in close_early(regular, cutoff) { kept.closes == cutoff }
      }
    }
  }

  not is_inside(regular, cutoff)
    and (is_inside(regular, cutoff - minutes_per_day)
      or is_inside(regular, cutoff + minutes_per_day))
}

fn is_inside(regular: Hours, minute: Int) -> Bool {
  regular.any(period => period.opens < minute <= period.closes)
}
