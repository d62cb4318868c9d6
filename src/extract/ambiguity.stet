// Refuses a notice that was read whole, but may not mean what it says. This comes after the parts
// of a mail are compared, so that such a notice isn't let pass as garbled HTML, and its cover note
// is still known as one.
import engine/book { Book, is_regular }
import engine/hours { Hours, Minute, Week, close_early, minutes_per_day }
import engine/notices { Day, Entry, date_of, regular_hours }
import engine/timetable { Timetable, during }
import engine/zone_history { ZoneHistory, is_kept }
import ./fields { Finding }
import ./values { zone_ambiguity }

pub fn refuse_if_zone_is_ambiguous(take finding: Finding) -> Finding {
  claim result.flaw is not none or result == finding

  finding.spoiled(:invalid(zone_problem(finding) else return finding))
}

fn zone_problem(finding: Finding) -> Text? {
  for entry in (try finding.notice).zones {
    if zone_ambiguity(entry.change) is some(reason) { return reason }
  }

  none
}

// Any notice may change a date's regular hours or its zone, so `history` has to be of all of the
// exchange's.
pub fn refuse_if_close_is_ambiguous(finding: Finding, history: ZoneHistory) -> Finding {
  claim result.exchange == finding.exchange and result.notice?.serial == finding.notice?.serial
  claim if needs_no_mark(finding, history.book)
      and moves_no_zone(finding, history.home, history.book) {
    result == finding
  } else {
    result.flaw is not none
  }

  refuse_if_close_moves_zone(refuse_if_close_needs_mark(finding, history.book), history)
}

fn refuse_if_close_needs_mark(finding: Finding, book: Book) -> Finding {
  claim result.exchange == finding.exchange and result.notice?.serial == finding.notice?.serial
  claim if needs_no_mark(finding, book) { result == finding } else { result.flaw is not none }

  for close in finding.unmarked_closes {
    day = first_needing_mark(close, book.timetable) else continue
    time = "{(close.change / 60).zero_pad(2)}:{(close.change % 60).zero_pad(2)}"
    reason = "on {date_of(day)}, \"close at {time}\" is in a session only on the day before or "
      + "after. Mark an overnight time (-1) or (+1)"
    return finding.spoiled(:invalid(reason))
  }

  finding
}

// None of its early closes needs a mark, under any regular hours that one of its dates has.
pub spec fn needs_no_mark(finding: Finding, book: Book) -> Bool {
  every close in finding.unmarked_closes {
    every day: Day {
      every regular: Hours {
        if close.covers(day) and is_regular(book.week, book.received, day, regular) {
          not needs_mark(regular, close.change)
        }
      }
    }
  }
}

fn first_needing_mark(close: Entry<Minute>, timetable: Timetable) -> Day? {
  claim (result is none) == every stretch in timetable { needs_no_mark_in(close, stretch) }

  during(timetable, close.first, close.last)
    .filter_map(stretch => first_in_stretch(close, stretch))
    .min()
}

spec fn needs_no_mark_in(close: Entry<Minute>, stretch: Entry<Week>) -> Bool {
  every day: Day {
    if close.covers(day) and stretch.covers(day) {
      not needs_mark(regular_hours(stretch.change, day), close.change)
    }
  }
}

// The dates that they share may run for millennia, but the first week of them has every weekday.
fn first_in_stretch(close: Entry<Minute>, stretch: Entry<Week>) -> Day? {
  claim (result is none) == needs_no_mark_in(close, stretch)

  week = stretch.change
  (first, last) = (max(close.first, stretch.first), min(close.last, stretch.last))
  for day in first..min(first + 7, last + 1) {
    if needs_mark(regular_hours(week, day), close.change) { return day }
  }

  prove every day: Day {
    if first <= day <= last {
      regular_hours(week, day) == regular_hours(week, first + (day - first) % 7)
    }
  }

  none
}

fn needs_mark(regular: Hours, cutoff: Minute) -> Bool {
  // The harm to avoid: trading doesn't stop at the time given, though a session runs through it.
  claim result or every period in regular {
    every days in -1..=1 {
      if period.opens < cutoff + days * minutes_per_day <= period.closes {
        any kept in close_early(regular, cutoff) { kept.closes == cutoff }
      }
    }
  }

  not is_inside(regular, cutoff)
    and (is_inside(regular, cutoff - minutes_per_day)
      or is_inside(regular, cutoff + minutes_per_day))
}

fn is_inside(regular: Hours, minute: Int) -> Bool {
  regular.any(period => period.opens < minute <= period.closes)
}

// Such a zone may only say how to read the time of the close, but it would move the opening too.
fn refuse_if_close_moves_zone(finding: Finding, history: ZoneHistory) -> Finding {
  claim result.exchange == finding.exchange and result.notice?.serial == finding.notice?.serial
  claim if moves_no_zone(finding, history.home, history.book) {
    result == finding
  } else {
    result.flaw is not none
  }

  serial = finding.notice?.serial else return finding
  for close in finding.zoned_closes {
    day = history.first_moved(serial, close) else continue
    reason = "on {date_of(day)}, the zone \"{close.change}\" beside an early close would move the "
      + "whole day. A change of zone needs Dates of its own"
    return finding.spoiled(:invalid(reason))
  }

  finding
}

// Each zone that it gives with an early close and no week is the only one that the date had.
pub spec fn moves_no_zone(finding: Finding, home: Text, book: Book) -> Bool {
  notice = finding.notice else return true
  every close in finding.zoned_closes { is_kept(home, book.received, notice.serial, close) }
}
