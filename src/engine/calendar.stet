// Works out an exchange's sessions, date by date, from its weekly schedule and its notices.
pub module

part disputes, proofs/doubt, proofs/nearby, proofs/standing

import zone { Zone }
import ./book { Book, same_regular_hours, same_ruling, was_replaced }
import ./clocks { is_real, load_zone, place, placed_within_a_day, utc_midnight }
import ./hours { Hours, Minute, Period, Week, minutes_per_day }
import ./notices {
  Day, HoursChange, Notice, Serial, Topic, change_on, first_day, last_day, regular_hours,
}
import ./sessions { Session, are_in_order, sessions_of, skipped_opens_of }
import ./terms { decide }
import ./timetable { is_listed }

pub data Schedule { zone_name: Text, week: Week }

// Why a date's sessions aren't known.
pub type Doubt =
  | disputed(Serial)
  | overlaps(Day)  // one of its sessions would overlap one of that date's

// A date's wall times run from a day before its midnight to two days after, and no zone is a whole
// day from UTC. So its sessions lie within these many days of its midnight in UTC.
pub const days_before = 2
pub const days_after = 3

pub data TradingDay {
  day: Day,
  zone_name: Text,
  // These bound the local date and any session that it has, or might have if it's in doubt.
  begins: Moment,
  ends: Moment,
  sessions: List<Session> = [],
  doubt: Doubt? = none,
  serials: List<Serial> = [],        // the notices that it follows
  hours_serial: Serial? = none,      // the one of those whose Hours win it
  skipped_opens: List<Minute> = [],  // opening times that the clocks jump over
}
  where doubt is none or sessions.is_empty(),
    every session in sessions { begins <= session.opens and session.closes <= ends },
    are_in_order(sessions)

pub fn TradingDay.is_near_its_date(self) -> Bool {
  utc_midnight(@day - days_before) <= @begins and @ends <= utc_midnight(@day + days_after)
}

pub fn TradingDay.spans(self, instant: Moment) -> Bool { @begins <= instant < @ends }

pub type Calendar {
  pub readonly home_zone: Text,
  pub readonly book: Book,
  pub readonly zones: Map<Text, Zone>,
}
  claim @zones.has(@home_zone)
  claim every notice in @book.received {
    every entry in notice.zones { @zones.has(entry.change) }
  }
  claim every name, local in @zones { load_zone(name) is some(known) and identical(local, known) }

// The names of the zones have to be ones that `load_zone` knows.
pub fn Calendar.new(schedule: Schedule, received: [Notice]) -> Calendar {
  claim result.home_zone == schedule.zone_name
  claim result.book.week == schedule.week and result.book.received == received

  var zones = Map<Text, Zone>()
  add_zone(edit zones, schedule.zone_name)
  for notice in received {
    for entry in notice.zones { add_zone(edit zones, entry.change) }
  }

  Calendar { home_zone: schedule.zone_name, book: Book(schedule.week, received), zones }
}

fn add_zone(edit zones: Map<Text, Zone>, name: Str) {
  if zones.has(name) { return }
  zones[name] = load_zone(name) else panic("zone names are checked as they're read")
}

pub fn Calendar.zone_of(self, trading_day: TradingDay) -> read Zone {
  @zones[trading_day.zone_name]
}

// Only nearby dates bear on each other, or on an instant. `real_zones_stay_near` proves that this
// holds if no zone is a whole day from UTC, and clocks.tests tries every built-in zone for that.
pub spec fn stays_near(calendar: Calendar) -> Bool {
  every day: Day { calendar.draft(day).is_near_its_date() }
}

pub spec fn collide(calendar: Calendar, day: Day, other: Day) -> Bool {
  day != other and any x in calendar.draft(day).sessions {
    any y in calendar.draft(other).sessions { x.opens < y.closes and y.opens < x.closes }
  }
}

pub spec fn is_overlapped(calendar: Calendar, day: Day) -> Bool {
  any other: Day { collide(calendar, day, other) }
}

// The date is as it was drafted, unless one of its sessions overlaps one of any other date.
pub spec fn is_outcome(calendar: Calendar, outcome: TradingDay) -> Bool {
  draft = calendar.draft(outcome.day)
  if not is_overlapped(calendar, outcome.day) { return outcome == draft }
  outcome.doubt is some(:overlaps(other))
    and collide(calendar, outcome.day, other)
    and outcome.sessions.is_empty()
    and (outcome.begins, outcome.ends) == (draft.begins, draft.ends)
    and outcome.skipped_opens == draft.skipped_opens
}

// The exchange has this session on this date.
pub spec fn is_held(calendar: Calendar, day: Day, session: Session) -> Bool {
  calendar.draft(day).sessions.has(session) and not is_overlapped(calendar, day)
}

pub spec fn is_in_doubt(calendar: Calendar, day: Day) -> Bool {
  calendar.draft(day).doubt is not none or is_overlapped(calendar, day)
}

// Returns the dates from `first` to `last`, including both.
pub fn Calendar.days(self, first: Day, last: Day) -> List<TradingDay> {
  require first <= last
  claim result.size == last - first + 1
  claim every i, each in result { each.day == first + i }
  claim if stays_near(self) {
    every each in result { is_outcome(self, each) }
  }

  // No instant is in the sessions of two dates.
  claim every i, a in result {
    every j, b in result {
      i == j or every x in a.sessions {
        every y in b.sessions { x.closes <= y.opens or y.closes <= x.opens }
      }
    }
  }

  start = max(first - reach, first_day)
  drafts = List.filled_by(min(last + reach, last_day) - start + 1, i => @draft(start + i))
  if not drafts.all(draft => draft.is_near_its_date()) { panic("no zone is a whole day from UTC") }
  outcomes = List.filled_by(last - first + 1, i => without_overlap(drafts, first - start + i))
  prove every i, each in outcomes {
    if stays_near(self) { is_outcome(self, each) }
  } by {
    neighbors_suffice(self, drafts, start, first - start + i)
  }

  outcomes
}

// Like `days`, for a range that may be too long to hold in memory.
pub fn Calendar.each_day(self, first: Day, last: Day, visit: fn(TradingDay)) {
  batch = 1000
  for start in first..=last by batch {
    for each in @days(start, min(start + batch - 1, last)) { visit(each) }
  }
}

// Two dates that are further apart than this can't have sessions that overlap.
const reach = days_before + days_after - 1

fn clash(a: TradingDay, b: TradingDay) -> Bool {
  a.sessions.any(session => b.sessions.any(other => session.overlaps(other)))
}

// If sessions of two dates overlap, neither date is believed.
fn without_overlap(drafts: [TradingDay], at: Size) -> TradingDay {
  require at < drafts.size
  claim never panics
  claim result == drafts[at] or any other, rival in drafts {
    other != at
      and clash(drafts[at], rival)
      and result == TradingDay { ..drafts[at], sessions: [], doubt: :overlaps(rival.day) }
  }

  claim every other, rival in drafts {
    if other != at and at - reach <= other <= at + reach and clash(drafts[at], rival) {
      result.doubt is not none
    }
  }

  draft = drafts[at]
  for other in max(at - reach, 0)..min(at + reach + 1, drafts.size) {
    if other != at and clash(draft, drafts[other]) {
      doubt = Doubt.overlaps(drafts[other].day)
      return TradingDay { ..draft, sessions: [], doubt }
    }
  }

  draft
}

// Works out one date without looking at its neighbors.
pub fn Calendar.draft(self, day: Day) -> TradingDay {
  claim never panics
  claim result.day == day
  claim if decide(@book, day) is :disputed(serial) { result == @disputed_day(day, serial) }
  claim if decide(@book, day) is :settled(terms) {
    result.doubt is none
      and result.zone_name == (terms.zone_name else @home_zone)
      and result.serials == terms.serials
      and result.hours_serial == terms.hours_serial
      and @zones.has(result.zone_name)
      and result.sessions == sessions_of(@zones[result.zone_name], day, terms.hours)
      and result.skipped_opens == skipped_opens_of(@zones[result.zone_name], day, terms.hours)
  }

  // It spans at least its whole local day.
  claim result.begins <= place(@zones[result.zone_name], day, 0).at
  claim result.ends >= place(@zones[result.zone_name], day, 24 * 60).at

  terms = match decide(@book, day) {
    :settled(settled) => settled
    :disputed(serial) => return @disputed_day(day, serial)
  }

  zone_name = terms.zone_name else @home_zone
  local = @zones[zone_name]
  (earliest, latest) = widened((0, minutes_per_day), terms.hours)
  TradingDay {
    day,
    zone_name,
    begins: place(local, day, earliest).at,
    ends: place(local, day, latest).at,
    sessions: sessions_of(local, day, terms.hours),
    serials: terms.serials,
    hours_serial: terms.hours_serial,
    skipped_opens: skipped_opens_of(local, day, terms.hours),
  }
}

// Moves the earliest and latest times apart, to take in these hours.
fn widened(bounds: (Minute, Minute), hours: Hours) -> (Minute, Minute) {
  claim every period in hours { result.0 <= period.opens and period.closes <= result.1 }

  if hours.is_empty() { return bounds }
  (min(bounds.0, hours[0].opens), max(bounds.1, hours[hours.size - 1].closes))
}
