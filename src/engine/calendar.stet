// Works out an exchange's sessions, date by date, from its weekly schedule and its notices.
pub module

import zone { Zone }
import ./book { Book }
import ./clocks { load_zone, place, utc_midnight }
import ./hours { Hours, Minute, Week, minutes_per_day }
import ./notices { Day, Notice, Serial, change_on, first_day, last_day, regular_hours }
import ./terms { decide }

pub data Schedule { zone_name: Text, week: Week }

// It includes `opens`, but not `closes`.
pub data Session { opens: Moment, closes: Moment } where opens < closes

pub fn Session.has(self, instant: Moment) -> Bool { @opens <= instant < @closes }

fn Session.overlaps(self, other: Session) -> Bool {
  @opens < other.closes and other.opens < @closes
}

// Why a date's sessions aren't known.
pub type Doubt =
  | disputed(Serial)
  | overlaps(Day)  // one of its sessions would overlap one of that date's

// A date's wall times run from a day before its midnight to two days after, and no zone is a whole
// day from UTC. So its sessions lie within these many days of its midnight in UTC.
pub const days_before = 2
pub const days_after = 3

pub data TradingDay {
  day: Day,
  zone_name: Text,
  // These bound the local date and any session that it has, or might have if it's in doubt.
  begins: Moment,
  ends: Moment,
  sessions: List<Session> = [],
  doubt: Doubt? = none,
  serials: List<Serial> = [],        // the notices that it follows
  skipped_opens: List<Minute> = [],  // opening times that the clocks jump over
}
  where doubt is none or sessions.is_empty(),
    utc_midnight(day - days_before) <= begins and ends <= utc_midnight(day + days_after),
    every session in sessions { begins <= session.opens and session.closes <= ends },
    every j in 0..sessions.size {
      every i in 0..j { sessions[i].closes <= sessions[j].opens }
    }

pub fn TradingDay.spans(self, instant: Moment) -> Bool { @begins <= instant < @ends }

pub type Calendar { schedule: Schedule, pub readonly book: Book, zones: Map<Text, Zone> }

// The names of the zones have to be ones that `load_zone` knows.
pub fn Calendar.new(schedule: Schedule, received: [Notice]) -> Calendar {
  var zones = Map<Text, Zone>()
  names = [schedule.zone_name] + received.flat_map(notice => notice.zones.map(each => each.change))
  for name in Set.of(names) {
    zones[name] = load_zone(name) else panic("zone names are checked as they're read")
  }

  Calendar { schedule, book: Book(schedule.week, received), zones }
}

pub fn Calendar.zone_of(self, trading_day: TradingDay) -> read Zone {
  @zones[trading_day.zone_name]
}

// Returns the dates from `first` to `last`, including both.
pub fn Calendar.days(self, first: Day, last: Day) -> List<TradingDay> {
  require first <= last
  claim result.size == last - first + 1
  claim every i, each in result { each.day == first + i }

  // No instant is in the sessions of two dates.
  claim every i, a in result {
    every j, b in result {
      i == j or every x in a.sessions {
        every y in b.sessions { x.closes <= y.opens or y.closes <= x.opens }
      }
    }
  }

  start = max(first - reach, first_day)
  drafts = List.filled_by(min(last + reach, last_day) - start + 1, i => @draft(start + i))
  List.filled_by(last - first + 1, i => without_overlap(drafts, first - start + i))
}

// Like `days`, for a range that may be too long to hold in memory.
pub fn Calendar.each_day(self, first: Day, last: Day, visit: fn(TradingDay)) {
  batch = 1000
  for start in first..=last by batch {
    for each in @days(start, min(start + batch - 1, last)) { visit(each) }
  }
}

// Two dates that are further apart than this can't have sessions that overlap.
const reach = days_before + days_after - 1

fn clash(a: TradingDay, b: TradingDay) -> Bool {
  a.sessions.any(session => b.sessions.any(other => session.overlaps(other)))
}

// If sessions of two dates overlap, neither date is believed.
fn without_overlap(drafts: [TradingDay], at: Size) -> TradingDay {
  draft = drafts[at]
  for other in max(at - reach, 0)..min(at + reach + 1, drafts.size) {
    if other != at and clash(draft, drafts[other]) {
      doubt = Doubt.overlaps(drafts[other].day)
      return TradingDay { ..draft, sessions: [], doubt }
    }
  }

  draft
}

// Works out one date without looking at its neighbors.
fn Calendar.draft(self, day: Day) -> TradingDay {
  claim result.day == day

  terms = match decide(@book, day) {
    :settled(settled) => settled
    :disputed(serial) => return @disputed_day(day, serial)
  }

  hours = terms.hours
  serials = terms.serials
  zone_name = terms.zone_name else @schedule.zone_name
  local = @zones[zone_name]
  var sessions = List<Session>(), skipped_opens = List<Minute>()
  for period in hours {
    opens = place(local, day, period.opens)
    closes = place(local, day, period.closes)
    if opens.is_skipped { skipped_opens.push(period.opens) }

    // A session that lies wholly in a skipped hour never happens.
    if opens.at < closes.at {
      sessions.push(Session { opens: opens.at, closes: closes.at })
    }
  }

  (begins, ends) = @extent(day, [hours], [zone_name])
  TradingDay { day, zone_name, begins, ends, sessions, serials, skipped_opens }
}

// The doubt covers every instant that the date could be open at, however the dispute is settled.
fn Calendar.disputed_day(self, day: Day, serial: Serial) -> TradingDay {
  regular = regular_hours(@book.week, day)
  var possible_hours: List<Hours> = [regular], possible_zones: List<Text> = [@schedule.zone_name]
  for notice in @book.received {
    if @book.is_replaced(notice.serial) { continue }
    if change_on(notice.hours, day) is some(change) { possible_hours.push(change.apply(regular)) }
    if change_on(notice.zones, day) is some(name) { possible_zones.push_unique(name) }
  }

  (begins, ends) = @extent(day, possible_hours, possible_zones)
  TradingDay { day, zone_name: @schedule.zone_name, begins, ends, doubt: :disputed(serial) }
}

// Returns the bounds of the local date and of all these hours, in any of these zones.
fn Calendar.extent(self, day: Day, all_hours: [Hours], zone_names: [Text]) -> (Moment, Moment) {
  var earliest: Minute = 0, latest: Minute = minutes_per_day
  for hours in all_hours {
    for period in hours {
      earliest = min(earliest, period.opens)
      latest = max(latest, period.closes)
    }
  }

  begins = zone_names.map(name => place(@zones[name], day, earliest).at).min()
  ends = zone_names.map(name => place(@zones[name], day, latest).at).max()
  (begins else panic("there's a zone"), ends else panic("there's a zone"))
}
