// What one exchange notice says.
pub module

import time
import ./hours { Hours, Minute, Week, close_early }

// The first and last years that time.Date allows are left out, so that a session in any zone has
// room to run overnight.
pub const first_day = -719_162  // 0001-01-01
pub const last_day = 2_932_531  // 9998-12-31

// A trading date, counted from 1970-01-01.
pub type Day = Int where first_day <= it <= last_day

pub fn date_of(day: Day) -> time.Date { time.Date.from_day_number(day) }

pub fn regular_hours(week: Week, day: Day) -> Hours {
  claim result == week[date_of(day).weekday() - 1]

  // Day 0 was a Thursday.
  week[(day + 3).floor_mod(7)]
}

// An exchange numbers its notices in the order that it issues them.
pub type Serial = Int where it >= 0

pub type HoursChange =
  | closed
  | regular
  | early_close(Minute)
  | special(Hours)                  // even on a day that has no regular trading
  | special_on_trading_days(Hours)  // so that a range of dates doesn't open its weekends

// Returns the hours of a date that would otherwise have the `regular` ones.
pub fn HoursChange.apply(self, regular: Hours) -> Hours {
  claim if self is :closed { result.is_empty() }
  claim if self is :regular { result == regular }
  claim if self is :special(hours) { result == hours }
  claim if self is :special_on_trading_days(hours) {
    if regular.is_empty() { result.is_empty() } else { result == hours }
  }

  claim if self is :early_close(cutoff) { result == close_early(regular, cutoff) }
  claim if self is :early_close(_) {
    result.size <= regular.size and every i, period in result {
      period.opens == regular[i].opens and period.closes <= regular[i].closes
    }
  }

  match self {
    :closed => []
    :regular => regular
    :early_close(cutoff) => close_early(regular, cutoff)
    :special(hours) => hours
    :special_on_trading_days(hours) => if regular.is_empty() { [] } else { hours }
  }
}

// A change that holds from `first` to `last`, including both.
pub data Entry<T> { first: Day, last: Day, change: T } where first <= last

pub fn Entry.covers(self, day: Day) -> Bool { @first <= day <= @last }

// Whoever builds one sorts `replaces`, which is compared with `==`, and passes its entries through
// `normalize`, so that no date has two.
pub data Notice {
  serial: Serial,
  replaces: List<Serial> = [],
  weeks: List<Entry<Week>> = [],  // each gives its dates their regular hours
  hours: List<Entry<HoursChange>> = [],
  zones: List<Entry<Text>> = [],  // each names a time zone
}
  where every earlier in replaces { earlier < serial },
    every i in 1..weeks.size { weeks[i - 1].last < weeks[i].first }

pub fn Notice.has_changes(self) -> Bool {
  claim result == (@weeks.size + @hours.size + @zones.size > 0)

  not @weeks.is_empty() or not @hours.is_empty() or not @zones.is_empty()
}

// Notices compete for a date only within one of these.
pub type Topic = week | hours | zone

pub fn Notice.touches(self, topic: Topic, day: Day) -> Bool {
  claim if topic == :week {
    result == any entry in @weeks { entry.first <= day <= entry.last }
  }

  claim if topic == :hours {
    result == any entry in @hours { entry.first <= day <= entry.last }
  }

  claim if topic == :zone {
    result == any entry in @zones { entry.first <= day <= entry.last }
  }

  match topic {
    :week => @weeks.any(entry => entry.covers(day))
    :hours => @hours.any(entry => entry.covers(day))
    :zone => @zones.any(entry => entry.covers(day))
  }
}

pub fn change_on<T: Copy + Equal>(entries: [Entry<T>], day: Day) -> T? {
  claim (result is not none) == any entry in entries { entry.first <= day <= entry.last }
  claim result is none
    or any entry in entries { entry.first <= day <= entry.last and result == entry.change }

  entries.first_where(entry => entry.covers(day))?.change
}

// Returns the regular hours that this notice gives the date, if it gives it a week.
pub fn Notice.regular_on(self, day: Day) -> Hours? {
  claim (result is not none) == @touches(:week, day)
  claim every entry in @weeks {
    if entry.covers(day) { result == entry.change[date_of(day).weekday() - 1] }
  }

  entry = try @weeks.first_where(each => each.covers(day))
  regular_hours(entry.change, day)
}

// Returns what this notice's `hours` come to on a date with these regular hours, if it has any.
pub fn Notice.hours_on(self, regular: Hours, day: Day) -> Hours? {
  claim (result is not none) == @touches(:hours, day)
  claim if change_on(@hours, day) is some(change) { result == change.apply(regular) }

  (try change_on(@hours, day)).apply(regular)
}

// Returns the dates on which one of its entries starts or stops applying.
pub fn Notice.boundaries(self) -> List<Int> {
  claim lists_boundaries(result, self)

  var found = List<Int>()
  for entry in @weeks { found.extend([entry.first, entry.last + 1]) }
  for entry in @hours { found.extend([entry.first, entry.last + 1]) }
  for entry in @zones { found.extend([entry.first, entry.last + 1]) }
  found
}

pub spec fn lists_boundaries(days: [Int], notice: Notice) -> Bool {
  (every entry in notice.weeks { days.has(entry.first) and days.has(entry.last + 1) })
    and (every entry in notice.hours { days.has(entry.first) and days.has(entry.last + 1) })
    and every entry in notice.zones { days.has(entry.first) and days.has(entry.last + 1) }
}

// Each of its entries covers both dates or neither.
pub spec fn treats_alike(notice: Notice, one: Day, other: Day) -> Bool {
  (every entry in notice.weeks { entry.covers(one) == entry.covers(other) })
    and (every entry in notice.hours { entry.covers(one) == entry.covers(other) })
    and every entry in notice.zones { entry.covers(one) == entry.covers(other) }
}

pub proof fn same_changes(notice: Notice, one: Day, other: Day) {
  require treats_alike(notice, one, other)
  claim change_on(notice.weeks, one) == change_on(notice.weeks, other)
  claim change_on(notice.hours, one) == change_on(notice.hours, other)
  claim change_on(notice.zones, one) == change_on(notice.zones, other)
}

// One notice gives two different changes for this date.
pub data Contradiction { day: Day }

// Sorts and joins entries, so that two ways of listing the same dates come out equal.
pub fn normalize<T: Copy + Equal>(entries: [Entry<T>]) -> List<Entry<T>> fails Contradiction {
  var joined = List<Entry<T>>()
  for entry in entries.sorted_by(each => each.first) {
    if edit joined.last() is some(previous) and entry.first <= previous.last + 1 {
      if entry.change == previous.change {
        previous.last = max(previous.last, entry.last)
        continue
      }

      if entry.first <= previous.last { fail Contradiction { day: entry.first } }
    }

    joined.push(entry)
  }

  joined
}
