// Reads what a notice says about its dates. Each Dates field begins a section, which has the Weekly
// hours, Hours, Zone and reasons that follow it.
import engine/hours { Minute, Week }
import engine/notices { Day, Entry, HoursChange, last_day }
import ./labels { Field }
import ./marks { has_strike }
import ./reasons { Explanation }
import ./values { DateRange, Invalid, invalid }
import ./weeks { parse_week }

pub data Section {
  dates: List<DateRange>,
  week: Week? = none,
  hours: HoursChange? = none,
  has_day_mark: Bool = false,  // "24:00" and "00:00(+1)" are one Minute, so `hours` can't tell
  zone: Text? = none,
  reasons: List<Text> = [],
}

pub fn parse_sections(fields: [Field]) -> List<Section> fails Invalid {
  written_sections(fields).map(written => written.parse())
}

// A section whose values haven't been read yet.
type Written {
  dates: Str,
  week: Str? = none,
  hours: Str? = none,
  zone: Str? = none,
  reasons: List<Text> = [],
}

fn written_sections(fields: [Field]) -> List<Written> fails Invalid {
  var sections = List<Written>()
  for field in fields {
    if field.label == :dates { sections.push(Written { dates: field.value }) }
    if gives_reason(field) and edit sections.last() is some(above) {
      above.reasons.push(field.value)
    }

    if not field.label.is_change { continue }

    no_dates = invalid("the {field.label.words} \"{field.value}\" must follow dates of its own")
    edit section = sections.last() else fail no_dates
    edit slot = match field.label {
      :week => section.week
      :hours => section.hours
      else => section.zone
    }

    if slot is not none { fail no_dates }
    slot = field.value
  }

  sections
}

// A reason that's blank, or has any struck-out text, counts as not given.
fn gives_reason(field: Field) -> Bool {
  field.label == :reason and not field.value.is_empty() and not has_strike(field.value)
}

fn Written.parse(self) -> Section fails Invalid {
  dates = values.parse_dates(@dates)
  if @week is none and @hours is none and @zone is none {
    fail invalid("it gives no hours or zone for {@dates}")
  }

  Section {
    dates,
    week: @week.map(text => parse_week(text)),
    hours: @hours.map(text => values.parse_hours_change(text)),
    has_day_mark: values.has_day_mark(@hours else ""),
    zone: @zone.map(text => values.parse_zone(text)),
    reasons: @reasons,
  }
}

// Returns an entry for each range of dates whose section has such a change.
pub fn entries_of<T: Copy>(sections: [Section], change_in: fn(Section) -> T?) -> List<Entry<T>> {
  var entries = List<Entry<T>>()
  for section in sections {
    change = change_in(section) else continue
    for range in section.dates {
      entries.push(Entry { first: range.first, last: range.last, change })
    }
  }

  entries
}

// Returns the time of its early close, if that has no (-1) or (+1).
pub fn Section.unmarked_close(self) -> Minute? {
  if @hours is some(:early_close(cutoff)) and not @has_day_mark { cutoff } else { none }
}

// Returns the zone that it gives with an early close and no week.
pub fn Section.zone_of_close(self) -> Text? {
  if @hours is some(:early_close(_)) and @week is none { @zone } else { none }
}

// Returns the first date from which any of them gives sessions onward.
pub fn open_ended_from(sections: [Section]) -> Day? {
  var starts = List<Day>()
  for section in sections {
    if section.hours is not some(:special(_)) { continue }
    starts.append(section.dates.filter(range => range.last == last_day).map(range => range.first))
  }

  starts.min()
}

// The reasons above the first Dates serve each section that has none of its own, and come first.
pub fn explanations_of(fields: [Field], sections: [Section]) -> List<Explanation> {
  end = fields.find_where(field => field.label == :dates) else fields.size
  reasons = fields[..end].filter(field => gives_reason(field)).map(field => field.value)
  var opening = Explanation { dates: [], reasons }, explanations = List<Explanation>()
  for section in sections {
    if section.hours is none { continue }
    if section.reasons.is_empty() {
      opening.dates.extend(section.dates)
    } else {
      explanations.push(Explanation { dates: section.dates, reasons: section.reasons })
    }
  }

  if not opening.reasons.is_empty() and not opening.dates.is_empty() {
    explanations.insert(0, opening)
  }

  explanations
}

// Only a date that's named by itself can open a day off.
pub fn hours_entries(sections: [Section]) -> List<Entry<HoursChange>> {
  var entries = entries_of(sections, section => section.hours)
  for edit entry in entries {
    if entry.first < entry.last and entry.change is :special(hours) {
      entry.change = :special_on_trading_days(hours)
    }
  }

  without_repeats(entries)
}

// A date may be named by itself inside a range with the same hours. That's no contradiction, and it
// opens the date even on a day off, so the range gives way there.
fn without_repeats(entries: [Entry<HoursChange>]) -> List<Entry<HoursChange>> {
  named = entries.filter(entry => entry.change is :special(_)).sorted_by(entry => entry.first)
  var kept = List<Entry<HoursChange>>()
  for entry in entries {
    var first: Int = entry.first
    if entry.change is :special_on_trading_days(hours) {
      for date in named[named.partition_point(date => date.first < entry.first)..] {
        if date.first > entry.last { break }
        if not (date.change is :special(given) and given == hours) { continue }
        if first < date.first { kept.push(Entry { ..entry, first, last: date.first - 1 }) }
        first = date.first + 1
      }
    }

    if first <= entry.last { kept.push(Entry { ..entry, first }) }
  }

  kept
}
