// Builds a notice from its labeled fields, whether they came from a body or from a sheet.
pub module

import engine/hours { Minute, Week }
import engine/notices { Day, Entry, HoursChange, Notice, Serial, date_of, last_day, normalize }
import ./labels { Label }
import ./marks { has_strike }
import ./reasons { Explanation }
import ./values { Invalid, invalid }
import ./weeks { parse_week }

pub data Field { label: Label, value: Text, is_withdrawal: Bool = false }

pub type Flaw = changes_nothing | replaces_without_dates | struck_out | invalid(Text)

pub fn Flaw.message(self) -> Text {
  match self {
    :changes_nothing => "it gives no dates and replaces nothing"
    :replaces_without_dates => {
      "it replaces a notice but gives no dates. A withdrawal has to say Withdraws or Cancels"
    }
    :struck_out => "some of it is struck out"
    :invalid(reason) => reason
  }
}

// A notice, or as much as could be read of one. With a flaw, `notice` has at most its serial and
// what it replaces, which is enough for a later notice to replace it in turn.
pub data Finding {
  source: Text,  // where a person can find it
  exchange: Text? = none,
  notice: Notice? = none,
  flaw: Flaw? = none,
  unmarked_closes: List<Entry<Minute>> = [],  // its early closes that have no (-1) or (+1)
  zoned_closes: List<Entry<Text>> = [],  // the zones that it gives with an early close and no week
  open_ended_from: Day? = none,  // the first DATE from which its Hours give sessions onward
  explanations: List<Explanation> = [],  // the reasons for its Hours, in the order written
  has_struck_reason: Bool = false,
  is_quoted: Bool = false,  // it counts like any other, but it isn't what its mail came to say
} where notice is none or exchange is not none, notice is not none or flaw is not none

pub fn unreadable(source: Str, reason: Str) -> Finding {
  Finding { source, flaw: :invalid(reason) }
}

// Returns the finding as unreadable, for a fault that's outside its own fields.
pub fn Finding.spoiled(self, flaw: Flaw) -> Finding {
  claim result.flaw == flaw

  // It still stops the same exchange, and the same notices still replace it.
  claim result.exchange == @exchange and result.notice?.serial == @notice?.serial

  heading = @notice.map(notice => Notice { serial: notice.serial, replaces: notice.replaces })
  Finding { source: @source, exchange: @exchange, notice: heading, flaw, is_quoted: @is_quoted }
}

// An exchange and a serial, and no more.
pub fn Finding.is_bare_heading(self) -> Bool { @flaw == :changes_nothing }

// It names earlier notices, under any of the labels for that, and says no more.
pub fn Finding.is_dateless(self) -> Bool {
  @flaw is none | some(:replaces_without_dates)
    and @notice is some(notice)
    and not notice.has_changes()
}

pub fn Finding.has_changes(self) -> Bool { @notice?.has_changes() else false }

pub fn Finding.without_reasons(self) -> Finding {
  Finding { ..self, explanations: [], has_struck_reason: false }
}

pub fn read_notice(source: Str, fields: [Field]) -> Finding {
  // The harm to avoid: taking a correction whose new dates are in prose for a mere withdrawal.
  claim if result.flaw is none and result.notice is some(notice) and not notice.has_changes() {
    every field in fields { field.label != :replaces or field.is_withdrawal }
  }

  // A second serial may begin a notice whose Exchange line was lost, so it could be anyone's.
  if fields.count(field => field.label == :serial) > 1 {
    return unreadable(source, "it gives more than one serial")
  }

  exchange = values.parse_exchange(only(fields, :exchange)) catch e {
    return unreadable(source, e.reason)
  }

  serial = values.parse_serial(only(fields, :serial)) catch e {
    return Finding { source, exchange, flaw: :invalid(e.reason) }
  }

  // From here on, a flawed notice keeps its serial, so that a later one can replace it.
  (heading, problem) = read_heading(serial, fields)
  if problem is some(reason) {
    return Finding { source, exchange, notice: heading, flaw: :invalid(reason) }
  }

  Changes { notice, unmarked_closes, zoned_closes, open_ended_from, explanations } = with_changes(
    heading, fields,
  ) catch e {
    return Finding { source, exchange, notice: heading, flaw: :invalid(e.reason) }
  }

  flaw = if notice.has_changes() { none } else { flaw_without_dates(fields) }
  Finding {
    source,
    exchange,
    notice,
    flaw,
    unmarked_closes,
    zoned_closes,
    open_ended_from,
    explanations,
  }
}

// A notice with no dates has to be a withdrawal, and no more.
fn flaw_without_dates(fields: [Field]) -> Flaw? {
  named = fields.filter(field => field.label == :replaces)
  if named.is_empty() { return :changes_nothing }
  if named.all(field => field.is_withdrawal) { none } else { :replaces_without_dates }
}

fn only(fields: [Field], label: Label) -> Text fails Invalid {
  found = fields.filter(field => field.label == label)
  if found.size > 1 { fail invalid("it gives more than one {label.words}") }
  found.first()?.value else fail invalid("it gives no {label.words}")
}

// A Replaces field that can't be read replaces nothing. The first such problem is returned too.
fn read_heading(serial: Serial, fields: [Field]) -> (Notice, Text?) {
  var replaces = List<Serial>(), problem: Text? = none
  for field in fields {
    if field.label != :replaces { continue }
    named = parse_replaces(serial, field.value) catch e {
      if problem is none { problem = e.reason }
      continue
    }

    replaces.append(named)
  }

  replaces.sort()
  replaces.dedup()
  (Notice { serial, replaces }, problem)
}

fn parse_replaces(serial: Serial, text: Str) -> List<Serial> fails Invalid {
  named = values.parse_serials(text)
  if named.first_where(earlier => earlier >= serial) is some(later) {
    fail invalid("it replaces {later}, which isn't an earlier notice")
  }

  named
}

// A Dates field, and the Weekly hours, Hours, Zone and reasons that follow it.
type Section {
  dates: Text,
  week: Text? = none,
  hours: Text? = none,
  zone: Text? = none,
  reasons: List<Text> = [],
}

// A reason that's blank, or has any struck-out text, counts as not given.
fn Field.gives_reason(self) -> Bool {
  @label == :reason and not @value.is_empty() and not has_strike(@value)
}

// Returns the reasons above the first Dates, which serve each section that has none.
fn opening_reasons(fields: [Field]) -> List<Text> {
  end = fields.find_where(field => field.label == :dates) else fields.size
  fields[..end].filter(field => field.gives_reason()).map(field => field.value)
}

fn sections_of(fields: [Field]) -> List<Section> fails Invalid {
  var sections = List<Section>()
  for field in fields {
    if field.label == :dates { sections.push(Section { dates: field.value }) }
    if field.gives_reason() and edit sections.last() is some(above) {
      above.reasons.push(field.value)
    }

    if not field.label.is_change { continue }

    no_dates = invalid("the {field.label.words} \"{field.value}\" must follow dates of its own")
    edit section = sections.last() else fail no_dates
    edit slot = match field.label {
      :week => section.week
      :hours => section.hours
      else => section.zone
    }

    if slot is not none { fail no_dates }
    slot = field.value
  }

  sections
}

// The notice itself doesn't keep its wording: "24:00" and "00:00(+1)" are one Minute, and its
// ranges are split and joined.
type Changes {
  notice: Notice,
  unmarked_closes: List<Entry<Minute>>,
  zoned_closes: List<Entry<Text>>,
  open_ended_from: Day?,
  explanations: List<Explanation>,
}

fn with_changes(heading: Notice, fields: [Field]) -> Changes fails Invalid {
  var hours = List<Entry<HoursChange>>(), zones = List<Entry<Text>>()
  var weeks = List<Entry<Week>>(), unmarked = List<Entry<Minute>>(), onward = List<Day>()
  var zoned = List<Entry<Text>>(), explanations = List<Explanation>()
  var opening = Explanation { dates: [], reasons: opening_reasons(fields) }
  for section in sections_of(fields) {
    ranges = values.parse_dates(section.dates)
    if section.week is none and section.hours is none and section.zone is none {
      fail invalid("it gives no hours or zone for {section.dates}")
    }

    if section.week is some(text) {
      change = parse_week(text)
      weeks.append(ranges.map(range => entry_for(range, change)))
    }

    if section.hours is some(text) {
      change = values.parse_hours_change(text)
      hours.append(ranges.map(range => hours_entry(range, change)))
      if change is :early_close(cutoff) and not values.has_day_mark(text) {
        unmarked.append(ranges.map(range => entry_for(range, cutoff)))
      }

      if change is :early_close(_) and section.week is none and section.zone is some(name) {
        zoned.append(ranges.map(range => entry_for(range, name)))
      }

      if change is :special(_) {
        onward.append(ranges.filter(range => range.last == last_day).map(range => range.first))
      }

      if section.reasons.is_empty() {
        opening.dates.extend(ranges)
      } else {
        explanations.push(Explanation { dates: ranges, reasons: section.reasons })
      }
    }

    if section.zone is some(text) {
      change = values.parse_zone(text)
      zones.append(ranges.map(range => entry_for(range, change)))
    }
  }

  if not opening.reasons.is_empty() and not opening.dates.is_empty() {
    explanations.insert(0, opening)
  }

  {
    notice = Notice {
      ..heading,
      weeks: normalize(weeks),
      hours: normalize(without_repeats(hours)),
      zones: normalize(zones),
    }

    Changes {
      notice,
      unmarked_closes: normalize(unmarked),
      zoned_closes: normalize(zoned),
      open_ended_from: onward.min(),
      explanations,
    }
  } catch e {
    fail invalid("it contradicts itself about {date_of(e.day)}")
  }
}

// Only a date that's named by itself can open a day off.
fn hours_entry(range: values.DateRange, given: HoursChange) -> Entry<HoursChange> {
  change = match given {
    :special(hours) if range.first < range.last => HoursChange.special_on_trading_days(hours)
    else => given
  }

  entry_for(range, change)
}

fn entry_for<T>(range: values.DateRange, take change: T) -> Entry<T> {
  Entry { first: range.first, last: range.last, change }
}

// A date may be named by itself inside a range with the same hours. That's no contradiction, and it
// opens the date even on a day off, so the range gives way there.
fn without_repeats(entries: [Entry<HoursChange>]) -> List<Entry<HoursChange>> {
  named = entries.filter(entry => entry.change is :special(_)).sorted_by(entry => entry.first)
  var kept = List<Entry<HoursChange>>()
  for entry in entries {
    var first: Int = entry.first
    if entry.change is :special_on_trading_days(hours) {
      for date in named[named.partition_point(date => date.first < entry.first)..] {
        if date.first > entry.last { break }
        if not (date.change is :special(given) and given == hours) { continue }
        if first < date.first { kept.push(Entry { ..entry, first, last: date.first - 1 }) }
        first = date.first + 1
      }
    }

    if first <= entry.last { kept.push(Entry { ..entry, first }) }
  }

  kept
}
