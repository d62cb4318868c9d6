// Builds a notice from its labeled fields, whether they came from a body or from a sheet.
pub module

import engine/hours { Minute }
import engine/notices { Day, Entry, Notice, Serial, date_of, normalize }
import ./labels { Field, Label }
import ./reasons { Explanation }
import ./sections { entries_of, explanations_of, hours_entries, open_ended_from, parse_sections }
import ./values { Invalid, invalid }

pub type Flaw = changes_nothing | replaces_without_dates | struck_out | invalid(Text)

pub fn Flaw.message(self) -> Text {
  match self {
    :changes_nothing => "it gives no dates and replaces nothing"
    :replaces_without_dates => {
      "it replaces a notice but gives no dates. A withdrawal has to say Withdraws or Cancels"
    }
    :struck_out => "some of it is struck out"
    :invalid(reason) => reason
  }
}

// A notice, or as much as could be read of one. With a flaw, `notice` has at most its serial and
// what it replaces, which is enough for a later notice to replace it in turn.
pub data Finding {
  source: Text,  // where a person can find it
  exchange: Text? = none,
  notice: Notice? = none,
  flaw: Flaw? = none,
  unmarked_closes: List<Entry<Minute>> = [],  // its early closes that have no (-1) or (+1)
  zoned_closes: List<Entry<Text>> = [],  // the zones that it gives with an early close and no week
  open_ended_from: Day? = none,  // the first DATE from which its Hours give sessions onward
  explanations: List<Explanation> = [],  // the reasons for its Hours, in the order written
  has_struck_reason: Bool = false,
  is_quoted: Bool = false,  // it counts like any other, but it isn't what its mail came to say
} where notice is none or exchange is not none, notice is not none or flaw is not none

pub fn unreadable(source: Str, reason: Str) -> Finding {
  Finding { source, flaw: :invalid(reason) }
}

// Returns the finding as unreadable, for a fault that's outside its own fields.
pub fn Finding.spoiled(self, flaw: Flaw) -> Finding {
  claim result.flaw == flaw

  // It still stops the same exchange, and the same notices still replace it.
  claim result.exchange == @exchange and result.notice?.serial == @notice?.serial

  heading = @notice.map(notice => Notice { serial: notice.serial, replaces: notice.replaces })
  Finding { source: @source, exchange: @exchange, notice: heading, flaw, is_quoted: @is_quoted }
}

// An exchange and a serial, and no more.
pub fn Finding.is_bare_heading(self) -> Bool { @flaw == :changes_nothing }

// It names earlier notices, under any of the labels for that, and says no more.
pub fn Finding.is_dateless(self) -> Bool {
  @flaw is none | some(:replaces_without_dates)
    and @notice is some(notice)
    and not notice.has_changes()
}

pub fn Finding.has_changes(self) -> Bool { @notice?.has_changes() else false }

pub fn Finding.without_reasons(self) -> Finding {
  Finding { ..self, explanations: [], has_struck_reason: false }
}

pub fn read_notice(source: Str, fields: [Field]) -> Finding {
  // The harm to avoid: taking a correction whose new dates are in prose for a mere withdrawal.
  claim if result.flaw is none and result.notice is some(notice) and not notice.has_changes() {
    every field in fields { field.label != :replaces or field.is_withdrawal }
  }

  // A second serial may begin a notice whose Exchange line was lost, so it could be anyone's.
  if fields.count(field => field.label == :serial) > 1 {
    return unreadable(source, "it gives more than one serial")
  }

  exchange = values.parse_exchange(only(fields, :exchange)) catch e {
    return unreadable(source, e.reason)
  }

  serial = values.parse_serial(only(fields, :serial)) catch e {
    return Finding { source, exchange, flaw: :invalid(e.reason) }
  }

  // From here on, a flawed notice keeps its serial, so that a later one can replace it.
  (heading, problem) = read_heading(serial, fields)
  if problem is some(reason) {
    return Finding { source, exchange, notice: heading, flaw: :invalid(reason) }
  }

  with_changes(source, exchange, heading, fields) catch e {
    Finding { source, exchange, notice: heading, flaw: :invalid(e.reason) }
  }
}

// A notice with no dates has to be a withdrawal, and no more.
fn flaw_without_dates(fields: [Field]) -> Flaw? {
  named = fields.filter(field => field.label == :replaces)
  if named.is_empty() { return :changes_nothing }
  if named.all(field => field.is_withdrawal) { none } else { :replaces_without_dates }
}

fn only(fields: [Field], label: Label) -> Text fails Invalid {
  found = fields.filter(field => field.label == label)
  if found.size > 1 { fail invalid("it gives more than one {label.words}") }
  found.first()?.value else fail invalid("it gives no {label.words}")
}

// A Replaces field that can't be read replaces nothing. The first such problem is returned too.
fn read_heading(serial: Serial, fields: [Field]) -> (Notice, Text?) {
  var replaces = List<Serial>(), problem: Text? = none
  for field in fields {
    if field.label != :replaces { continue }
    named = parse_replaces(serial, field.value) catch e {
      if problem is none { problem = e.reason }
      continue
    }

    replaces.append(named)
  }

  replaces.sort()
  replaces.dedup()
  (Notice { serial, replaces }, problem)
}

fn parse_replaces(serial: Serial, text: Str) -> List<Serial> fails Invalid {
  named = values.parse_serials(text)
  if named.first_where(earlier => earlier >= serial) is some(later) {
    fail invalid("it replaces {later}, which isn't an earlier notice")
  }

  named
}

// Adds what the fields say about dates to the `heading`, which has the serial and what it replaces.
fn with_changes(source: Str, exchange: Str, heading: Notice, fields: [Field]) -> Finding
    fails Invalid {
  sections = parse_sections(fields)
  notice = Notice {
    ..heading,
    weeks: consistent(entries_of(sections, section => section.week)),
    hours: consistent(hours_entries(sections)),
    zones: consistent(entries_of(sections, section => section.zone)),
  }

  Finding {
    source,
    exchange,
    flaw: if notice.has_changes() { none } else { flaw_without_dates(fields) },
    notice,
    unmarked_closes: consistent(entries_of(sections, section => section.unmarked_close())),
    zoned_closes: consistent(entries_of(sections, section => section.zone_of_close())),
    open_ended_from: open_ended_from(sections),
    explanations: explanations_of(fields, sections),
  }
}

fn consistent<T: Copy + Equal>(entries: [Entry<T>]) -> List<Entry<T>> fails Invalid {
  normalize(entries) catch e { fail invalid("it contradicts itself about {date_of(e.day)}") }
}
