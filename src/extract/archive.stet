// Collects the notices of whole mailboxes.
pub module

import system
import engine/book { Book, was_replaced, wins }
import engine/calendar { Calendar, Schedule, TradingDay, is_outcome }
import engine/notices { Notice, Serial }
import engine/zone_history { ZoneHistory }
import extra/mbox
import extra/mime
import ./ambiguity {
  moves_no_zone, needs_no_mark, refuse_if_close_is_ambiguous, refuse_if_zone_is_ambiguous,
}
import ./fields { Finding, unreadable }
import ./mail { Contents, read_mail }
import ./reasons { Explanation, Reasons, gives }

pub type Archive {
  pub readonly findings: List<Finding> = [],  // their early closes haven't been judged yet
  pub readonly without_notice: List<Text> = [],  // where each mail with no notice of its own is
  pub readonly unread: List<Text> = [],  // where each attachment with none is, in mail with any
}

pub fn Archive.new() -> Archive { Archive {} }

// Adds the mail of one mbox file, which `next_chunk` supplies piece by piece.
pub fn Archive.add_mailbox<E>(
  edit self,
  name: Str,
  next_chunk: fn() -> List<u8>? fails E | mbox.FormatError | mbox.TooLargeError,
) fails E | mbox.FormatError | mbox.TooLargeError {
  var reader = mbox.Reader.new(), number = 0, last_byte: u8 = '\n'
  reader.max_message_bytes = system.no_limit
  loop {
    var message = reader.next(() => {
      chunk = try next_chunk()
      last_byte = chunk.last() else last_byte
      chunk
    }) else break

    number += 1

    // A mail program leaves deleted mail in the file until it compacts it, and deleting the wrong
    // version is how a person settles a conflict.
    if message.is_folder_data() or message.take_flags().standard.has(:deleted) { continue }

    subject = mime.Headers.parse(message.bytes).get_text("subject") else ""
    source = "{name}, mail {number} \"{subject}\""
    Contents { findings, unread } = read_mail(source, message.bytes)
    if findings.all(finding => finding.is_quoted) { @without_notice.push(source) }
    if not findings.is_empty() { @unread.append(unread) }
    for finding in take findings { @findings.push(refuse_if_zone_is_ambiguous(finding)) }
  }

  // What's left of a line may still make sense, as "Replaces: 12" does for "Replaces: 125".
  if last_byte != '\n' {
    reason = "it ends in the middle of a line, so it may have been cut short"
    @findings.push(unreadable(name, reason))
  }
}

pub fn Archive.notices_for(self, exchange: Str) -> List<Notice> {
  claim every finding in @findings {
    if finding.exchange == exchange and finding.notice is some(notice) { result.has(notice) }
  }

  claim every notice in result {
    any finding in @findings { finding.exchange == exchange and finding.notice == notice }
  }

  @findings.filter_map(finding => if finding.exchange == exchange { finding.notice } else { none })
}

pub fn Archive.reasons_for(self, exchange: Str) -> Reasons {
  claim are_collected(result, @findings, exchange)

  var reasons = Reasons { versions: Map() }
  for at, finding in @findings {
    invariant are_collected(reasons, @findings[..at], exchange)

    if finding.exchange != exchange or finding.explanations.is_empty() { continue }
    notice = finding.notice else continue
    reasons.versions.get_or_insert(notice.serial, Set()).add(finding.explanations)
  }

  reasons
}

pub spec fn are_collected(reasons: Reasons, findings: [Finding], exchange: Str) -> Bool {
  every serial: Serial {
    every version: List<Explanation> {
      reasons.lists(serial, version)
        == (not version.is_empty() and any finding in findings {
          finding.exchange == exchange
            and finding.notice?.serial == serial
            and finding.explanations == version
        })
    }
  }
}

// The harm to avoid: showing the reason of a notice whose Hours lost the date, or that was
// replaced. A known date has all the reasons that the winner gives it, and an unknown one has none.
pub proof fn only_winning_hours_give_reasons(
  archive: Archive,
  exchange: Str,
  calendar: Calendar,
  date: TradingDay,
  reason: Text,
) {
  require calendar.book.received == archive.notices_for(exchange) and is_outcome(calendar, date)
  claim archive.reasons_for(exchange).on(date).has(reason)
    == (date.doubt is none and any finding in archive.findings {
      finding.exchange == exchange
        and finding.notice is some(notice)
        and wins(calendar.book.received, notice, :hours, date.day)
        and gives(finding.explanations, date.day, reason)
    })

  prove every notice in calendar.book.received {
    if date.doubt is none {
      (date.hours_serial == notice.serial) == wins(calendar.book.received, notice, :hours, date.day)
    }
  }
}

// Returns the findings that name this exchange, with its early closes judged.
pub fn Archive.findings_for(self, exchange: Str, schedule: Schedule) -> List<Finding> {
  has_closes = @findings.any(finding => {
    finding.exchange == exchange
      and not (finding.unmarked_closes.is_empty() and finding.zoned_closes.is_empty())
  })

  // A book takes a while to build, and only early closes need one.
  if not has_closes {
    return @findings.filter(finding => finding.exchange == exchange)
  }

  book = Book(schedule.week, @notices_for(exchange))
  @judged(exchange, schedule, book, finding => finding.exchange is not none)
}

// Judges the early closes of each finding that may be for this exchange, and returns those that are
// then wanted. `book` has the exchange's notices as they were sent.
fn Archive.judged(
  self,
  exchange: Str,
  schedule: Schedule,
  book: Book,
  is_wanted: fn(Finding) -> Bool,
) -> List<Finding> {
  history = ZoneHistory(schedule.zone_name, book)
  @findings.filter_map(finding => {
    if finding.exchange is some(code) and code != exchange { return none }
    judged = refuse_if_close_is_ambiguous(finding, history)
    if is_wanted(judged) { judged } else { none }
  })
}

// A notice that can't be read might say anything about any date. It stops mattering only when it's
// known to be for another exchange, or to have been replaced.
pub fn blocks(finding: Finding, exchange: Str, book: Book) -> Bool {
  if finding.flaw is none { return false }
  if finding.exchange is some(code) and code != exchange { return false }
  notice = finding.notice else return true
  not book.is_replaced(notice.serial)
}

pub spec fn is_unreadable_for(finding: Finding, exchange: Str, calendar: Calendar) -> Bool {
  (finding.exchange is none or finding.exchange == exchange)
    and (finding.flaw is not none
      or not needs_no_mark(finding, calendar.book)
      or not moves_no_zone(finding, calendar.home_zone, calendar.book))
}

pub data Blocked { findings: List<Finding> }

pub fn Archive.calendar_for(self, exchange: Str, schedule: Schedule) -> Calendar fails Blocked {
  // No answer is given past an unreadable notice that may still hold for this exchange.
  claim if succeeds {
    every finding in @findings {
      if is_unreadable_for(finding, exchange, result) {
        finding.notice is some(notice) and was_replaced(result.book.received, notice.serial)
      }
    }
  }

  // Nothing else stops an answer.
  claim succeeds or any finding in @findings {
    is_unreadable_for(finding, exchange, Calendar(schedule, @notices_for(exchange)))
      and not (finding.notice is some(notice)
        and was_replaced(@notices_for(exchange), notice.serial))
  }

  claim if succeeds {
    result.book.received == @notices_for(exchange)
      and (result.home_zone, result.book.week) == (schedule.zone_name, schedule.week)
  }

  calendar = Calendar(schedule, @notices_for(exchange))
  findings =
    @judged(exchange, schedule, calendar.book, each => blocks(each, exchange, calendar.book))
  prove findings.is_empty() or any finding in @findings {
    is_unreadable_for(finding, exchange, calendar)
      and not (finding.notice is some(notice)
        and was_replaced(calendar.book.received, notice.serial))
  }

  if not findings.is_empty() { fail Blocked { findings } }
  calendar
}

// Returns the exchanges that have notices but no schedule, which may be a misspelled code.
pub fn Archive.unscheduled(self, schedules: Map<Text, Schedule>) -> List<Text> {
  named = Set.of(@findings.filter_map(finding => finding.exchange))
  named.keys().filter(code => not schedules.has(code)).sorted()
}
