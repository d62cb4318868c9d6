// The reports of `status` and `next-open`.
pub module

import engine/calendar { Calendar, Schedule, TradingDay, stays_near }
import engine/notices { date_of }
import engine/queries { Instant, Reply, is_doubted, is_open }
import extract/archive { Archive, Blocked }
import ./wording { Report, doubt_reason, flaw_line, notice_list, skipped_notes, timestamp }

pub fn status(calendar: Calendar, instant: Instant) -> Report {
  claim if stays_near(calendar) {
    result.verdict
      == if is_open(calendar, instant) {
        :yes
      } else if is_doubted(calendar, instant) {
        :unknown
      } else {
        :no
      }
  }

  reply = queries.session_at(calendar, instant)
  warnings = shift_warnings(reply)
  match reply.answer {
    :session(session, trading_day) => {
      local = calendar.zone_of(trading_day)
      var line = "open from {timestamp(local, session.opens)} to {timestamp(local, session.closes)}"
      if not trading_day.serials.is_empty() { line.add(" ({notice_list(trading_day.serials)})") }
      Report { verdict: :yes, lines: [line], warnings }
    }
    :no_session => Report { verdict: :no, lines: ["closed"], warnings }
    :unknown(trading_day) => Report { verdict: :unknown, lines: [unknown(trading_day)], warnings }
  }
}

pub fn next_open(calendar: Calendar, instant: Instant) -> Report {
  reply = queries.next_session(calendar, instant)
  warnings = shift_warnings(reply)
  match reply.answer {
    :session(session, trading_day) => {
      line = timestamp(calendar.zone_of(trading_day), session.opens)
      Report { verdict: :yes, lines: [line], warnings }
    }
    :no_session => Report { verdict: :no, lines: ["never"], warnings }
    :unknown(trading_day) => Report { verdict: :unknown, lines: [unknown(trading_day)], warnings }
  }
}

pub fn blocked(by: Blocked) -> Report {
  Report {
    verdict: :unknown,
    lines: ["unknown: a notice can't be read"],
    warnings: by.findings.map(finding => flaw_line(finding)),
  }
}

// Mail that wasn't used may hold a notice in prose, or under another name for the exchange.
pub fn unused_mail(archive: Archive, schedules: Map<Text, Schedule>) -> List<Text> {
  var warnings = archive.unscheduled(schedules).map(code => "{code} has notices but no schedule")
  count = archive.without_notice.size
  if count > 0 {
    warnings.push("no notice was found in {count.with_noun("mail", "mails")}")
  }

  warnings
}

fn unknown(trading_day: TradingDay) -> Text {
  doubt = trading_day.doubt else panic("an unknown answer comes from a date in doubt")
  "unknown: on {date_of(trading_day.day)}, {doubt_reason(doubt)}"
}

fn shift_warnings(reply: Reply) -> List<Text> {
  reply.shifted.flat_map(each => skipped_notes(each).map(note => "on {date_of(each.day)}, {note}"))
}
