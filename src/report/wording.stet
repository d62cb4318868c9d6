// Phrases that several reports share.
pub module

import printf
import zone { Zone }
import engine/calendar { Doubt, TradingDay }
import engine/hours { minutes_per_day }
import engine/notices { Serial, date_of }
import extract/fields { Finding }

// A script can act on the exit code alone: only 0 means yes.
pub table Verdict | exit_code: u8 {
  yes             | 0
  no              | 1
  unknown         | 3
}

pub data Report { verdict: Verdict, lines: List<Text>, warnings: List<Text> = [] }

// Writes RFC 3339 in the exchange's own zone. That has no way to write the odd seconds of some
// historical offsets, so those times are in UTC.
pub fn timestamp(local: Zone, instant: Moment) -> Text {
  if local.offset_at(instant).seconds % 60 != 0 { return zone.format("%FT%TZ", instant) }
  local.format("%FT%T%:z", instant)
}

// Writes minutes from a date's midnight as a notice would.
pub fn clock(minute: Int) -> Text {
  days = minute.floor_div(minutes_per_day)
  in_day = minute.floor_mod(minutes_per_day)
  "{(in_day / 60).zero_pad(2)}:{(in_day % 60).zero_pad(2)}{day_mark(days)}"
}

// A session that runs to midnight closes at 24:00.
pub fn closing_clock(minute: Int) -> Text {
  if minute.floor_mod(minutes_per_day) != 0 { return clock(minute) }
  "24:00{day_mark(minute / minutes_per_day - 1)}"
}

fn day_mark(days: Int) -> Text {
  if days == 0 { "" } else if days > 0 { "(+{days})" } else { "({days})" }
}

pub fn notice_list(serials: [Serial]) -> Text {
  noun = if serials.size == 1 { "notice" } else { "notices" }
  "{noun} {serials.sorted().map(serial => "{serial}").join(", ")}"
}

pub fn doubt_reason(doubt: Doubt) -> Text {
  match doubt {
    :disputed(serial) => "notice {serial} is in dispute"
    :overlaps(other) => "a session overlaps one of {date_of(other)}"
  }
}

pub fn skipped_notes(trading_day: TradingDay) -> List<Text> {
  trading_day.skipped_opens.map(minute => "the session at {clock(minute)} starts in a skipped hour")
}

// Whoever sent a mail chose its subject and its words, so they may hold terminal escapes.
pub fn from_mail(text: Str) -> Text { printf.replace_control_chars(text) }

pub fn flaw_line(finding: Finding) -> Text {
  flaw = finding.flaw else panic("only a flawed finding is reported")
  from_mail("{finding.source}: {flaw.message()}")
}
