// The report of `calendar`.
pub module

import zone { Zone }
import engine/calendar { Calendar, TradingDay }
import engine/clocks { utc_midnight }
import engine/notices { Day }
import extract/reasons { Reasons }
import extract/values { DateRange }
import ./wording {
  Report, clock, closing_clock, doubt_reason, from_mail, notice_list, skipped_notes,
}

pub fn list_days(calendar: Calendar, reasons: Reasons, range: DateRange) -> Report {
  var report = Report { verdict: :yes, lines: [] }
  calendar.each_day(range.first, range.last, trading_day => {
    if trading_day.doubt is not none { report.verdict = :unknown }
    report.lines.push(day_line(calendar, trading_day) + ending(reasons.on(trading_day)))
  })

  report
}

fn day_line(calendar: Calendar, trading_day: TradingDay) -> Text {
  var notes = List<Text>()
  if trading_day.doubt is some(doubt) { notes.push(doubt_reason(doubt)) }
  if not trading_day.serials.is_empty() { notes.push(notice_list(trading_day.serials)) }
  notes.append(skipped_notes(trading_day))

  date = zone.format("%F %a", utc_midnight(trading_day.day))
  line = "{date}  {hours_text(calendar, trading_day)}"
  if notes.is_empty() { line } else { "{line}  ({notes.join("; ")})" }
}

// Two reasons that differ only in their control characters are shown as one.
fn ending(reasons: [Text]) -> Text {
  if reasons.is_empty() { return "" }
  "  {Set.of(reasons.map(reason => from_mail(reason))).keys().join("; ")}"
}

// The times are read back from the sessions' instants, so they're what the clocks really show.
fn hours_text(calendar: Calendar, trading_day: TradingDay) -> Text {
  if trading_day.doubt is not none { return "unknown" }
  if trading_day.sessions.is_empty() { return "closed" }

  local = calendar.zone_of(trading_day)
  periods = trading_day.sessions.map(session => {
    opens = wall_minute(local, trading_day.day, session.opens)
    closes = wall_minute(local, trading_day.day, session.closes)
    "{clock(opens)}-{closing_clock(closes)}"
  })

  "{periods.join(", ")} {trading_day.zone_name}"
}

fn wall_minute(local: Zone, day: Day, instant: Moment) -> Int {
  ((instant - utc_midnight(day)).seconds() + local.offset_at(instant).seconds).floor_div(60)
}
