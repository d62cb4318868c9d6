// Reads the file of regular weekly schedules:
//
//     Exchange: XNYS
//     Zone: America/New_York
//     Mon-Fri: 09:30-16:00
pub module

import engine/calendar { Schedule }
import engine/hours { has_overlap }
import ./values { Invalid, invalid, parse_exchange, parse_zone, tidy, zone_ambiguity }
import ./weeks { NamedDays }

pub data ScheduleError { line: Int, reason: Text }

type Draft { line: Int, exchange: Text, zone_name: Text? = none, weekdays: NamedDays = NamedDays() }

// Returns each exchange's schedule by its code.
pub fn parse(text: Str) -> Map<Text, Schedule> fails ScheduleError {
  var drafts = List<Draft>()
  for index, raw in text.lines() {
    line = tidy(raw.cut('#').0)
    if line.is_empty() { continue }
    add_line(edit drafts, index + 1, line) catch e {
      fail ScheduleError { line: index + 1, reason: e.reason }
    }
  }

  var schedules = Map<Text, Schedule>()
  for draft in drafts {
    schedules[draft.exchange] = draft.finish() catch e {
      fail ScheduleError { line: draft.line, reason: e.reason }
    }
  }

  schedules
}

fn add_line(edit drafts: List<Draft>, number: Int, line: Str) fails Invalid {
  (name, some(rest)) = line.cut(':') else fail invalid("expected a label, a colon and a value")
  label = name.trim().lower_ascii()
  value = rest.trim()
  if label == "exchange" {
    exchange = parse_exchange(value)
    if drafts.any(each => each.exchange == exchange) { fail invalid("{exchange} is listed twice") }
    drafts.push(Draft { line: number, exchange })
    return
  }

  edit draft = drafts.last() else fail invalid("an Exchange line has to come first")
  if label == "zone" {
    if draft.zone_name is not none { fail invalid("{draft.exchange} already has a zone") }
    draft.zone_name = parse_zone(value)
    if zone_ambiguity(value) is some(reason) { fail invalid(reason) }
    return
  }

  draft.weekdays.add(label, value, "Exchange, Zone or a day such as Mon")
}

fn Draft.finish(self) -> Schedule fails Invalid {
  zone_name = @zone_name else fail invalid("{@exchange} has no Zone line")
  if @weekdays.is_empty() { fail invalid("{@exchange} has no hours") }
  week = @weekdays.week()
  if has_overlap(week) {
    fail invalid("two of {@exchange}'s sessions overlap overnight")
  }

  Schedule { zone_name, week }
}
