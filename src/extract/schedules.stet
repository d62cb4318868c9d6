// Reads the file of regular weekly schedules:
//
//     Exchange: XNYS
//     Zone: America/New_York
//     Mon-Fri: 09:30-16:00
pub module

import engine/calendar { Schedule }
import engine/hours { Hours, has_overlap }
import ./values { Invalid, invalid, parse_exchange, parse_hours, parse_zone, tidy, zone_ambiguity }

pub data ScheduleError { line: Int, reason: Text }

type Draft { line: Int, exchange: Text, zone_name: Text? = none, weekdays: Map<Int, Hours> = Map() }

// Returns each exchange's schedule by its code.
pub fn parse(text: Str) -> Map<Text, Schedule> fails ScheduleError {
  var drafts = List<Draft>()
  for index, raw in text.lines() {
    line = tidy(raw.cut('#').0)
    if line.is_empty() { continue }
    add_line(edit drafts, index + 1, line) catch e {
      fail ScheduleError { line: index + 1, reason: e.reason }
    }
  }

  var schedules = Map<Text, Schedule>()
  for draft in drafts {
    schedules[draft.exchange] = draft.finish() catch e {
      fail ScheduleError { line: draft.line, reason: e.reason }
    }
  }

  schedules
}

fn add_line(edit drafts: List<Draft>, number: Int, line: Str) fails Invalid {
  (name, some(rest)) = line.cut(':') else fail invalid("expected a label, a colon and a value")
  label = name.trim().lower_ascii()
  value = rest.trim()
  if label == "exchange" {
    exchange = parse_exchange(value)
    if drafts.any(each => each.exchange == exchange) { fail invalid("{exchange} is listed twice") }
    drafts.push(Draft { line: number, exchange })
    return
  }

  edit draft = drafts.last() else fail invalid("an Exchange line has to come first")
  if label == "zone" {
    if draft.zone_name is not none { fail invalid("{draft.exchange} already has a zone") }
    draft.zone_name = parse_zone(value)
    if zone_ambiguity(value) is some(reason) { fail invalid(reason) }
    return
  }

  for weekday in parse_weekdays(label) {
    if draft.weekdays.has(weekday) { fail invalid("{weekday_names[weekday]} already has hours") }
    draft.weekdays[weekday] = if value.equals_no_case_ascii("closed") {
      []
    } else {
      parse_hours(value)
    }
  }
}

fn Draft.finish(self) -> Schedule fails Invalid {
  zone_name = @zone_name else fail invalid("{@exchange} has no Zone line")
  if @weekdays.is_empty() { fail invalid("{@exchange} has no hours") }
  week: List<Hours> = List.filled_by(7, weekday => @weekdays.get(weekday) else [])
  if has_overlap(week) {
    fail invalid("two of {@exchange}'s sessions overlap overnight")
  }

  Schedule { zone_name, week }
}

const weekday_names: [Str; 7] = ["Mon", "Tue", "Wed", "Thu", "Fri", "Sat", "Sun"]

// Reads one day, or a run of them, which may pass the end of the week as Sun-Thu does.
fn parse_weekdays(label: Str) -> List<Int> fails Invalid {
  (start, end) = label.cut('-')
  first = parse_weekday(start)
  last = parse_weekday(end else start)
  List.filled_by((last - first).floor_mod(7) + 1, i => (first + i) % 7)
}

fn parse_weekday(name: Str) -> Int fails Invalid {
  weekday_names.find_where(each => each.equals_no_case_ascii(name.trim()))
    else fail invalid("\"{name}\" isn't Exchange, Zone or a day such as Mon")
}
