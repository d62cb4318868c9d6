// Reads a week's hours, which the schedules give line by line and a notice gives in one field.
import engine/hours { Hours, Week, has_overlap }
import ./values { Invalid, invalid, parse_hours }

// The hours of the weekdays that have been named so far. Monday is 0.
pub type NamedDays { hours: Map<Int, Hours> = Map() }

pub fn NamedDays.new() -> NamedDays { NamedDays {} }

pub fn NamedDays.is_empty(self) -> Bool { @hours.is_empty() }

// Gives sessions, or "closed", to a day or a run of days. `expected` says what else `days` could
// have been, if it's neither.
pub fn NamedDays.add(edit self, days: Str, hours: Str, expected: Str) fails Invalid {
  for weekday in parse_weekdays(days, expected) {
    if @hours.has(weekday) { fail invalid("{weekday_names[weekday]} already has hours") }
    @hours[weekday] = if hours.equals_no_case_ascii("closed") { [] } else { parse_hours(hours) }
  }
}

// A day that wasn't named is closed.
pub fn NamedDays.week(self) -> Week {
  week: List<Hours> = List.filled_by(7, weekday => @hours.get(weekday) else [])
  week
}

// Reads groups such as "Mon-Thu 10:00-17:30; Fri 10:00-14:00".
pub fn parse_week(text: Str) -> Week fails Invalid {
  var named = NamedDays()
  for group in text.split(';') {
    // The days may have spaces of their own, as in "Mon - Fri".
    words = group.words().list()
    at = words.find_where(word => word[0].is_digit() or word.equals_no_case_ascii("closed"))
      else fail invalid(
        "\"{group.trim()}\" isn't days and their hours, such as Mon-Fri 09:30-16:00"
      )
    named.add(words[..at].join(" "), words[at..].join(" "), "a day such as Mon")
  }

  week = named.week()
  if has_overlap(week) { fail invalid("the sessions \"{text}\" overlap overnight") }
  week
}

// A quick test that any week passes, and little prose does.
pub fn starts_with_weekday(text: Str) -> Bool {
  weekday_names.any(name => name.equals_no_case_ascii(text.first_bytes(name.size)))
}

const weekday_names: [Str; 7] = ["Mon", "Tue", "Wed", "Thu", "Fri", "Sat", "Sun"]

// Reads one day, or a run of them, which may pass the end of the week as Sun-Thu does.
fn parse_weekdays(days: Str, expected: Str) -> List<Int> fails Invalid {
  (start, end) = days.cut('-')
  first = parse_weekday(start, expected)
  last = parse_weekday(end else start, expected)
  List.filled_by((last - first).floor_mod(7) + 1, i => (first + i) % 7)
}

fn parse_weekday(name: Str, expected: Str) -> Int fails Invalid {
  weekday_names.find_where(each => each.equals_no_case_ascii(name.trim()))
    else fail invalid("\"{name}\" isn't {expected}")
}
