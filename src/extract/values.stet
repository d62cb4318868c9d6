// Reads the values that notices and schedules are made of.
pub module

import time
import unicode
import engine/clocks
import engine/hours { Hours, Minute, Period, is_in_order, minutes_per_day }
import engine/notices { Day, HoursChange, Serial, last_day }

pub data Invalid { reason: Text }

pub fn invalid(reason: Str) -> Invalid { Invalid { reason } }

// Mail programs put in no-break spaces, dashes and byte-order marks that a reader can't tell from
// the plain ones.
pub fn tidy(text: Str) -> Text { tidy_spaces(text.replace("\u{2013}", "-")) }

// A reason is shown and not parsed, so it keeps its dashes.
pub fn tidy_spaces(text: Str) -> Text { unicode.words(text.replace("\u{feff}", "")).join(" ") }

// Codes are compared without regard to case.
pub fn parse_exchange(text: Str) -> Text fails Invalid {
  is_code = not text.is_empty()
    and text.bytes.all(b => b.is_letter() or b.is_digit() or b is '-' | '_' | '.')
  if not is_code {
    fail invalid("\"{text}\" isn't an exchange code, such as XNYS")
  }

  text.upper_ascii()
}

pub fn parse_serial(text: Str) -> Serial fails Invalid {
  text.parse_digits(10) else fail invalid("\"{text}\" isn't a serial, which is a whole number")
}

pub fn parse_serials(text: Str) -> List<Serial> fails Invalid {
  text.split(',').list().map(item => parse_serial(item.trim()))
}

const zone_forms =
  "Give a name with a slash, such as America/New_York, or UTC, or an offset such as UTC-05:00"

// Takes any name that the database has, even one that `zone_ambiguity` goes on to refuse.
pub fn parse_zone(name: Str) -> Text fails Invalid {
  if clocks.load_zone(name) is none {
    fail invalid("\"{name}\" isn't a known time zone. {zone_forms}")
  }

  name
}

// Returns why a known zone can't be followed, if it can't. The database's EST has no summer time,
// but someone who writes that may well mean New York's clocks.
pub fn zone_ambiguity(name: Str) -> Text? {
  if name.has('/') or name.starts_with("UTC") { return none }
  "the time zone \"{name}\" is ambiguous. {zone_forms}"
}

// Reads 2027-12-24, 24 December 2027 or 24 Dec 2027. A form like 01/02/2027 would need a guess.
pub fn parse_day(text: Str) -> Day fails Invalid {
  date = time.Date.parse(text)
    else parse_worded_date(text)
    else fail invalid("\"{text}\" isn't a date, such as 2027-12-24")
  Day.of(date.day_number()) else fail invalid("{text} is outside the years 1 to 9998")
}

fn parse_worded_date(text: Str) -> time.Date? {
  [day, month, year] = text.words().list() else return none
  if year.size != 4 { return none }
  index = try time.month_names.find_where(name => {
    month.equals_no_case_ascii(name) or month.equals_no_case_ascii(name.first_bytes(3))
  })

  time.Date.of(try year.parse_digits(10), index + 1, try day.parse_digits(10))
}

pub data DateRange { first: Day, last: Day } where first <= last

// Reads a list whose items are "DATE", "DATE to DATE" or "DATE onward".
pub fn parse_dates(text: Str) -> List<DateRange> fails Invalid {
  text.lower_ascii().split(',').list().map(item => parse_range(item.trim()))
}

fn parse_range(text: Str) -> DateRange fails Invalid {
  if text.strip_suffix(" onward") is some(start) {
    return DateRange { first: parse_day(start), last: last_day }
  }

  (start, end) = text.cut_text(" to ")
  first = parse_day(start)
  last = parse_day(end else start)
  if last < first { fail invalid("\"{text}\" ends before it begins") }
  DateRange { first, last }
}

// Reads "closed", "regular", "close at TIME" or a list of sessions.
pub fn parse_hours_change(text: Str) -> HoursChange fails Invalid {
  lower = text.lower_ascii()
  if lower == "closed" { return :closed }
  if lower == "regular" { return :regular }
  if lower.strip_prefix("close at ") is some(cutoff) { return :early_close(parse_minute(cutoff)) }
  :special(parse_hours(text))
}

// Reads a list such as "09:00-11:30, 12:30-15:00".
pub fn parse_hours(text: Str) -> Hours fails Invalid {
  periods = text.split(',').list().map(item => parse_period(item.trim()))
  in_order = periods.sorted_by(period => period.opens)
  if not is_in_order(in_order) { fail invalid("the sessions \"{text}\" overlap") }
  in_order
}

fn parse_period(text: Str) -> Period fails Invalid {
  // The opening time may have a dash of its own, in (-1).
  dash = find_dash(text) else fail invalid("\"{text}\" isn't a session, such as 09:30-16:00")
  opens = parse_minute(text[..dash].trim())
  closes = parse_minute(text[dash + 1..].trim())
  if closes <= opens {
    fail invalid("\"{text}\" doesn't open before it closes. Mark an overnight time (-1) or (+1)")
  }

  Period { opens, closes }
}

fn find_dash(text: Str) -> Size? {
  for at in 1..text.size {
    if text[at] == '-' and text[at - 1] != '(' { return at }
  }

  none
}

// Reads HH:MM, with (-1) after it for the day before, or (+1) for the day after. An hour needs both
// its digits, since 1:00 might mean the afternoon.
fn parse_minute(text: Str) -> Minute fails Invalid {
  (clock, mark) = text.cut('(')
  not_a_time = invalid("\"{text}\" isn't a time, such as 09:30")
  days = match mark else "" {
    "" if mark is none => 0
    "-1)" => -1
    "+1)" => 1
    else => fail not_a_time
  }

  days * minutes_per_day + (parse_clock(clock.trim()) else fail not_a_time)
}

// For hours that can be read, returns whether they have a (-1) or a (+1).
pub fn has_day_mark(text: Str) -> Bool { text.has('(') }

fn parse_clock(text: Str) -> Int? {
  if text == "24:00" { return minutes_per_day }
  if text.size != "09:30".size { return none }
  clock = try time.TimeOfDay.parse(text)
  clock.hour * 60 + clock.minute
}
