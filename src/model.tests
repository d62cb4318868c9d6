// Compares the answers for generated mail with a slow model, around both of New York's clock
// changes in 2027. The model works in whole hours, and calls none of the program's code.
import time
import engine/calendar { Calendar }
import engine/queries { Instant }
import extract/archive { Archive }
import extract/schedules
import report/answers
import report/wording { Verdict }

// Hours are counted from 00:00 UTC on the Friday before the change.
table Season | friday: Str  | change_at: Int | before: Int | after: Int {
  spring     | "2027-03-12" | 55             | -5          | -4
  autumn     | "2027-11-05" | 54             | -4          | -5
}

table Change | line: Str {
  holiday    | "Hours: closed"
  regular    | "Hours: regular"
  half_day   | "Hours: close at 11:00"
  late       | "Hours: close at 20:00"
  night      | "Hours: 01:00-02:00, 02:00-03:00, 04:00-06:00"
  overnight  | "Hours: 18:00-10:00(+1)"
  eve        | "Hours: 15:00(-1)-08:00"
  tokyo      | "Zone: Asia/Tokyo"
  home       | "Zone: America/New_York"
}

type Number = Int where 1 <= it <= 7
type Offset = Int where 0 <= it <= 4
type Sent { serial: Number, replaces: Number?, first: Offset, last: Offset, change: Change }

const schedule = "Exchange: X\nZone: America/New_York\nMon-Fri: 09:00-12:00, 13:00-16:00"

fn regular_hours(day: Int) -> List<(Int, Int)> {
  if day.floor_mod(7) is 1 | 2 { [] } else { [(9, 12), (13, 16)] }
}

fn Sent.hours_on(self, day: Int) -> List<(Int, Int)> {
  usual = regular_hours(day)
  if usual.is_empty() and @first < @last { return [] }
  match @change {
    :holiday => []
    :half_day => if usual.is_empty() { [] } else { [(9, 11)] }
    :night => [(1, 2), (2, 3), (4, 6)]
    :overnight => [(18, 34)]
    :eve => [(-9, 8)]
    :regular | :late | :tokyo | :home => usual
  }
}

// Walks forward until the clock on the wall reaches this hour.
fn reach(season: Season, is_tokyo: Bool, wall: Int) -> Int {
  var hour = wall - 12
  loop {
    new_york = if hour < season.change_at { season.before } else { season.after }
    if hour + (if is_tokyo { 9 } else { new_york }) >= wall { return hour }
    hour += 1
  }
}

fn is_gone(all: [Sent], serial: Int) -> Bool {
  all.any(a => all.filter(b => b.serial == a.serial).all(b => b.replaces == serial))
}

// If the date is in doubt, `open` is empty, and it might be open at any hour of `span`.
type ModelDay { open: List<(Int, Int)> = [], span: (Int, Int), is_doubted: Bool = false }

fn model_day(season: Season, all: [Sent], day: Int) -> ModelDay {
  touching = all.filter(sent => sent.first <= day <= sent.last and not is_gone(all, sent.serial))
  about_hours = touching.filter(sent => sent.change is not (:tokyo | :home))
  about_zone = touching.filter(sent => sent.change is :tokyo | :home)
  hours_winner = about_hours.max_by(sent => sent.serial)
  zone_winner = about_zone.max_by(sent => sent.serial)
  is_doubted = [hours_winner, zone_winner].any(winner => {
    winner is some(w) and all.any(x => x.replaces == w.serial or (x.serial == w.serial and x != w))
  })

  if is_doubted {
    possible = about_hours.flat_map(sent => sent.hours_on(day))
    zones = [false, about_zone.any(sent => sent.change == :tokyo)]
    return ModelDay { span: span_of(season, day, possible, zones), is_doubted }
  }

  hours = if hours_winner is some(sent) { sent.hours_on(day) } else { regular_hours(day) }
  is_tokyo = zone_winner?.change == :tokyo
  open = hours.map(((from, to)) => {
    (reach(season, is_tokyo, day * 24 + from), reach(season, is_tokyo, day * 24 + to))
  })

  ModelDay {
    open: open.filter(((from, to)) => from < to),
    span: span_of(season, day, hours, [is_tokyo]),
  }
}

fn span_of(season: Season, day: Int, hours: [(Int, Int)], zones: [Bool]) -> (Int, Int) {
  var from = Int.max_value(), to = Int.min_value()
  for (opens, closes) in hours + [(0, 24)] {
    for is_tokyo in zones {
      from = min(from, reach(season, is_tokyo, day * 24 + opens))
      to = max(to, reach(season, is_tokyo, day * 24 + closes))
    }
  }

  (from, to)
}

fn ModelDay.is_open(self, hour: Int) -> Bool { @open.any(((from, to)) => from <= hour < to) }

fn model_days(season: Season, all: [Sent]) -> List<ModelDay> {
  drafts = List.filled_by(16, i => model_day(season, all, i - 4))
  drafts.map(draft => {
    is_shared = any hour in draft.span.0..draft.span.1 {
      draft.is_open(hour) and drafts.count(other => other.is_open(hour)) > 1
    }

    if is_shared { ModelDay { span: draft.span, is_doubted: true } } else { draft }
  })
}

fn is_doubted(days: [ModelDay], hour: Int) -> Bool {
  days.any(day => day.is_doubted and day.span.0 <= hour < day.span.1)
}

fn model_status(days: [ModelDay], hour: Int) -> Verdict {
  if days.any(day => day.is_open(hour)) {
    :yes
  } else if is_doubted(days, hour) {
    :unknown
  } else {
    :no
  }
}

// Returns none if it's unknown.
fn model_next_open(days: [ModelDay], after: Int) -> Int? {
  var hour = after
  loop {
    if is_doubted(days, hour) { return none }
    hour += 1
    if days.any(day => day.open.any(((from, _)) => from == hour)) { return hour }
  }
}

fn Season.at(self, hour: Int) -> Instant {
  (time.Date.parse(@friday) else panic("no such date")).start_of_day() + 1h * hour
}

fn calendar_from_mail(season: Season, all: [Sent]) -> Calendar {
  var mailbox = ""
  for sent in all {
    mailbox.add("From a@b.example Mon Jan  4 09:00:00 2027\nSubject: Hi\n\n")
    mailbox.add("Exchange: X\nSerial: {sent.serial}\n")
    if sent.replaces is some(serial) { mailbox.add("Replaces: {serial}\n") }
    first = time.date(season.at(sent.first * 24))
    mailbox.add("Dates: {first} to {time.date(season.at(sent.last * 24))}\n{sent.change.line}\n\n")
  }

  var archive = Archive(), unread: List<u8>? = copy mailbox.bytes
  archive.add_mailbox("box", () => unread.take())
  archive.calendar_for("X", schedules.parse(schedule)["X"])
}

// A notice can only replace an earlier one, and its dates have to run forward.
fn Sent.made_valid(self) -> Sent {
  replaces: Number? = if @replaces is some(serial) and serial < @serial { serial } else { none }
  Sent { ..self, replaces, last: max(@first, @last) }
}

test "the answers are the model's, in whichever order the mail is read" (
  season: Season,
  drawn: List<Sent>,
  is_reversed: Bool,
) {
  set_time_limit(120s)
  all = drawn.first_items(6).map(sent => sent.made_valid())
  days = model_days(season, all)
  calendar = calendar_from_mail(season, if is_reversed { all.reversed() } else { all })
  for hour in -30..150 {
    expect answers.status(calendar, season.at(hour)).verdict == model_status(days, hour)

    next = answers.next_open(calendar, season.at(hour))
    expected = model_next_open(days, hour).map(found => season.at(found))
    expect next.verdict == if expected is none { :unknown } else { :yes }
    expect time.parse(next.lines[0]) == expected
  }
}
