// Compares all four commands' reports for generated mail with a slow model, around clock changes.
// The model calls none of the program's code. cases.tests says how it counts dates and instants.
import engine/calendar { Calendar }
import extract/archive { Archive }
import extract/sample_mail { archive_of }
import extract/schedules
import extract/values { DateRange }
import report/answers
import report/check
import report/listing
import report/wording { Report }
import ./cases { Change, Draw, Fault, Format, Number, SampleWeek, Season, faulty_mail }

type Span = (Int, Int)

// All the mail, in the order that it's read.
type World { season: Season, schedule: SampleWeek, all: List<Draw>, refused: List<Draw> = [] }

// Early closes are judged by the weeks and zones as they were sent. After that, a refused notice
// gives nothing.
fn world_of(season: Season, schedule: SampleWeek, all: List<Draw>) -> World {
  as_sent = World { season, schedule, all }
  refused = all.filter(sent => as_sent.needs_mark(sent) or as_sent.brings_new_zone(sent))
  World { ..as_sent, refused }
}

const day_names: [Str; 7] = ["Fri", "Sat", "Sun", "Mon", "Tue", "Wed", "Thu"]

fn hours_of(week: SampleWeek, day: Int) -> List<Span> {
  name = day_names[day.floor_mod(7)]
  match week {
    :with_lunch if name is not ("Sat" | "Sun") => [(540, 720), (780, 960)]
    :from_the_eve if name is not ("Sat" | "Sun") => [(-420, 975)]
    :from_sunday if name is not ("Fri" | "Sat") => [(10, 105), (135, 690)]
    :past_midnight if name is not ("Sat" | "Sun") => [(540, 900), (1260, 1590)]
    :six_days if name is "Fri" | "Sat" => [(540, 660)]
    :six_days if name != "Sun" => [(540, 720), (780, 960)]
    else => []
  }
}

fn World.gives_to(self, sent: Draw, day: Int) -> Bool {
  sent.first <= day <= sent.last and not @refused.has(sent)
}

fn World.week_in(self, sent: Draw, day: Int) -> List<Span>? {
  if @gives_to(sent, day) { hours_of(try sent.week, day) } else { none }
}

// The date's regular hours, by each version of the latest notice that stands and gives it a week.
fn World.regulars(self, day: Int) -> List<List<Span>> {
  giving = @all.filter(sent => @week_in(sent, day) is not none and not @is_gone(sent.serial))
  latest = giving.map(sent => sent.serial).max() else return [hours_of(@schedule, day)]
  giving.filter(sent => sent.serial == latest).filter_map(sent => @week_in(sent, day))
}

fn until(hours: [Span], cutoff: Int) -> List<Span> {
  hours.map(((from, to)) => (from, min(to, cutoff))).filter(((from, to)) => from < to)
}

// It has no day mark, and on one of its dates its time is only in a session on another day.
fn World.needs_mark(self, sent: Draw) -> Bool {
  time = match sent.change {
    :half_day => 660
    :late => 1200
    :small_hours => 140
    else => return false
  }

  any day in sent.first..=sent.last {
    @regulars(day).any(usual => {
      inside =
        [-1, 0, 1].filter(shift => { usual.any(((from, to)) => from < time + shift * 1440 <= to) })

      not inside.is_empty() and not inside.has(0)
    })
  }
}

// It's an early close with a zone and no week, and one of its dates had another zone before it.
fn World.brings_new_zone(self, sent: Draw) -> Bool {
  zone = sent.zone else return false
  if sent.week is not none or not sent.change.value.starts_with("close at") { return false }

  lower = @all.filter(other => other.serial < sent.serial and not @is_gone(other.serial))
  any day in sent.first..=sent.last {
    giving = lower.filter(other => @zone_in(other, day) is not none)
    latest = giving.map(other => other.serial).max()
    (latest is none and zone != :home)
      or giving.any(other => other.serial == latest and @zone_in(other, day) != zone)
  }
}

fn World.stops(self, sent: Draw) -> Bool { @refused.has(sent) and not @is_gone(sent.serial) }

fn World.is_stopped(self) -> Bool { @all.any(sent => @stops(sent)) }

fn World.hours_in(self, sent: Draw, day: Int, usual: List<Span>) -> List<Span>? {
  if sent.change.label != "Hours" or not @gives_to(sent, day) { return none }

  if usual.is_empty() and sent.first < sent.last and not sent.is_listed { return usual }
  hours: List<Span> = match sent.change {
    :holiday => []
    :half_day => until(usual, 660)
    :morning => [(540, 660)]
    :late => until(usual, 1200)
    :small_hours => until(usual, 140)
    :on_the_eve => until(usual, -240)
    :after_midnight => until(usual, 1580)
    :night => [(60, 120), (120, 180), (240, 360)]
    :brief => [(20, 40), (95, 125), (130, 145), (170, 185)]
    :overnight => [(1080, 2040)]
    :eve => [(-540, 480)]
    :regular | :tokyo | :fixed | :home | :withdrawal => usual
  }

  hours
}

fn World.zone_in(self, sent: Draw, day: Int) -> Change? {
  if not @gives_to(sent, day) { return none }
  if sent.change.label == "Zone" { sent.change } else { sent.zone }
}

fn World.offset(self, zone: Change, instant: Int) -> Int {
  match zone {
    :tokyo => 540
    :fixed => -585
    else => if instant < @season.change_at { @season.before } else { @season.after }
  }
}

// Walks forward until the clock on the wall reaches this time.
fn World.reach(self, zone: Change, wall: Int) -> Int {
  var instant = wall - 720
  while instant + @offset(zone, instant) < wall { instant += 5 }
  instant
}

fn World.is_gone(self, serial: Int) -> Bool {
  @all.any(a => @all.filter(b => b.serial == a.serial).all(b => b.replaces == serial))
}

fn World.says_the_same(self, a: Draw, b: Draw) -> Bool {
  a.replaces == b.replaces and every day in 0..=4 {
    @week_in(a, day) == @week_in(b, day)
      and @zone_in(a, day) == @zone_in(b, day)
      and @regulars(day).all(usual => @hours_in(a, day, usual) == @hours_in(b, day, usual))
  }
}

fn World.has_rival(self, sent: Draw) -> Bool {
  @all.any(other => other.serial == sent.serial and not @says_the_same(sent, other))
}

// If the date is in doubt, `open` is empty, and it might be open at any instant of `span`.
type ModelDay {
  day: Int,
  span: Span,
  zone: Change = :home,
  open: List<Span> = [],
  serials: List<Int> = [],
  skipped: List<Int> = [],
  disputed: Int? = none,
  overlaps: Int? = none,
  reasons: List<Text> = [],
}

fn World.draft(self, day: Int) -> ModelDay {
  standing = @all.filter(sent => not @is_gone(sent.serial))
  usual = @regulars(day)[0]
  by_week = standing.filter(sent => @week_in(sent, day) is not none).max_by(sent => sent.serial)
  by_hours =
    standing.filter(sent => @hours_in(sent, day, usual) is not none).max_by(sent => sent.serial)
  by_zone = standing.filter(sent => @zone_in(sent, day) is not none).max_by(sent => sent.serial)
  var serials = List<Int>()
  for winner in [by_week, by_hours, by_zone] {
    sent = winner else continue
    serials.push_unique(sent.serial)
    if @has_rival(sent) or @all.any(other => other.replaces == sent.serial) {
      weeks = standing.filter_map(other => @week_in(other, day)) + [hours_of(@schedule, day)]
      possible = weeks.flat_map(week => {
        week + standing.flat_map(other => @hours_in(other, day, week) else [])
      })

      zones = standing.filter_map(other => @zone_in(other, day)) + [Change.home]
      return ModelDay { day, span: @span_of(day, possible, zones), disputed: sent.serial }
    }
  }

  hours = (if by_hours is some(sent) { @hours_in(sent, day, usual) } else { none }) else usual
  zone = (if by_zone is some(sent) { @zone_in(sent, day) } else { none }) else Change.home
  midnight = day * 1440
  open = hours.map(((from, to)) => (@reach(zone, midnight + from), @reach(zone, midnight + to)))
  skipped = hours.map(((from, _)) => from).filter(from => {
    instant = @reach(zone, midnight + from)
    instant + @offset(zone, instant) != midnight + from
  })

  // Each version has at most one reason, so they come in the order of their text.
  reasons = standing
    .filter(sent => sent.serial == by_hours?.serial)
    .map(sent => "{sent.reason?.shown else ""}")
    .filter(reason => not reason.is_empty())

  span = @span_of(day, hours, [zone])
  ModelDay {
    day,
    span,
    zone,
    open: open.filter(((from, to)) => from < to),
    serials,
    skipped,
    reasons: Set.of(reasons).keys().sorted(),
  }
}

fn World.span_of(self, day: Int, hours: [Span], zones: [Change]) -> Span {
  var from = Int.max_value(), to = Int.min_value()
  for (opens, closes) in hours + [(0, 1440)] {
    for zone in zones {
      from = min(from, @reach(zone, day * 1440 + opens))
      to = max(to, @reach(zone, day * 1440 + closes))
    }
  }

  (from, to)
}

fn ModelDay.session_at(self, instant: Int) -> Span? {
  @open.first_where(((from, to)) => from <= instant < to)
}

// Two sessions overlap if one opens during the other.
fn World.days(self) -> List<ModelDay> {
  drafts = List.filled_by(16, i => @draft(i - 4))
  drafts.map(a => {
    b = drafts.first_where(b => b.day != a.day and (opens_during(a, b) or opens_during(b, a)))
      else return a
    ModelDay { ..a, open: [], overlaps: b.day }
  })
}

fn opens_during(a: ModelDay, b: ModelDay) -> Bool {
  a.open.any(((from, _)) => b.session_at(from) is not none)
}

fn World.doubt(self, date: ModelDay) -> Text? {
  if date.disputed is some(serial) { return "notice {serial} is in dispute" }
  "a session overlaps one of {@season.date(try date.overlaps)}"
}

fn hh_mm(minutes: Int) -> Text { "{(minutes / 60).zero_pad(2)}:{(minutes % 60).zero_pad(2)}" }

fn clock(minute: Int, is_close: Bool = false) -> Text {
  days = (minute - Int(is_close)).floor_div(1440)
  hh_mm(minute - days * 1440) + ["(-1)", "", "(+1)"][days + 1]
}

fn World.stamp(self, zone: Change, instant: Int) -> Text {
  offset = @offset(zone, instant)
  wall = instant + offset
  "{@season.date(wall.floor_div(1440))}T{hh_mm(wall.floor_mod(1440))}:00"
    + "{if offset < 0 { "-" } else { "+" }}{hh_mm(offset.abs())}"
}

fn ModelDay.notices(self) -> List<Text> {
  match @serials.sorted() {
    [one] => ["notice {one}"]
    [one, other] => ["notices {one}, {other}"]
    [one, other, third] => ["notices {one}, {other}, {third}"]
    else => []
  }
}

fn ModelDay.shifts(self) -> List<Text> {
  @skipped.map(minute => "the session at {clock(minute)} starts in a skipped hour")
}

// Warns of the dates that are under way at some time from `from` to `to`.
fn World.warnings(self, days: [ModelDay], from: Int, to: Int) -> List<Text> {
  days
    .filter(date => date.span.0 <= to and from < date.span.1)
    .flat_map(date => date.shifts().map(note => "on {@season.date(date.day)}, {note}"))
}

fn World.unknown(self, date: ModelDay) -> Text {
  "unknown: on {@season.date(date.day)}, {@doubt(date) else panic("it's in doubt")}"
}

fn World.status(self, days: [ModelDay], instant: Int) -> Report {
  warnings = @warnings(days, instant, instant)
  for date in days {
    (from, to) = date.session_at(instant) else continue
    line = "open from {@stamp(date.zone, from)} to {@stamp(date.zone, to)}"
      + date.notices().map(note => " ({note})").join("")
    return Report { verdict: :yes, lines: [line], warnings }
  }

  doubted = days.first_where(
    date => date.span.0 <= instant < date.span.1 and @doubt(date) is not none
  ) else return Report { verdict: :no, lines: ["closed"], warnings }
  Report { verdict: :unknown, lines: [@unknown(doubted)], warnings }
}

fn World.next_open(self, days: [ModelDay], instant: Int) -> Report {
  (opens, zone) = days
      .flat_map(date => date.open.map(((from, _)) => (from, date.zone)))
      .filter(((from, _)) => instant < from)
      .min_by(((from, _)) => from)
    else panic("the last dates are regular")

  on_the_way = days.filter(date => instant < date.span.1 and date.span.0 < opens)
  if on_the_way.filter(date => @doubt(date) is not none).min_by(date => date.span.0) is some(date) {
    warnings = @warnings(days, instant, date.span.0)
    return Report { verdict: :unknown, lines: [@unknown(date)], warnings }
  }

  Report { verdict: :yes, lines: [@stamp(zone, opens)], warnings: @warnings(days, instant, opens) }
}

fn World.calendar(self, days: [ModelDay]) -> Report {
  lines = days.map(date => {
    doubt = @doubt(date)
    times = date.open.map(((from, to)) => {
      opens = from + @offset(date.zone, from) - date.day * 1440
      closes = to + @offset(date.zone, to) - date.day * 1440
      "{clock(opens)}-{clock(closes, is_close: true)}"
    })

    hours: Text = if doubt is not none {
      "unknown"
    } else if times.is_empty() {
      "closed"
    } else {
      "{times.join(", ")} {if date.zone == :home { @season.zone } else { date.zone.value }}"
    }

    var notes = date.notices() + date.shifts()
    if doubt is some(reason) { notes.insert(0, reason) }
    var line = "{@season.date(date.day)} {day_names[date.day.floor_mod(7)]}  {hours}"
    if not notes.is_empty() { line.add("  ({notes.join("; ")})") }
    if doubt is none and not date.reasons.is_empty() { line.add("  {date.reasons.join("; ")}") }
    line
  })

  Report {
    verdict: if days.any(date => @doubt(date) is not none) { :unknown } else { :yes },
    lines,
  }
}

// A mail is named only as far as its number.
fn World.check(self, days: [ModelDay]) -> Report {
  var problems = List<Text>(), notes = List<Text>()
  for index, sent in @all {
    if @stops(sent) { problems.push("unreadable: box, mail {index + 1}") }
  }

  for serial in 1..=7 {
    versions = @all.filter(sent => sent.serial == serial)
    matters = not @is_gone(serial)
      or versions.any(sent => sent.replaces is some(earlier) and not @is_gone(earlier))
    if not matters or not versions.any(sent => @has_rival(sent)) { continue }

    problems.push("conflict: X notice {serial}")
    var number = 0
    for at, version in versions {
      if versions[..at].any(earlier => @says_the_same(earlier, version)) { continue }
      number += 1
      for index, sent in @all {
        if sent.serial == serial and @says_the_same(sent, version) {
          problems.push("  version {number}: box, mail {index + 1}")
        }
      }
    }
  }

  for date in days {
    place = "X on {@season.date(date.day)}"
    if date.overlaps is some(other) {
      problems.push("overlap: {place}, with a session of {@season.date(other)}")
    }

    notes.append(date.shifts().map(note => "clock shift: {place}, {note}"))
  }

  if problems.is_empty() {
    return Report { verdict: :yes, lines: notes + ["nothing to settle"] }
  }

  Report { verdict: :unknown, lines: problems + notes }
}

// The rest is the real program's side.
type Desk { archive: Archive, schedules: Map<Text, calendar.Schedule>, range: DateRange }

fn World.desk(self, more_mail: Str = "") -> Desk {
  Desk {
    archive: archive_of(@all.map(sent => sent.mail(@season)) + ["{more_mail}"]),
    schedules: schedules.parse("Exchange: X\nZone: {@season.zone}\n{@schedule.line}"),
    range: DateRange { first: @season.date(-4).day_number(), last: @season.date(11).day_number() },
  }
}

fn Desk.calendar(self) -> Calendar { @archive.calendar_for("X", @schedules["X"]) }

fn Desk.check(self) -> Report {
  report = check.review(@archive, @schedules, @range)
  Report { ..report, lines: report.lines.map(line => "{line.cut_text(" \"Hi\"").0}") }
}

fn sent_from(drawn: [(Draw, Bool)], has_weeks: Bool) -> List<Draw> {
  drawn.first_items(6).flat_map(((draw, is_resent)) => {
    sent = Draw { ..draw, week: if has_weeks { draw.week } else { none } }.made_valid()
    copies: List<Draw> = if is_resent { [sent, sent.reworded()] } else { [sent] }
    copies
  })
}

test "the answers are the model's, in whichever order the mail is read" (
  season: Season,
  schedule: SampleWeek,
  drawn: List<(Draw, Bool)>,
  is_reversed: Bool,
) {
  set_time_limit(120s)
  world = world_of(season, schedule, sent_from(drawn, each(false, true)))
  days = world.days()
  desk = World { ..world, all: if is_reversed { world.all.reversed() } else { world.all } }.desk()
  if world.is_stopped() {
    expect desk.calendar() fails archive.Blocked { .. }
    return
  }

  real = desk.calendar()

  // Every hour is asked about, and both sides of each edge.
  var instants = Set.of(List.filled_by(180, hour => (hour - 30) * 60))
  for date in days[3..10] {
    for (from, to) in date.open + [date.span] { instants.extend([from - 1, from, to - 1, to]) }
  }

  for instant in instants {
    expect answers.status(real, season.at(instant)) == world.status(days, instant)
    expect answers.next_open(real, season.at(instant)) == world.next_open(days, instant)
  }
}

fn expect_calendar(world: World, desk: Desk) {
  if world.is_stopped() {
    expect desk.calendar() fails archive.Blocked { .. }
  } else {
    reasons = desk.archive.reasons_for("X")
    expect listing.list_days(desk.calendar(), reasons, desk.range) == world.calendar(world.days())
  }
}

test "calendar and check print what the model does" (
  season: Season,
  schedule: SampleWeek,
  drawn: List<(Draw, Bool)>,
) {
  set_time_limit(120s)
  world = world_of(season, schedule, sent_from(drawn, each(false, true)))
  desk = world.desk()
  expect desk.check() == world.check(world.days())
  expect_calendar(world, desk)
}

test "an unreadable notice stops every answer, and leaves no trace once it's replaced" (
  drawn: List<(Draw, Bool)>,
  serial: Number,
  has_weeks: Bool,
) {
  set_time_limit(120s)
  world = world_of(:spring, :with_lunch, sent_from(drawn, has_weeks))
  desk = world.desk(faulty_mail(serial, each(Fault.all), each(Format.all)))
  unreadable = "unreadable: box, mail {world.all.size + 1}"
  expect desk.check().lines.has(unreadable) == not world.is_gone(serial)
  if not world.is_gone(serial) {
    expect desk.calendar() fails archive.Blocked { .. }
  } else if not world.all.any(sent => sent.serial == serial and sent.replaces is not none) {
    // If another version replaces a notice and this one doesn't, that notice is rightly in dispute.
    expect_calendar(world, desk)
  }
}

test "a replaced notice's week changes no conflict, refusal or date" (
  schedule: SampleWeek,
  drawn: List<(Draw, Bool)>,
  draw: Draw,
) {
  set_time_limit(120s)
  gone = Draw {
    ..draw,
    serial: min(draw.serial, 6),
    replaces: none,
    change: :regular,
    week: each(SampleWeek.all),
  }

  others = sent_from(drawn, true).filter(sent => sent.serial != gone.serial and sent.serial != 7)
  rest =
    others + [Draw { ..draw, serial: 7, replaces: gone.serial, change: :withdrawal, week: none }]
  world = world_of(:spring, schedule, rest.map(sent => sent.made_valid()))
  desk = world.desk(gone.made_valid().mail(:spring))
  expect desk.check() == world.desk().check()
  expect_calendar(world, desk)
}
