// Notices that can be read but may mean something else, beside ones that are like them and are
// clear. Each has to stop its exchange exactly when it's unclear, and only until it's replaced.
import tzdata
import extract/archive { Blocked }
import extract/sample_mail { archive_of, enveloped, in_both_forms, notice, plain_mail }
import extract/schedules
import server/scenarios
import ./cases { Fields, Format }
import ./desk { given, needs_mark, zone_forms }

const weekdays = "Mon-Fri: 09:30-16:00"
const heading: Fields = [("Exchange", "X"), ("Serial", "7")]

fn is_stopped(days: Str, mails: [Text]) -> Bool {
  listed = schedules.parse("Exchange: X\nZone: UTC\n{days}")
  _ = archive_of(mails).calendar_for("X", listed["X"]) catch Blocked(_) { return true }
  false
}

// The mail gives notice 7.
fn expect_refusal(mail: Text, is_unclear: Bool, days: Str = weekdays) {
  withdrawal = Format.plain.mail([("Exchange", "X"), ("Serial", "8"), ("Withdraws", "7")])
  expect is_stopped(days, [mail]) == is_unclear
  expect not is_stopped(days, [mail, withdrawal]) and not is_stopped(days, [withdrawal, mail])
}

type Verb = replaces | supersedes | withdraws | cancels

test "a notice with no dates is believed only if all that it names is withdrawn or canceled" (
  first: Verb,
  others: List<Verb>,
  has_dates: Bool,
  format: Format,
) {
  // A sheet has just one such column.
  verbs = if format == :sheet { List.filled(1, first) } else { others.first_items(3) + [first] }
  var fields = heading + List.filled_by(verbs.size, at => ("{verbs[at].name}", "{at + 1}"))
  if has_dates {
    fields.append([("Dates", "2027-11-25"), ("Hours", "closed")])
  }

  mail = format.mail(fields)
  expect_refusal(mail, not has_dates and verbs.any(verb => verb is :replaces | :supersedes))

  // Even if it's refused, and then withdrawn, what it names stays replaced.
  garbled = format.mail([("Exchange", "X"), ("Serial", "{verbs.size}"), ("Dates", "soon")])
  withdrawal = format.mail([("Exchange", "X"), ("Serial", "8"), ("Cancels", "7")])
  expect not is_stopped(weekdays, [garbled, mail, withdrawal])
}

const overnight_schedules = """
  Exchange: XSGE
  Zone: Asia/Shanghai
  Mon-Fri: 09:00-15:00, 21:00-02:30(+1)

  Exchange: XCME
  Zone: America/Chicago
  Mon-Fri: 17:00(-1)-16:00
  """

const night_close = "Exchange: XSGE\nSerial: 1\nDates: 2027-11-24\nHours: close at 01:00"

test "an early close after midnight doesn't close the whole day" with scenarios {
  inputs = given([plain_mail(night_close)], overnight_schedules)
  flaw = needs_mark("2027-11-24", "01:00")
  inputs.expect_unreadable("calendar XSGE 2027-11-24 2027-11-24", flaw)
  inputs.expect_answer("check 2027-11-01 2027-12-31", 3, "unreadable: {flaw}")
}

test "an early close on the eve isn't passed over, though its range begins on days off"
    with scenarios {
  fields = "Dates: 2027-12-25 to 2027-12-27\nHours: close at 20:00"
  inputs = given([notice("XCME", 1, fields)], overnight_schedules)
  inputs.expect_unreadable("next-open XCME 2027-12-20T12:00Z", needs_mark("2027-12-27", "20:00"))
}

test "an early close is followed if it's marked, or is in no session" with scenarios {
  correction = """
    Exchange: XSGE
    Serial: 2
    Replaces: 1
    Dates: 2027-11-24
    Hours: close at 01:00(+1)
    Dates: 2027-11-25
    Hours: close at 18:00
    Dates: 2027-11-26
    Hours: close at 08:00
    Dates: 2027-11-27
    Hours: close at 01:00
    """

  inputs = given([plain_mail(correction), plain_mail(night_close)], overnight_schedules)
  inputs.expect_answer("calendar XSGE 2027-11-24 2027-11-27", 0, """
    2027-11-24 Wed  09:00-15:00, 21:00-01:00(+1) Asia/Shanghai  (notice 2)
    2027-11-25 Thu  09:00-15:00 Asia/Shanghai  (notice 2)
    2027-11-26 Fri  closed  (notice 2)
    2027-11-27 Sat  closed  (notice 2)
    """)
}

// Times are drawn in quarters of a day, so that they often meet.
type Edge = Int where -4 <= it <= 8
type Nudge = Int where -1 <= it <= 1
type DayShift = Int where -1 <= it <= 1
type Weekday = Int where 0 <= it < 7
type MoreDays = Int where 0 <= it <= 9

fn clock(minute: Int, days: DayShift) -> Text {
  "{(minute / 60).zero_pad(2)}:{(minute % 60).zero_pad(2)}{["(-1)", "", "(+1)"][days + 1]}"
}

fn edge_clock(edge: Edge) -> Text {
  days = min(edge.floor_div(4), 1)
  clock((edge - 4 * days) * 360, days)
}

// The exchange trades on one day of the week, from each even edge to the next. Its schedule says
// so, or else a later notice does, from the date `week_from`.
test "an early close is refused exactly if it needs a day mark that it lacks" (
  drawn: Set<Edge>,
  trades_on: Weekday,
  first: Weekday,
  more_days: MoreDays?,
  format: Format,
  nudge: Nudge,
  week_from: MoreDays?,
) {
  set_time_limit(120s)
  edges = drawn.keys().first_items(6).sorted()
  sessions = List.filled_by(edges.size / 2, at => (edges[2 * at], edges[2 * at + 1]))
  hours = sessions.map(((opens, closes)) => "{edge_clock(opens)}-{edge_clock(closes)}").join(", ")
  weekday = ["Mon", "Tue", "Wed", "Thu", "Fri", "Sat", "Sun"][trades_on]
  days = "{weekday}: {if sessions.is_empty() { "closed" } else { hours[..] }}"

  // 1 November 2027 is a Monday.
  until = more_days.map(more => "to {1 + first + more} Nov 2027") else "onward"
  is_touched = any day in first..=first + (more_days else 99) {
    day % 7 == trades_on and day >= (week_from else 0)
  }

  minute = (each(0..=4) * 360 + nudge).clamp(0, 1440)
  mark = each(-1, 0, 1)
  ends_session = [-1440, 0, 1440].map(shift => {
    sessions.any(((opens, closes)) => opens * 360 < minute + shift <= closes * 360)
  })

  change: Fields = [
    ("Dates", "{1 + first} Nov 2027 {until}"),
    ("Hours", "close at {clock(minute, mark)}"),
  ]

  is_unclear = mark == 0 and is_touched and ends_session.has(true) and not ends_session[1]
  mail = format.mail(heading + change)
  if week_from is some(from) {
    week = format.mail([
      ("Exchange", "X"),
      ("Serial", "9"),
      ("Dates", "{1 + from} Nov 2027 onward"),
      ("Weekly hours", days.replace(": ", " ")),
    ])

    expect_refusal(mail + week, is_unclear, "Mon: closed")
  } else {
    expect_refusal(mail, is_unclear, days)
  }
}

test "EST doesn't move New York's close by an hour in summer" with scenarios {
  fields = "Dates: 2027-07-02\nHours: close at 13:00\nTime zone: EST"
  inputs = given([notice("XNYS", 1, fields)])
  flaw = "box, mail 1 \"Hi\": the time zone \"EST\" is ambiguous. {zone_forms}"
  inputs.expect_unreadable("status XNYS 2027-07-02T13:30-04:00", flaw)
  inputs.expect_answer("check 2027-07-01 2027-12-31", 3, "unreadable: {flaw}")
}

test "GMT doesn't move London's regular hours in summer" with scenarios {
  inputs = given(
    [notice("XLON", 1, "Dates: 2027-12-27\nHours: closed")],
    "Exchange: XLON\nZone: GMT\nMon-Fri: 08:00-16:30\n",
  )
  inputs.expect_bad_input(
    "status XLON 2027-07-02T16:00Z",
    "hours: line 2: the time zone \"GMT\" is ambiguous. {zone_forms}",
  )
}

test "a zone may be UTC or a fixed offset" with scenarios {
  fields = "Dates: 2027-07-01\nZone: UTC\nDates: 2027-07-02\nZone: UTC-05:00"
  inputs = given([notice("XNYS", 1, fields)])
  inputs.expect_answer("calendar XNYS 2027-07-01 2027-07-02", 0, """
    2027-07-01 Thu  09:30-16:00 UTC  (notice 1)
    2027-07-02 Fri  09:30-16:00 UTC-05:00  (notice 1)
    """)
}

test "a notice or a schedule takes a zone exactly if it has a slash, or is UTC or an offset" {
  set_time_limit(120s)
  offsets: List<Text> = ["UTC+00:00", "UTC-05:00", "UTC+05:45"]
  unknown: List<Text> = ["EDT", "ET", "utc", "UTC+4", "GMT+01:00", "New York", "America/Gotham"]
  for at, name in tzdata.names() + offsets + unknown {
    is_clear = not unknown.has(name) and (name.has('/') or name == "UTC" or offsets.has(name))
    format = Format.all[at % Format.all.size]
    expect_refusal(format.mail(heading + [("Dates", "2027-07-02"), ("Zone", name)]), not is_clear)

    _ = schedules.parse("Exchange: X\nZone: {name}\n{weekdays}") catch e {
      expect not is_clear and e.line == 2
      expect e.reason.contains("\"{name}\"") and e.reason.contains("America/New_York")
      continue
    }

    expect is_clear
  }
}

// A clear change, and one that's nearly the same and isn't, for `overnight`.
table Pair | clear: Str                  | unclear: Str {
  night    | "Hours: close at 01:00(+1)" | "Hours: close at 01:00"
  midnight | "Hours: close at 24:00(-1)" | "Hours: close at 00:00"
  zone     | "Zone: America/New_York"    | "Zone: EST"
}

const overnight = "Mon-Fri: 21:00-02:30(+1)"
const dated = "Exchange: X\nSerial: 7\nDates: 2027-11-24"

test "an unclear version of a body isn't let pass for a clear one" {
  pair = each(Pair.all)
  (plain, shown) = each((pair.clear, pair.unclear), (pair.unclear, pair.clear))
  body = in_both_forms("{dated}\n{plain}", "<pre>{dated}\n{shown}</pre>")
  expect_refusal(enveloped(body), true, overnight)
}

test "an unclear notice can be replaced, even if its HTML is too garbled to say whose it is" {
  text = "{dated}\n{each(Pair.all).unclear}"
  body = in_both_forms(text, "<pre>{text.replace("Exchange:", "Exchange")}</pre>")
  expect_refusal(enveloped(body), true, overnight)
}
