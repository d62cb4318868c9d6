// Early closes that come with a zone.
import engine/calendar { Calendar }
import extract/archive { Blocked }
import extract/sample_mail { archive_of, enveloped, notice }
import extract/schedules
import extract/values { parse_day }
import server/scenarios
import ./cases { Fields, Format }
import ./desk { given }

fn moves_day(date: Str, zone: Str) -> Text {
  "on {date}, the zone \"{zone}\" beside an early close would move the whole day. "
    + "A change of zone needs Dates of its own"
}

test "a zone on an early close doesn't move the whole day" with scenarios {
  mail = notice("XNYS", 12, "Dates: 2027-11-26\nHours: close at 18:00\nTime zone: UTC")
  problem = moves_day("2027-11-26", "UTC")
  flaw = "box, mail 1 \"Hi\": {problem}"
  given([mail]).expect_unreadable("status XNYS 2027-11-26T12:00-05:00", flaw)
  given([mail]).expect_answer("check", 3, "unreadable: {flaw}")

  rows = "exchange,serial,dates,hours,zone\nXNYS,12,2027-11-26,close at 18:00,UTC"
  sheet = enveloped("Content-Type: text/csv\n\n{rows}")
  line = "unreadable: box, mail 1 \"Hi\", an attachment: {problem}"
  given([sheet]).expect_answer("check", 3, line)
}

test "an early close may repeat its date's zone, or come with a week" with scenarios {
  mails = [
    notice("XNYS", 10, "Dates: 2027-11-24\nZone: America/Chicago"),
    notice("XNYS", 12, """
      Dates: 2027-11-23
      Hours: close at 13:00
      Zone: America/New_York
      Dates: 2027-11-24
      Hours: close at 12:00
      Zone: America/Chicago
      Dates: 2027-11-25
      Zone: America/Denver
      Dates: 2027-11-25
      Hours: close at 11:00
      Dates: 2027-11-26
      Weekly hours: Mon-Fri 14:30-21:00
      Hours: close at 18:00
      Zone: UTC
      """),
  ]

  given(mails).expect_answer("calendar XNYS 2027-11-23 2027-11-26", 0, """
    2027-11-23 Tue  09:30-13:00 America/New_York  (notice 12)
    2027-11-24 Wed  09:30-12:00 America/Chicago  (notice 12)
    2027-11-25 Thu  09:30-11:00 America/Denver  (notice 12)
    2027-11-26 Fri  14:30-18:00 UTC  (notice 12)
    """)
}

test "an early close's zone is judged on each date, by the notices that stand" with scenarios {
  mails = [
    notice("XNYS", 1, "Dates: 2027-11-01 onward\nZone: America/Chicago"),
    notice("XNYS", 2, "Dates: 2027-11-22 to 2027-11-26\nZone: America/New_York"),
    notice(
      "XNYS",
      3,
      "Dates: 2027-11-18 to 2027-11-19\nHours: close at 13:00\nZone: America/Chicago",
    ),
    notice(
      "XNYS",
      4,
      "Dates: 2027-11-19 to 2027-11-23\nHours: close at 12:00\nZone: America/Chicago",
    ),
    notice("XTKS", 1, "Dates: 2027-11-01 onward\nZone: Asia/Seoul"),
    notice("XTKS", 2, "Dates: 2027-11-26\nHours: close at 11:00\nZone: Asia/Seoul"),
    notice("XTKS", 3, "Withdraws: 1"),
  ]

  given(mails).expect_answer("check 2027-11-01 2027-11-30", 3, """
    unreadable: box, mail 4 "Hi": {moves_day("2027-11-22", "America/Chicago")}
    unreadable: box, mail 6 "Hi": {moves_day("2027-11-26", "Asia/Seoul")}
    """)
}

// The first is the schedule's, and the second is another name for the same clocks.
table Place | zone: Str {
  home      | "America/New_York"
  alias     | "US/Eastern"
  chicago   | "America/Chicago"
}

type Date = Int where 1 <= it <= 3  // of November 2027
type OtherSerial = Int where 1 <= it <= 5 and it != closing_serial
const closing_serial = 4

data Dated { first: Date, last: Date, place: Place } where first <= last

fn Dated.dates(self) -> (Text, Text) { ("Dates", "{@first} Nov 2027 to {@last} Nov 2027") }

data Other { serial: OtherSerial, gives: Dated, replaces: Int? }
  where replaces is none or (replaces is some(earlier) and 1 <= earlier < serial)

fn Other.mail(self) -> Text {
  var fields: Fields = [("Exchange", "X"), ("Serial", "{@serial}")]
  if @replaces is some(earlier) { fields.push(("Replaces", "{earlier}")) }
  Format.plain.mail(fields + [@gives.dates(), ("Zone", @gives.place.zone)])
}

fn calendar_of(mails: Text) -> Calendar? {
  listed = schedules.parse("Exchange: X\nZone: {Place.home.zone}\nMon-Fri: 09:30-16:00")
  archive_of([mails]).calendar_for("X", listed["X"]) catch Blocked(_) { return none }
}

fn is_replaced(others: [Other], serial: Int) -> Bool {
  others.any(later => {
    others.all(version => version.serial != later.serial or version.replaces == serial)
  })
}

fn places_before(others: [Other], date: Int) -> List<Place> {
  giving = others.filter(other => {
    other.serial < closing_serial
      and not is_replaced(others, other.serial)
      and other.gives.first <= date <= other.gives.last
  })

  latest = giving.map(other => other.serial).max() else return [:home]
  giving.filter(other => other.serial == latest).map(other => other.gives.place)
}

test "a zone beside an early close is refused exactly if it's new, and never moves an opening" (
  drawn: List<Other>,
  first: Date,
  last: Date,
  format: Format,
) {
  set_time_limit(120s)
  others = drawn.first_items(5)
  mails = others.map(other => other.mail()).join("")
  close = Dated { first: min(first, last), last: max(first, last), place: each(Place.all) }
  fields: Fields = [
    ("Exchange", "X"),
    ("Serial", "{closing_serial}"),
    close.dates(),
    ("Hours", "close at 13:00"),
  ]
  with_zone = calendar_of(format.mail(fields + [("Zone", close.place.zone)]) + mails)
  is_new = any date in close.first..=close.last {
    places_before(others, date).any(place => place != close.place)
  }

  expect (with_zone is none) == (is_new and not is_replaced(others, closing_serial))

  answered = with_zone else return
  without = calendar_of(format.mail(fields) + mails) else panic("nothing else is refused")
  for date in close.first..=close.last {
    day = parse_day("{date} Nov 2027")
    expect without.draft(day).doubt is not none
      or answered.draft(day).sessions == without.draft(day).sessions
  }
}
