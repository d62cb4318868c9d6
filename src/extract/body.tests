import engine/hours { Period }
import engine/notices { Entry, Notice, last_day }
import ./reasons { Explanation }
import ./values { DateRange }
import ./weeks

const heading = "Exchange: XNYS\nSerial: 7\n"

fn read_one(text: Str) -> Finding {
  [finding] = read_text("here", text) else panic("expected one notice")
  finding
}

fn flaw(text: Str) -> Text? { read_one(text).flaw?.message() }

test "a notice is found among prose" {
  text = """
    Dear members,

    please note:
    serial: 7
    EXCHANGE: xnys
    Replaces: 5, 3, 5
    Reason: a day of
    mourning

    Dates: 1970-01-03,
      1970-01-02
    Hours: closed

    Dates: 1970-01-09 onward
    Zone: UTC

    Regards
    """

  notice = Notice {
    serial: 7,
    replaces: [3, 5],
    hours: [Entry { first: 1, last: 2, change: :closed }],
    zones: [Entry { first: 8, last: last_day, change: "UTC" }],
  }

  mourning = Explanation {
    dates: [DateRange { first: 2, last: 2 }, DateRange { first: 1, last: 1 }],
    reasons: ["a day of mourning"],
  }

  expect read_one(text)
    == Finding { source: "here", exchange: "XNYS", notice, explanations: [mourning] }
}

test "one text may hold several notices" {
  text = "{heading}Replaces: 1\n\nReplaces: 2\nExchange: B\nSerial: 8\nExchange: C\nSerial: 9\nReplaces: 3"
  found = read_text("here", text)
  expect found.map(each => each.exchange else "") == ["XNYS", "B", "C"]
  expect found.map(each => each.notice?.replaces else []) == [[1], [2], [3]]
}

test "quoted mail and signatures hold no notice" {
  expect read_text("here", "> Exchange: XNYS\n> Serial: 7\n\nHelp desk\nHours: 9 to 5").is_empty()
}

test "only a date named by itself opens a day off" {
  hours = [Period { opens: 600, closes: 720 }]
  found = read_one("{heading}Dates: 1970-01-01, 1970-01-03 to 1970-01-09\nHours: 10:00-12:00")
  expect found.notice?.hours == [
    Entry { first: 0, last: 0, change: :special(copy hours) },
    Entry { first: 2, last: 8, change: :special_on_trading_days(copy hours) },
  ]
}

test "a date may be named again inside a range, but not with other hours" {
  range = "{heading}Dates: 1970-01-01 to 1970-01-05"
  named = "1970-01-03, 1970-01-01, 1970-01-03, 1970-01-05"
  hours = [Period { opens: 600, closes: 720 }]
  expect read_one("{range}, {named}\nHours: 10:00-12:00").notice?.hours == [
    Entry { first: 0, last: 0, change: :special(copy hours) },
    Entry { first: 1, last: 1, change: :special_on_trading_days(copy hours) },
    Entry { first: 2, last: 2, change: :special(copy hours) },
    Entry { first: 3, last: 3, change: :special_on_trading_days(copy hours) },
    Entry { first: 4, last: 4, change: :special(copy hours) },
  ]

  expect flaw("{range}\nHours: 10:00-12:00\nDates: 1970-01-03\nHours: 10:00-11:00")
    == "it contradicts itself about 1970-01-03"
}

const short_week = "Weekly hours: Mon-Fri 10:00-15:00"

test "a week may be wrapped, and stand beside hours and a zone" {
  text = "{heading}Dates: 1970-01-02, 1970-01-09 onward\nZone: UTC\n"
    + "WEEKLY  HOURS: Mon-Thu 10:00-15:00;\nFri 10:00-15:00\nHours: closed"
  week = weeks.parse_week("Mon-Fri 10:00-15:00")
  found = read_one(text)
  expect found.flaw is none and found.notice?.hours.size == 2 and found.notice?.zones.size == 2
  expect found.notice?.weeks
    == [Entry { first: 1, last: 1, change: week }, Entry { first: 8, last: last_day, change: week }]
}

test "a date may be given the same week twice, but not two weeks" {
  twice = "{heading}Dates: 2027-01-04 onward\n{short_week}\nDates: 2027-01-05\nWeekly hours:"
  expect flaw("{twice} Fri 10:00-15:00; Mon-Thu 10:00-15:00") is none
  expect flaw("{twice} Mon-Thu 10:00-15:00") == "it contradicts itself about 2027-01-05"
}

test "a week needs dates of its own, with no prose between" {
  no_dates = "the weekly hours \"Mon-Fri 10:00-15:00\" must follow dates of its own"
  expect flaw("{heading}{short_week}") == no_dates
  expect flaw("{heading}Dates: 2027-01-04\n{short_week}\n{short_week}") == no_dates
  expect flaw("{heading}Dates: 2027-01-04\nHours: closed\n\nHelp desk\n{short_week}")
    == "prose parts the weekly hours \"Mon-Fri 10:00-15:00\" from the dates above it"
  expect flaw("Dates: 2027-01-04\n{short_week}") == "it gives no exchange"
  expect read_text("here", "Help desk\n{short_week}").is_empty()
}

test "a notice that's incomplete or unclear has a flaw" {
  expect flaw("Serial: 7\nReplaces: 1") == "it gives no exchange"
  expect flaw("Dates: 2027-01-01\nHours: closed") == "it gives no exchange"
  expect flaw("Exchange: XNYS") == "it gives no serial"
  expect flaw("{heading}Serial: 8") == "it gives more than one serial"
  expect flaw(heading) == "it gives no dates and replaces nothing"
  expect flaw("{heading}Replaces: 7") == "it replaces 7, which isn't an earlier notice"
  expect flaw("{heading}Dates: 2027-01-01") == "it gives no hours or zone for 2027-01-01"
  expect flaw("{heading}Hours: closed") == "the hours \"closed\" must follow dates of its own"
  expect flaw("{heading}Dates: 2027-01-01\nHours: closed\nHours: regular") is not none
  expect flaw("{heading}Dates: 2027-01-01\nHours: closed\nReplace: 3") is not none
  expect flaw("{heading}Dates: 2027-01-01\nHours: closed\nDates: 2027-01-01\nHours: regular")
    == "it contradicts itself about 2027-01-01"
}

test "a flawed notice keeps its serial and what it replaces" {
  found = read_one("{heading}Replaces: 3\nDates: 2027-02-30\nHours: closed")
  expect found.flaw is not none and found.notice == Notice { serial: 7, replaces: [3] }

  partly = read_one("{heading}Withdraws: 1, two\nWithdraws: 3")
  expect partly.flaw is not none and partly.notice == Notice { serial: 7, replaces: [3] }
}

const sound_lines: [Str; 8] = [
  "Exchange: XNYS",
  "Serial: 7",
  "Reason: wrong date",
  "Dates: 2027-01-04",
  "Hours: closed",
  "Zone: UTC",
  "Replaces: 1",
  "Reason: a day of mourning",
]

test "a misspelled field spoils the notice wherever it stands, and the notice keeps its serial" {
  typo = each(
    "Replace: 2",
    "Repalces: 2, 3",
    "Supercedes: 2",
    "Replacement for: 2",
    "* Cancels: 2",
    "Hour: close at 13:00",
    "Time-zone: Asia/Tokyo",
    "Weekly hour: Mon-Fri 10:00-15:00",
    "Weelky huors: Sat closed",
    "Weekly_hours: Mon-Fri 10:00-15:00",
    "Date: 2027-01-05\nHours: closed",
  )

  var lines = sound_lines.map(line => "{line}")
  lines.insert(each(0..=sound_lines.size), typo)
  found = read_one(lines.join(each("\n", "\n\n")))
  expect found.flaw is some(:invalid(_))
  expect found.exchange == "XNYS" and found.notice?.serial == 7
}

test "a field isn't lost in a reason, even if its label or its colon is quite wrong" {
  line = each(
    "Amends: notice 2",
    "Amends:",
    "Trading: closed",
    "Clock: UTC",
    "Replaces 2",
    "Zoen: ?",
    "New week: Sat closed",
  )
  expect flaw("{heading}Withdraws: 1\nReason: wrong date\n{line}")
    == "the line \"{line}\" has no known label"
}

test "a week that has lost its colon isn't taken for prose" {
  line = each("Weekly hours Mon-Fri 10:00-15:00", "weekly hour - Sat closed")
  above = each("", "\n", "Reason: a new week\n")
  found = read_one("{heading}Dates: 2027-01-04\nHours: closed\n{above}{line}")
  expect found.flaw is some(:invalid(_)) and found.notice?.serial == 7
}

test "a reason may wrap, and prose may have colons" {
  line = each(
    "until 13:00 on the 24th",
    "holiday: Thanksgiving",
    "Note: see our website",
    "at https://xnys.example/2027",
    "replaces our notice of 4 January",
    "\nDate: 4 January 2027",
    "\nPhone: 5551234",
    "\nWeek: 47",
    "\nHours of operation: 09:00-17:00",
    "\n> Replace: 2",
  )

  letter = "Date: 4 January 2027\n{heading}Withdraws: 1\nReason: wrong date\n{line}"
  expect read_one(letter) == read_one("{heading}Withdraws: 1")
}

test "a line after the serial doesn't hide it" {
  found = read_one("{heading}Please note\nWithdraws: 1")
  expect found.flaw is not none and found.notice?.serial == 7
  expect flaw("Exchange:\nXNYS\nSerial:\n7\nWithdraws:\n1") is none
}

test "a signature's time zone doesn't move the early close above it" {
  letter =
    "{heading}Dates: 2027-12-24\nHours: close at 13:00\n\nHelp desk\nTime zone: Europe/London"
  expect flaw(letter) == "prose parts the zone \"Europe/London\" from the dates above it"
}

table Given  | lines: Str {
  only_dates | "Dates: 2027-12-24"
  hours      | "Dates: 2027-12-24\nHours: closed"
  zone       | "Dates: 2027-12-24 onward\nZone: UTC"
  week       | "Dates: 2027-12-24 onward\nWeekly hours: Sun-Thu 10:00-15:00"
  withdrawal | "Withdraws: 3"
}

table FooterLine | text: Str {
  blank          | ""
  words          | "Help desk"
  dashes         | "-- "
  quote          | "> Thanks"
  date           | "Date: 4 January 2027"
  reason         | "Reason: you subscribed"
  hours          | "Hours: 07:00-19:00"
  zone           | "Time zone: Europe/London"
  week           | "Weekly hours: Mon-Fri 07:00-19:00"
}

test "whatever follows the closing words, the notice is as it was or unreadable" (
  given: Given,
  footer: List<FooterLine>,
) {
  notice = "{heading}{given.lines}"
  found = read_one("{notice}\n\nRegards\n{footer.map(line => line.text).join("\n")}")
  expect found.flaw is not none or found.without_reasons() == read_one(notice)

  // A footer's Reason belongs to the dates above it, like any other.
  if found.flaw is none {
    expect found.explanations.is_empty() == (given != :hours or not footer.has(:reason))
  }
}

// Each explanation is written as its first days, a colon and its reasons.
fn explained(fields: Str) -> List<Text> {
  read_one("{heading}{fields}").explanations.map(each => {
    "{each.dates.map(range => range.first)}: {each.reasons.join("|")}"
  })
}

test "a reason belongs to the dates above it, and one above them all serves those with none" {
  expect explained("""
    Reason: A
    Reason: B
    Dates: 1970-01-02
    Reason: D
    Hours: closed
    Reason: C
    Dates: 1970-01-03
    Hours: closed
    Dates: 1970-01-04 onward
    Hours: regular
    """)
    == ["[2, 3]: A|B", "[1]: D|C"]
}

test "a reason that's blank or struck out counts as not given" {
  line = each("Reason:", "Reason: \u{a0}\t", "Reason: x\u{336} y", "Reason: x\ny\u{336}")
  expect explained("{line}\nDates: 1970-01-02\nHours: closed\n{line}").is_empty()
  expect explained("Reason: A\nDates: 1970-01-02\nHours: closed\n{line}") == ["[1]: A"]
}

test "a reason is kept only with Hours" {
  other = "Dates: 1970-01-02\n{each(short_week, "Zone: UTC")}"
  expect explained("Reason: A\n{other}").is_empty()
  expect explained("Dates: 1970-01-02\nHours: closed\n{other}\nReason: A").is_empty()
  expect explained("{other}\nHours: closed\nReason: A") == ["[1]: A"]
}

test "prose may introduce dates" {
  fields = "Dates: 2027-12-24\n\nHours: closed\nReason: Christmas\nEve\nZone: UTC"
  expect flaw("{heading}\nWe close as follows.\n\n{fields}") is none
}

test "a correction isn't a withdrawal for having its new lines in bold or reworded" {
  lines = each(
    "*Dates:* 2027-12-24\n*Hours:* close at 13:00",
    "New date: 2027-12-24\nNew hours: close at 13:00",
  )

  expect flaw("{heading}Withdraws: 3\n\n{lines}") is not none
}

test "a misspelled Replaces isn't prose for saying \"notice\"" {
  expect flaw("{heading}Dates: 2027-12-23\nHours: closed\n\nSupercedes: notice 3") is not none
}

type Emphasis = no_emphasis | on_label | on_value | on_line | underlined | bulleted

fn Emphasis.of(self, label: Str, value: Str) -> Text {
  match self {
    :no_emphasis => "{label}: {value}"
    :on_label => "*{label}:* {value}"
    :on_value => "{label}: *{value}*"
    :on_line => "**{label}: {value}**"
    :underlined => "_{label}: {value}_"
    :bulleted => "- {label}: {value}."
  }
}

test "dates and their change are read or refused, however they're labeled" (
  on_dates: Emphasis,
  on_change: Emphasis,
) {
  dates = on_dates.of(each("Dates", "New date", "Effective"), "24 December 2027")
  (label, value) = each(
    ("Hours", "closed"),
    ("Session", "09:30-13:00"),
    ("New zone", "UTC"),
    ("Weekly hours", "Mon-Fri 10:00-15:00"),
    ("New weekly hours", "Sat closed"),
    ("Trading week", "Sun-Thu 10:00-15:00"),
    ("New hours", "Mon-Fri 10:00-15:00"),
    ("Weekend", "Sat-Sun closed"),
  )
  lines = [dates, on_change.of(label, value)].join(each("\n", "\n\n"))
  found = read_one("{heading}Withdraws: 3\n\n{lines}")
  expect found.flaw is not none or found.notice?.has_changes() == true
}

test "a replacement is read or refused, however it's written" (emphasis: Emphasis) {
  label = each("Replaces", "Supercedes", "Cancelled")
  line = emphasis.of(label, each("3", "notice 3", "#3", "No. 3", "Notices 2 and 3"))
  found = read_one("{heading}Dates: 2027-12-23\nHours: closed\n\n{line}")
  expect found.flaw is not none or found.notice?.replaces == [3]
}

test "prose that only resembles those leaves a notice readable" {
  line = each(
    "Withdrawals: suspended until 27 December",
    "This notice\nreplaces notice 3.",
    "Weekly hours are unchanged.",
    "Office hours: Mon-Fri 08:00-18:00",
    "Reason: a new week\nWeekend: Sat-Sun closed",
    "Date: 4 January 2027\nContact: the help desk\nOffice hours: Mon-Fri 08:00-18:00",
    "Date: 4 January 2027\nContact: the help desk\nOffice hours: 08:00-18:00",
  )

  expect flaw("{heading}Withdraws: 3\n\n{line}") is none
}

test "a week in prose is refused below any line of dates, or under a label like ours" {
  lines = each(
    "Date: 4 January 2027\nOffice hours: Mon-Fri 08:00-18:00",
    "Date: 4 January 2027\nWeekend: Sat-Sun closed",
    "Weekday hours: Mon-Fri 08:00-18:00",
  )

  expect flaw("{heading}Withdraws: 3\n\n{lines}") == unlabeled(lines.lines()[0])
}

test "a blank reason doesn't take the prose below it, unless other values are below their labels" {
  expect explained("Dates: 1970-01-02\nHours: closed\nReason:\n\nKind regards,\nThe desk")
    .is_empty()
  expect explained("Dates: 1970-01-02\nHours: closed\nReason:\nStorm") == ["[1]: Storm"]
  expect explained("Dates:\n\n1970-01-02\n\nHours:\n\nclosed\n\nReason:\n\nStorm") == ["[1]: Storm"]
}
