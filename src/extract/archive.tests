import ./sample_mail { archive_of, enveloped, plain_mail, separator }
import ./schedules

fn only_a() -> Map<Text, Schedule> { schedules.parse("Exchange: A\nZone: UTC\nMon: 09:00-10:00") }

fn is_blocked(bodies: [Text]) -> Bool {
  archive = archive_of(bodies.map(body => plain_mail(body)))
  _ = archive.calendar_for("A", only_a()["A"]) catch Blocked(_) { return true }
  false
}

test "a mailbox reads the same in chunks of any size" {
  archive = archive_of(
    [
      plain_mail("Exchange: A\nSerial: 2\nWithdraws: 1"),
      plain_mail("Season's greetings"),
      enveloped("X-Status: D\n\nExchange: A\nSerial: 3\nWithdraws: 1"),
      plain_mail("Exchange: B\nSerial: 4\nWithdraws: 1"),
    ],
    each(1, 7, 1000),
  )

  expect archive.notices_for("A") == [Notice { serial: 2, replaces: [1] }]
  expect archive.without_notice == ["box, mail 2 \"Hi\""]
  expect archive.unscheduled(only_a()) == ["B"]
}

test "an unreadable notice blocks its exchange until it's replaced" {
  garbled = "Exchange: A\nSerial: 2\nDates: 2027-02-30\nHours: closed"
  expect is_blocked([garbled])
  expect not is_blocked([garbled, "Exchange: A\nSerial: 3\nWithdraws: 2"])
  expect is_blocked([garbled, "Exchange: B\nSerial: 3\nWithdraws: 2"])
  expect not is_blocked([garbled.replace("A", "B")])
}

test "a notice can be replaced whichever of its other fields can't be read" {
  rest = each(
    "Replaces: none",
    "Replaces:",
    "Replaces: 3",
    "Replaces: 1 and 2",
    "Dates: soon\nHours: closed",
    "Dates: 2027-01-04\nHours: shut",
    "Dates: 2027-01-04\nZone: Mars",
    "Reason: nothing more",
  )

  garbled = "Exchange: A\nSerial: 3\n{rest}"
  expect is_blocked([garbled])
  expect not is_blocked([garbled, "Exchange: A\nSerial: 4\nWithdraws: 3"])
}

test "a notice that names no exchange blocks them all" {
  expect is_blocked(["Serial: 2\nWithdraws: 1", "Exchange: A\nSerial: 3\nWithdraws: 2"])
}

test "a notice that names no exchange blocks them all, even after another exchange's" {
  holiday = "Dates: 2027-12-24\nHours: closed"
  expect is_blocked(["Exchange: B\nSerial: 1\n{holiday}\n\nExchnage: A\nSerial: 7\n{holiday}"])
}

type Turn = Int where 0 <= it < 4

// Its fields are in the usual order, but for the first few, which come last.
fn turned_notice(code: Str, day: Int, turn: Turn, exchange_label: Str = "Exchange") -> Text {
  fields: List<Text> = [
    "{exchange_label}: {code}",
    "Serial: {10 + day}",
    "Replaces: {day}",
    "Dates: 2027-12-0{day}\nHours: closed",
  ]

  (fields[turn..] + fields[..turn]).join("\n")
}

test "however notices share a body, an exchange has just its own or is blocked" (
  turn: Turn,
  misspelled: Turn,
) {
  codes = each(["A", "B", "C"], ["B", "A", "C"], ["B", "C", "A"])
  texts = List.filled_by(codes.size, at => {
    turned_notice(codes[at], at + 1, turn, if at == misspelled { "Venue" } else { "Exchange" })
  })

  (between_lines, between_notices) = each(("\n", "\n"), ("\n", "\n\n"), ("\n\n", "\n\n"))
  body = texts.map(text => text.replace("\n", between_lines)).join(between_notices)
  alone = turned_notice("A", (codes.find("A") else panic("A has a notice")) + 1, 0)
  is_plain = misspelled == codes.size and (turn == 0 or between_lines != between_notices)
  if is_blocked([body]) {
    expect not is_plain
  } else {
    expect archive_of([plain_mail(body)]).notices_for("A")
      == archive_of([plain_mail(alone)]).notices_for("A")
  }
}

test "a mailbox that's cut inside any line gives no answer" {
  whole = plain_mail("Exchange: B\nSerial: 1\nDates: 2027-12-24\nHours: closed") + plain_mail(
    "Exchange: A\nSerial: 40\nReplaces: 35\nDates: 2027-12-24\nHours: 09:00-11:30, 12:30-15:00"
  )
  cut = whole.first_bytes(each(separator.size..=whole.size))
  if not cut.ends_with("\n") {
    expect archive_of([cut], each(7, 1000)).calendar_for("A", only_a()["A"]) fails Blocked { .. }
  }
}
