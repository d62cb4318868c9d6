// These tests run the real main on a simulated machine.
import extract/sample_mail { enveloped, multipart, notice, plain_mail, sheet_mail }
import server/scenarios { CommandResult }
import ./desk { Inputs, given, zone_forms }

const example_schedules: [u8] = embed "../example/schedules.txt"
const example_mail: [u8] = embed "../example/notices.mbox"

fn example() -> Inputs {
  given([example_mail.utf8_lossy()], example_schedules.utf8_lossy())
}

test "status says open, closed or unknown" with scenarios {
  example().expect_answer("status xnys 2027-11-24T15:00Z", 0, """
    open from 2027-11-24T09:30:00-05:00 to 2027-11-24T16:00:00-05:00
    """)

  example().expect_answer("status XNYS 2027-11-25T15:00Z", 1, "closed")
  example().expect_answer("status XNYS 2027-11-26T12:59:59.999-05:00", 0, """
    open from 2027-11-26T09:30:00-05:00 to 2027-11-26T13:00:00-05:00 (notice 12)
    """)

  example().expect_answer("status XNYS 2027-11-26T13:00-05:00", 1, "closed")
  example().expect_answer("status XTKS 2027-11-26T12:00+09:00", 1, "closed")
  example().expect_answer("status XNYS 2027-12-24T15:00Z", 3, """
    unknown: on 2027-12-24, notice 14 is in dispute
    """)
}

test "the instant is now, unless it's given" with scenarios {
  expect example().ask("next-open XNYS") == example().ask("next-open XNYS {Clock.now()}")
}

test "next-open gives an instant, never or unknown" with scenarios {
  closure = notice("XNYS", 20, "Dates: 2027-01-01 onward\nHours: closed")
  inputs = example().with_mailbox("more", [closure])
  inputs.expect_answer("next-open XNYS 2027-11-24T15:00Z", 0, "2027-11-26T09:30:00-05:00")
  inputs.expect_answer("next-open XCME 2027-06-05T00:00Z", 0, "2027-06-06T17:00:00-04:00")
  inputs.expect_answer("next-open XNYS 2027-12-23T22:00Z", 3, """
    unknown: on 2027-12-24, notice 14 is in dispute
    """)

  inputs.expect_answer("-m more next-open XNYS 2027-11-24T15:00Z", 1, "never")
}

test "a session that starts in a skipped hour is reported" with scenarios {
  warning = "on 2027-03-14, the session at 02:30 starts in a skipped hour"
  example()
    .expect_answer("next-open XCME 2027-03-13T00:00Z", 0, "2027-03-14T03:00:00-05:00", warning)
  example().expect_answer("status XCME 2027-03-14T07:59Z", 1, "closed", warning)
}

test "an unreadable notice stops its exchange's answers" with scenarios {
  inputs = example().with_mailbox("more", [notice("XNYS", 20, "Dates: 2027-02-30\nHours: closed")])
  flaw = "more, mail 1 \"Hi\": \"2027-02-30\" isn't a date, such as 2027-12-24"
  inputs.expect_unreadable("-m more status XNYS 2027-11-24T15:00Z", flaw)

  inputs.expect_answer("-m more status XTKS 2027-11-24T15:00Z", 1, "closed")
}

test "an unreadable Replaces line stops nothing once its notice is replaced" with scenarios {
  garbled = notice("XTKS", 3, "Replaces: none\nDates: 2027-11-24\nHours: closed")
  withdrawal = notice("XTKS", 4, "Withdraws: 3")
  inputs = example().with_mailbox("more", [garbled]).with_mailbox("last", [withdrawal])
  expect inputs.ask("-m more status XTKS 2027-11-24T01:00Z").exit_code == 3
  inputs.expect_answer("-m more -m last status XTKS 2027-11-24T01:00Z", 0, """
    open from 2027-11-24T09:00:00+09:00 to 2027-11-24T11:30:00+09:00
    """)
}

test "a misspelled label after a reason is reported" with scenarios {
  fields = "Dates: 2027-11-29\nHours: closed\nReason: wrong date\nReplace: 12"
  inputs = example().with_mailbox("more", [notice("XNYS", 20, fields)])
  flaw = "more, mail 1 \"Hi\": the line \"Replace: 12\" has no known label"
  inputs.expect_unreadable("-m more status XNYS 2027-11-25T15:00Z", flaw)
}

test "a correction whose hours are in a PDF doesn't open the holiday" with scenarios {
  body = "\nExchange: XNYS\nSerial: 20\nReplaces: 12, 14"
  pdf = "Content-Type: application/pdf; name=hours.pdf\n\n%PDF"
  inputs = example().with_mailbox("more", [enveloped(multipart("mixed", [body, pdf]))])
  flaw = "more, mail 1 \"Hi\": it gives no dates, which may be in an attachment that can't be read"
  inputs.expect_unreadable("-m more status XNYS 2027-11-25T15:00Z", flaw)
  inputs.expect_answer("-m more check 2027-11-01 2027-12-31", 3, """
    unreadable: {flaw}
    no notice: more, mail 1 "Hi", hours.pdf
    """)
}

const wrong_holiday = "Exchange: XNYS\nSerial: 1\nDates: 2027-11-24\nHours: closed"
const correction_in_prose = """
  Exchange: XNYS
  Serial: 2
  Replaces: 1

  The market is closed on 25 November 2027, not the 24th.
  """

test "a correction in prose doesn't open the holiday" with scenarios {
  inputs = given([plain_mail(wrong_holiday), plain_mail(correction_in_prose)])
  flaw = "box, mail 2 \"Hi\": it replaces a notice but gives no dates. "
    + "A withdrawal has to say Withdraws or Cancels"
  inputs.expect_unreadable("status XNYS 2027-11-25T15:00Z", flaw)
  inputs.expect_answer("check 2027-11-01 2027-12-31", 3, "unreadable: {flaw}")
}

test "a correction in prose is settled by a sheet with a cover note" with scenarios {
  with_sheet = sheet_mail(
    "exchange,serial,replaces,dates,hours\nXNYS,3,2,2027-11-25,closed",
    cover_note: "Exchange: XNYS\nSerial: 3\nReplaces: 2",
  )

  bodies: List<Text> = [
    correction_in_prose,
    wrong_holiday,
    "Exchange: XNYS\nSerial: 4\nDates: 2027-11-26\nHours: closed",
    "Exchange: XNYS\nSerial: 5\nCancels: 4",
  ]

  inputs = given([with_sheet] + bodies.map(body => plain_mail(body)))
  inputs.expect_answer("calendar XNYS 2027-11-24 2027-11-26", 0, """
    2027-11-24 Wed  09:30-16:00 America/New_York
    2027-11-25 Thu  closed  (notice 3)
    2027-11-26 Fri  09:30-16:00 America/New_York
    """)
}

test "a mailbox that's cut short doesn't withdraw the wrong notice" with scenarios {
  inputs =
    example().with_mailbox("more", [notice("XNYS", 130, "Withdraws: 125").trim_suffix("5\n\n")])
  flaw = "more: it ends in the middle of a line, so it may have been cut short"
  inputs.expect_unreadable("-m more status XNYS 2027-11-25T15:00Z", flaw)
}

test "an answer warns of mail that wasn't used" with scenarios {
  inputs = example()
    .with_mailbox("more", [plain_mail("We close on Monday."), notice("NYSE", 2, "Cancels: 1")])
  inputs.expect_answer(
    "-m more status XNYS 2027-11-25T15:00Z",
    1,
    "closed",
    "NYSE has notices but no schedule\nno notice was found in 1 mail",
  )
}

test "bad input exits with 2" with scenarios {
  example().expect_bad_input("status XLON", "XLON has no schedule")
  example().expect_bad_input(
    "status XNYS 2027-11-25T15:00",
    "\"2027-11-25T15:00\" isn't an instant with an offset, such as 2027-11-26T14:30Z",
  )

  example().expect_bad_input(
    "status XNYS 9999-01-01T00:00Z",
    "9999-01-01T00:00:00.000Z is outside the years 1 to 9998",
  )
  example().expect_bad_input("-m none status XNYS", "none: no such file or folder")
  expect example().ask("-m hours status XNYS").exit_code == 2
  expect example().run("-s hours status XNYS").exit_code == 2

  stderr = "sessions: box: line 1: an Exchange line has to come first\n"
  expect example().run("-s box -m box status XNYS") == CommandResult { exit_code: 2, stderr }
}

test "calendar prints a line for each date" with scenarios {
  example().expect_answer("calendar XNYS 2027-11-24 2027-11-27", 0, """
    2027-11-24 Wed  09:30-16:00 America/New_York
    2027-11-25 Thu  closed  (notice 12)  Thanksgiving Day
    2027-11-26 Fri  09:30-13:00 America/New_York  (notice 12)
    2027-11-27 Sat  closed
    """)

  example().expect_answer("calendar XCME 2027-03-14 2027-03-15", 0, """
    2027-03-14 Sun  03:00-06:00 America/Chicago  (notice 3; the session at 02:30 starts in a skipped hour)  Sunday test session
    2027-03-15 Mon  17:00(-1)-16:00 America/Chicago
    """)

  example().expect_answer("calendar XTKS 2027-01-04 2027-01-04", 0, """
    2027-01-04 Mon  09:00-11:30, 12:30-15:30 Asia/Tokyo
    """)

  example().expect_answer("calendar XNYS 2027-12-24 2027-12-24", 3, """
    2027-12-24 Fri  unknown  (notice 14 is in dispute)
    """)

  example()
    .expect_bad_input("calendar XNYS 2027-12-24 2027-12-23", "2027-12-23 is before 2027-12-24")
}

test "check lists what a person has to settle" with scenarios {
  inputs = example().with_mailbox("more", [
    notice("XNYS", 14, "Dates: 2027-12-24\nHours: closed"),
    notice("XTKS", 1, "Dates: 2027-01-05\nHours: 20:00-10:00(+1)"),
    notice("XTKS", 2, "Dates: 2027-01-09\nZone: Tokyo"),
    notice("NYSE", 2, "Cancels: 1"),
    plain_mail("Serial: 2"),
    plain_mail("Season's greetings"),
  ])

  inputs.expect_answer("-m more check 2027-01-01", 3, """
    unreadable: more, mail 5 "Hi": it gives no exchange
    no schedule: NYSE has notices but no schedule
    conflict: XNYS notice 14
      version 1: box, mail 3 "Christmas Eve"
      version 1: more, mail 1 "Hi"
      version 2: box, mail 4 "Christmas Eve hours"
    unreadable: more, mail 3 "Hi": "Tokyo" isn't a known time zone. {zone_forms}
    overlap: XTKS on 2027-01-05, with a session of 2027-01-06
    overlap: XTKS on 2027-01-06, with a session of 2027-01-05
    clock shift: XCME on 2027-03-14, the session at 02:30 starts in a skipped hour
    no notice: more, mail 6 "Hi"
    """)
}

test "a conflict is settled by a notice that replaces it" with scenarios {
  inputs = example().with_mailbox("more", [notice("XNYS", 15, "Withdraws: 14")])
  inputs.expect_answer("-m more check 2027-04-01 2027-12-31", 0, "nothing to settle")
  expect inputs.ask("-m more check").exit_code == 0
  expect inputs.ask("-m more status XNYS 2027-12-24T20:00Z").exit_code == 0
}

test "versions that are worded differently are no conflict" with scenarios {
  heading = "Exchange: XNYS\nSerial: 20\nDates: 2027-12-29"
  inputs = example()
    .with_mailbox("listed", [plain_mail("{heading}, 2027-12-30\nHours: 08:00-12:00")])
    .with_mailbox("range", [plain_mail("{heading} to 2027-12-30\nHours: 08:00-12:00")])
    .with_mailbox("more", [notice("XNYS", 14, "Dates: 2027-12-24\nHours: 09:30-13:00")])

  inputs.expect_answer(
    "{each("-m listed -m range", "-m range -m listed")} status XNYS 2027-12-30T14:00Z",
    0,
    """
      open from 2027-12-30T08:00:00-05:00 to 2027-12-30T12:00:00-05:00 (notice 20)
      """,
  )

  inputs.expect_answer("-m listed -m range -m more check 2027-12-01", 3, """
    conflict: XNYS notice 14
      version 1: box, mail 3 "Christmas Eve"
      version 2: box, mail 4 "Christmas Eve hours"
      version 2: more, mail 1 "Hi"
    """)
}

test "check lists its findings in a fixed order, and names each mail by its subject"
    with scenarios {
  christmas = "Exchange: XNYS\nSerial: 14\nDates:"
  mails = [
    ("Christmas Eve", "{christmas} 2027-12-24\nHours: closed"),
    ("Half day", "{christmas} 2027-12-24\nHours: close at 13:00"),
    ("Half day again", "{christmas} 24 December 2027\nHours: 09:30-13:00"),
    ("Fragment", "Serial: 2"),
    ("Another code", "Exchange: NYSE\nSerial: 2\nCancels: 1"),
    ("Night session", "Exchange: XTKS\nSerial: 1\nDates: 2027-12-14\nHours: 20:00-10:00(+1)"),
    ("Greetings", "Season's greetings."),
  ].map(((subject, body)) => enveloped("\n{body}", subject))

  given(mails).expect_answer("check 2027-12-01 2027-12-31", 3, """
    unreadable: box, mail 4 "Fragment": it gives no exchange
    no schedule: NYSE has notices but no schedule
    conflict: XNYS notice 14
      version 1: box, mail 1 "Christmas Eve"
      version 2: box, mail 2 "Half day"
      version 2: box, mail 3 "Half day again"
    overlap: XTKS on 2027-12-14, with a session of 2027-12-15
    overlap: XTKS on 2027-12-15, with a session of 2027-12-14
    no notice: box, mail 7 "Greetings"
    """)
}

test "a withdrawal revives nothing, and deleted mail is no rival to it" with scenarios {
  mails = [
    notice("XNYS", 3, "Withdraws: 2\nDates: 2027-11-23\nHours: closed"),
    notice("XNYS", 1, "Dates: 2027-11-24\nHours: closed"),
    notice("XNYS", 2, "Supersedes: 1\nDates: 2027-11-24\nHours: 11:00-16:00"),
    enveloped("X-Status: D\n\nExchange: XNYS\nSerial: 3\nDates: 2027-11-24\nHours: closed"),
  ]

  opening = "2027-11-24T09:30:00-05:00"
  given(mails).expect_answer("next-open XNYS 2027-11-22T17:00-05:00", 0, opening)
}

test "a session that starts in a skipped hour is open from the jump" with scenarios {
  mail = notice("XNYS", 5, "Dates: 2027-03-14\nHours: 02:30-06:00")
  line = "open from 2027-03-14T03:00:00-04:00 to 2027-03-14T06:00:00-04:00 (notice 5)"
  warning = "on 2027-03-14, the session at 02:30 starts in a skipped hour"
  given([mail]).expect_answer("status XNYS 2027-03-14T07:00Z", 0, line, warning)
}
