// Early closes that come with a zone.
import server/scenarios
import ./desk { envelope, expect_answer, expect_unreadable, plain_mail }

fn notice(serial: Int, fields: Str) -> Text {
  plain_mail("Exchange: XNYS\nSerial: {serial}\n{fields}")
}

test "a zone on an early close doesn't move the whole day" with scenarios {
  mail = each(
    notice(12, "Dates: 2027-11-26\nHours: close at 18:00\nTime zone: UTC"),
    "{envelope}Content-Type: text/csv\n\nexchange,serial,dates,hours,zone\n"
      + "XNYS,12,2027-11-26,close at 18:00,UTC\n\n",
  )

  problem = "on 2027-11-26, the zone \"UTC\" beside an early close would move the whole day. "
    + "A change of zone needs Dates of its own"
  expect_unreadable([mail], "status XNYS 2027-11-26T12:00-05:00", problem)
  expect_answer([mail], "check", 3, "unreadable: box, mail 1 \"Hi\": {problem}")
}

test "an early close may repeat its date's zone, or come with a week" with scenarios {
  mails = [
    notice(10, "Dates: 2027-11-24\nZone: America/Chicago"),
    notice(12, """
      Dates: 2027-11-23
      Hours: close at 13:00
      Zone: America/New_York
      Dates: 2027-11-24
      Hours: close at 12:00
      Zone: America/Chicago
      Dates: 2027-11-25
      Zone: America/Denver
      Dates: 2027-11-25
      Hours: close at 11:00
      Dates: 2027-11-26
      Weekly hours: Mon-Fri 14:30-21:00
      Hours: close at 18:00
      Zone: UTC
      """),
  ]

  expect_answer(mails, "calendar XNYS 2027-11-23 2027-11-26", 0, """
    2027-11-23 Tue  09:30-13:00 America/New_York  (notice 12)
    2027-11-24 Wed  09:30-12:00 America/Chicago  (notice 12)
    2027-11-25 Thu  09:30-11:00 America/Denver  (notice 12)
    2027-11-26 Fri  14:30-18:00 UTC  (notice 12)
    """)
}
