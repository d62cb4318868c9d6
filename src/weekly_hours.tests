// Notices that change the regular weekly hours, through the real main on a simulated machine.
import extract/sample_mail { notice, sheet_mail }
import server/scenarios
import ./desk { given, needs_mark }

test "a longer day keeps an earlier holiday, and a later early close cuts it" with scenarios {
  mails = [
    notice("XTKS", 1, "Dates: 2027-11-03\nHours: closed"),
    notice("XTKS", 2, "Dates: 2027-11-01 onward\nWeekly hours: Mon-Fri 09:00-11:30, 12:30-16:00"),
    notice(
      "XTKS",
      3,
      "Dates: 2027-11-04\nHours: close at 15:45\nDates: 2027-11-05\nHours: regular",
    ),
  ]

  given(mails).expect_answer("calendar XTKS 2027-10-29 2027-11-06", 0, """
    2027-10-29 Fri  09:00-11:30, 12:30-15:30 Asia/Tokyo
    2027-10-30 Sat  closed
    2027-10-31 Sun  closed
    2027-11-01 Mon  09:00-11:30, 12:30-16:00 Asia/Tokyo  (notice 2)
    2027-11-02 Tue  09:00-11:30, 12:30-16:00 Asia/Tokyo  (notice 2)
    2027-11-03 Wed  closed  (notices 1, 2)
    2027-11-04 Thu  09:00-11:30, 12:30-15:45 Asia/Tokyo  (notices 2, 3)
    2027-11-05 Fri  09:00-11:30, 12:30-16:00 Asia/Tokyo  (notices 2, 3)
    2027-11-06 Sat  closed  (notice 2)
    """)
}

test "a sheet moves the weekend, and sessions for a range skip the new days off" with scenarios {
  mails = [
    sheet_mail("""
      exchange,serial,dates,hours,weekly hours
      XTAE,5,2028-01-03 onward,,Mon-Thu 10:00-17:30; Fri 10:00-14:00
      XTAE,5,2028-01-08,11:00-12:00,
      """),
    notice("XTAE", 4, "Dates: 2028-01-06 to 2028-01-09\nHours: 10:00-13:00"),
  ]

  given(mails).expect_answer("calendar XTAE 2028-01-02 2028-01-09", 0, """
    2028-01-02 Sun  10:00-17:30 Asia/Jerusalem
    2028-01-03 Mon  10:00-17:30 Asia/Jerusalem  (notice 5)
    2028-01-04 Tue  10:00-17:30 Asia/Jerusalem  (notice 5)
    2028-01-05 Wed  10:00-17:30 Asia/Jerusalem  (notice 5)
    2028-01-06 Thu  10:00-13:00 Asia/Jerusalem  (notices 4, 5)
    2028-01-07 Fri  10:00-13:00 Asia/Jerusalem  (notices 4, 5)
    2028-01-08 Sat  11:00-12:00 Asia/Jerusalem  (notice 5)
    2028-01-09 Sun  closed  (notices 4, 5)
    """)
}

test "each date has the latest week that stands" with scenarios {
  mails = [
    notice("XNYS", 4, "Withdraws: 3"),
    notice("XNYS", 3, "Dates: 2027-11-03 onward\nWeekly hours: Mon-Sun 08:00-20:00"),
    notice("XNYS", 2, "Dates: 2027-11-02 to 2027-11-04\nWeekly hours: Mon-Wed 10:00-13:00"),
    notice(
      "XNYS",
      1,
      "Dates: 2027-11-01 onward\nWeekly hours: Mon-Fri 10:00-15:00\nDates: 2027-11-05\nHours: close at 15:30",
    ),
  ]

  given(mails).expect_answer("calendar XNYS 2027-11-01 2027-11-06", 0, """
    2027-11-01 Mon  10:00-15:00 America/New_York  (notice 1)
    2027-11-02 Tue  10:00-13:00 America/New_York  (notice 2)
    2027-11-03 Wed  10:00-13:00 America/New_York  (notice 2)
    2027-11-04 Thu  closed  (notice 2)
    2027-11-05 Fri  10:00-15:00 America/New_York  (notice 1)
    2027-11-06 Sat  closed  (notice 1)
    """)
}

test "weeks agree however they're grouped, and hours are compared under them" with scenarios {
  mails = [
    notice("XNYS", 1, "Dates: 2027-11-01 onward\nWeekly hours: Mon-Fri 10:00-15:00"),
    notice(
      "XNYS",
      1,
      "Dates: 1 November 2027 onward\nWeekly hours: Fri 10:00-15:00; Sat-Sun closed; Mon-Thu 10:00-15:00",
    ),
    notice("XNYS", 2, "Dates: 2027-11-02\nHours: close at 13:00"),
    notice("XNYS", 2, "Dates: 2027-11-02\nHours: 10:00-13:00"),
    notice("XNYS", 3, "Dates: 2027-11-03\nHours: close at 13:00"),
    notice("XNYS", 3, "Dates: 2027-11-03\nHours: 09:30-13:00"),
    notice("XNYS", 4, "Dates: 2027-11-04 to 2027-11-05\nWeekly hours: Mon-Fri 10:00-17:00"),
    notice("XNYS", 4, "Dates: 2027-11-04 to 2027-11-05\nWeekly hours: Mon-Fri 10:00-18:00"),
    notice("XNYS", 5, "Dates: 2027-11-05\nHours: closed"),
  ]

  given(mails).expect_answer("calendar XNYS 2027-11-01 2027-11-06", 3, """
    2027-11-01 Mon  10:00-15:00 America/New_York  (notice 1)
    2027-11-02 Tue  10:00-13:00 America/New_York  (notices 1, 2)
    2027-11-03 Wed  unknown  (notice 3 is in dispute)
    2027-11-04 Thu  unknown  (notice 4 is in dispute)
    2027-11-05 Fri  unknown  (notice 4 is in dispute)
    2027-11-06 Sat  closed  (notice 1)
    """)
}

test "next-open finds a new week's first session, however far off" with scenarios {
  mails = [
    notice("XTKS", 1, "Dates: 2027-11-01 onward\nWeekly hours: Mon-Sun closed"),
    notice("XTKS", 2, "Dates: 2400-01-02 onward\nWeekly hours: Sat 10:00-12:00"),
  ]

  given(mails)
    .expect_answer("next-open XTKS 2027-10-29T15:00+09:00", 0, "2400-01-08T10:00:00+09:00")
}

test "sessions that overlap where two weeks meet make both dates unknown" with scenarios {
  mails = [notice("XCME", 1, "Dates: 2027-11-03 onward\nWeekly hours: Mon-Fri 17:00(-1)-16:00")]

  given(mails).expect_answer("calendar XCME 2027-11-01 2027-11-04", 3, """
    2027-11-01 Mon  09:00-18:00 America/Chicago
    2027-11-02 Tue  unknown  (a session overlaps one of 2027-11-03)
    2027-11-03 Wed  unknown  (a session overlaps one of 2027-11-02; notice 1)
    2027-11-04 Thu  17:00(-1)-16:00 America/Chicago  (notice 1)
    """)
}

test "status cites the week's notice with the others" with scenarios {
  mails = [
    notice("XNYS", 1, "Dates: 2027-11-02\nHours: 08:00-12:00"),
    notice("XNYS", 2, "Dates: 2027-11-01 onward\nZone: UTC"),
    notice("XNYS", 3, "Dates: 2027-11-01 onward\nWeekly hours: Mon 10:00-15:00"),
  ]

  line = "open from 2027-11-02T08:00:00+00:00 to 2027-11-02T12:00:00+00:00 (notices 1, 2, 3)"
  given(mails).expect_answer("status XNYS 2027-11-02T09:00Z", 0, line)
}

test "a week that prose gives to dates makes the notice unreadable" with scenarios {
  prose = "The trading day will also be shorter next year.\n\n"
    + "Effective: 2028-01-03 onward\nNew hours: Mon-Fri 10:00-15:00"
  mail = notice("XNYS", 21, "Dates: 2027-12-31\nHours: closed\n\n{prose}")
  flaw = "box, mail 1 \"Hi\": the line \"Effective: 2028-01-03 onward\" has no known label"
  given([mail]).expect_unreadable("status XNYS 2028-01-04T20:30Z", flaw)
}

test "a night session makes an unmarked early close unreadable" with scenarios {
  mails = [
    notice("XSGE", 2, "Dates: 2027-11-01 to 2027-11-30\nHours: close at 01:00"),
    notice(
      "XSGE",
      1,
      "Dates: 2027-11-24 onward\nWeekly hours: Mon-Fri 09:00-15:00, 21:00-02:30(+1)",
    ),
  ]

  flaw = needs_mark("2027-11-24", "01:00")
  question = "status XSGE 2027-11-24T10:00+08:00"
  given(mails).expect_unreadable(question, flaw)
  given(mails).expect_answer("check 2027-01-01", 3, "unreadable: {flaw}")

  withdrawn = mails[..] + [notice("XSGE", 3, "Withdraws: 1")]
  given(withdrawn).expect_answer(question, 1, "closed")
}

const night_week = "Weekly hours: Mon-Fri 21:00-02:30(+1)"
const small_hours = "Dates: 2027-11-24\nHours: close at 01:00"

test "an early close is judged by its own notice's week, and by each version of one"
    with scenarios {
  own = notice("XSGE", 1, "{small_hours}\n{night_week}")
  given([own])
    .expect_answer("check 2027-01-01", 3, "unreadable: {needs_mark("2027-11-24", "01:00")}")

  mails = [
    notice("XSGE", 2, "Dates: 2027-11-01 onward\nHours: close at 01:00"),
    notice("XSGE", 1, "Dates: 2400-01-01 onward\nWeekly hours: Mon-Fri 00:00-15:00"),
    notice("XSGE", 1, "Dates: 2400-01-01 onward\n{night_week}"),
  ]

  given(mails).expect_unreadable("status XSGE", needs_mark("2400-01-03", "01:00"))
}

test "a week that loses a date doesn't make its early close unreadable" with scenarios {
  mails = [
    notice("XSGE", 1, "Dates: 2027-11-01 onward\n{night_week}"),
    notice("XSGE", 2, small_hours),
    notice("XSGE", 3, "Dates: 2027-11-24\nWeekly hours: Wed 09:00-15:00"),
  ]

  line = "2027-11-24 Wed  closed  (notices 2, 3)"
  given(mails).expect_answer("calendar XSGE 2027-11-24 2027-11-24", 0, line)
}

test "check notes lasting hours that may hide a later week" with scenarios {
  mails = [
    notice("XTKS", 7, "Dates: 2028-01-03 onward\nWeekly hours: Mon-Fri 09:00-16:00"),
    notice("XTKS", 3, "Dates: 2027-07-01 to 2027-08-31\nWeekly hours: Mon-Fri 08:00-14:00"),
    notice("XTKS", 2, "Dates: 2027-11-01 onward\nHours: 09:00-11:30, 12:30-16:00"),
    notice("XTKS", 1, "Dates: 2027-12-01 to 2027-12-31\nWeekly hours: Mon-Fri 10:00-15:00"),
  ]

  given(mails).expect_answer("check 2027-01-01 2027-01-31", 0, """
    open-ended: XTKS notice 2 may hide the weekly hours of notice 7
    nothing to settle
    """)
}

fn may_hide(exchange: Str, earlier: Int, later: Int) -> Text {
  "open-ended: {exchange} notice {earlier} may hide the weekly hours of notice {later}"
}

const lasting = "Dates: 2027-11-01 onward\nHours: 09:00-17:00"
const new_week = "Dates: 2028-01-03 onward\nWeekly hours: Mon-Fri 09:00-16:00"

test "lasting hours overrule a later week" with scenarios {
  mails = [notice("XTKS", 1, lasting), notice("XTKS", 2, new_week)]
  line = "2028-01-03 Mon  09:00-17:00 Asia/Tokyo  (notices 1, 2)"
  given(mails).expect_answer("calendar XTKS 2028-01-03 2028-01-03", 0, line)
}

test "each pair is noted once and in order, after its exchange's clock shifts" with scenarios {
  mails = [
    notice("XTKS", 2, new_week),
    notice("XTKS", 1, lasting),
    notice("XNYS", 100, new_week),
    notice("XNYS", 20, new_week),
    notice("XNYS", 20, new_week),
    notice("XNYS", 10, "{lasting}\n{new_week}"),
    notice("XNYS", 9, lasting),
    notice("XNYS", 1, "Dates: 2027-03-14\nHours: 02:30-06:00"),
  ]

  lines = ["clock shift: XNYS on 2027-03-14, the session at 02:30 starts in a skipped hour"]
    + [(9, 10), (9, 20), (9, 100), (10, 20), (10, 100)].map(((a, b)) => may_hide("XNYS", a, b))
    + [may_hide("XTKS", 1, 2), "nothing to settle"]
  given(mails).expect_answer("check 2027-03-01 2027-03-31", 0, lines.join("\n"))
}

test "a pair is noted only if sessions run onward through a date of the week" with scenarios {
  for (dates, hours, is_noted) in [
    ("2027-11-03 onward", "09:00-17:00", true),
    ("2027-11-04 onward", "09:00-17:00", false),
    ("2027-11-01 onward, 2027-11-06", "09:00-17:00", true),
    ("2027-11-01 to 2027-11-03, 2027-11-04 onward", "09:00-17:00", false),
    ("2027-11-01 to 2099-12-31", "09:00-17:00", false),
    ("2027-11-01 onward", "closed", false),
    ("2027-11-01 onward", "regular", false),
    ("2027-11-01 onward", "close at 13:00", false),
  ] {
    mails = [
      notice("XTKS", 1, "Dates: {dates}\nHours: {hours}"),
      notice("XTKS", 2, "Dates: 2027-11-03, 2027-01-01\nWeekly hours: Mon-Fri 09:00-16:00"),
    ]

    noted = if is_noted { "{may_hide("XTKS", 1, 2)}\n" } else { "" }
    given(mails).expect_answer("check 2027-01-01 2027-01-01", 0, "{noted}nothing to settle")
  }
}

test "a pair isn't noted once either notice is replaced" with scenarios {
  withdrawal = notice("XTKS", 3, "Withdraws: {each(1, 2)}")
  mails = [notice("XTKS", 1, lasting), notice("XTKS", 2, new_week), withdrawal]
  given(mails).expect_answer("check 2027-01-01 2027-01-01", 0, "nothing to settle")
}
