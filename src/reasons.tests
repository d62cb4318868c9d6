// The reasons that `calendar` shows, through the real main on a simulated machine.
import extract/sample_mail { enveloped, html_mail, in_both_forms, notice, sheet_mail }
import server/scenarios
import ./desk { given }

const holiday = "Dates: 2027-11-01\nHours: closed"

// The mails make that holiday by notice 1, and its line has this ending.
fn expect_ending(mails: [Text], ending: Str) {
  line = "2027-11-01 Mon  closed  (notice 1){ending}"
  given(mails).expect_answer("calendar xnys 2027-11-01 2027-11-01", 0, line)
}

test "each date ends with the reason for its hours" with scenarios {
  mail = notice("XNYS", 12, """
    Dates: 2027-11-25
    Hours: closed
    Reason: Thanksgiving Day
    Dates: 2027-11-26
    Hours: close at 13:00
    Reason: Day after Thanksgiving
    """)

  given([mail]).expect_answer("calendar XNYS 2027-11-24 2027-11-27", 0, """
    2027-11-24 Wed  09:30-16:00 America/New_York
    2027-11-25 Thu  closed  (notice 12)  Thanksgiving Day
    2027-11-26 Fri  09:30-13:00 America/New_York  (notice 12)  Day after Thanksgiving
    2027-11-27 Sat  closed
    """)
}

test "an opening reason serves dates with none, and several are shown once each" with scenarios {
  mail = notice("XNYS", 3, """
    Reason: Move to the new data center
    Dates: 2027-11-04
    Hours: close at 15:00
    Reason:
    Dates: 2027-11-05 to 2027-11-06
    Hours: closed
    Dates: 2027-11-08
    Hours: 11:00-16:00
    Reason: Checks before
       the   opening
    Reason: Members' test
    Reason: Checks before the opening
    """)

  given([mail]).expect_answer("calendar XNYS 2027-11-04 2027-11-09", 0, """
    2027-11-04 Thu  09:30-15:00 America/New_York  (notice 3)  Move to the new data center
    2027-11-05 Fri  closed  (notice 3)  Move to the new data center
    2027-11-06 Sat  closed  (notice 3)  Move to the new data center
    2027-11-07 Sun  closed
    2027-11-08 Mon  11:00-16:00 America/New_York  (notice 3)  Checks before the opening; Members' test
    2027-11-09 Tue  09:30-16:00 America/New_York
    """)
}

test "a sheet's row has its own reason" with scenarios {
  mail = sheet_mail("""
    exchange,serial,dates,hours,reason
    XNYS,20,2027-12-22,close at 15:00,Fête du marché
    XNYS,20,2027-12-23,close at 13:00,
    XNYS,20,2027-12-24,closed,"Christmas Day, observed"
    """)

  given([mail]).expect_answer("calendar XNYS 2027-12-22 2027-12-24", 0, """
    2027-12-22 Wed  09:30-15:00 America/New_York  (notice 20)  Fête du marché
    2027-12-23 Thu  09:30-13:00 America/New_York  (notice 20)
    2027-12-24 Fri  closed  (notice 20)  Christmas Day, observed
    """)
}

test "only the winning Hours give a reason" with scenarios {
  mails = [
    notice("XNYS", 1, "Dates: 2027-11-01 to 2027-11-03\nHours: closed\nReason: Storm"),
    notice("XNYS", 2, "Dates: 2027-11-02\nHours: close at 12:00"),
    notice("XNYS", 3, "Dates: 2027-11-03\nHours: regular\nReason: Power is back"),
    notice(
      "XNYS",
      4,
      "Dates: 2027-11-01 onward\nWeekly hours: Mon-Fri 09:00-17:00\nReason: Longer day",
    ),
  ]

  given(mails).expect_answer("calendar XNYS 2027-11-01 2027-11-04", 0, """
    2027-11-01 Mon  closed  (notices 1, 4)  Storm
    2027-11-02 Tue  09:00-12:00 America/New_York  (notices 2, 4)
    2027-11-03 Wed  09:00-17:00 America/New_York  (notices 3, 4)  Power is back
    2027-11-04 Thu  09:00-17:00 America/New_York  (notice 4)
    """)
}

test "a reason that's partly struck out isn't shown" with scenarios {
  mail = html_mail(
    "<p>Exchange: XNYS<br>Serial: 5<br>Dates: 2027-11-01<br>Hours: closed<br>"
      + "Reason: <s>Flood</s> Fire<br>Dates: 2027-11-02<br>Hours: close at 13:00<br>"
      + "Reason: Repairs &amp; <b>tests</b></p>"
  )

  given([mail]).expect_answer("calendar XNYS 2027-11-01 2027-11-02", 0, """
    2027-11-01 Mon  closed  (notice 5)
    2027-11-02 Tue  09:30-13:00 America/New_York  (notice 5)  Repairs & tests
    """)
}

test "a reason follows the notes, and an unknown date has none" with scenarios {
  mail = notice("XNYS", 6, """
    Dates: 2027-03-14
    Hours: 02:30-06:00
    Reason: Test session
    Dates: 2027-03-15
    Hours: 09:30-10:00(+1)
    Reason: Long day
    """)

  given([mail]).expect_answer("calendar XNYS 2027-03-14 2027-03-16", 3, """
    2027-03-14 Sun  03:00-06:00 America/New_York  (notice 6; the session at 02:30 starts in a skipped hour)  Test session
    2027-03-15 Mon  unknown  (a session overlaps one of 2027-03-16; notice 6)
    2027-03-16 Tue  unknown  (a session overlaps one of 2027-03-15)
    """)
}

test "status gives no reason, and a signature's office hours do no harm" with scenarios {
  mail = notice("XNYS", 12, """
    Dates: 2027-11-26
    Hours: close at 13:00
    Reason: Day after Thanksgiving

    Market Operations
    Office hours: Mon-Fri 09:00-17:00
    """)

  line = "open from 2027-11-26T09:30:00-05:00 to 2027-11-26T13:00:00-05:00 (notice 12)"
  given([mail]).expect_answer("status XNYS 2027-11-26T15:00Z", 0, line)
}

test "a date under several Dates has their reasons in the order written" with scenarios {
  sections = [
    "{holiday}\nReason: B",
    "Dates: 2027-10-01 onward\nHours: closed",
    "{holiday}\nReason: A",
  ]
  expect_ending([notice("XNYS", 1, "Reason: C\n{sections.join("\n")}")], "  C; B; A")
}

test "versions that agree give all their reasons, in whichever order they're read" with scenarios {
  mails = ["Reason: A", "", "Reason: C\nReason: A", "Reason: B"].map(
    lines => notice("XNYS", 1, "{holiday}\n{lines}")
  )
  first = each(0..4)
  expect_ending(mails[first..] + mails[..first], "  C; A; B")
}

test "another exchange's reason isn't shown" with scenarios {
  expect_ending([notice("XLON", 1, "{holiday}\nReason: Fog"), notice("XNYS", 1, holiday)], "")
}

test "control characters are replaced, before repeats are left out" with scenarios {
  lines = "Reason: a\u{1b}[2J\tb\u{2028}c\nReason: a\u{7}[2J b c"
  expect_ending([notice("XNYS", 1, "{holiday}\n{lines}")], "  a\u{fffd}[2J b c")
}

test "a body's HTML has the say on reasons, unless it has none" with scenarios {
  fields = "Exchange: XNYS\nSerial: 1\n{holiday}\n"
  for (plain, shown, ending) in [
    ("Reason: Storm", "Reason: Storm", "  Storm"),
    ("Reason: *Storm*", "Reason: <b>Storm</b>", "  Storm"),
    ("Reason: Storm", "", "  Storm"),
    ("", "Reason: Storm", "  Storm"),
    ("Reason: Flood Fire", "Reason: <s>Flood</s> Fire", ""),
    ("Reason: Flood\nReason: Fire", "<s>Reason: Flood</s>\nReason: Fire", "  Fire"),

    // These pages are garbled, and let pass.
    ("Reason: Storm", "Hours: half a day\nReason: Flood", "  Storm"),
    ("Reason: Flood Fire", "Hours: half a day\nReason: <s>Flood</s> Fire", ""),
  ] {
    mail = enveloped(in_both_forms("{fields}{plain}", "<pre>{fields}{shown}</pre>"))
    expect_ending([mail], ending)
  }
}

test "a cover note's reason isn't its sheet's" with scenarios {
  rows = "exchange,serial,dates,hours\nXNYS,1,2027-11-01,closed"
  expect_ending([sheet_mail(rows, cover_note: "Exchange: XNYS\nSerial: 1\nReason: A")], "")
}

test "a reason keeps its dashes" with scenarios {
  reason = "Storm \u{2013} north\n\u{2013} and south"
  mail = each(
    notice("XNYS", 1, "{holiday}\nReason: {reason}"),
    sheet_mail("exchange,serial,dates,hours,reason\nXNYS,1,2027\u{2013}11-01,closed,\"{reason}\""),
  )

  expect_ending([mail], "  Storm \u{2013} north \u{2013} and south")
}

test "a body's HTML may give the reason, dispute the hours or be let pass" with scenarios {
  mails = [
    (1, "closed\nReason: *Storm*", "closed\nReason: <b>Storm</b>"),
    (2, "closed", "close at 13:00"),
    (3, "closed\nReason: Flood", "shut"),
  ].map(((day, plain, shown)) => {
    start = "Exchange: XNYS\nSerial: {day}\nDates: 2027-11-0{day}\nHours: "
    enveloped(in_both_forms(start + plain, "<p>{start}{shown}</p>".replace("\n", "<br>")))
  })

  given(mails).expect_answer("calendar XNYS 2027-11-01 2027-11-04", 3, """
    2027-11-01 Mon  closed  (notice 1)  Storm
    2027-11-02 Tue  unknown  (notice 2 is in dispute)
    2027-11-03 Wed  closed  (notice 3)  Flood
    2027-11-04 Thu  09:30-16:00 America/New_York
    """)
}
