// Mail whose layout says where a field ends, through the real main on a simulated machine.
import extract/sample_mail { html_mail, notice, plain_mail }
import server/scenarios
import ./desk { given }

test "half of a cell isn't taken for the whole" with scenarios {
  mail = html_mail("""
    <table>
    <tr><td>Exchange:</td><td>XTKS</td></tr>
    <tr><td>Serial:</td><td>3</td></tr>
    <tr><td>Dates:</td><td>2027-11-26</td></tr>
    <tr><td>Hours:</td><td><p>09:00-11:30</p><p>12:30-14:00</p></td></tr>
    </table>
    """)

  flaw = "box, mail 1 \"Hi\": \"11:30 12:30-14:00\" isn't a time, such as 09:30"
  given([mail]).expect_unreadable("status XTKS 2027-11-26T13:00+09:00", flaw)
}

test "a value's paragraphs are its lines, but a letter in a cell keeps its own" with scenarios {
  letter = html_mail("""
    <table><tr><td><p>Dear member</p>
    <p>Exchange: XTKS<br>Serial: 2<br>Dates: 2027-11-25<br>Hours: closed</p>
    <p>Kind regards</p></td></tr></table>
    """)

  rows = html_mail("""
    <table>
    <tr><td><p>Exchange:</p></td><td><p>XTKS</p></td></tr>
    <tr><td><p>Serial:</p></td><td><p>3</p></td></tr>
    <tr><td><p>Dates:</p></td><td><p>2027-11-26</p></td></tr>
    <tr><td><p>Hours:</p></td><td><p>09:00-11:30,</p><p>12:30-14:00</p></td></tr>
    <tr><td><p>Reason:</p></td><td></td></tr>
    </table>
    <p>Kind regards</p>
    """)

  given([letter, rows]).expect_answer("calendar XTKS 2027-11-25 2027-11-26", 0, """
    2027-11-25 Thu  closed  (notice 2)
    2027-11-26 Fri  09:00-11:30, 12:30-14:00 Asia/Tokyo  (notice 3)
    """)
}

fn divisions(lines: Str) -> Text {
  html_mail(lines.lines().map(line => "<div>{line}</div>").join("\n"))
}

test "a no-break space parts a signature's zone from the notice" with scenarios {
  mail = divisions("""
    Exchange: XNYS
    Serial: 12
    Dates: 2027-11-26
    Hours: 09:30-13:00
    Reason: Thanksgiving
    &nbsp;
    Member help desk
    Time zone: Europe/London
    """)

  flaw = "box, mail 1 \"Hi\": prose parts the zone \"Europe/London\" from the dates above it"
  given([mail]).expect_unreadable("status XNYS 2027-11-26T17:00Z", flaw)
}

test "a no-break space parts the closing words from a reason or from hours" with scenarios {
  mails = [
    "Serial: 12\nDates: 2027-11-25\nHours: closed\nReason: Thanksgiving Day",
    "Serial: 13\nDates: 2027-11-26\nHours: close at 13:00",
  ].map(fields => divisions("Exchange: XNYS\n{fields}\n&nbsp;\nKind regards"))

  given(mails).expect_answer("calendar XNYS 2027-11-25 2027-11-26", 0, """
    2027-11-25 Thu  closed  (notice 12)  Thanksgiving Day
    2027-11-26 Fri  09:30-13:00 America/New_York  (notice 13)
    """)
}

test "a blank reason takes neither a signature nor the next notice's heading" with scenarios {
  signed = plain_mail("""
    Exchange: XNYS
    Serial: 11
    Dates: 2027-11-24
    Hours: close at 13:00
    Reason:

    Kind regards
    Tel: 555 0100
    """)

  two_notices = plain_mail("""
    Exchange: XNYS
    Serial: 12
    Dates: 2027-11-25
    Hours: closed

    Dates: 2027-11-26
    Hours: closed
    Reason:

    Tokyo
    Exchange: XTKS
    Serial: 3
    Dates: 2027-11-23
    Hours: closed
    """)

  given([signed, two_notices]).expect_answer("calendar XNYS 2027-11-24 2027-11-26", 0, """
    2027-11-24 Wed  09:30-13:00 America/New_York  (notice 11)
    2027-11-25 Thu  closed  (notice 12)
    2027-11-26 Fri  closed  (notice 12)
    """)
}

test "a signature's hours aren't followed for being below a blank reason" with scenarios {
  mail = plain_mail("""
    Exchange: XNYS
    Serial: 12
    Dates: 2027-11-22 onward
    Weekly hours: Mon-Fri 10:00-15:00
    Reason:

    Member help desk
    Hours: 08:00-18:00
    """)

  flaw = "box, mail 1 \"Hi\": prose parts the hours \"08:00-18:00\" from the dates above it"
  given([mail]).expect_unreadable("status XNYS 2027-11-23T22:00Z", flaw)
}

test "a value may be a paragraph below its label, be wrapped, or end with its row" with scenarios {
  spread = html_mail("""
    <p>Exchange:</p>
    <p>XNYS</p>
    <p>Serial:</p>
    <p>11</p>
    <p>Dates:</p>
    <p>2027-11-22</p>
    <p>Hours:</p>
    <p>close at 15:00</p>
    <p>Reason:</p>
    <p>Power cut</p>
    <p>Kind regards</p>
    """)

  wrapped = notice("XNYS", 12, """
    Dates: 2027-11-23,
      2027-11-24
    Hours: 09:30-11:00,
      12:00-14:00
    Reason: Repairs
    Note: see our website
    """)

  rows = holiday_table(13, "<td colspan=2>Thank you for your patience</td>")
  given([spread, wrapped, rows]).expect_answer("calendar XNYS 2027-11-22 2027-11-26", 0, """
    2027-11-22 Mon  09:30-15:00 America/New_York  (notice 11)  Power cut
    2027-11-23 Tue  09:30-11:00, 12:00-14:00 America/New_York  (notice 12)  Repairs Note: see our website
    2027-11-24 Wed  09:30-11:00, 12:00-14:00 America/New_York  (notice 12)  Repairs Note: see our website
    2027-11-25 Thu  closed  (notice 13)
    2027-11-26 Fri  09:30-16:00 America/New_York
    """)
}

fn holiday_table(serial: Int, last_row: Str) -> Text {
  html_mail("""
    <table>
    <tr><td><p>Exchange:</p></td><td><p>XNYS</p></td></tr>
    <tr><td><p>Serial:</p></td><td><p>{serial}</p></td></tr>
    <tr><td><p>Dates:</p></td><td><p>2027-11-25</p></td></tr>
    <tr><td><p>Hours:</p></td><td><p>closed</p></td></tr>
    <tr>{last_row}</tr>
    </table>
    """)
}

test "a misspelled label isn't dropped from a table of paragraphs" with scenarios {
  mails = [
    notice("XNYS", 11, "Dates: 2027-11-26\nHours: closed"),
    holiday_table(12, "<td><p>Supercedes:</p></td><td><p>11</p></td>"),
  ]

  flaw = "box, mail 2 \"Hi\": the line \"Supercedes: 11\" has no known label"
  given(mails).expect_unreadable("status XNYS 2027-11-26T15:00Z", flaw)
}
