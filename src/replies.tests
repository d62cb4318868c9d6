// Replies that quote a notice, and may correct it in prose.
import server/scenarios
import ./desk { expect_answer, html_mail, plain_mail }

const holiday = "Exchange: XNYS\nSerial: 12\nDates: 2027-11-25\nHours: closed"
const original = "-----Original Message-----\nFrom: notices@exchange.example"

test "a reply that only quotes a notice is listed, and counted in the warning" with scenarios {
  mails = [
    plain_mail(holiday),
    plain_mail("Correction: we will also be closed on 26 November.\n\n{original}\n\n{holiday}"),
    html_mail(
      "<p>We will also close early on 24 November.</p>\n"
        + "<blockquote type=\"cite\">{holiday.replace("\n", "<br>")}</blockquote>"
    ),
    plain_mail("{holiday.replace("12", "13").replace("25", "29")}\n\n{original}\n\n{holiday}"),
  ]

  expect_answer(mails, "check 2027-11-01 2027-11-30", 0, """
    no notice: box, mail 2 "Hi"
    no notice: box, mail 3 "Hi"
    nothing to settle
    """)

  // The quoted notice counts, even with no mail of its own.
  warning = "sessions: no notice was found in 2 mails\n"
  expect_answer(mails[1..3], "status XNYS 2027-11-25T15:00Z", 1, "closed", warning)
}
