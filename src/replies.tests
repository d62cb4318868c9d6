// Replies that quote a notice, and may correct it in prose.
import extract/sample_mail {
  archive_of, enveloped, forwarded, html_mail, html_part, in_both_forms, multipart, notice,
  plain_mail,
}
import server/scenarios
import ./desk { given }

const holiday = "Exchange: XNYS\nSerial: 12\nDates: 2027-11-25\nHours: closed"
const original = "-----Original Message-----\nFrom: notices@exchange.example"

test "a reply that only quotes a notice is listed, and counted in the warning" with scenarios {
  mails = [
    plain_mail(holiday),
    plain_mail("Correction: we will also be closed on 26 November.\n\n{original}\n\n{holiday}"),
    html_mail(
      "<p>We will also close early on 24 November.</p>\n"
        + "<blockquote type=\"cite\">{holiday.replace("\n", "<br>")}</blockquote>"
    ),
    plain_mail("{holiday.replace("12", "13").replace("25", "29")}\n\n{original}\n\n{holiday}"),
  ]

  given(mails).expect_answer("check 2027-11-01 2027-11-30", 0, """
    no notice: box, mail 2 "Hi"
    no notice: box, mail 3 "Hi"
    nothing to settle
    """)

  // The quoted notice counts, even with no mail of its own.
  warning = "no notice was found in 2 mails"
  given(mails[1..3]).expect_answer("status XNYS 2027-11-25T15:00Z", 1, "closed", warning)
}

// What a reply has above its quotation. Only a whole notice is one of its own.
table Opening | text: Str {
  prose       | "Also closed on 26 November."
  reason      | "Reason: Storm\n\nAlso closed on 26 November."
  heading     | "Exchange: XNYS\nSerial: 12\n\nAlso closed on 26 November."
  new_notice  | "Exchange: XNYS\nSerial: 13\nWithdraws: 12"
  sent_again  | holiday
}

table Quoted | text: Str {
  whole      | holiday
  withdrawal | "Exchange: XNYS\nSerial: 12\nWithdraws: 11"
  garbled    | "Exchange: XNYS\nSerial: 12\nDates: soon\nHours: closed"
  several    | "Exchange: XNYS\nSerial: 12\nWithdraws: 11\n\nExchange: XTKS\nSerial: 3\nCancels: 2"
}

table Quoting | starts: Str                        | ends: Str       | is_known: Bool {
  by_line     | original                           | ""              | true
  other_line  | "--- Forwarded message ---"        | ""              | false
  cited       | "<blockquote type=cite>"           | "</blockquote>" | true
  by_class    | "<blockquote class='gmail_quote'>" | "</blockquote>" | true
  indented    | "<blockquote>"                     | "</blockquote>" | false
}

type Wrapping = direct | forwarded | with_pdf

fn Wrapping.of(self, message: Str) -> Text {
  match self {
    :direct => message
    :forwarded => forwarded(message)
    :with_pdf => multipart("mixed", [message, "Content-Type: application/pdf\n\n%PDF"])
  }
}

test "a reply is listed exactly if all its notices are quoted, and the line changes no notice" (
  opening: Opening,
  quoted: Quoted,
  in_html: Quoting,
  wrapping: Wrapping,
) {
  in_text = each(Quoting.by_line, :other_line)
  [text, page] = [in_text, in_html].map(quoting => {
    "{opening.text}\n\n{quoting.starts}\n\n{quoted.text}{quoting.ends}"
  }) else panic("there are two")

  plain = "\n{text}"
  shown = html_part(page.replace("\n", "<br>"))
  (body, is_known) = each(
    (copy plain, in_text.is_known),
    (copy shown, in_html.is_known),
    (multipart("alternative", [plain, shown]), in_text.is_known or in_html.is_known),
  )

  mail = enveloped(wrapping.of(body))
  archive = archive_of([mail])
  has_own = opening is :new_notice | :sent_again
  if opening != :heading {
    expect archive.without_notice.size == Int(is_known and not has_own)
  } else {
    // A heading with no notice to announce is unreadable, which is warning enough.
    expect not is_known
      or archive.without_notice.size == 1
      or archive.findings.any(finding => finding.flaw is not none)
  }

  unmarked = archive_of([mail.replace("Original Message", "Hello")])
  expect archive.unread == unmarked.unread
  expect archive.findings.map(each => (each.exchange, each.notice, each.flaw, each.explanations))
    == unmarked.findings.map(each => (each.exchange, each.notice, each.flaw, each.explanations))
}

test "a heading above a quotation that only the HTML marks doesn't make the notice its own" {
  text = "{Opening.heading.text}\n\n{original}\n\n{holiday}"
  page = each(copy text, "{text.replace(original, Quoting.cited.starts)}{Quoting.cited.ends}")
  body = in_both_forms(text.replace(original, "You wrote:"), "<pre>{page}</pre>")
  expect archive_of([enveloped(body)]).without_notice.size == 1
}

test "check lists a reply that only quotes, then an unread file, and no other mail" with scenarios {
  opening = Opening.heading.text
  page = "<p>{opening}</p><blockquote type=\"cite\"><p>{holiday}</p></blockquote>"
  pdf = "Content-Type: application/pdf; name=letter.pdf\n\n%PDF"
  one_more_day = "Dates: 2027-11-29\nHours: closed\n\n-----Original Message-----\n\n{holiday}"
  enclosed = forwarded("Subject: Notice 12\n\n{holiday}")
  mails = [
    enveloped(multipart("mixed", ["\n{holiday}", pdf])),
    enveloped(in_both_forms("{opening}\n\nYou wrote:\n\n{holiday}", page.replace("\n", "<br>"))),
    notice("XNYS", 13, one_more_day),
    enveloped(multipart("mixed", ["\nFor your information.", enclosed])),
  ]

  given(mails).expect_answer("check 2027-11-01 2027-11-30", 0, """
    no notice: box, mail 2 "Hi"
    no notice: box, mail 1 "Hi", letter.pdf
    nothing to settle
    """)
}

test "a page that has only a notice's heading makes it count as quoted, even with no quotation" {
  body = in_both_forms(holiday, "<p>Exchange: XNYS<br>Serial: 12</p>")
  expect archive_of([enveloped(body)]).without_notice.size == 1
}
