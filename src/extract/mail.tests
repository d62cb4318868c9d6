import engine/notices { Notice }
import ./sample_mail { attached, forwarded, html_part, in_both_forms, multipart }

const holiday = "Exchange: XNYS\nSerial: 7\nDates: 2027-12-24\nHours: closed\n"
const holiday_sheet = "exchange,serial,dates,hours\nXNYS,7,2027-12-24,closed\n"

fn findings_in(mail: Str) -> List<Finding> { read_mail("mail", mail).findings }

fn is_the_holiday(mail: Str) -> Bool {
  [found] = findings_in(mail) else return false
  found.flaw is none and found.notice == read_text("", holiday)[0].notice
}

fn has_flaw(mail: Str) -> Bool { findings_in(mail).any(found => found.flaw is not none) }

test "a body is decoded" {
  expect is_the_holiday("Subject: Hi\n\n{holiday}")
  expect is_the_holiday("Subject: Hi\n\n{holiday}".replace("\n", "\r\n"))
  expect is_the_holiday("""
    Content-Type: text/plain; charset=iso-8859-1
    Content-Transfer-Encoding: quoted-printable

    Exchange:=A0XNYS
    Serial: 7
    Dates: 2027-=
    12-24
    Hours: closed
    Reason: No=EBl
    """)
}

test "an attached sheet is read, and other files are passed over" {
  mail = multipart("mixed", [
    "\nSee the sheet.",
    attached("a.pdf", holiday),
    attached("N.CSV", holiday_sheet),
  ])
  expect is_the_holiday(mail)
  expect findings_in(mail)[0].source == "mail, N.CSV"
  expect is_the_holiday(multipart("mixed", [attached("notice.txt", holiday)]))
}

test "a cover note is dropped, but a body that disagrees with its sheet is kept" {
  sheet = attached("n.csv", holiday_sheet)
  expect is_the_holiday(multipart("mixed", ["\nExchange: XNYS\nSerial: 7", sheet]))
  expect has_flaw(multipart("mixed", ["\nExchange: XNYS\nSerial: 8", sheet]))

  body = each("Exchange: XNYS\nSerial: 7\nReplaces: 1", holiday.replace("24", "23"))
  expect findings_in(multipart("mixed", ["\n{body}", sheet])).size == 2
}

test "a withdrawal isn't a cover note for a version that's forwarded beside it" {
  versions = ["Exchange: XNYS\nSerial: 7\nWithdraws: 3", "{holiday}Replaces: 3"]
  expect findings_in(
    multipart("mixed", versions.map(body => forwarded("Subject: Hi\n\n{body}")))
  ).size == 2
}

test "a forwarded mail is read" {
  inner = "Subject: Hi\n\n{holiday}"
  expect is_the_holiday(multipart("mixed", ["\nFYI", forwarded(inner)]))
  expect is_the_holiday(multipart("mixed", [attached("notice.eml", inner)]))
}

test "HTML is read when the plain text has no notice" {
  page = """
    <style>p \{ color: red }</style><p>Dear members</p>
    <table><tr><th>Exchange:</th><td>XNYS</td></tr>
    <tr><th>Serial:</th><td><b>7</b></td></tr></table>
    <div>Dates:&nbsp;24
    December 2027<br>Hours: closed</div><p>Regards</p>
    """

  expect is_the_holiday(multipart("alternative", ["\nView this online.", html_part(page)]))
  expect is_the_holiday(multipart("alternative", ["\n{holiday}", html_part(page)]))
  expect is_the_holiday(html_part("<pre>{holiday}</pre>"))
}

test "a date that's struck out isn't believed" {
  struck = each("<s>2027-12-23,</s>", "<b style='text-decoration: line-through'>2027-12-23,</b>")
  expect has_flaw(html_part("<pre>{holiday.replace("Dates:", "Dates: {struck}")}</pre>"))
}

test "a date isn't believed if a class strikes it out, or a tag around its paragraph" {
  page = each(
    "<style>.old \{ text-decoration: line-through }</style><p>Exchange: XNYS<br>Serial: 7<br>"
      + "Dates: <span class=old>2027-12-23,</span> 2027-12-24<br>Hours: closed</p>",
    "<pre>{holiday}</pre>" + "<del><p>Dates: 2027-12-23</p><p>Hours: closed</p></del>",
  )

  expect has_flaw(html_part(page))
}

test "a week isn't believed if any of its line is struck out" {
  text = holiday + "\nWeekly hours: Mon-Thu 10:00-15:00; Fri 10:00-14:00"
  struck = each("; Fri 10:00-14:00", "Weekly hours: Mon-Thu 10:00-15:00; Fri 10:00-14:00")
  expect not has_flaw(in_both_forms(text, "<pre>{text}</pre>"))
  expect has_flaw(in_both_forms(text, "<pre>{text.replace(struck, "<s>{struck}</s>")}</pre>"))
}

test "HTML is read as it's shown" {
  page = each(
    "<pre>{holiday}</pre><div style='display: none'>Dates: 2027-12-23<br>Hours: closed</div>",
    "<div style='white-space: pre-wrap'>Dear members\n\n{holiday}</div>",
  )

  expect is_the_holiday(html_part(page))
}

test "a footnote isn't a digit of the serial" {
  found = findings_in(html_part("<pre>{holiday.replace("l: 7", "l: 7<sup>1</sup>")}</pre>"))
  expect found.map(one => one.flaw?.message() else "")
    == ["\"7 1\" isn't a serial, which is a whole number"]
}

test "dates that an HTML reply quotes aren't added to its notice" {
  quote = "<blockquote type=cite>Dates: 2027-12-23<br>Hours: closed</blockquote>"
  expect is_the_holiday(html_part("<pre>{holiday}</pre><p>We wrongly wrote:</p>{quote}"))
}

test "a date that's struck out isn't believed for being whole in the plain version" {
  text = holiday.replace("Dates:", "Dates: 2027-12-23,")
  page = "<pre>{text.replace("2027-12-23,", "<s>2027-12-23,</s>")}</pre>"
  expect has_flaw(in_both_forms(text, page))
}

test "damaged mail is a flaw, since a notice may be missing from it" {
  expect has_flaw(multipart("mixed", ["\n{holiday}"]).replace("--mixed--", ""))
  expect has_flaw(multipart("mixed", [attached("n.csv", holiday_sheet).replace("ZXhj", "Z*hj")]))
  expect has_flaw("Content-Type: message/rfc822\n\n".repeat(200) + "Subject: Hi\n\n{holiday}")
}

const withdrawal = "\nExchange: XNYS\nSerial: 7\nWithdraws: 3"
const replacement = "\nExchange: XNYS\nSerial: 7\nReplaces: 3"

test "a notice with no dates isn't a withdrawal if they may be in an attachment" {
  file = each(
    attached("hours.pdf", "%PDF"),
    attached("hours.txt", "We now close at one."),
    attached("hours.csv", "date,open,close\n2027-12-24,09:30,13:00"),
    attached("fwd.eml", multipart("mixed", ["\nFYI", attached("hours.xlsx", "PK")])),
    "Content-Type: image/png\nContent-ID: <a>\nContent-Disposition: attachment\n\nPNG",
  )

  direct = multipart("mixed", [withdrawal, file])
  [found] = findings_in(each(direct, forwarded(direct))) else panic("expected one notice")
  expect found.flaw is not none and found.notice?.serial == 7
}

test "a withdrawal may come with a signature, a logo or the notice that it withdraws" {
  file = each(
    "Content-Type: application/pkcs7-signature; name=smime.p7s\n\nsigned",
    "Content-Type: image/png; name=logo.png\nContent-ID: <logo>\n\nPNG",
    attached("old.txt", holiday.replace("Serial: 7", "Serial: 3")),
  )

  contents = read_mail("mail", multipart("mixed", [withdrawal, file]))
  expect contents.unread.is_empty()
  expect contents.findings[0] == read_text("mail", withdrawal)[0]
}

test "a correction whose sheet is read may have a PDF too" {
  sheet = attached("n.csv", "exchange,serial,replaces,dates,hours\nXNYS,7,3,2027-12-24,closed")
  cover = each(withdrawal, replacement)
  contents = read_mail("mail", multipart("mixed", [cover, sheet, attached("n.pdf", "%PDF")]))
  expect contents.findings.map(found => found.flaw is none) == [true]
  expect contents.unread == ["mail, n.pdf"]
}

test "a cover note isn't blamed for a sheet that can't be read" {
  sheet = attached("n.csv", "exchange,serial,replaces,dates,hours\nXNYS,7,3,2027-02-30,closed")
  found = findings_in(multipart("mixed", [replacement, sheet]))
  expect found.map(one => one.source) == ["mail, n.csv"]
}

test "a withdrawal doesn't excuse a version beside it that replaces with no dates" {
  (one, other) = each((withdrawal, replacement), (replacement, withdrawal))
  expect has_flaw(in_both_forms(one, page_of(other)))
  expect has_flaw(multipart("mixed", [one, attached("n.txt", other)]))
}

type Small = Int where 1 <= it <= 3

// Any of these says something, so none is a mere heading.
data Version { replaces: Set<Small>, closes_on: Small?, says_cancels: Bool }
  where replaces.size > 0 or closes_on is not none

fn Version.text(self) -> Text {
  verb = if @says_cancels { "Cancels" } else { "Replaces" }
  "Exchange: XNYS\nSerial: 7\n"
    + @replaces.keys().map(serial => "{verb}: {serial}\n").join("")
    + (@closes_on.map(day => "Dates: 2027-12-0{day}\nHours: closed\n") else "")
}

fn Version.notice(self) -> Notice? { read_text("", @text())[0].notice }

fn notices_in(mail: Str) -> List<Notice?> { findings_in(mail).map(found => found.notice) }

test "versions that share a mail are read as they would be apart" (versions: List<Version>) {
  texts = versions.map(version => version.text())
  mail = each(
    "\n{texts.join("\n")}",
    multipart("mixed", ["\nFYI"] + texts.map(text => forwarded("Subject: Hi\n\n{text}"))),
    multipart("mixed", ["\nFYI"] + texts.map(text => attached("notice.txt", text))),
  )

  expect notices_in(mail) == versions.map(version => version.notice())
}

test "a body gives way to its attachment only if it repeats the heading" (
  body: Version,
  file: Version,
) {
  notices = notices_in(multipart("mixed", ["\n{body.text()}", attached("n.txt", file.text())]))
  expect notices.has(file.notice())
  expect notices.has(body.notice()) or (body.closes_on is none and body.replaces == file.replaces)
}

fn page_of(text: Str) -> Text { "<div>{text.replace("\n", "<br>")}</div>" }

fn quoted(text: Str) -> Text {
  tag = each("<blockquote type=\"cite\">", "<blockquote class=\"gmail_quote\">")
  "<p>You wrote:</p>{tag}{page_of(text)}</blockquote>"
}

test "whatever a notice quotes, above it or below, changes nothing in it" (
  own: Version,
  earlier: Version,
  lines_left_out: Small?,
) {
  quote = quoted(earlier.text().lines()[(lines_left_out else 0)..].join("\n"))
  page = each(quote + page_of(own.text()), page_of(own.text()) + quote)
  expect findings_in(html_part(page)) == read_text("mail", own.text())
}

test "a notice may be indented, or forwarded in a quotation" {
  expect is_the_holiday(html_part(quoted(holiday)))

  indented = holiday.replace("Dates", "<blockquote>Dates").replace("closed", "closed</blockquote>")
  expect is_the_holiday(html_part(page_of(indented)))
}

test "neither version of a body is followed where the other disagrees" (
  plain: Version,
  shown: Version,
) {
  found = findings_in(in_both_forms(plain.text(), page_of(shown.text())))
  for (one, other) in [(plain, shown), (shown, plain)] {
    is_heading =
      one.closes_on is none and other.closes_on is not none and one.replaces == other.replaces
    expect found.count(finding => finding == read_text("mail", one.text())[0])
      == Int(not is_heading)
  }
}

test "a body's two forms are one version, whatever their reasons" {
  text = holiday + each("", "Reason: Storm")
  page = page_of(holiday + each("", "Reason: Flood", "Reason: <s>Storm</s>"))
  expect is_the_holiday(in_both_forms(text, page))
}

test "HTML that can't be read is let pass only beside plain text that gives the dates" (
  plain: Version,
) {
  page = page_of("{holiday}Hours: half a day")
  expect has_flaw(in_both_forms(plain.text(), page)) == (plain.closes_on is none)
  expect has_flaw(in_both_forms(plain.text(), page.replace("Serial: 7", "Serial: 8")))
}

test "a body reads the same wherever a picture breaks it" {
  lines = "{holiday}Zone: UTC\nReplaces: 3".lines()
  at = each(0..=lines.size)
  picture = "Content-Type: image/png\nContent-ID: <logo>\n\nPNG"
  mail = multipart("mixed", ["\n{lines[..at].join("\n")}", picture, "\n{lines[at..].join("\n")}"])
  expect findings_in(mail) == read_text("mail", lines.join("\n"))
}
