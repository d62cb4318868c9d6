import codec

const holiday = "Exchange: XNYS\nSerial: 7\nDates: 2027-12-24\nHours: closed\n"
const holiday_sheet = "exchange,serial,dates,hours\nXNYS,7,2027-12-24,closed\n"

fn multipart(kind: Str, parts: [Text]) -> Text {
  body = parts.map(part => "--{kind}\n{part}\n").join("")
  "Content-Type: multipart/{kind}; boundary={kind}\n\n{body}--{kind}--\n"
}

fn attached(name: Str, contents: Str) -> Text {
  "Content-Type: application/octet-stream; name={name}\nContent-Transfer-Encoding: base64\n\n"
    + codec.base64(contents)
}

fn html_part(page: Str) -> Text { "Content-Type: text/html\n\n{page}" }

fn is_the_holiday(mail: Str) -> Bool {
  [found] = read_mail("mail", mail) else return false
  found.flaw is none and found.notice == read_text("", holiday)[0].notice
}

fn has_flaw(mail: Str) -> Bool { read_mail("mail", mail).any(found => found.flaw is not none) }

test "a body is decoded" {
  expect is_the_holiday("Subject: Hi\n\n{holiday}")
  expect is_the_holiday("Subject: Hi\n\n{holiday}".replace("\n", "\r\n"))
  expect is_the_holiday("""
    Content-Type: text/plain; charset=iso-8859-1
    Content-Transfer-Encoding: quoted-printable

    Exchange:=A0XNYS
    Serial: 7
    Dates: 2027-=
    12-24
    Hours: closed
    Reason: No=EBl
    """)
}

test "an attached sheet is read, and other files are passed over" {
  mail = multipart("mixed", [
    "\nSee the sheet.",
    attached("a.pdf", holiday),
    attached("N.CSV", holiday_sheet),
  ])
  expect is_the_holiday(mail)
  expect read_mail("mail", mail)[0].source == "mail, N.CSV"
  expect is_the_holiday(multipart("mixed", [attached("notice.txt", holiday)]))
}

test "a cover note is dropped, but a body that disagrees with its sheet is kept" {
  sheet = attached("n.csv", holiday_sheet)
  expect is_the_holiday(multipart("mixed", ["\nExchange: XNYS\nSerial: 7", sheet]))
  expect has_flaw(multipart("mixed", ["\nExchange: XNYS\nSerial: 8", sheet]))

  body = each("Exchange: XNYS\nSerial: 7\nReplaces: 1", holiday.replace("24", "23"))
  expect read_mail("mail", multipart("mixed", ["\n{body}", sheet])).size == 2
}

test "a forwarded mail is read" {
  inner = "Subject: Hi\n\n{holiday}"
  expect is_the_holiday(multipart("mixed", ["\nFYI", "Content-Type: message/rfc822\n\n{inner}"]))
  expect is_the_holiday(multipart("mixed", [attached("notice.eml", inner)]))
}

test "HTML is read when the plain text has no notice" {
  page = """
    <style>p \{ color: red }</style><p>Dear members</p>
    <table><tr><th>Exchange:</th><td>XNYS</td></tr>
    <tr><th>Serial:</th><td><b>7</b></td></tr></table>
    <div>Dates:&nbsp;24
    December 2027<br>Hours: closed</div><p>Regards</p>
    """

  expect is_the_holiday(multipart("alternative", ["\nView this online.", html_part(page)]))
  expect is_the_holiday(multipart("alternative", ["\n{holiday}", html_part(page)]))
  expect is_the_holiday(html_part("<pre>{holiday}</pre>"))
}

test "a date that's struck out isn't believed" {
  struck = each("<s>2027-12-23,</s>", "<b style='text-decoration: line-through'>2027-12-23,</b>")
  expect has_flaw(html_part("<pre>{holiday.replace("Dates:", "Dates: {struck}")}</pre>"))
}

test "damaged mail is a flaw, since a notice may be missing from it" {
  expect has_flaw(multipart("mixed", ["\n{holiday}"]).replace("--mixed--", ""))
  expect has_flaw(multipart("mixed", [attached("n.csv", holiday_sheet).replace("ZXhj", "Z*hj")]))
  expect has_flaw("Content-Type: message/rfc822\n\n".repeat(200) + "Subject: Hi\n\n{holiday}")
}
