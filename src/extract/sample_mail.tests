// Writes mail for the tests. A part is its headers, a blank line and its body. It's a mail once it
// has an envelope, and mails can be joined into a mailbox.
pub module

import codec
import extra/mbox
import ./archive { Archive }

// Each mail of a mailbox begins with such a line.
pub const separator = "From a@b.example Mon Jan  4 09:00:00 2027\n"

pub fn enveloped(part: Str, subject: Str = "Hi") -> Text {
  "{separator}Subject: {subject}\n{part}\n\n"
}

pub fn plain_mail(text: Str) -> Text { enveloped("\n{text}") }

pub fn html_mail(page: Str) -> Text {
  enveloped("Content-Type: text/html; charset=utf-8\n\n{page}")
}

pub fn sheet_mail(rows: Str, cover_note: Str = "The sheet is attached.") -> Text {
  sheet = "Content-Type: text/csv; charset=utf-8; name=hours.csv\n\n{rows}"
  enveloped(multipart("mixed", ["\n{cover_note}", sheet]))
}

pub fn notice(exchange: Str, serial: Int, fields: Str) -> Text {
  plain_mail("Exchange: {exchange}\nSerial: {serial}\n{fields}")
}

pub fn html_part(page: Str) -> Text { "Content-Type: text/html\n\n{page}" }

pub fn attached(name: Str, contents: Str) -> Text {
  "Content-Type: application/octet-stream; name={name}\nContent-Transfer-Encoding: base64\n\n"
    + codec.base64(contents)
}

pub fn forwarded(part: Str) -> Text { "Content-Type: message/rfc822\n\n{part}" }

// One that holds another of its own kind needs a `boundary`.
pub fn multipart(kind: Str, parts: [Text], boundary: Str? = none) -> Text {
  line = boundary else kind
  body = parts.map(part => "--{line}\n{part}\n").join("")
  "Content-Type: multipart/{kind}; boundary={line}\n\n{body}--{line}--\n"
}

pub fn in_both_forms(text: Str, page: Str) -> Text {
  multipart("alternative", ["\n{text}", html_part(page)])
}

// Reads the mails as a mailbox named "box", in one chunk unless it's told otherwise.
pub fn archive_of(mails: [Text], chunk_size: Size? = none) -> Archive
    fails mbox.FormatError | mbox.TooLargeError {
  mailbox = mails.join("")
  var archive = Archive(), at = 0
  archive.add_mailbox("box", () => {
    if at == mailbox.size { return none }
    start = replace(edit at, min(at + (chunk_size else mailbox.size), mailbox.size))
    copy mailbox.bytes[start..at]
  })

  archive
}
