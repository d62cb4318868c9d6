// Finds the notices in one mail: in its body, its attachments, and any mail that it forwards.
import extra/mime { Part }
import ./body { read_text }
import ./fields { Finding, Flaw, unreadable }
import ./html_text
import ./reconcile { Reading, merge_forms, without_bare_headings, without_cover_notes }
import ./sheet { read_sheet }

const limits = mime.Limits {}

// `unread` says where each attachment is that gave no notice, but might show a person one.
pub data Contents { findings: List<Finding>, unread: List<Text> }

// `source` says where the mail is, for a person who has to look at it.
pub fn read_mail(source: Str, bytes: [u8]) -> Contents {
  // The harm to avoid: taking a correction whose new hours are in a PDF for a mere withdrawal.
  claim result.unread.is_empty() or every finding in result.findings {
    finding.flaw is not none or (finding.notice is some(notice) and notice.has_changes())
  }

  var unread = List<Text>()
  findings = without_bare_headings(read_encoded(source, bytes, 0, edit unread))
  if unread.is_empty() { return Contents { findings, unread } }

  flaw = Flaw.invalid("it gives no dates, which may be in an attachment that can't be read")
  Contents {
    findings: findings.map(each => if each.is_dateless() { each.spoiled(flaw) } else { each }),
    unread,
  }
}

fn read_encoded(source: Str, bytes: [u8], depth: Size, edit unread: List<Text>) -> List<Finding> {
  if depth > limits.max_depth { return [damaged(source, "{mime.RecoverableError.too_deep}")] }

  (message, problems) = mime.parse(bytes, limits)
  damage = problems.map(problem => damaged(source, "{problem}"))
  var in_files = List<Finding>()
  for file in message.attachments() {
    place = "{source}, {file.headers.file_name() else "an attachment"}"
    in_file = read_part(place, file, depth, edit unread)
    if in_file.is_empty() and not is_decoration(file) { unread.push(place) }
    in_files.append(in_file)
  }

  damage + without_cover_notes(read_body(source, message), in_files) + in_files
}

// Signatures, contact cards and the logos in an HTML body come with all of some senders' mail.
fn is_decoration(file: Part) -> Bool {
  content_type = file.headers.content_type()
  disposition = (file.headers.get_text("content-disposition") else "").trim().lower_ascii()
  is_embedded =
    file.headers.get("content-id") is not none and not disposition.starts_with("attachment")

  decorations.has(content_type) or (content_type.starts_with("image/") and is_embedded)
}

const decorations: [Str; 5] = [
  "application/pgp-signature",
  "application/pkcs7-signature",
  "application/x-pkcs7-signature",
  "text/vcard",
  "text/x-vcard",
]

fn read_body(source: Str, message: Part) -> List<Finding> {
  (plain_pieces, html_pieces) = (pieces_of(message, "text/plain"), pieces_of(message, "text/html"))
  plain = findings_of(source, plain_pieces)
  if plain_pieces.map(part => part.start) == html_pieces.map(part => part.start) { return plain }

  // A heading in the page may just announce what it quotes, which the plain text may not mark.
  merge_forms(plain, read_pieces(source, html_pieces, each => not each.is_bare_heading()))
}

// Text that has a name is read with the attachments.
fn pieces_of(message: Part, prefer: Str) -> List<Part> {
  message.body_parts(prefer).filter(part => part.headers.file_name() is none)
}

fn findings_of(source: Str, pieces: [Part]) -> List<Finding> {
  read_pieces(source, pieces, _ => true).findings()
}

// Reads the pieces of one text, which pictures or files may come between. Its HTML quotations are
// read only if no finding outside them `is_enough`.
fn read_pieces(source: Str, pieces: [Part], is_enough: fn(Finding) -> Bool) -> Reading {
  for part in pieces {
    _ = part.decoded_body_strict() catch e { return Reading { own: [damaged(source, e.message)] } }
  }

  own = read_text(source, joined(pieces, with_quotes: false))
  if own.any(is_enough) { return Reading { own } }

  has_html = pieces.any(part => kind_of(part) == :html)
  all = if has_html { read_text(source, joined(pieces, with_quotes: true)) } else { copy own }
  Reading { own, with_quotations: all.map(each => Finding { ..each, is_quoted: true }) }
}

fn joined(pieces: [Part], with_quotes: Bool) -> Text {
  texts = pieces.map(part => {
    text = part.text_lossy()
    if kind_of(part) == :html { html_text.to_text(text, with_quotes) } else { text }
  })

  texts.join("\n\n")
}

type Kind = text | html | sheet | mail

// The name comes first, since mail programs give a CSV file all sorts of content types.
fn kind_of(part: Part) -> Kind? {
  name = (part.headers.file_name() else "").lower_ascii()
  match name.cut_last('.').1 else "" {
    "csv" | "tsv" => return :sheet
    "txt" => return :text
    "eml" => return :mail
    else => {}
  }

  match part.headers.content_type() {
    "text/plain" => :text
    "text/html" => :html
    "text/csv" | "text/tab-separated-values" => :sheet
    "message/rfc822" | "message/global" => :mail
    else => none
  }
}

fn read_part(source: Str, part: Part, depth: Size, edit unread: List<Text>) -> List<Finding> {
  kind = kind_of(part) else return []
  bytes = part.decoded_body_strict() catch e { return [damaged(source, e.message)] }

  // A wrong charset is forgiven: values are ASCII, so one that's garbled is refused later.
  match kind {
    :text | :html => findings_of(source, [part])
    :sheet => read_sheet(source, part.text_lossy())
    :mail => read_encoded(source, bytes, depth + 1, edit unread)
  }
}

fn damaged(source: Str, how: Str) -> Finding { unreadable(source, "the mail is damaged: {how}") }
