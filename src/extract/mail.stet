// Finds the notices in one mail: in its body, its attachments, and any mail that it forwards.
import extra/mime { Part }
import ./body { read_text }
import ./fields { Finding, unreadable }
import ./html_text
import ./sheet { read_sheet }

const limits = mime.Limits {}

// `source` says where the mail is, for a person who has to look at it.
pub fn read_mail(source: Str, bytes: [u8]) -> List<Finding> {
  found = read_encoded(source, bytes, 0)
  versions = found.group_by(finding => identity(finding))
  found.filter(finding => not is_cover_note(finding, versions[identity(finding)]))
}

fn identity(finding: Finding) -> (Text?, Int?) { (finding.exchange, finding.notice?.serial) }

// A body often gives just the exchange and serial of the sheet that it comes with. That isn't a
// second version of the notice.
fn is_cover_note(finding: Finding, versions: [Finding]) -> Bool {
  cover = finding.notice else return false
  has_changes = not cover.hours.is_empty() or not cover.zones.is_empty()
  if has_changes or finding.flaw is some(:invalid(_)) { return false }

  versions.any(version => {
    full = version.notice else return false
    cover != full and cover.replaces.all(serial => full.replaces.has(serial))
  })
}

fn read_encoded(source: Str, bytes: [u8], depth: Size) -> List<Finding> {
  if depth > limits.max_depth { return [damaged(source, "{mime.RecoverableError.too_deep}")] }

  (message, problems) = mime.parse(bytes, limits)
  var found = problems.map(problem => damaged(source, "{problem}"))
  in_body = read_body(source, message, "text/plain", depth)
  found.append(
    if in_body.is_empty() { read_body(source, message, "text/html", depth) } else { in_body }
  )
  for file in message.attachments() {
    name = file.headers.file_name() else "an attachment"
    found.append(read_part("{source}, {name}", file, depth))
  }

  found
}

fn read_body(source: Str, message: Part, prefer: Str, depth: Size) -> List<Finding> {
  var found = List<Finding>()
  for part in message.body_parts(prefer) {
    // Text that has a name is read with the attachments.
    if part.headers.file_name() is none { found.append(read_part(source, part, depth)) }
  }

  found
}

type Kind = text | html | sheet | mail

// The name comes first, since mail programs give a CSV file all sorts of content types.
fn kind_of(part: Part) -> Kind? {
  name = (part.headers.file_name() else "").lower_ascii()
  match name.cut_last('.').1 else "" {
    "csv" | "tsv" => return :sheet
    "txt" => return :text
    "eml" => return :mail
    else => {}
  }

  match part.headers.content_type() {
    "text/plain" => :text
    "text/html" => :html
    "text/csv" | "text/tab-separated-values" => :sheet
    "message/rfc822" | "message/global" => :mail
    else => none
  }
}

fn read_part(source: Str, part: Part, depth: Size) -> List<Finding> {
  kind = kind_of(part) else return []
  bytes = part.decoded_body_strict() catch e { return [damaged(source, e.message)] }

  // A wrong charset is forgiven: values are ASCII, so one that's garbled is refused later.
  match kind {
    :text => read_text(source, part.text_lossy())
    :html => read_text(source, html_text.to_text(part.text_lossy()))
    :sheet => read_sheet(source, part.text_lossy())
    :mail => read_encoded(source, bytes, depth + 1)
  }
}

fn damaged(source: Str, how: Str) -> Finding { unreadable(source, "the mail is damaged: {how}") }
