// Draws pages that show one notice, and checks that what's read is what a person would see.
import ./body { read_text }
import ./fields { Finding }

const notice_lines: [Str; 8] = [
  "Exchange: XNYS",
  "Serial: 7",
  "Replaces: 3",
  "Dates: 2027-12-24",
  "Hours: closed",
  "Dates: 2027-12-23",
  "Hours: close at 13:00",
  "Zone: UTC",
]

type LineNumber = Int where 0 <= it < notice_lines.size

table Layout | starts: Str                           | between: Str          | ends: Str            | after_label: Str {
  breaks     | ""                                    | "<br>"                | ""                   | " "
  paragraphs | "<p>"                                 | "</p><p>"             | "</p>"               | " "
  divisions  | "<div>"                               | "</div><div>"         | "</div>"             | " "
  sections   | "<section>"                           | "</section><section>" | "</section>"         | " "
  list       | "<ul><li>"                            | "<li>"                | "</ul>"              | " "
  terms      | "<dl><dt>"                            | "<dt>"                | "</dl>"              | "<dd>"
  rows       | "<table><tr><td>"                     | "</td></tr><tr><td>"  | "</td></tr></table>" | " "
  cells      | "<table><tr><th>"                     | "<tr><th>"            | "</table>"           | "<td>"
  from_word  | "<table><tr><td><p>"                  | "</p><tr><td><p>"     | "</p></table>"       | "</p><td><p>"
  typed      | "<pre>"                               | "\n"                  | "</pre>"             | " "
  wrapped    | "<div style='white-space: pre-wrap'>" | "\n"                  | "</div>"             | " "
}

fn Layout.of(self, lines: [Str]) -> Text {
  written = lines.map(line => line.replace(": ", ":{@after_label}"))
  "{@starts}{written.join(@between)}{@ends}<br>"
}

table Strike | starts: Str                                   | ends: Str {
  short      | "<s>"                                         | "</s>"
  deleted    | "<del>"                                       | "</del>"
  old_style  | "<strike>"                                    | "</strike>"
  by_style   | "<div style='text-decoration: line-through'>" | "</div>"
  by_class   | "<div class='note old'>"                      | "</div>"
}

const style_sheet = "<style>.old \{ text-decoration: line-through }</style>"

fn read_page(page: Str) -> List<Finding> { read_text("here", to_text("{style_sheet}{page}")) }

fn as_written() -> List<Finding> { read_text("here", notice_lines.join("\n")) }

test "whichever lines are struck out, and however, nothing in them is believed" (
  layout: Layout,
  strike: Strike,
  one: LineNumber,
  other: LineNumber,
) {
  (first, end) = (min(one, other), max(one, other) + 1)
  found = read_page(
    layout.of(notice_lines[..first])
      + "{strike.starts}{layout.of(notice_lines[first..end])}{strike.ends}"
      + layout.of(notice_lines[end..])
  )

  [finding] = found else panic("expected one notice")
  expect finding.flaw is not none

  // A later notice can replace it, but it replaces nothing by a line that's struck out.
  expect finding.exchange == "XNYS" and finding.notice?.serial == 7
  expect finding.notice?.replaces.has(3) == not (first <= 2 < end)
}

test "prose that's struck out leaves the notice as it's written" (layout: Layout, strike: Strike) {
  prose = "{strike.starts}{layout.of(["We are open", "as usual."])}{strike.ends}<hr>"
  expect read_page(prose + layout.of(notice_lines) + "<hr>{prose}") == as_written()
}

table Hiding    | starts: Str                         | ends: Str {
  by_attribute  | "<div hidden>"                      | "</div>"
  not_displayed | "<div style='display: none'>"       | "</div>"
  invisible     | "<span style='visibility: hidden'>" | "</span>"
  commented     | "<!--"                              | "-->"
  scripted      | "<script>"                          | "</script>"
}

test "a notice reads the same in any layout, whatever is hidden in it" (
  layout: Layout,
  hiding: Hiding,
  at: LineNumber,
) {
  hidden = "{hiding.starts}{layout.of(["Dates: 2027-12-22", "Hours: closed"])}{hiding.ends}"
  page = layout.of(notice_lines[..at]) + "{hidden}<img hidden>" + layout.of(notice_lines[at..])
  expect read_page(page) == as_written()
}

test "if it isn't clear where hidden text ends, the fields after it aren't dropped" {
  page =
    Layout.breaks.of(notice_lines[..3]) + "<p hidden>" + Layout.paragraphs.of(notice_lines[3..])
  expect read_page(page).map(finding => finding.flaw is none) == [false]
}

table Gap    | written: Str {
  no_break   | "&nbsp;"
  several    | " &nbsp; <b>&#160;</b>\t"
  wide       | "&emsp;&#x3000;"
  zero_width | "&#x200b;"
  struck     | "<s>&nbsp;</s>"
  with_break | "&nbsp;<br>"
}

// A signature's line and a second notice's are read differently if a blank line is above them.
table Line | text: Str {
  blank    | ""
  words    | "Kind regards"
  phone    | "Tel: 555 0100"
  zone     | "Time zone: Europe/London"
  reason   | "Reason: Storm"
  next     | "Replaces: 2<br>Exchange: XTKS<br>Serial: 3"
}

// `@` stands for the line. Spaces in the source between two lines aren't shown.
table Lining   | starts: Str | line: Str                                  | ends: Str {
  breaks       | ""          | "@<br>\n"                                  | ""
  divisions    | ""          | "<div>@</div>\n  <div> </div>"             | ""
  inner        | "<div>"     | "<div><span>@</span></div>\t"              | "</div>"
  list         | "<ul>"      | "\n<li>@"                                  | "</ul>"
  rows         | "<table>"   | "<tr><td>@</td></tr> <tr> <td></td> </tr>" | "</table>"
  between_gaps | "<table>"   | "<tr><td>&nbsp;<td><div>@</div><td>&nbsp;</td></tr>" | "</table>"
}

test "a page has a blank line just where it shows only spaces" (
  drawn: List<(Line, Gap)>,
  lining: Lining,
) {
  notice = notice_lines[..5].join("<br>")
  lines =
    [notice] + drawn.map(((line, gap)) => "{if line == :blank { gap.written } else { line.text }}")
  page = "{lining.starts}{lines.map(line => lining.line.replace("@", line)).join("")}{lining.ends}"
  text = "{notice}\n{drawn.map(((line, _)) => line.text).join("\n")}".replace("<br>", "\n")
  expect read_page(page) == read_text("here", text)
}
