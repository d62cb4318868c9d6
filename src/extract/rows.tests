// Draws tables of labels and values, and writes their cells in the ways that mail programs do.
import ./body { read_text }
import ./fields { Finding }
import ./html_text { to_text }

// A bar parts a value's lines.
table Row     | label: Str      | value: Str {
  dates       | "Dates:"        | "2027-11-25,|2027-11-26"
  lost_comma  | "Dates:"        | "2027-11-25|2027-11-26"
  closed      | "Hours:"        | "closed"
  sessions    | "Hours:"        | "09:00-11:30,|12:30-14:00"
  two_halves  | "Hours:"        | "09:00-11:30|12:30-14:00"
  no_hours    | "Hours:"        | ""
  with_zone   | "Hours:"        | "closed|Zone: UTC"
  week        | "Weekly hours:" | "Mon-Thu 09:30-16:00;|Fri 09:30-13:00"
  split_week  | "Weekly hours:" | "Mon-Thu 09:30-16:00|Fri 09:30-13:00"
  withdraws   | "Withdraws:"    | "1|2"
  reason      | "Reason:"       | "Storm|and flood"
  no_reason   | "Reason:"       | ""
  misspelled  | "Supercedes:"   | "1"
  no_colon    | "Replaces"      | "1"
  other_label | "Amends:"       | "notice 1"
}

table Cells    | starts: Str       | between: Str           | ends: Str {
  breaks       | ""                | "<br>"                 | ""
  paragraphs   | "<p>"             | "</p>\n<p>"            | "</p>"
  unclosed     | "<p>"             | "<p>"                  | ""
  divisions    | "<div>"           | "</div><div>"          | "</div>"
  spaced       | "<p>"             | "</p><p>&nbsp;</p><p>" | "</p><p>&nbsp;</p>"
  double_break | "<br>"            | "<br><br>"             | "<br><br>"
  list         | "<ul><li>"        | "<li>"                 | "</ul>"
  inner_table  | "<table><tr><td>" | "</td></tr><tr><td>"   | "</td></tr></table>"
}

fn Cells.of(self, text: Str) -> Text { "{@starts}{text.replace("|", @between)}{@ends}" }

// `@` stands for the label, and `#` for the value.
table Columns  | row: Str {
  two          | "<tr><td>@</td><td>#</td></tr>\n"
  unclosed     | "<tr><th>@<td>#"
  with_gaps    | "<tr><td><p>&nbsp;</p></td><td>@</td><td>&nbsp;</td><td>#</td><td><br></td></tr>"
  side_by_side | "<td>@</td><td>#</td>"
}

fn read_page(page: Str) -> List<Finding> { read_text("here", to_text(page)) }

const heading = "Exchange: XTKS\nSerial: 3"

test "a table reads as its rows would in plain text, however its cells are written" (
  drawn: List<(Row, Cells, Cells)>,
  columns: Columns,
) {
  start: List<(Row, Cells, Cells)> = [(:dates, :paragraphs, :paragraphs)]
  rows = start + drawn.first_items(3)
  written = rows.map(((row, of_label, of_value)) => {
    columns.row.replace("@", of_label.of(row.label)).replace("#", of_value.of(row.value))
  })

  lines = rows.map(((row, _, _)) => "{row.label} {row.value.replace("|", "\n")}")
  found = read_page("<pre>{heading}</pre><table>{written.join("")}</table><p>Kind regards</p>")
  [in_table] = found else panic("expected one notice")
  in_text = read_text("here", "{heading}\n\n{lines.join("\n")}")[0]

  // Plain text can't show where a value ends, so it may find another fault first.
  expect (in_table.flaw is none) == (in_text.flaw is none)
  expect in_text.flaw is not none or in_table == in_text
}

test "a letter keeps its paragraphs, whatever cell is beside it" {
  beside = each("", "<td>&nbsp;</td>", "<td>NYSE</td>", "<td><p>Message:</p></td>")
  below = each("Kind regards", "Help desk</p><p>Time zone: UTC", "Tel: 555 0100")
  letter = "<p>Dear member</p><pre>{heading}\nDates: 2027-11-25\nHours: closed</pre><p>{below}</p>"
  row = each("{beside}<td>{letter}</td>", "<td>{letter}</td>{beside}")
  expect read_page("<table><tr>{row}</tr></table>") == read_page(letter)
}

fn row(label: Str, value: Str) -> Text { "<tr><td>{label}</td><td>{value}</td></tr>" }

fn read_rows(rows: Str) -> Finding {
  [finding] = read_page("<pre>{heading}</pre><table>{row("Dates:", "2027-11-26")}{rows}</table>")
    else panic("expected one notice")
  finding
}

test "a row of words below a value isn't part of it" {
  cells = each(Cells.all)
  rows = row("Hours:", cells.of("closed")) + each("", row("Reason:", cells.of(each("", "Storm"))))
  expect read_rows(rows).flaw is none
  expect read_rows("{rows}<tr><td>{each(Cells.all).of("Kind regards")}</td></tr>")
    == read_rows(rows)
}

test "more of a value in the row below isn't dropped" {
  above = row("Hours:", each(Cells.all).of("09:00-11:30"))
  expect read_rows(above + row("", each(Cells.all).of("12:30-14:00"))).flaw is not none
}

test "a field isn't lost for having other cells before it" {
  cells = each(Cells.all)
  before = each("Issued:|4 January 2027", "Reason:|Storm", "Reason:|", "Correction")
  written = "{before}|Replaces:|2".split('|').map(text => "<td>{cells.of(text)}</td>")
  found = read_rows("{row("Hours:", "closed")}</table><table><tr>{written.join("")}</tr>")
  expect found.flaw is none and found.notice?.replaces == [2]
}

test "a signature that's below a blank line in a value's cell gives no zone" {
  reason = row("Reason:", "Storm<br><br>Help desk<br>Time zone: UTC")
  expect read_rows(row("Hours:", "closed") + reason).flaw is not none
}

test "a label that has lost its colon isn't lost in the reason beside it" {
  cells = "<td>Reason:</td><td>Storm</td><td>Replaces</td><td>2</td>"
  expect read_rows("{row("Hours:", "closed")}<tr>{cells}</tr>").flaw is not none
}
