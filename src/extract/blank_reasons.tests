// Draws mail around a Reason, and compares what's read when it's blank and when it has text.
import ./body { read_text }
import ./fields { Finding }
import ./html_text { to_text }
import ./sheet { read_sheet }

// `@` stands for the reason. No label is a paragraph above its value.
table Piece | lines: Str {
  reason    | "Reason:@"
  holiday   | "Dates: 2027-11-26\nHours: closed"
  week      | "Dates: 2027-11-22 onward\nWeekly hours: Mon-Fri 10:00-15:00"
  words     | "Kind regards"
  phone     | "Member help desk\nTel: 555 0100"
  hours     | "Member help desk\nHours: 08:00-18:00"
  zone      | "Time zone: Europe/London"
  typo      | "Supercedes: 2"
  next      | "Tokyo\nExchange: XTKS\nSerial: 3"
  reply     | "-----Original Message-----"
}

type Form = plain | divisions | rows | rows_of_paragraphs

fn Form.read(self, text: Str) -> List<Finding> {
  if self == :plain { return read_text("here", text) }

  written = text.lines().map(line => {
    if self == :divisions { return "<div>{line}&nbsp;</div>" }

    (label, value) = line.cut(':')
    cells: List<Text> = if value is some(rest) { ["{label}:", rest] } else { ["{line}&nbsp;"] }
    paragraph = if self == :rows_of_paragraphs { "<p>" } else { "" }
    "<tr>{cells.map(cell => "<td>{paragraph}{cell}</td>").join("")}</tr>"
  })

  read_text("here", to_text("<table>{written.join("")}</table>"))
}

fn without_reasons(found: [Finding]) -> List<Finding> { found.map(each => each.without_reasons()) }

const heading = "Exchange: XNYS\nSerial: 12\nDates: 2027-11-25\nHours: closed"

// Each piece may have a blank line above it.
fn joined(pieces: [(Piece, Bool)]) -> Text {
  pieces.map(((piece, is_apart)) => "{if is_apart { "\n\n" } else { "\n" }}{piece.lines}").join("")
}

test "whether a reason is blank changes nothing but the reason, and a blank one shows nothing" (
  above: List<(Piece, Bool)>,
  below: List<(Piece, Bool)>,
) {
  text = "{heading}{joined(above.first_items(2))}\nReason:@{joined(below.first_items(3))}"
  form = each(Form.all)
  blank = form.read(text.replace("@", ""))
  expect without_reasons(blank) == without_reasons(form.read(text.replace("@", " Storm")))

  // Outside a cell, a line that's straight after the label is its wrapped value.
  if form is :rows | :rows_of_paragraphs or text.count("@\n") == text.count("@\n\n") {
    expect blank.all(finding => finding.explanations.is_empty())
  }
}

test "whether a sheet's reason is blank changes nothing but the reason" {
  row = each("A,3,2027-11-26,closed", "A,3,,", "A,4,,", ",,2027-11-26,closed", ",,,")
  sheet = "exchange,serial,dates,hours,reason\nA,3,2027-11-25,closed,\n{row},"
  expect without_reasons(read_sheet("here", "{sheet}Storm")) == read_sheet("here", sheet)
}

const spread = "Exchange:\n\nXNYS\n\nSerial: 12\n\nDates: 2027-11-25\n\nHours: closed\n\nReason:"

fn reasons_in(found: [Finding]) -> List<Text> {
  found.flat_map(finding => finding.explanations).flat_map(each => each.reasons)
}

test "only a notice whose own label is a paragraph above its value has its reason below" {
  expect reasons_in(read_text("here", "{spread}\n\nStorm")) == ["Storm"]
  expect reasons_in(Form.divisions.read("{spread}\n\nStorm")) == ["Storm"]
  expect reasons_in(read_text("here", "{spread}\n\n{heading}\nReason:\n\nKind regards")).is_empty()

  in_cell = "<table><tr><td><p>Reason:</p></td><td></td></tr></table><p>Kind regards</p>"
  page = "<pre>{spread.trim_suffix("Reason:")}</pre>{in_cell}"
  expect read_text("here", to_text(page)) == read_text("here", heading)
}

test "even such a notice keeps its dates from the paragraph that begins the next" {
  text = "{spread.replace("\n\nHours: closed\n\n", "\nHours: closed\n")}@\n\n{Piece.next.lines}"
  expect without_reasons(read_text("here", text.replace("@", "")))
    == without_reasons(read_text("here", text.replace("@", " Storm")))
}
