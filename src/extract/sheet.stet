// Reads a CSV notice sheet. Its columns are named as a notice's fields are, and the rows that share
// an exchange and a serial make up one notice.
import csv
import ./fields { Field, Finding, Label, read_notice, unreadable }
import ./values { Invalid, invalid, tidy }

pub fn read_sheet(source: Str, text: Str) -> List<Finding> {
  if not is_notice_sheet(text) { return [] }

  notices = group_rows(text) catch e {
    reason = match e {
      Invalid(problem) => problem.reason
      csv.ParseError(problem) => "the sheet isn't valid CSV: {problem}"
    }

    return [unreadable(source, reason)]
  }

  notices.map(fields => read_notice(source, fields))
}

// Other tables get attached too, such as lists of fees. A title above the header doesn't hide a
// notice sheet, which is then refused.
fn is_notice_sheet(text: Str) -> Bool {
  text.lines().any(line => {
    names = line.split_in(separators).list().map(cell => tidy(cell.replace("\"", "")))
    labels = names.filter_map(name => Label.parse(name))
    labels.has(:serial) or labels.has(:hours) or labels.has(:replaces)
  })
}

const separators = ascii_set(",;\t|")

fn group_rows(text: Str) -> List<List<Field>> fails Invalid | csv.ParseError {
  var reader = csv.named_reader(text, csv.guess_separator(text))
  labels = reader.names.map(name => {
    Label.parse(tidy(name)) else fail invalid("the sheet has an unknown column, \"{name}\"")
  })

  for label in labels {
    if labels.count(each => each == label) > 1 {
      fail invalid("the sheet has two columns for {label.name}")
    }
  }

  var notices = Map<(Text, Int?), List<Field>>()
  while reader.next() {
    row = Map.of_pairs(List.filled_by(labels.size, i => (labels[i], tidy(reader.row[i]))))
    if row.all((_, cell) => cell.is_empty()) { continue }

    exchange = cell(row, :exchange).upper_ascii()
    serial = cell(row, :serial)
    heading = [Field { label: :exchange, value: exchange }, Field { label: :serial, value: serial }]
    key = (exchange, serial.parse_digits(10))
    notices.get_or_insert(key, copy heading).append(row_fields(row))
  }

  notices.values()
}

// A column that the sheet doesn't have counts as blank.
fn cell(row: Map<Label, Text>, label: Label) -> Text { row.get(label) else "" }

fn row_fields(row: Map<Label, Text>) -> List<Field> {
  has_change = not cell(row, :hours).is_empty() or not cell(row, :zone).is_empty()
  labels: List<Label> = [:replaces, :dates, :hours, :zone]

  // Blank dates are kept beside a change, or it would take the dates of the row above.
  labels
    .map(label => Field { label, value: cell(row, label) })
    .filter(field => not field.value.is_empty() or (field.label == :dates and has_change))
}
