// Reads a CSV notice sheet. Its columns are named as a notice's fields are, and the rows that share
// an exchange and a serial make up one notice.
import csv
import ./fields { Finding, read_notice, unreadable }
import ./labels { Field, Label, find_spelling }
import ./values { tidy, tidy_spaces }

pub fn read_sheet(source: Str, text: Str) -> List<Finding> {
  if not is_notice_sheet(text) { return [] }

  read_table(source, text) catch e { [unreadable(source, "the sheet isn't valid CSV: {e}")] }
}

fn read_table(source: Str, text: Str) -> List<Finding> fails csv.ParseError {
  var reader = csv.named_reader(text, csv.guess_separator(text))
  labels = reader.names.map(name => Label.parse(tidy(name)))
  found = group_rows(edit reader, labels).map(fields => read_notice(source, fields))
  reason = header_problem(reader.names, labels) else return found
  if found.is_empty() or not has_identity(labels) { return [unreadable(source, reason)] }

  // Under a bad header, the rows still say which notices they are, so those can be replaced.
  found.map(finding => finding.spoiled(:invalid(reason)))
}

fn header_problem(names: [Text], labels: [Label?]) -> Text? {
  for at, column in labels {
    label = column else return "the sheet has an unknown column, \"{names[at]}\""
    if labels[..at].has(label) { return "the sheet has two columns for {label.words}" }
  }

  none
}

fn has_identity(labels: [Label?]) -> Bool {
  [Label.exchange, :serial].all(label => labels.count(each => each == label) == 1)
}

// Other tables get attached too, such as lists of fees. A title above the header doesn't hide a
// notice sheet, which is then refused.
fn is_notice_sheet(text: Str) -> Bool {
  text.lines().any(line => {
    names = line.split_in(separators).list().map(cell => tidy(cell.replace("\"", "")))
    labels = names.filter_map(name => Label.parse(name))
    labels.any(label => label is :serial | :week | :hours | :replaces)
  })
}

const separators = ascii_set(",;\t|")

fn group_rows(edit reader: csv.Reader, labels: [Label?]) -> List<List<Field>> {
  withdraws = reader.names.any(name => find_spelling(tidy(name))?.is_withdrawal == true)
  var notices = Map<(Text, Int?), List<Field>>()
  while reader.next() {
    cells = List.filled_by(labels.size, i => {
      if labels[i] == :reason { tidy_spaces(reader.row[i]) } else { tidy(reader.row[i]) }
    })

    // A reason by itself belongs to no Hours, so its row is as good as blank.
    if every at, cell in cells { cell.is_empty() or labels[at] == :reason } { continue }

    row = Map.of_pairs(List.filled_by(labels.size, i => (labels[i], cells[i])))

    exchange = cell(row, :exchange).upper_ascii()
    serial = cell(row, :serial)
    heading = [Field { label: :exchange, value: exchange }, Field { label: :serial, value: serial }]
    key = (exchange, serial.parse_digits(10))
    notices.get_or_insert(key, copy heading).append(row_fields(row, withdraws))
  }

  notices.values()
}

// A column that the sheet doesn't have counts as blank.
fn cell(row: Map<Label?, Text>, label: Label) -> Text { row.get(label) else "" }

fn row_fields(row: Map<Label?, Text>, withdraws: Bool) -> List<Field> {
  var labels: List<Label> = [:replaces, :dates, :week, :hours, :zone]
  has_change = labels.any(label => label.is_change and not cell(row, label).is_empty())

  // The reason of a row that changes nothing would be taken for another row's.
  if has_change { labels.push(:reason) }

  // Blank dates are kept beside a change, or it would take the dates of the row above.
  labels
    .map(label => Field {
      label,
      value: cell(row, label),
      is_withdrawal: withdraws and label == :replaces,
    })
    .filter(field => not field.value.is_empty() or (field.label == :dates and has_change))
}
