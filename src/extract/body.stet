// Finds the notices in plain text, where they're lines such as "Serial: 12" among the prose.
import ./fields { Field, Finding, Label, read_notice }
import ./values { tidy }

pub fn read_text(source: Str, text: Str) -> List<Finding> {
  var groups = List<List<Field>>(), current = List<Field>(), has_exchange = false
  for paragraph in text.lines().map(line => tidy(line)).split_where(line => line.is_empty()) {
    fields = fields_of(paragraph)

    // The next notice begins with the paragraph that names its exchange, or else with that line.
    var starts_notice = fields.any(field => field.label == :exchange)
    for field in fields {
      if has_exchange and (starts_notice or field.label == :exchange) {
        groups.push(replace(edit current, []))
        has_exchange = false
      }

      starts_notice = false
      if field.label == :exchange { has_exchange = true }
      current.push(field)
    }
  }

  if looks_like_notice(current) { groups.push(current) }
  groups.map(group => read_notice(source, group))
}

// Office hours in a signature, or the dates of a conference, aren't a notice by themselves.
fn looks_like_notice(fields: [Field]) -> Bool {
  labels = fields.map(field => field.label)
  labels.any(label => label is :exchange | :serial | :replaces)
    or (labels.has(:dates) and labels.any(label => label is :hours | :zone))
}

// Any other line that comes straight after a field continues it. So a list that was wrapped is read
// whole, and a misspelled label spoils the notice rather than being dropped from it.
fn fields_of(paragraph: [Text]) -> List<Field> {
  var fields = List<Field>()
  for line in paragraph {
    if parse_field(line) is some(field) {
      fields.push(field)
    } else if edit fields.last() is some(previous) {
      if not previous.value.is_empty() { previous.value.push(' ') }
      previous.value.add(line)
    }
  }

  fields
}

fn parse_field(line: Str) -> Field? {
  (name, value) = line.cut(':')
  Field { value: (try value).trim(), label: try Label.parse(name) }
}
