// Finds the notices in plain text, where they're lines such as "Serial: 12" among the prose.
import ./fields { Field, Finding, Label, means_withdrawal, read_notice, unreadable }
import ./marks { has_strike, is_all_struck, is_lone_strike, is_value_end, without_strikes }
import ./typos
import ./values { tidy, tidy_spaces }

type Item =
  | field(Field)
  | stray(Text)  // it isn't a field, but dropping it might change the notice
  | prose(Text)

fn Item.label(self) -> Label? {
  if self is :field(field) { field.label } else { none }
}

fn Item.is_struck_reason(self) -> Bool {
  self is :field(field) and field.label == :reason and has_strike(field.value)
}

// It has no value yet, and no cell has ended it.
fn Item.is_bare_reason(self) -> Bool {
  self is :field(field) and field.label == :reason and field.value.is_empty() and not field.is_whole
}

// A reason changes nothing but the end of a calendar line, so it has no say in this.
fn Item.is_own_field(self) -> Bool {
  self is :field(field) and field.label != :reason and not field.is_quoted
}

pub fn read_text(source: Str, text: Str) -> List<Finding> {
  lines = lines_of(text)
  var groups = by_notice(lines).map(paragraphs => items_of(paragraphs))
  groups.retain(group => looks_like_notice(group))
  if groups.size > 1 and may_run_on(groups[0]) {
    unclear = unreadable(source, "it isn't clear where each of its notices begins")
    return [Finding { ..unclear, is_quoted: not groups[0].any(item => item.is_own_field()) }]
  }

  groups.map(group => Finding {
    ..read_group(source, group),
    has_struck_reason: group.any(item => item.is_struck_reason()),
    is_quoted: not group.any(item => item.is_own_field()),
  })
}

// Returns each notice's paragraphs. The next notice begins with the paragraph that names its
// exchange, or else with that line.
fn by_notice(lines: [Line]) -> List<List<[Line]>> {
  var groups = List<List<[Line]>>(), current = List<[Line]>(), has_exchange = false
  for paragraph in lines.split_where(line => line.text.is_empty()) {
    var start = 0, is_first = true
    for at, line in paragraph {
      if line.field?.label != :exchange { continue }
      if not is_first {
        current.push(paragraph[start..at])
        start = at
      }

      if has_exchange { groups.push(replace(edit current, [])) }
      has_exchange = true
      is_first = false
    }

    current.push(paragraph[start..])
  }

  groups.push(current)
  groups
}

// If a field comes before the first notice's exchange, the same field after it may be the next
// notice's, and so on down the text.
fn may_run_on(first: [Item]) -> Bool {
  labels = first.filter_map(item => item.label()).filter(label => label != :reason)
  at = labels.find(:exchange) else panic("a notice only ends after its exchange")
  after = Set.of(labels[at..])
  labels[..at].any(label => after.has(label))
}

type Line { raw: Str, text: Text, field: Field?, is_pulled_up: Bool, is_quoted: Bool }

const quotation_line = "-----Original Message-----"

// A label and its value may be paragraphs of their own, so those are brought together. A reason may
// just be blank, so it's left for `items_of`, which knows what notice it's in.
fn lines_of(text: Str) -> List<Line> {
  var lines = List<Line>(), is_quoted = false
  for raw in text.lines() {
    line: Text = if raw.is_blank() { "" } else { tidy(raw) }
    if line.is_empty() and lines.last()?.text.is_empty() == true { continue }
    if line.equals_no_case_ascii(quotation_line) { is_quoted = true }
    field = parse_field(line)
    is_pulled_up = lines is [.., above, gap]
      and gap.text.is_empty()
      and above.field is some(bare)
      and bare.value.is_empty()
      and bare.label != :reason
      and field is none
    if is_pulled_up { _ = lines.pop() }
    lines.push(Line { raw, text: line, field, is_pulled_up, is_quoted })
  }

  lines
}

// Office hours in a signature, or the dates of a conference, aren't a notice by themselves.
fn looks_like_notice(items: [Item]) -> Bool {
  labels = items.filter_map(item => item.label())
  labels.any(label => label is :exchange | :serial | :replaces)
    or (labels.has(:dates) and labels.any(label => label.is_change))
}

fn read_group(source: Str, items: [Item]) -> Finding {
  known = items.filter_map(item => if item is :field(field) { field } else { none })
  finding = read_notice(source, known.map(field => with_legible_identity(field)))
  if known.any(field => field.label != :reason and has_strike(field.value)) {
    return finding.spoiled(:struck_out)
  }

  finding.spoiled(:invalid(first_doubt(items) else return finding))
}

// A notice that's struck out whole still says which one it is, so a later one can replace it.
fn with_legible_identity(field: Field) -> Field {
  if field.label is not (:exchange | :serial) or not is_all_struck(field.value) { return field }
  Field { ..field, value: without_strikes(field.value).trim() }
}

// Returns why the lines around a notice's fields leave it in doubt, if they do.
fn first_doubt(items: [Item]) -> Text? {
  var has_dates = false, is_parted = false
  for at, item in items {
    match item {
      :stray(line) => return unlabeled(line)
      :prose(line) => {
        if items.get(at + 1) is some(:prose(next)) and typos.may_be_change(line, next) {
          return unlabeled(line)
        }

        // A value may run on into the next row, beside a blank cell or a merged one.
        if at > 0
            and items[at - 1] is :field(above)
            and above.is_whole
            and typos.suits(above.label, line) {
          return unlabeled(line)
        }

        is_parted = has_dates
      }
      :field(field) if field.label == :dates => {
        has_dates = true
        is_parted = false
      }

      // It may be a signature's, or be meant for dates that the prose gives.
      :field(field) => if is_parted and field.label.is_change {
        return "prose parts the {field.label.words} \"{field.value}\" from the dates above it"
      }
    }
  }

  none
}

fn unlabeled(line: Str) -> Text { "the line \"{line}\" has no known label" }

fn items_of(paragraphs: [[Line]]) -> List<Item> {
  // Only where another label is a paragraph above its value may a reason be too.
  is_spread = paragraphs.any(paragraph => paragraph.any(line => line.is_pulled_up))
  var items = List<Item>()
  for paragraph in paragraphs {
    is_reason = is_spread and items.last()?.is_bare_reason() == true
    items.append(paragraph_items(paragraph, if is_reason { items.pop() } else { none }))
  }

  items
}

// Any other line that comes straight after a field continues it, or else is a stray. So a list that
// was wrapped is read whole, and a misspelled label spoils the notice rather than being dropped.
fn paragraph_items(paragraph: [Line], take label_above: Item?) -> List<Item> {
  var items = List<Item>()
  if label_above is some(item) { items.push(item) }
  for each_line in paragraph {
    line = each_line.text
    if is_value_end(line) {
      if edit items.last() is some(:field(previous)) { previous.is_whole = true }
    } else if each_line.field is some(field) {
      given = if field.label == :reason { as_written(each_line) } else { field }
      items.push(:field(Field { ..given, is_quoted: each_line.is_quoted }))
    } else if edit items.last() is some(:field(previous)) and not is_prose_after(previous, line) {
      if not continues(previous, line) {
        items.push(:stray(line))
      } else if not previous.is_whole {
        if not previous.value.is_empty() { previous.value.push(' ') }
        previous.value.add(
          if previous.label == :reason { tidy_spaces(each_line.raw) } else { line }
        )
      } else if previous.label != :reason {
        items.push(:stray(line))
      }
    } else {
      // A line such as "Date: 2027-01-04" is usually just the letter's date.
      is_prose = typos.intended_label(line) is none | some(:dates)
      items.push(if is_prose { :prose(line) } else { :stray(line) })
    }
  }

  items
}

// Mere words may follow a value's cell with no blank line between, as a table's closing row does.
fn is_prose_after(field: Field, line: Str) -> Bool {
  field.is_whole
    and continues(field, line)
    and not typos.has_label(line)
    and (field.label == :reason or not typos.may_be_value(line))
}

fn as_written(line: Line) -> Field {
  parse_field(tidy_spaces(line.raw)) else panic("a label has no dash")
}

fn continues(field: Field, line: Str) -> Bool {
  match field.label {
    // A reason isn't parsed, so nothing later would notice a field that was lost in it.
    :reason => not typos.may_be_field(line) and typos.intended_label(line) is none

    // A serial never wraps, and has to stay readable for the notice to be replaced.
    :serial => field.value.is_empty()
    :exchange | :replaces | :dates | :week | :hours | :zone => not typos.has_label(line)
  }
}

pub fn parse_field(line: Str) -> Field? {
  (name, some(value)) = line.cut(':') else return none
  legible: Text = if has_strike(value) { without_strikes(name) } else { name }
  Field {
    label: try Label.parse(legible),
    // A mark by itself is the colon's.
    value: if is_lone_strike(value) { "" } else { value.trim() },
    is_withdrawal: means_withdrawal(legible),
  }
}
