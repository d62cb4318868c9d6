// Decides where each of a notice's fields ends, and what the lines after it are.
import ./labels { Field }
import ./lines { Line }
import ./marks { is_value_end }
import ./typos
import ./values { tidy_spaces }

pub type Item =
  | field(Field)
  | stray(Text)  // it isn't a field, but dropping it might change the notice
  | prose(Text)

// What parts a line from the field above it.
type Gap = nothing | cell_end | blank_line | cell_end_and_blank_line

fn Gap.with_blank_line(self) -> Gap {
  if self is :cell_end | :cell_end_and_blank_line { :cell_end_and_blank_line } else { :blank_line }
}

// What becomes of a line that isn't a field.
type Role = more_of_value | stray | prose | passed_over

pub fn items_of(notice: [Line]) -> List<Item> {
  var items = List<Item>(), gap = Gap.nothing
  for line in notice {
    if line.spacing == :new_paragraph { gap = gap.with_blank_line() }
    if line.field is some(field) {
      items.push(:field(field))
      gap = :nothing
    } else if is_value_end(line.text) {
      if gap == :nothing { gap = :cell_end }
    } else {
      add_other_line(edit items, line, gap)
    }
  }

  items
}

fn add_other_line(edit items: List<Item>, line: Line, gap: Gap) {
  role = match items.last() {
    some(:field(above)) if above.label == :reason => role_after_reason(gap, line.text)
    some(:field(above)) => role_after_value(above, gap, line.text)
    else => role_among_prose(line.text)
  }

  match role {
    :more_of_value => if edit items.last() is some(:field(above)) { add_to_value(edit above, line) }
    :stray => items.push(:stray(line.text))
    :prose => items.push(:prose(line.text))
    :passed_over => {}
  }
}

fn add_to_value(edit field: Field, line: Line) {
  if not field.value.is_empty() { field.value.push(' ') }
  field.value.add(if field.label == :reason { tidy_spaces(line.raw) } else { line.text })
}

fn role_after_value(above: Field, gap: Gap, line: Str) -> Role {
  match gap {
    // A list that was wrapped is read whole, and a misspelled label spoils the notice.
    :nothing => if could_continue(above, line) { :more_of_value } else { :stray }

    // Mere words may follow a cell with no blank line between, as a table's closing row does.
    :cell_end => {
      is_words = not typos.has_label(line) and not typos.may_be_value(line)
      if is_words and could_continue(above, line) { role_among_prose(line) } else { :stray }
    }

    // A value may run on into the next row, beside a blank cell or a merged one.
    :cell_end_and_blank_line if typos.suits(above.label, line) => :stray
    :cell_end_and_blank_line | :blank_line => role_among_prose(line)
  }
}

// A serial never wraps, and has to stay readable for the notice to be replaced.
fn could_continue(field: Field, line: Str) -> Bool {
  if field.label == :serial { field.value.is_empty() } else { not typos.has_label(line) }
}

fn role_after_reason(gap: Gap, line: Str) -> Role {
  match gap {
    :blank_line | :cell_end_and_blank_line => role_among_prose(line)

    // A reason isn't parsed, so nothing later would notice a field that was lost in it.
    :nothing | :cell_end if may_be_lost_field(line) => :stray
    :nothing => :more_of_value

    // In plain text "Note: see our website" would join the reason, so here it isn't prose either.
    :cell_end => if typos.has_label(line) { :passed_over } else { :prose }
  }
}

fn may_be_lost_field(line: Str) -> Bool {
  typos.may_be_field(line) or typos.intended_label(line) is not none
}

// A line such as "Date: 2027-01-04" is usually just the letter's date.
fn role_among_prose(line: Str) -> Role {
  if typos.intended_label(line) is none | some(:dates) { :prose } else { :stray }
}
