// Splits a text into lines, and says which paragraph and which notice each is in.
import ./labels { Field, Label, find_spelling }
import ./marks { has_strike, is_lone_strike, without_strikes }
import ./values { tidy, tidy_spaces }

// How a line follows the one above it.
pub type Spacing =
  | straight_after
  | new_paragraph
  | pulled_up  // a blank line parted it from its label, and it's read as if none did

// A line that isn't blank.
pub data Line {
  raw: Str,
  text: Text,  // tidied
  field: Field?,
  spacing: Spacing,
  is_quoted: Bool,  // it's below the line with which a reply quotes earlier mail
}

// Returns the lines of each notice that the text may hold.
pub fn by_notice(text: Str) -> List<List<Line>> {
  var lines = lines_of(text)
  pull_up_values(edit lines, label => label != :reason)
  var notices = split_notices(lines)

  // A reason may just be blank. So it takes the paragraph below only if that's in its own notice,
  // and another of that notice's labels has done the same.
  for edit notice in notices {
    if notice.any(line => line.spacing == :pulled_up) {
      pull_up_values(edit notice, label => label == :reason)
    }
  }

  notices
}

const quotation_line = "-----Original Message-----"

fn lines_of(text: Str) -> List<Line> {
  var lines = List<Line>(), spacing = Spacing.new_paragraph, is_quoted = false
  for raw in text.lines() {
    line: Text = if raw.is_blank() { "" } else { tidy(raw) }
    if line.is_empty() {
      spacing = :new_paragraph
      continue
    }

    if line.equals_no_case_ascii(quotation_line) { is_quoted = true }
    var field = parse_field(line)
    if field?.label == :reason { field = parse_field(tidy_spaces(raw)) }
    lines.push(Line { raw, text: line, field, spacing, is_quoted })
    spacing = :straight_after
  }

  lines
}

pub fn parse_field(line: Str) -> Field? {
  (name, some(value)) = line.cut(':') else return none
  legible: Text = if has_strike(value) { without_strikes(name) } else { name }
  spelling = try find_spelling(legible)
  Field {
    label: spelling.label,
    // A mark by itself is the colon's.
    value: if is_lone_strike(value) { "" } else { value.trim() },
    is_withdrawal: spelling.is_withdrawal,
  }
}

// A label and its value may be paragraphs of their own, so this brings them together.
fn pull_up_values(edit lines: [Line], may_take_value: fn(Label) -> Bool) {
  for at in 1..lines.size {
    if lines[at].spacing != :new_paragraph or lines[at].field is not none { continue }
    is_taken =
      lines[at - 1].field is some(above) and above.value.is_empty() and may_take_value(above.label)
    if is_taken { lines[at].spacing = :pulled_up }
  }
}

fn split_notices(take lines: List<Line>) -> List<List<Line>> {
  var notices = List<List<Line>>()
  for _, start in reverse later_starts(lines) { notices.push(lines.split_off(start)) }
  notices.push(lines)
  notices.reverse()
  notices
}

// Each notice after the first begins with the paragraph that names its exchange, or with that line
// if the paragraph has already named one.
fn later_starts(lines: [Line]) -> List<Size> {
  var starts = List<Size>(), paragraph: Size = 0, last_named: Size? = none
  for at, line in lines {
    if line.spacing == :new_paragraph { paragraph = at }
    if line.field?.label != :exchange { continue }
    if last_named is some(above) {
      starts.push(if above < paragraph { paragraph } else { at })
    }

    last_named = at
  }

  starts
}
