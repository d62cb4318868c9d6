// Lays out a table's row of labels and values as plain text would have it, whatever its cells hold.
import ./lines { parse_field }
import ./marks { add_value_end, is_paragraph_edge, is_value_end, without_strikes }
import ./typos
import ./values { tidy }

// `words` are on one line, and have no strike marks.
type Cell { text: Str, words: Text }

// Takes the text of each cell. Returns none if no label has a value beside it.
pub fn as_lines(row: [Str]) -> Text? {
  if row.size < 2 { return none }
  if not row[..row.size - 1].any(text => may_be_label(text)) { return none }

  cells = row.map(text => Cell { text, words: words_of(text) })
  var written = List<Text>(), at = 0, has_value = false
  while at < cells.size {
    cell = cells[at]
    value = if is_label(cells, at) { value_beside(cells, at) } else { [] }
    if not value.is_empty() {
      var field = "{tidy(cell.text)} {value.map(each => each.unbroken()).join(" ")}"
      add_value_end(edit field)
      written.push(field)
      has_value = true
    } else if not cell.words.is_blank() {
      written.push(if cell.holds_field() { cell.text } else { cell.unbroken() })
    }

    at += 1 + value.size
  }

  if has_value { "{written.join("\n")}\n" } else { none }
}

// Most rows are only there for layout, and a cell may hold a whole page, so this stops early.
fn may_be_label(text: Str) -> Bool {
  var count = 0
  for word in text.words() {
    if not word.is_blank() { count += 1 }

    // A label's colon may be a word of its own.
    if count > typos.max_label_words + 1 { return false }
  }

  words = words_of(text)
  typos.is_bare_label(words) or typos.is_like_label(words)
}

fn words_of(text: Str) -> Text { tidy(without_strikes(text)) }

// A label may have lost its colon, but at the end of a row such a word is likelier to be a value.
fn is_label(cells: [Cell], at: Size) -> Bool {
  words = cells[at].words
  typos.is_bare_label(words)
    or (typos.is_like_label(words) and cells[at + 1..].any(cell => not cell.words.is_blank()))
}

// A value has the next cell, and any more before another label, since some tables have a column
// that's only a gap. But under a label that isn't ours, cells with fields in them are a letter.
fn value_beside(cells: [Cell], at: Size) -> [Cell] {
  var end = min(at + 2, cells.size)
  while end < cells.size and not is_label(cells, end) and not cells[end].may_be_field() { end += 1 }

  value = cells[at + 1..end]
  is_letter = parse_field(cells[at].words) is none and value.any(cell => cell.holds_field())
  if is_letter { [] } else { value }
}

fn Cell.may_be_field(self) -> Bool {
  parse_field(@words) is not none or typos.intended_label(@words) is not none
}

fn Cell.holds_field(self) -> Bool {
  @text.lines().any(line => parse_field(words_of(line)) is not none)
}

// Leaves out the blank lines, or what follows one would be passed over as prose. If the cell has
// fields of its own, they may be a signature's, so a blank line that's shown still ends a value.
fn Cell.unbroken(self) -> Text {
  has_fields = @holds_field()
  var kept = "", is_ended = false
  for line in @text.lines() {
    if line.is_blank() or is_value_end(line) {
      if has_fields and not kept.is_empty() and not is_paragraph_edge(line) { is_ended = true }
    } else {
      if replace(edit is_ended, false) { add_value_end(edit kept) }
      if not kept.is_empty() { kept.push('\n') }
      kept.add(line)
    }
  }

  kept
}
