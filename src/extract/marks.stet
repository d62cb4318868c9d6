// HTML is read by turning it into text, with hidden marks for what plain lines can't show. Only
// this module knows which characters they are. Plain mail that has one is read in the same way.

// This follows each character that's struck out. No value can be read with it in.
const strike = "\u{336}"

pub fn struck_out(words: Str) -> Text {
  var marked = ""
  for c in words.chars {
    marked.push_char(c)
    if not c.is_space() { marked.add(strike) }
  }

  marked
}

pub fn has_strike(text: Str) -> Bool { text.contains(strike) }

pub fn is_lone_strike(text: Str) -> Bool { text == strike }

pub fn is_all_struck(text: Str) -> Bool { text.count(strike) >= without_strikes(text).trim().size }

pub fn without_strikes(text: Str) -> Text { text.replace(strike, "") }

// This ends a blank line that's only there to part paragraphs, and that the page doesn't show.
const paragraph_edge = "\u{c}"

pub fn add_paragraph_edge(edit text: Text) { text.add("{paragraph_edge}\n") }

pub fn is_paragraph_edge(blank_line: Str) -> Bool { blank_line.ends_with(paragraph_edge) }

// A line of just this stands where a value's cell ends. Unicode keeps it for such private uses.
const value_end = "\u{fdd0}"

pub fn add_value_end(edit text: Text) { text.add("\n{value_end}") }

pub fn is_value_end(line: Str) -> Bool { line == value_end }
