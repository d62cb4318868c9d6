// Spots a line that was probably meant as a field, so that it isn't passed over as prose.
import ./labels { Label, spellings }
import ./values
import ./weeks

// For a line such as "Replace: 2" or "Replaces 2", whose label is nearly right and whose value
// suits that label, returns the label.
pub fn intended_label(line: Str) -> Label? {
  if line.starts_with(">") { return none }

  labeled = cut_label(line)
  (name, value) = labeled else cut_bare_label(line)
  label = try resembled(name)

  // Without a colon, "replaces notice 2" may be the end of a sentence.
  is_meant =
    suits(label, value) or (labeled is not none and label == :replaces and names_notices(value))
  if is_meant { label } else { none }
}

// Such as "notice 2", "#2" or "Nos. 2 and 3".
fn names_notices(value: Str) -> Bool {
  words = value.lower_ascii().split_in(between_serials).filter_map(word => {
    if word is "" | "notice" | "notices" | "no" | "nos" | "and" { none } else { "{word}" }
  })

  not words.is_empty() and words.all(word => suits(:replaces, word))
}

const between_serials = ascii_set(" ,.#")

// Returns whether one line gives dates and the next their hours, zone or week, under other labels.
pub fn may_be_change(line: Str, next: Str) -> Bool {
  if line.starts_with(">") { return false }

  (_, dates) = cut_label(line) else return false
  (_, change) = cut_label(next) else return false
  suits(:dates, dates) and Label.all.any(label => label.is_change and suits(label, change))
}

// With no dates above it, a week needs a label that says so: "Weekend: Sat-Sun closed" is prose.
fn is_change(name: Str, value: Str) -> Bool {
  suits(:hours, value) or suits(:zone, value) or (says_week(name) and suits(:week, value))
}

fn says_week(name: Str) -> Bool {
  name.lower_ascii().split_in(not_letters).any(word => word is "week" | "weekly")
}

const not_letters = ascii_set_where(c => not c.is_letter())

// Returns whether the line is a few words, a colon and the rest.
pub fn has_label(line: Str) -> Bool { cut_label(line) is not none }

// Returns whether it's a few words, a colon and no more.
pub fn is_bare_label(text: Str) -> Bool { cut_label(text) is some((_, value)) and value.is_empty() }

// Returns whether it's one of our labels or nearly so, with no colon.
pub fn is_like_label(text: Str) -> Bool {
  not text.has(':')
    and text.words().count() <= max_label_words
    and (Label.parse(text) is not none or resembled(text) is not none)
}

// Returns whether a line with no label might be some of a value, and not just words.
pub fn may_be_value(line: Str) -> Bool {
  line.bytes.any(b => b.is_digit()) or Label.all.any(label => suits(label, line))
}

// Returns whether the line has a label, and might say something that a notice could. A line such as
// "Note: see our website" doesn't.
pub fn may_be_field(line: Str) -> Bool {
  (name, value) = cut_label(line) else return false
  resembled(name) is not none
    or value.is_empty()
    or value.bytes.any(b => b.is_digit())
    or is_change(name, value)
}

pub const max_label_words = 4

// The colon of a time or of a link doesn't end a label.
fn cut_label(line: Str) -> (Str, Str)? {
  (name, some(value)) = line.cut(':') else return none
  last = try name.bytes.last()
  if last.is_digit() or value.starts_with("//") or name.words().count() > max_label_words {
    return none
  }

  (name, value.trim_chars(emphasis))
}

const emphasis = ascii_set(" *_.")

// With no colon, a label is the line's first word, or its first two if they're Weekly hours.
fn cut_bare_label(line: Str) -> (Str, Str) {
  (word, rest) = cut_first_word(line)
  (second, value) = cut_first_word(rest)
  if weeks.starts_with_weekday(value) and resembled("{word}{second}") == :week {
    return ("weekly hours", value)
  }

  (word, rest)
}

fn cut_first_word(line: Str) -> (Str, Str) {
  (word, rest) = line.cut(' ')
  (word, (rest else "").trim_chars(punctuation))
}

const punctuation = ascii_set(" -=;.#")

// The letters of each spelling that's looked for. A notice that lacks its exchange or its serial is
// refused anyway, and one that lacks a reason has the same hours.
const sought: Map<Text, Label> = Map.of(
  spellings.filter(each => each.label is not (:exchange | :serial | :reason)),
  each => (each.words.replace(" ", ""), each.label),
)

const stem_size = "cancel".size

// One slip is allowed for every four letters. The words for Replaces may also have any ending, as
// in "Cancelled" or "Replacement for".
fn resembled(name: Str) -> Label? {
  letters = name.lower_ascii().bytes.filter(b => b.is_letter())
  for word, label in sought {
    if label == :replaces and letters.starts_with(word.first_bytes(stem_size)) { return label }
    if is_within(letters, word, word.size / 4) { return label }
  }

  none
}

// A slip adds, drops or changes one letter, or swaps two.
fn is_within(a: [u8], b: [u8], slips: Size) -> Bool {
  if (a.size - b.size).abs() > slips { return false }
  if a.is_empty() or b.is_empty() { return true }
  if a[0] == b[0] { return is_within(a[1..], b[1..], slips) }
  if slips == 0 { return false }

  is_swap = a.size > 1 and b.size > 1 and a[0] == b[1] and a[1] == b[0]
  is_within(a[1..], b, slips - 1)
    or is_within(a, b[1..], slips - 1)
    or is_within(a[1..], b[1..], slips - 1)
    or (is_swap and is_within(a[2..], b[2..], slips - 1))
}

pub fn suits(label: Label, value: Str) -> Bool {
  {
    match label {
      :replaces => _ = values.parse_serials(value)
      :dates => _ = values.parse_dates(value)
      :week => _ = weeks.parse_week(value)
      :hours => _ = values.parse_hours_change(value)
      :zone => _ = values.parse_zone(value)
      :exchange | :serial | :reason => return false
    }
  } catch values.Invalid(_) {
    return false
  }

  true
}
