// A notice's fields, the labels that they may have, and every way of spelling those.
pub module

// `is_change` is true of those that say what happens on the dates above them.
pub table Label | words: Str     | is_change: Bool {
  exchange      | "exchange"     | false
  serial        | "serial"       | false
  replaces      | "replaces"     | false
  dates         | "dates"        | false
  week          | "weekly hours" | true
  hours         | "hours"        | true
  zone          | "zone"         | true
  reason        | "reason"       | false
}

pub data Field { label: Label, value: Text, is_withdrawal: Bool = false }

// A withdrawal says that nothing takes the earlier notice's place.
pub data Spelling { words: Text, label: Label, is_withdrawal: Bool = false }

const other_spellings: List<Spelling> = [
  Spelling { words: "supersedes", label: :replaces },
  Spelling { words: "withdraws", label: :replaces, is_withdrawal: true },
  Spelling { words: "cancels", label: :replaces, is_withdrawal: true },
  Spelling { words: "time zone", label: :zone },
  Spelling { words: "timezone", label: :zone },
]

pub const spellings: List<Spelling> =
  Label.all.map(label => Spelling { words: label.words, label }) + other_spellings

pub fn find_spelling(text: Str) -> read Spelling? {
  name = text.trim()
  spellings.first_where(spelling => name.equals_no_case_ascii(spelling.words))
}

pub fn Label.parse(text: Str) -> Label? { find_spelling(text)?.label }
