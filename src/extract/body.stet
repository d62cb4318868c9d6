// Finds the notices in plain text, where they're lines such as "Serial: 12" among the prose.
import ./fields { Finding, read_notice, unreadable }
import ./items { Item, items_of }
import ./labels { Field, Label }
import ./lines { Line, by_notice }
import ./marks { has_strike, is_all_struck, without_strikes }
import ./typos

pub fn read_text(source: Str, text: Str) -> List<Finding> {
  var notices = by_notice(text)
  notices.retain(notice => looks_like_notice(labels_of(notice)))
  if notices.size > 1 and may_run_on(labels_of(notices[0])) {
    unclear = unreadable(source, "it isn't clear where each of its notices begins")
    return [Finding { ..unclear, is_quoted: is_quoted(notices[0]) }]
  }

  notices.map(notice => read_lines(source, notice))
}

// A reason changes nothing but the end of a calendar line, so it's left out of these.
fn labels_of(notice: [Line]) -> List<Label> {
  notice.filter_map(line => if line.field?.label == :reason { none } else { line.field?.label })
}

fn is_quoted(notice: [Line]) -> Bool {
  notice.all(line => line.is_quoted or line.field?.label is none | some(:reason))
}

// If a field comes before the first notice's exchange, the same field after it may be the next
// notice's, and so on down the text.
fn may_run_on(labels: [Label]) -> Bool {
  at = labels.find(:exchange) else panic("a notice only ends after its exchange")
  after = Set.of(labels[at..])
  labels[..at].any(label => after.has(label))
}

// Office hours in a signature, or the dates of a conference, aren't a notice by themselves.
fn looks_like_notice(labels: [Label]) -> Bool {
  labels.any(label => label is :exchange | :serial | :replaces)
    or (labels.has(:dates) and labels.any(label => label.is_change))
}

fn read_lines(source: Str, notice: [Line]) -> Finding {
  items = items_of(notice)
  given = items.filter_map(item => if item is :field(field) { field } else { none })
  struck = given.filter_map(field => if has_strike(field.value) { field.label } else { none })
  var finding = read_notice(source, given.map(field => with_legible_identity(field)))
  if struck.any(label => label != :reason) {
    finding = finding.spoiled(:struck_out)
  } else if first_doubt(items) is some(doubt) {
    finding = finding.spoiled(:invalid(doubt))
  }

  Finding { ..finding, has_struck_reason: struck.has(:reason), is_quoted: is_quoted(notice) }
}

// A notice that's struck out whole still says which one it is, so a later one can replace it.
fn with_legible_identity(field: Field) -> Field {
  if field.label is not (:exchange | :serial) or not is_all_struck(field.value) { return field }
  Field { ..field, value: without_strikes(field.value).trim() }
}

// Returns why the lines around a notice's fields leave it in doubt, if they do.
fn first_doubt(items: [Item]) -> Text? {
  var has_dates = false, is_parted = false
  for at, item in items {
    match item {
      :stray(line) => return unlabeled(line)
      :prose(line) => {
        if items.get(at + 1) is some(:prose(next)) and typos.may_be_change(line, next) {
          return unlabeled(line)
        }

        is_parted = has_dates
      }
      :field(field) if field.label == :dates => {
        has_dates = true
        is_parted = false
      }

      // It may be a signature's, or be meant for dates that the prose gives.
      :field(field) => if is_parted and field.label.is_change {
        return "prose parts the {field.label.words} \"{field.value}\" from the dates above it"
      }
    }
  }

  none
}

fn unlabeled(line: Str) -> Text { "the line \"{line}\" has no known label" }
