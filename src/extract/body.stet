// Finds the notices in plain text, where they're lines such as "Serial: 12" among the prose.
import ./fields { Field, Finding, Label, read_notice, unreadable }
import ./lines { Line, by_notice }
import ./marks { has_strike, is_all_struck, is_value_end, without_strikes }
import ./typos
import ./values { tidy_spaces }

type Item =
  | field(Field)
  | stray(Text)  // it isn't a field, but dropping it might change the notice
  | prose(Text)

pub fn read_text(source: Str, text: Str) -> List<Finding> {
  var notices = by_notice(text)
  notices.retain(notice => looks_like_notice(labels_of(notice)))
  if notices.size > 1 and may_run_on(labels_of(notices[0])) {
    unclear = unreadable(source, "it isn't clear where each of its notices begins")
    return [Finding { ..unclear, is_quoted: is_quoted(notices[0]) }]
  }

  notices.map(notice => {
    items = items_of(notice)
    Finding {
      ..read_items(source, items),
      has_struck_reason: items.any(item => item.is_struck_reason()),
      is_quoted: is_quoted(notice),
    }
  })
}

// A reason changes nothing but the end of a calendar line, so it's left out of these.
fn labels_of(notice: [Line]) -> List<Label> {
  notice.filter_map(line => if line.field?.label == :reason { none } else { line.field?.label })
}

fn is_quoted(notice: [Line]) -> Bool {
  notice.all(line => line.is_quoted or line.field?.label is none | some(:reason))
}

fn Item.is_struck_reason(self) -> Bool {
  self is :field(field) and field.label == :reason and has_strike(field.value)
}

// If a field comes before the first notice's exchange, the same field after it may be the next
// notice's, and so on down the text.
fn may_run_on(labels: [Label]) -> Bool {
  at = labels.find(:exchange) else panic("a notice only ends after its exchange")
  after = Set.of(labels[at..])
  labels[..at].any(label => after.has(label))
}

// Office hours in a signature, or the dates of a conference, aren't a notice by themselves.
fn looks_like_notice(labels: [Label]) -> Bool {
  labels.any(label => label is :exchange | :serial | :replaces)
    or (labels.has(:dates) and labels.any(label => label.is_change))
}

fn read_items(source: Str, items: [Item]) -> Finding {
  known = items.filter_map(item => if item is :field(field) { field } else { none })
  finding = read_notice(source, known.map(field => with_legible_identity(field)))
  if known.any(field => field.label != :reason and has_strike(field.value)) {
    return finding.spoiled(:struck_out)
  }

  finding.spoiled(:invalid(first_doubt(items) else return finding))
}

// A notice that's struck out whole still says which one it is, so a later one can replace it.
fn with_legible_identity(field: Field) -> Field {
  if field.label is not (:exchange | :serial) or not is_all_struck(field.value) { return field }
  Field { ..field, value: without_strikes(field.value).trim() }
}

// Returns why the lines around a notice's fields leave it in doubt, if they do.
fn first_doubt(items: [Item]) -> Text? {
  var has_dates = false, is_parted = false
  for at, item in items {
    match item {
      :stray(line) => return unlabeled(line)
      :prose(line) => {
        if items.get(at + 1) is some(:prose(next)) and typos.may_be_change(line, next) {
          return unlabeled(line)
        }

        // A value may run on into the next row, beside a blank cell or a merged one.
        if at > 0
            and items[at - 1] is :field(above)
            and above.is_whole
            and typos.suits(above.label, line) {
          return unlabeled(line)
        }

        is_parted = has_dates
      }
      :field(field) if field.label == :dates => {
        has_dates = true
        is_parted = false
      }

      // It may be a signature's, or be meant for dates that the prose gives.
      :field(field) => if is_parted and field.label.is_change {
        return "prose parts the {field.label.words} \"{field.value}\" from the dates above it"
      }
    }
  }

  none
}

fn unlabeled(line: Str) -> Text { "the line \"{line}\" has no known label" }

fn items_of(notice: [Line]) -> List<Item> {
  var items = List<Item>(), start = 0
  for at in 1..=notice.size {
    if at == notice.size or notice[at].spacing == :new_paragraph {
      items.append(paragraph_items(notice[replace(edit start, at)..at]))
    }
  }

  items
}

// Any other line that comes straight after a field continues it, or else is a stray. So a list that
// was wrapped is read whole, and a misspelled label spoils the notice rather than being dropped.
fn paragraph_items(paragraph: [Line]) -> List<Item> {
  var items = List<Item>()
  for each_line in paragraph {
    line = each_line.text
    if is_value_end(line) {
      if edit items.last() is some(:field(previous)) { previous.is_whole = true }
    } else if each_line.field is some(field) {
      items.push(:field(field))
    } else if edit items.last() is some(:field(previous)) and not is_prose_after(previous, line) {
      if not continues(previous, line) {
        items.push(:stray(line))
      } else if not previous.is_whole {
        if not previous.value.is_empty() { previous.value.push(' ') }
        previous.value.add(
          if previous.label == :reason { tidy_spaces(each_line.raw) } else { line }
        )
      } else if previous.label != :reason {
        items.push(:stray(line))
      }
    } else {
      // A line such as "Date: 2027-01-04" is usually just the letter's date.
      is_prose = typos.intended_label(line) is none | some(:dates)
      items.push(if is_prose { :prose(line) } else { :stray(line) })
    }
  }

  items
}

// Mere words may follow a value's cell with no blank line between, as a table's closing row does.
fn is_prose_after(field: Field, line: Str) -> Bool {
  field.is_whole
    and continues(field, line)
    and not typos.has_label(line)
    and (field.label == :reason or not typos.may_be_value(line))
}

fn continues(field: Field, line: Str) -> Bool {
  match field.label {
    // A reason isn't parsed, so nothing later would notice a field that was lost in it.
    :reason => not typos.may_be_field(line) and typos.intended_label(line) is none

    // A serial never wraps, and has to stay readable for the notice to be replaced.
    :serial => field.value.is_empty()
    :exchange | :replaces | :dates | :week | :hours | :zone => not typos.has_label(line)
  }
}
