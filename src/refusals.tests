// Draws notices that can be read but may mean something else, beside ones that are like them and
// are clear. Each has to stop its exchange exactly when it's unclear, and only until it's replaced.
import extract/archive { Archive, Blocked }
import extract/schedules
import ./cases { Fields, Format }

const weekdays = "Mon-Fri: 09:30-16:00"
const heading: Fields = [("Exchange", "X"), ("Serial", "7")]

fn is_stopped(days: Str, mails: [Text]) -> Bool {
  listed = schedules.parse("Exchange: X\nZone: UTC\n{days}")
  var archive = Archive(), unread: List<u8>? = copy mails.join("").bytes
  archive.add_mailbox("box", () => unread.take())
  _ = archive.calendar_for("X", listed["X"]) catch Blocked(_) { return true }
  false
}

// The mail gives notice 7.
fn expect_refusal(mail: Text, is_unclear: Bool, days: Str = weekdays) {
  withdrawal = Format.plain.mail([("Exchange", "X"), ("Serial", "8"), ("Withdraws", "7")])
  expect is_stopped(days, [mail]) == is_unclear
  expect not is_stopped(days, [mail, withdrawal]) and not is_stopped(days, [withdrawal, mail])
}

type Verb = replaces | supersedes | withdraws | cancels

test "a notice with no dates is believed only if all that it names is withdrawn or canceled" (
  first: Verb,
  others: List<Verb>,
  has_dates: Bool,
  format: Format,
) {
  // A sheet has just one such column.
  verbs = if format == :sheet { List.filled(1, first) } else { others.first_items(3) + [first] }
  var fields = heading + List.filled_by(verbs.size, at => ("{verbs[at].name}", "{at + 1}"))
  if has_dates {
    fields.append([("Dates", "2027-11-25"), ("Hours", "closed")])
  }

  mail = format.mail(fields)
  expect_refusal(mail, not has_dates and verbs.any(verb => verb is :replaces | :supersedes))

  // Even if it's refused, and then withdrawn, what it names stays replaced.
  garbled = format.mail([("Exchange", "X"), ("Serial", "{verbs.size}"), ("Dates", "soon")])
  withdrawal = format.mail([("Exchange", "X"), ("Serial", "8"), ("Cancels", "7")])
  expect not is_stopped(weekdays, [garbled, mail, withdrawal])
}
