# Notes

## Open questions about the spec
- A blank `Reason` may take the next paragraph only "outside a table's cells". For now that means
  outside a label's cell with another beside it. So a whole letter in one cell, or a table of one
  column, is read as it would be with no table. Should their reasons be dropped instead?

## Rules that must always hold
1. Every session opens before it closes, and no two sessions of an exchange overlap.
2. A notice that has been replaced never affects any answer, even if it's unreadable, except that
   what it replaced stays replaced.
3. An answer doesn't depend on the order in which the notices were read.
4. An early close never makes a session longer than its date's regular hours. Those come from the
   highest serial that gives the date a week and hasn't been replaced, or else from the schedules.
5. When two notices touch the same date, the later-issued one wins.
6. Nothing is guessed. If an answer rests on notices that disagree, or on one that can't be read,
   it's "unknown".
7. Sessions follow the local wall clock, and one that starts in a skipped hour is reported.
8. A notice that says it replaces another, and gives no dates, never leaves its exchange answering
   open or closed while it stands.
9. Weekly hours never give a session to a date whose winning `Hours` are `closed`, whatever the
   serials.
10. A replaced notice's week affects no answer, conflict or refusal.
11. A date never shows the reason of a notice whose `Hours` lost it.
12. Showing reasons changes nothing but the end of a calendar line: no hours, no exit code, and no
    output of `status`, `next-open` or `check`.
13. A zone given with an early close, and with no week, never moves that date's opening.
14. A table's row of a label and its value gets the same answer or refusal whether its cells hold
    paragraphs or lines.
15. Whether a `Reason` is blank or has text changes no hours, exit code or refusal, apart from the
    limit that README.md gives.

## Other rules
- The desk keeps the weekly schedules in a file, and a notice is a set of labeled lines or CSV rows.
  Prose isn't interpreted.
- The later-issued notice is the one with the higher serial, whatever the dates of the mails.
- A replaced notice never comes back, even if the one that replaced it is replaced or withdrawn. Its
  dates need a new notice.
- Weeks, hours and zones are settled apart, and the later notice wins within each. So a new week or
  a change of zone doesn't cancel an earlier holiday.
- The notice that gives a date its week is cited with the others, even if the date is closed or has
  other hours. When `status` says `closed`, it cites none.
- If that notice is in dispute, the date is unknown, even on a holiday. Where several of a date's
  notices are, the answer names the week's, then the hours', then the zone's.
- New hours from `DATE onward` are a notice like any other, and don't become the regular hours. So
  they open the holidays of earlier notices and overrule any week, and a later early close cuts the
  regular hours instead, which may be longer. For `check`, a range that ends on 9998-12-31 is
  open-ended too, and any version of a conflict counts.
- A session includes its opening instant but not its close.
- `next-open` gives the first session that opens after the instant, even if one is under way.
- A time that the clocks skip is placed at the jump, and one that they repeat at its first showing.
  A session wholly inside a skipped hour is reported, and doesn't happen.
- An early close cuts the regular hours of its trading date, not an earlier notice's hours.
- In deciding whether an early close needs a day mark, a time is inside a session if it's after the
  opening and no later than the close. Only the date's regular hours count, so a new week can make
  an earlier notice unreadable, or readable again. A notice's own week counts, and still counts for
  the others if its own early close is refused.
- A zone beside an early close is judged by lower serials alone, on every one of its dates, even a
  day off. So the notice's own other `Dates` don't excuse it, and replacing the notice that gave the
  zone can make it unreadable. A notice whose early close is refused still gives the others its
  zone.
- Where versions of the winning notice give a date different regular hours, `Hours` must agree, and
  need no mark, under each of them. A version that gives the date no week adds none.
- Special hours for a range of dates leave its regular days off closed. A date that's named by
  itself opens even on a day off, and may lie inside a range that has the same hours.
- Two notices with one serial agree if they make the same changes on the same dates and replace the
  same serials, however they're worded. Weeks are compared by the hours that they give each date,
  hours by the sessions that they come to under each date's regular hours, and zones by name. So a
  new week can make or end a conflict. A range's dates include its days off, since it overrules an
  earlier notice that opened one. So "Fri to Mon" conflicts with "Fri, Mon", and so do two names for
  one zone. If they don't agree, every date that either would win is unknown.
- If only some versions of a conflict replace a notice, that notice is in dispute too, until
  another replaces it.
- If sessions of two dates would overlap, both dates are unknown. A weekly schedule that overlaps
  itself is refused.
- An unknown date makes instants unknown through its whole local day, and through any overnight
  hours it might have, under the schedules file's week or any that stands. An instant in another
  date's known session is still open.
- A notice that can't be read makes all of its exchange's answers unknown, until it's replaced or
  removed. Damaged mail, or a notice that names no exchange, does that to every exchange. It can be
  replaced if its exchange and its one serial can be read. A `Replaces` line that can't be read
  replaces nothing.
- A notice is unreadable if it contradicts itself, replaces a serial that isn't earlier, has
  struck-out text in a field other than `Reason`, or is in a sheet with an unknown column.
- A notice that gives one date two different weeks contradicts itself, even if they have the same
  hours on that weekday.
- A notice with no dates is unreadable if it names any serial under `Replaces` or `Supersedes`, even
  beside `Withdraws` or `Cancels`. A sheet can have only one of those four columns.
- Mail with no notice, and notices for an exchange with no schedule, change no answer, but each
  answer warns of them on standard error. It warns of a reply that only quotes notices too.
- A notice is quoted if either form of the body has it only in a quotation. A `Reason` above the
  quotation doesn't make it the reply's own, and nor do its exchange and serial by themselves.
  `-----Original Message-----` has to be a whole line, in any case of letters, and holds to the end
  of its body or attachment.
- A line that comes straight after a field continues it. Quoted lines (`>`) aren't fields. Nor are
  those that HTML quotes from earlier mail, unless it has no notice of its own.
- A table's label may be misspelled or unknown, and anywhere in its row. Its value includes any
  further cells before the next label, so a column of remarks makes a notice unreadable.
- Nothing below a value's row continues it. Words there are prose. But a line that suits the field
  makes the notice unreadable, and so does one straight after it that has a label or a digit. A
  `Reason` lets pass what it would in plain text.
- A body's plain and HTML versions are both read, and conflict if they disagree. HTML that can't be
  read is let pass if the plain text gives that notice's dates, unless a field is struck out or the
  HTML is refused only as ambiguous: for a zone such as `EST`, for an early close with no day mark
  or with a new zone, or for having no dates.
- In a text with several notices, each begins with the paragraph that names its exchange. Every
  exchange is stopped if a notice then has two serials, or if the first has the same label both
  before and after its `Exchange` line.
- `Dates` that follow prose belong to the notice above, with their `Weekly hours`, `Hours` or
  `Zone`. But a notice is unreadable if prose parts those from their dates, since they may be a
  signature's.
- A CSV file with a cell such as `serial` or `hours` is taken as a notice sheet. If it doesn't say
  whose notices it holds, it stops every exchange, so a list of fees can need a person.
- HTML is read as it's shown, so text that a tag hides is skipped. A style sheet is followed only
  where it strikes out a tag or a class. A table's row of no-break spaces is a blank line, but one
  such cell beside others isn't, and nor is an empty row or `<div>`.
- A misspelled field makes its notice unreadable. Straight after a field, that's any line with an
  unknown label. After `Reason`, such a line is let pass if its label is like none of ours, and its
  value has no digit and isn't hours, a zone, or a week under a label that says "week" or "weekly".
  Among prose, it's a line whose label is nearly right, as `Weekday hours` is, and whose value suits
  it, apart from `Date:`. Or it's a line that gives dates and a next one that gives hours, a zone or
  a week, under any labels, even a letter's `Date:` above `Office hours:`.
- A notice with no dates is unreadable if its mail has an attachment in which no notice is found,
  since the dates may be there. So a true withdrawal with a PDF needs a person too. Signatures,
  contact cards and pictures embedded in the body don't count. A notice that gives dates is taken as
  whole, and only `check` lists such an attachment.
- A body that only repeats its attachment's exchange, serial and replacements is a cover note, not
  a second version, unless the attachment says no more either. Any other versions that share a mail
  are compared as if they had come apart.
- Versions of a notice that agree show all their reasons: first the version that gives the date the
  most, with ties in the order of their text.
- A cover note's `Reason` isn't shown, and nor is one in a sheet's row that has no `Hours`.
- A range's reason is shown on its days off too. A date that's under several `Dates` of its notice
  has the reasons of each that gives `Hours`. One from above the first `Dates` comes first.
- If a body's HTML gives a notice any reason for its `Hours`, or strikes out any of its reasons, the
  plain text's reasons for that notice aren't shown.
- A `Reason` isn't blank if a line of words is straight below it, outside a value's cell. It never
  takes the paragraph that begins the next notice.
- A sheet's row that has only a `Reason` is skipped, as a blank row is.
- In a reason, tabs and no-break spaces count as spaces.
- A mailbox that ends in the middle of a line is damaged. One that's cut between two lines of a
  plain mail can't be told from a whole one.
- Mail that's flagged as deleted is skipped. Senders aren't checked, so the archive has to hold only
  mail that the desk trusts.
- Dates run from year 1 to 9998. Zone rules are built into the program, so a government's later
  change needs a new build or a `Zone` notice.
