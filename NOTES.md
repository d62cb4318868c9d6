# Notes

## Rules that must always hold
They hold of the notices as they're read. README.md's limits say how mail can be misread.

1. Every session opens before it closes, and no two sessions of an exchange overlap.
2. A notice that has been replaced never affects any answer, conflict or refusal, even if it's
   unreadable or gives a week. But what it replaced stays replaced.
3. An answer doesn't depend on the order in which the notices were read.
4. An early close never makes a session longer than its date's regular hours.
5. When two notices touch the same date, the later-issued one wins. Weeks, hours and zones are
   settled apart, so a week or a zone never opens a date whose winning `Hours` are `closed`.
6. Nothing is guessed. If an answer rests on notices that disagree, or on one that can't be read,
   it's "unknown".
7. Sessions follow the local wall clock, and one that starts in a skipped hour is reported.
8. A notice that says it replaces another, and gives no dates, never leaves its exchange answering
   open or closed while it stands.
9. A date never shows the reason of a notice whose `Hours` lost it.
10. A reason, whether it's blank or has text, changes nothing but the end of a calendar line: no
    hours, refusal or exit code, and no output of `status`, `next-open` or `check`.
11. A zone given with an early close, and with no week, never moves that date's opening.
12. A table's row of a label and its value gets the same answer or refusal whether its cells hold
    paragraphs or lines.

## Other rules
These are the rules that neither SPEC.md nor README.md gives.

### Answers
- A session includes its opening instant but not its close.
- `next-open` gives the first session that opens after the instant, even if one is under way.
- A time that the clocks skip is placed at the jump, and one that they repeat at its first showing.
  A session wholly inside a skipped hour is reported, and doesn't happen.
- The notice that gives a date its week is cited with the others, even if the date is closed or has
  other hours. When `status` says `closed`, it cites none.
- A date that's named by itself opens even on a day off, and may lie inside a range that has the
  same hours.
- For `check`, a range that ends on 9998-12-31 is open-ended too, and any version of a conflict
  counts.
- Mail with no notice, and notices for an exchange with no schedule, change no answer, but each
  answer warns of them on standard error. It warns of a reply that only quotes notices too.
- Dates run from year 1 to 9998.

### Disputes
- Weeks are compared by the hours that they give each date, and `Hours` by the sessions that they
  come to under each date's regular hours. So a new week can make or end a conflict.
- Where versions of the winning notice give a date different regular hours, `Hours` must agree, and
  need no mark, under each of them. A version that gives the date no week adds none.
- If only some versions of a conflict replace a notice, it's in dispute until another replaces it.
- If a date's week is in dispute, the date is unknown, even on a holiday. Where several of a date's
  notices are, the answer names the week's, then the hours', then the zone's.
- An unknown date makes instants unknown through its whole local day, as well as through any
  overnight hours that it might have.
- A weekly schedule that overlaps itself is refused.

### Unreadable notices
- Damaged mail, or a notice that names no exchange, stops every exchange. A mailbox that ends in the
  middle of a line is damaged.
- An unreadable notice can be replaced if its exchange and its one serial can be read. A `Replaces`
  line that can't be read replaces nothing.
- A notice is unreadable if it contradicts itself, replaces a serial that isn't earlier, or is in a
  sheet with an unknown column. Two different weeks for one date are a contradiction, even if they
  have the same hours on that weekday.
- A notice with no dates is unreadable if it names any serial under `Replaces` or `Supersedes`, even
  beside `Withdraws` or `Cancels`. A sheet can have only one of those four columns.
- A notice with no dates is unreadable if its mail has an attachment in which no notice is found, so
  a true withdrawal with a PDF needs a person too. Signatures, contact cards and pictures embedded
  in the body don't count.
- In deciding whether an early close needs a day mark, a time is inside a session if it's after the
  opening and no later than the close. Only the date's regular hours count, so a new week can make
  an earlier notice unreadable, or readable again. A notice's own week counts.
- A zone beside an early close is judged on every one of its dates, even a day off. The notice's own
  other `Dates` don't excuse it, and replacing the notice that gave the zone can make it unreadable.
- In judging early closes, a notice whose own is refused still gives the others its week and its
  zone.
- A CSV file with a cell such as `serial` or `hours` is taken as a notice sheet. If it doesn't say
  whose notices it holds, it stops every exchange, so a list of fees can need a person.

### Where fields and notices end
- A line that comes straight after a field continues it. Quoted lines (`>`) aren't fields. Nor are
  those that HTML quotes from earlier mail, unless it has no notice of its own.
- In a text with several notices, each begins with the paragraph that names its exchange. Every
  exchange is stopped if a notice then has two serials, or if the first has the same label both
  before and after its `Exchange` line.
- `Dates` that follow prose belong to the notice above, with their `Weekly hours`, `Hours` or
  `Zone`. But a notice is unreadable if prose parts those from their dates, since they may be a
  signature's.
- A misspelled field makes its notice unreadable, if it's noticed. For this, a label is up to four
  words before a line's first colon, and doesn't end in a digit.
  - Straight after a field, any line with an unknown label is noticed. After `Reason`, such a line
    is let pass if its label is like none of ours, and its value has no digit and isn't hours, a
    zone, or a week under a label that says "week" or "weekly".
  - Among prose, a line is noticed if its label is nearly right, as `Weekday hours` is, and its
    value suits it. `Date:` isn't, and nor is a misspelled `Exchange`, `Serial` or `Reason`.
  - So is a line of prose that gives dates, with a next one that gives hours, a zone or a week, if
    both have such labels. Even a letter's `Date:` above `Office hours:` counts.
- A table's label may be misspelled or unknown, and in any cell of its row that it has to itself.
  Its value includes any further cells before the next label, so a column of remarks makes a notice
  unreadable.
- Nothing below a value's row continues it. Words there are prose. But a line that suits the field
  makes the notice unreadable, and so does one straight after it that has a label or a digit. A
  `Reason` lets pass what it would in plain text.
- A letter in one cell, or a table of one column, is read as it would be with no table.
- Text that a tag hides with `hidden`, `display` or `visibility` is skipped. A style sheet is
  followed only where it strikes out a tag or a class.
- A table's row of no-break spaces is a blank line, but one such cell beside others isn't, and nor
  is an empty row or `<div>`.

### The parts of a mail
- A body's plain and HTML versions are both read, and conflict if they disagree.
- HTML that can't be read is let pass if the plain text gives that notice's dates, or gives any
  notice's when the HTML's exchange or serial can't be read. It isn't if a field is struck out, or
  if it's refused only as ambiguous: for a zone such as `EST`, for an early close with no day mark
  or with a new zone, or for having no dates.
- A notice is quoted if either form of the body has it only in a quotation. A `Reason` above the
  quotation doesn't make it the reply's own, and nor do its exchange and serial by themselves. It's
  also taken as quoted if the plain text has it, and the HTML has nothing but those two fields.
- `-----Original Message-----` has to be a whole line, in any case of letters, and holds to the end
  of its body or attachment.
- A body that only repeats its attachment's exchange, serial and replacements is a cover note, not
  a second version, unless the attachment says no more either. Any other versions that share a mail
  are compared as if they had come apart.
- Mail that the mailbox's own headers flag as deleted, as `X-Status: D` does, is skipped.

### Reasons
- Versions of a notice that agree show all their reasons: first the version that gives the date the
  most, with ties in the order of their text.
- A cover note's `Reason` isn't shown, and nor is one in a sheet's row that has no `Hours`. A row
  that has only a `Reason` is skipped, as a blank row is.
- A range's reason is shown on its days off too. A date that's under several `Dates` of its notice
  has the reasons of each that gives `Hours`. One from above the first `Dates` comes first.
- If a body's HTML gives a notice any reason for its `Hours`, or strikes out any of its reasons, the
  plain text's reasons for that notice aren't shown.
- A `Reason` isn't blank if a line of words is straight below it, outside a value's cell. It never
  takes the paragraph that begins the next notice.
- In a reason, tabs and no-break spaces count as spaces.

### What's taken on trust
- The dates of the mails are ignored, and so are their senders, so the archive has to hold only mail
  that the desk trusts.
- Zone rules are built into the program, so a government's later change needs a new build or a
  `Zone` notice.
