# Notes

## Open questions about the spec
1. **If notice 3 replaces 2, and 2 had replaced 1, does 1 come back?** Here it doesn't: a
   correction of a correction shouldn't revive the first mistake. So the `Replaces` line of a
   replaced notice still counts, and nothing else in it does. But if 2 named 1 by mistake,
   withdrawing 2 doesn't bring back 1's holiday, and nothing warns of that.
2. **Does a later change of time zone cancel an earlier holiday on the same date?** Here it
   doesn't. Hours and zones are settled apart, and the later notice wins within each.
3. **Where does the weekly schedule come from, and what does a notice look like?** The spec doesn't
   say. The desk keeps the schedules in a file, and a notice is a set of labeled lines or CSV rows.
   Prose isn't interpreted.
4. **Is "later-issued" the serial or the mail's date?** Here it's the higher serial, since mail is
   delayed, resent and forwarded.
5. **Is a notice with no dates a withdrawal, if it comes with a PDF?** Here it's unreadable, since
   the PDF may hold corrected hours. So a true withdrawal with a PDF needs a person too.
7. **Do new hours from `DATE onward` become the regular hours?** Here they're a notice like any
   other. So they open the holidays of earlier notices, and a later early close cuts the hours in
   the schedules file instead, which may be longer.
9. **Do `Dates` and `Hours` that follow prose belong to the notice above?** Here they do, since
   prose may introduce them. So would those of a webinar in the footer.
11. **Should any CSV file with a cell such as `serial` or `hours` stop every exchange?** Here it
    does, since it may be a notice sheet with a bad header. So a list of fees can need a person.

## Rules that must always hold
1. Every session opens before it closes, and no two sessions of an exchange overlap.
2. A notice that has been replaced never affects any answer.
3. An answer doesn't depend on the order in which the notices were read.
4. An early close never makes a session longer than that day's regular session.
5. When two notices touch the same date, the later-issued one wins.
6. Nothing is guessed. If an answer rests on notices that disagree, or on one that can't be read,
   it's "unknown".
7. Sessions follow the local wall clock, and one that starts in a skipped hour is reported.
8. A notice that says it replaces another, and gives no dates, never leaves its exchange answering
   open or closed while it stands.

## Other rules
- A session includes its opening instant but not its close.
- `next-open` gives the first session that opens after the instant, even if one is under way.
- A time that the clocks skip is placed at the jump, and one that they repeat at its first showing.
  A session wholly inside a skipped hour is reported, and doesn't happen.
- An early close cuts the regular hours of its trading date, not an earlier notice's hours.
- In deciding whether an early close needs a day mark, a time is inside a session if it's after the
  opening and no later than the close. Only the schedules file's sessions count.
- Special hours for a range of dates leave its regular days off closed. A date that's named by
  itself opens even on a day off, and may lie inside a range that has the same hours.
- Two notices with one serial agree if they make the same changes on the same dates and replace the
  same serials, however they're worded. Hours are compared by the sessions that they come to, and
  zones by name. A range's dates include its days off, since it overrules an earlier notice that
  opened one. If they don't agree, every date that either would win is unknown.
- If only some versions of a conflict replace a notice, that notice is in dispute too, until
  another replaces it.
- If sessions of two dates would overlap, both dates are unknown. A weekly schedule that overlaps
  itself is refused.
- An unknown date makes instants unknown through its whole local day, and through any overnight
  hours it might have. An instant in another date's known session is still open.
- A notice that can't be read makes all of its exchange's answers unknown, until it's replaced or
  removed. Damaged mail, or a notice that names no exchange, does that to every exchange. It can be
  replaced if its exchange and its one serial can be read. A `Replaces` line that can't be read
  replaces nothing.
- A notice is unreadable if it contradicts itself, replaces a serial that isn't earlier, has
  struck-out text in a field other than `Reason`, or is in a sheet with an unknown column.
- A notice with no dates is unreadable if it names any serial under `Replaces` or `Supersedes`, even
  beside `Withdraws` or `Cancels`. A sheet can have only one of those four columns.
- Mail with no notice, and notices for an exchange with no schedule, change no answer, but each
  answer warns of them on standard error.
- A line that comes straight after a field continues it. Quoted lines (`>`) aren't fields. Nor are
  those that HTML quotes from earlier mail, unless it has no notice of its own.
- A body's plain and HTML versions are both read, and conflict if they disagree. HTML that can't be
  read is let pass if the plain text gives that notice's dates, unless a field is struck out or the
  HTML is refused only as ambiguous: for a zone such as `EST`, for an early close with no day mark,
  or for having no dates.
- In a text with several notices, each begins with the paragraph that names its exchange. Every
  exchange is stopped if a notice then has two serials, or if the first has the same label both
  before and after its `Exchange` line.
- Prose may come before `Dates`, but a notice is unreadable if prose parts its `Hours` or `Zone`
  from their dates, since those lines may be a signature's.
- HTML is read as it's shown, so text that a tag hides is skipped. A style sheet is followed only
  where it strikes out a tag or a class.
- A misspelled field makes its notice unreadable. Straight after a field, that's any line with an
  unknown label. After `Reason`, such a line is let pass if its label is like none of ours, and its
  value has no digit and isn't hours or a zone. Among prose, it's a line whose label is nearly right
  and whose value suits it, apart from `Date:`. Or it's a line that gives dates and a next one that
  gives hours or a zone, under any labels.
- A notice with no dates is unreadable if its mail has an attachment in which no notice is found,
  since the dates may be there. Signatures, contact cards and pictures embedded in the body don't
  count. A notice that gives dates is taken as whole, and only `check` lists such an attachment.
- A body that only repeats its attachment's exchange, serial and replacements is a cover note, not
  a second version, unless the attachment says no more either. Any other versions that share a mail
  are compared as if they had come apart.
- A mailbox that ends in the middle of a line is damaged. One that's cut between two lines of a
  plain mail can't be told from a whole one.
- Mail that's flagged as deleted is skipped. Senders aren't checked, so the archive has to hold only
  mail that the desk trusts.
- Dates run from year 1 to 9998. Zone rules are built into the program, so a government's later
  change needs a new build or a `Zone` notice.
