# Trading session calendar

Exchanges announce holidays, early closes and changes of time zone by email, and often correct them
later. `sessions` is a command for a desk that has to keep up with that mail. It reads a mailbox of
notices and a file of regular weekly hours, and says whether an exchange is open at an instant, when
it next opens, and what its calendar is. Where notices disagree, or one is found that can't be read,
it says `unknown` rather than guess.

## Running it
Run `stet build` in this folder, which writes tmp/main. Then try it on the made-up notices in
example/:

    $ sessions() { tmp/main --schedules example/schedules.txt --mail example/notices.mbox "$@"; }
    $ sessions status XNYS 2027-11-26T15:00Z
    open from 2027-11-26T09:30:00-05:00 to 2027-11-26T13:00:00-05:00 (notice 12)
    $ sessions next-open XNYS 2027-11-24T17:00-05:00
    2027-11-26T09:30:00-05:00
    $ sessions calendar XNYS 2027-11-24 2027-11-26
    2027-11-24 Wed  09:30-16:00 America/New_York
    2027-11-25 Thu  closed  (notice 12)  Thanksgiving Day
    2027-11-26 Fri  09:30-13:00 America/New_York  (notice 12)
    $ sessions status XNYS 2027-12-24T15:00Z
    unknown: on 2027-12-24, notice 14 is in dispute
    $ sessions check 2027-01-01 2027-12-31
    conflict: XNYS notice 14
      version 1: example/notices.mbox, mail 3 "Christmas Eve"
      version 2: example/notices.mbox, mail 4 "Christmas Eve hours"
    clock shift: XCME on 2027-03-14, the session at 02:30 starts in a skipped hour

An instant needs an offset, and is now if it's left out. `--mail` names an mbox file, and may be
repeated. A script can act on the exit code alone. Bad arguments or files exit with 2.

| Exit code | `status` | `next-open` | `calendar` | `check` |
|-|-|-|-|-|
| 0 | open | found | printed | nothing to settle |
| 1 | closed | never | | |
| 3 | unknown | unknown | a date is unknown | something to settle |

## When mail arrives
Run `check`, and read what it lists. It looks for overlaps and skipped hours in its range of dates,
which by default is the coming year.

- A `conflict` means that two notices have one serial and disagree, so the dates that they'd decide
  are unknown. An `unreadable` notice makes all of its exchange's answers unknown. To settle either,
  delete or mend the wrong mail, or add the exchange's notice that replaces it.
- An `overlap` means that sessions of two dates run into each other, so both dates are unknown.
- `no schedule` means that notices name an exchange that isn't in the schedules file.
- `no notice` names a mail or an attachment for a person to read, because **a notice that's only in
  prose or in a PDF isn't read.** A reply whose notices are all quoted is listed too, since its
  prose may correct them. These lines don't change the exit code.

`check` doesn't catch everything. [Limits](#limits) says what gets past it.

## Schedules
Each exchange has a code, a zone and its days. A day that isn't listed is closed, and `#` begins a
comment.

    Exchange: XTKS
    Zone: Asia/Tokyo
    Mon-Fri: 09:00-11:30, 12:30-15:30

A zone is an IANA name that has a slash, or `UTC`, or a fixed offset such as `UTC+04:00`. Any other,
such as `EST` or `GMT`, is refused, here and in a notice. A time on the day before or after its
trading date is marked, as in `17:00(-1)-16:00` or `21:00-02:30(+1)`.

## Notices
A notice is a set of labeled lines, with a blank line between them and any prose that follows. It
may be in a plain or HTML body, a text attachment or a forwarded mail. It may also be in a sheet,
which is an attached CSV file with the labels as its columns. A sheet's rows that share an exchange
and a serial are one notice.

    Exchange: XNYS
    Serial: 12
    Replaces: 11
    Dates: 2027-11-25
    Hours: closed
    Reason: Thanksgiving Day
    Dates: 2027-11-26
    Hours: close at 13:00

| Label | Value |
|-|-|
| `Exchange` | its code in the schedules |
| `Serial` | a whole number, which is higher for a later notice |
| `Replaces` | earlier serials, with commas. `Supersedes` means the same. With no `Dates` the notice is unreadable, though they still count as replaced |
| `Withdraws` | the same, but with no `Dates` the notice just withdraws them, unless an unread attachment may hold its dates. `Cancels` means the same |
| `Dates` | `2027-12-24`, `24 December 2027`, `DATE to DATE` or `DATE onward`, with commas |
| `Weekly hours` | for the dates above it: their regular week, as in `Mon-Thu 10:00-17:30; Fri 10:00-14:00` |
| `Hours` | for the dates above it: `closed`, `regular`, `close at 13:00`, or sessions as in a schedule |
| `Zone` | for the dates above it: the zone that their hours are in. `Time zone` means the same |
| `Reason` | for the dates above it: any text, which `calendar` shows |

When two notices give a date `Hours`, the higher serial wins, and so it does for weeks and zones. A
notice that has been replaced no longer counts. [Rarer rules](#rarer-rules) has the details.

## Limits
These are known, and the costliest come first. Unless a line says so, nothing warns of them.

**A change can be missed.**
- A correction in prose isn't listed if its mail has a notice of its own, even a withdrawal. Nor is
  it if it repeats the old notice in a way that isn't known as a quotation, such as below
  `On Monday, the exchange wrote:` with no `>`. If it's in a PDF beside a notice that has dates,
  only `check` lists it.
- Dates and hours in a notice's prose make it unreadable only under short labels, as with
  `Effective: 2028-01-03 onward` just above `New hours: 10:00-15:00`. They're passed over under a
  label such as `New hours for 2028`, without such a line of dates, or as a table's columns.
- A field that's apart from the others is dropped if it has a full-width colon, or is in a row such
  as `<td>Correction</td><td>Replaces: 11</td>`.
- `Replaces` may name a serial that isn't there, so a slip leaves the old notice standing.
- A mail whose `From ` line has no date, or has anything before it, can vanish into the one before.
  A mailbox that's empty, or cut between two lines, looks whole.
- A garbled notice that's only in a mail's HTML can go unmentioned, as can a garbled part of one.
- HTML lines that are parted only by `display:block` run together, so their fields can be lost.

**A change can be followed wrongly.**
- A second notice with both `Exchange` and `Serial` misspelled gives its dates to the first.
- Labeled dates and hours in a footer, such as a webinar's, join the notice above.
- Mail in Gmail's trash is followed. So is some hidden or struck-out HTML, such as that hidden by a
  class or struck out by an `#id`.
- A zone outlives the hours that it came with, so a later `Hours: regular` is still in that zone.
- A zone that's given with a week, with other hours, or under `Dates` of its own moves the whole
  day, opening included, even if that date closes early.
- Sessions given as `Hours` from `DATE onward` open the holidays of earlier notices, and overrule
  even a later `Weekly hours`. `check` notes the latter, whatever its range, though not as something
  to settle: `open-ended: XTKS notice 2 may hide the weekly hours of notice 7`.
- An early close cuts the regular hours, so it can lengthen a day that an earlier notice shortened,
  or open its holiday. A slip such as `close at 01:00` for 13:00 can close the whole day.
- Withdrawing a notice doesn't revive what it replaced. Those dates need a new notice.
- If another of a notice's labels is a paragraph above its value, then the paragraph below a blank
  `Reason` is taken for the reason. So a signature there can be shown, have its `Hours` followed, or
  make the notice unreadable. That doesn't happen in a table with a cell beside the label, but it
  can in the same mail's plain text.

**A reason can be wrong.** A `Reason` in a paragraph above a second notice goes to the first, even
if the second is replaced. A footer's `Reason` joins the notice above too.

**Some archives are slow.** An answer from 100,000 short mails takes about a second. But 250
versions of one sheet take `check` about a minute, and an answer takes ten seconds if all 100,000
are early closes that repeat the zone of one exchange that has moved.

## What's proved and what's tested
The proofs begin at the notices and schedules as they were read, and end at the answer, before it's
put into words. So **a mail that's misread can still give a wrong answer,** as the limits above
show. The proofs take the zone rules on trust. Those about overlaps and answers also suppose that no
zone is a whole day from UTC, which is tested for every built-in zone up to 2100.

Below, a notice *stands* if it hasn't been replaced. A date is *in doubt* if it's unknown because of
a dispute or an overlap.

These rules are proved, apart from the parts that are called only tested:
- **The later notice wins.** A date's week, its `Hours` and its zone each come from the highest
  standing serial that gives it one, or else from the schedule. The `Hours` apply on top of the
  week. A date whose winning `Hours` are `closed` has no session, though another date's overnight
  session may run into it.
- **A dispute isn't guessed at.** A date is in dispute, and has no sessions, if a notice that wins
  it has versions that disagree, or is replaced by only one side of a conflict. The doubt covers any
  session that the schedule and the standing notices could give that date.
- **Versions are compared by their effect.** Two agree exactly when they replace the same serials,
  and set the same regular hours, sessions and zone name on the same dates. So two names for one
  zone conflict, and so does a range with a list that leaves out its weekend.
- **Sessions follow the wall clock.** Each opens and closes at the first instant when the clocks
  reach its times. Each opening time that the clocks jump over is found.
- **Sessions open before they close, and never overlap,** on one date or across dates. A date is
  made unknown for an overlap exactly when one of its sessions would overlap another date's.
- **`status`** is open exactly when some date's session holds the instant. Otherwise it's unknown
  exactly when a date in doubt spans the instant.
- **`next-open`** finds the earliest opening after the instant, or unknown if a date in doubt could
  have an earlier one, or never if there's neither. That the search ends is only tested.
- **An early close only cuts the regular hours short,** however the clocks jump. Trading stops at
  the time given and no sooner.
- **Reading order and replaced notices don't matter.** Each date's sessions, the status and the next
  opening are the same in any order, and whatever dates, weeks, hours or zones a replaced notice
  gave. But what that notice itself replaced stays replaced. Which date an unknown answer names is
  only tested.
- **A date has just the reasons of the `Hours` that win it,** from all versions of their notice. An
  unknown date has none. Telling which notice and dates a `Reason` belongs to is only tested. So are
  the order of reasons, and the rule that they change no other output.
- **Conflicts are found.** Every standing conflict is found, only real ones are, and there's at
  least one while a date is in dispute. That `check` lists them all is only tested.
- **An unreadable notice stops an exchange's answers** exactly while it stands and may be for that
  exchange. Telling that a notice is unreadable is only tested.
- **A notice with no dates is a withdrawal only if** it names every earlier serial under `Withdraws`
  or `Cancels`, and no attachment of its mail was found unread. Recognizing those labels, unread
  attachments and cover notes is only tested.
- **An early close with no day mark isn't put on the wrong day.** If a regular session runs through
  that time on the date, the day before or the day after, then either the date's hours end at that
  time or the notice is unreadable. Noticing that the mark is missing, and refusing no other early
  close, are only tested.
- **A zone beside an early close, with no week, is one that the date already had,** or else the
  notice is unreadable. Noticing that they share their `Dates`, and that the opening then stays
  where it was, are only tested.

A few things are checked on every run instead: that each date that's worked out lies within the few
days in which overlaps are looked for, and that the hours and the weeks' dates that are read are in
order.

Reading mail, sheets and schedules is only tested. That includes tables, blank lines and blank
reasons, telling fields from prose and from text that's struck out, hidden or quoted, spotting
misspelled labels, refusing zones such as `EST`, and listing replies that only quote a notice. The
command line and all output are only tested too, including the warnings of skipped hours and the
`open-ended` notes.

A slow model checks the reports of all four commands on generated mail, which is plain, HTML,
attached and forwarded, for five weekly schedules around four clock changes. `stet prove` checks the
proofs, and `stet test --scripts` runs the tests.

## Rarer rules
[NOTES.md](NOTES.md) has the rules that are rarer still.

### Weeks and regular hours
A week's groups are parted by semicolons. Each is a day or a run of days, a space, and sessions or
`closed`, and a day that isn't listed is closed. The notice is unreadable if its week names a day
twice or has sessions that overlap, or if it gives one date two different weeks.

A date's **regular hours** come from the highest serial that gives it a week and hasn't been
replaced, or else from the schedules. `Hours` never become the regular hours, even from
`DATE onward`. They apply on top of them, whichever serial is higher. So under a new week a holiday
stays closed, and an early close cuts the new hours.

Sessions for a range of dates leave its regular days off closed, even one that an earlier notice
opened.

### Early closes
An early close marks its day as a session does, as in `close at 01:00(+1)`. With no mark, the notice
is unreadable if on any of its dates that time is inside one of the date's regular sessions on the
day before or after, and inside none on the day itself.

`close at` and a zone under the same `Dates`, or in one row of a sheet, make the notice unreadable,
since the mail can't settle whether the exchange has moved. There are two exceptions:
- Those `Dates` also have `Weekly hours`.
- Each date already has that zone, by name, from the highest lower serial that hasn't been replaced
  and gives it one, or else from the schedules. If that notice is in conflict, each version that
  gives one has to match.

### HTML and replies
HTML is read as it's shown, within the limits above. A field that's seen to be struck out, other
than a `Reason`, makes its notice unreadable. A line that shows only spaces, including no-break
ones, is a blank line.

In a table, the cell beside a label's cell is that field's whole value, and its paragraphs are read
as lines. So two sessions need their comma there too. A cell that holds a whole letter keeps its
paragraphs.

The quotations that are known are `>`, the line `-----Original Message-----`, and a `<blockquote>`
that has `type="cite"` or the class `gmail_quote`. A reply that's listed for only quoting a notice
in one of the last two ways still has that notice followed.

### Reasons
`calendar` ends a date's line with two spaces and the reason given with the `Hours` that win it. A
reason given only with a week or a zone isn't shown, and an unknown date has none. Versions of a
notice that differ only in their reasons don't conflict.

- A `Reason` belongs to the `Dates` above it. One above a notice's first `Dates` serves each `Dates`
  that has none of its own. In a sheet, it belongs to its row alone.
- Several reasons are shown once each, in the order written, as in `Storm; Power cut`.
- A reason stays on one line. Its line breaks and runs of spaces become one space, and control
  characters become `�`.
- A reason that's blank, or has any struck-out text, counts as not given. A blank one takes nothing
  from below it, apart from the limit above.
