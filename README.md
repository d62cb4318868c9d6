# Trading session calendar

`sessions` reads an archive of exchange notice mail and a file of regular weekly hours. It says
whether an exchange is open at an instant and when it next opens, and prints its calendar. Where
the notices leave an answer in doubt, it says `unknown` rather than guess.

## Running it
Build it with `stet build`, which writes tmp/main. With the made-up notices in example/:

    $ sessions() { tmp/main --schedules example/schedules.txt --mail example/notices.mbox "$@"; }
    $ sessions status XNYS 2027-11-26T15:00Z
    open from 2027-11-26T09:30:00-05:00 to 2027-11-26T13:00:00-05:00 (notice 12)
    $ sessions next-open XNYS 2027-11-24T17:00-05:00
    2027-11-26T09:30:00-05:00
    $ sessions calendar XNYS 2027-11-24 2027-11-26
    2027-11-24 Wed  09:30-16:00 America/New_York
    2027-11-25 Thu  closed  (notice 12)
    2027-11-26 Fri  09:30-13:00 America/New_York  (notice 12)
    $ sessions status XNYS 2027-12-24T15:00Z
    unknown: on 2027-12-24, notice 14 is in dispute
    $ sessions check 2027-01-01 2027-12-31
    conflict: XNYS notice 14
      version 1: example/notices.mbox, mail 3 "Christmas Eve"
      version 2: example/notices.mbox, mail 4 "Christmas Eve hours"
    clock shift: XCME on 2027-03-14, the session at 02:30 starts in a skipped hour

An instant needs an offset, and is now if it's left out. `--mail` may be repeated. `check` looks for
overlaps and skipped hours in its range of dates, which by default is the coming year.

| Exit code | `status` | `next-open` | `calendar` | `check` |
|-|-|-|-|-|
| 0 | open | found | printed | nothing to settle |
| 1 | closed | never | | |
| 3 | unknown | unknown | a date is unknown | something to settle |

Bad arguments or files exit with 2. To settle a conflict or an unreadable notice, delete or mend the
wrong mail, or add the exchange's notice that replaces it. Run `check` when mail arrives: **a notice
that's only in prose or in a PDF isn't read**, and its mail or attachment is listed under
`no notice`.

## Schedules
Each exchange has a code, a zone and its days. A day that isn't listed is closed, and `#` begins a
comment.

    Exchange: XTKS
    Zone: Asia/Tokyo
    Mon-Fri: 09:00-11:30, 12:30-15:30

A zone is an IANA name, or a fixed offset such as `UTC+04:00`. A time on the day before or after its
trading date is marked, as in `17:00(-1)-16:00` or `21:00-02:30(+1)`.

## Notices
A notice is a set of labeled lines, with a blank line between them and any prose that follows. It
may be in a plain or HTML body, a text attachment or a forwarded mail.

    Exchange: XNYS
    Serial: 12
    Replaces: 11
    Dates: 2027-11-25
    Hours: closed
    Dates: 2027-11-26
    Hours: close at 13:00

| Label | Value |
|-|-|
| `Exchange` | its code in the schedules |
| `Serial` | a whole number, which is higher for a later notice |
| `Replaces` | earlier serials, with commas. With no `Dates`, the notice just withdraws them, unless an unread attachment may hold its dates. `Supersedes`, `Withdraws` and `Cancels` mean the same |
| `Dates` | `2027-12-24`, `24 December 2027`, `DATE to DATE` or `DATE onward`, with commas |
| `Hours` | for the dates above it: `closed`, `regular`, `close at 13:00`, or sessions as in a schedule |
| `Zone` | for the dates above it: the zone that their hours are in. `Time zone` means the same |
| `Reason` | anything |

An attached sheet is a CSV file with those labels as its columns. Its rows that share an exchange
and a serial are one notice.

## What's proved and what's tested
Proved:
- The notice that's chosen for a date is the highest serial that touches it and wasn't replaced. If
  another version disagrees with it, or one side of a conflict replaces it, none is chosen and the
  date is in dispute.
- That choice doesn't depend on the order of the notices, or on a replaced notice's dates, hours or
  zones. That the printed answers don't either is tested.
- In any range of dates that the engine works out, no session of one date overlaps one of another.
  That a date is only made unknown for a real overlap is tested.
- By the wall clock, an early close adds no session and lengthens none, and it stops trading at the
  time that it gives.
- Of the dates near an instant, the instant is called open exactly when one has a session that holds
  it, and never closed while one that's in doubt spans it. Picking those dates is tested.
- An exchange's calendar is refused while a notice that was found unreadable may be for that
  exchange and hasn't been replaced.

Checked on every run: each session opens before it closes, one date's sessions don't overlap, and
they lie within the few days in which overlaps are looked for.

Only tested: reading mail, sheets and schedules, placing wall times across clock changes, the search
for the next opening, the list of conflicts, and all output. A slow model checks `status` and
`next-open` on generated mail. On an archive of 100,000 mails, an answer takes about half a second.
