# Reviews

## 2027-01-07, at 2c21656
I ran the built program on about 150 handmade mailboxes: reasons, several notices in one mail,
replies and forwards, HTML tables and styles, sheets in four encodings, cut files, and odd zones,
instants and years. 5,000 mutated mailboxes gave no panic, and test/size.sh took 10 s. Sessions in
2027 and 2050 match Python's zoneinfo in 539 of 553 zones. The other 14 look like changes between
the two databases (2025b and the built-in 2026f), which I couldn't confirm.

### Bugs, worst first
Each input is a mail's body, with example/schedules.txt. In every case `check` says only
`nothing to settle`, and nothing is written to standard error.

**1. A blank `Reason` moves a holiday to another exchange.**

    Exchange: XNYS
    Serial: 12
    Dates: 2027-11-25
    Hours: closed

    Dates: 2027-11-26
    Hours: closed
    Reason:

    Tokyo
    Exchange: XTKS
    Serial: 3
    Dates: 2027-11-23
    Hours: closed

- Right: on 26 November XNYS is closed and XTKS is open, as they are if the `Reason` has text or is
  left out. A blank reason counts as not given, and a notice begins with the paragraph that names
  its exchange (NOTES.md).
- Seen: `status XNYS 2027-11-26T15:00Z` says `open` (exit 0), and `status XTKS 2027-11-26T01:00Z`
  says `closed`. Tokyo's calendar has `2027-11-26 Fri  closed  (notice 3)`.

**2. A correction in prose isn't listed if it quotes the old notice.** Mail 1 is notice 12, which
closes XNYS on 2027-11-25. Mail 2 is an ordinary reply to it:

    Correction: the market will also be closed on 26 November 2027.

    -----Original Message-----
    From: x

    Exchange: XNYS
    Serial: 12
    Dates: 2027-11-25
    Hours: closed

- Right: `check` lists mail 2. README.md promises that a notice that's only in prose has its mail
  listed under `no notice`, and that is the desk's only guard against one. It is listed, and
  `status` warns, if the reply is plain text that quotes with `>`.
- Seen: `status XNYS 2027-11-26T15:00Z` says `open`, and mail 2 is never mentioned. The same goes
  for a reply with `>` in its plain part and `<blockquote type="cite">` in its HTML part.

**3. Dates and hours in prose are refused only under some labels.**

    Exchange: XNYS
    Serial: 12
    Dates: 2027-11-25
    Hours: closed

    Effective: 2028-01-03 onward
    New hours for 2028: Mon-Fri 10:00-15:00

- Right: the notice is unreadable (exit 3), as it is with `New hours`. The ticket and NOTES.md both
  say "under any labels".
- Seen: `status XNYS 2028-01-03T20:30Z`, half an hour after the new close, says `open` (exit 0). So
  it does with `New hours (New York time)`, `New hours (UTC-05:00)` or
  `New regular weekly trading hours`, with `With effect from trade date` for `Effective`, and with
  plain hours in place of the week.
- Straight after `Reason: Holiday`, the line `Weekly hours for 2028: Mon-Fri 10:00-15:00` isn't
  refused either. It's printed as part of the reason, and changes no hours.

**4. In a table whose cells are paragraphs, a misspelled field is dropped.** Notice 11 closes XNYS
on 2027-11-26. Then comes this HTML, in the layout that Word and Outlook write:

    <table>
    <tr><td><p>Exchange:</p></td><td><p>XNYS</p></td></tr>
    <tr><td><p>Serial:</p></td><td><p>12</p></td></tr>
    <tr><td><p>Dates:</p></td><td><p>2027-11-25</p></td></tr>
    <tr><td><p>Hours:</p></td><td><p>closed</p></td></tr>
    <tr><td><p>Supercedes:</p></td><td><p>11</p></td></tr>
    </table>

- Right: a misspelled field makes its notice unreadable (NOTES.md), as this one does without the
  `<p>` tags. Spelled `Supersedes`, it's read, and the 26th is open.
- Seen: `status XNYS 2027-11-26T15:00Z` says `closed` (exit 1), by the notice that was superseded.
  Rows for `Date:` and `Hour:`, for `Weekday hours:`, or for the ticket's `Effective:` and
  `New hours:` are dropped too.

**5. A date shows the reason of a replaced notice.** Both notices give their reason first:

    Reason: Thanksgiving Day

    Exchange: XNYS
    Serial: 12
    Replaces: 11
    Dates: 2027-11-25
    Hours: closed

    -----Original Message-----

    Reason: Hurricane

    Exchange: XNYS
    Serial: 11
    Dates: 2027-11-24
    Hours: closed

- Right: `Thanksgiving Day`, as when the two come in separate mails, or else no reason. A replaced
  notice never affects any answer (SPEC.md).
- Seen: `2027-11-25 Thu  closed  (notice 12)  Hurricane`. This is akin to the open question in
  NOTES.md about a footer's `Reason`, but here the reason is another notice's.

**6. A blank `Reason` in a table shows the sign-off.** Take the table of bug 4, make its last row
`<tr><td><p>Reason:</p></td><td><p>&nbsp;</p></td></tr>`, and put `<p>Kind regards</p>` below it.

- Right: no reason. The ticket and README.md say that a blank one counts as not given. NOTES.md
  makes an exception for tables, but the ticket has none.
- Seen: `2027-11-25 Thu  closed  (notice 12)  Kind regards`, even if the mail has a plain part
  whose `Reason` is blank.

### For the owner to decide
README.md or NOTES.md allows each of these. I tried each, and it gives an answer that could cost
money, while `check` says `nothing to settle`. Only the PDF gets a line there.

- **Lasting hours open holidays.** After a holiday on 25 November, a later
  `Dates: 2027-11-01 onward` with `Hours: 09:30-17:00` opens it. Should `check` note that?
- **An early close can lengthen the day.** Under `Hours: 09:30-12:00` from a date onward, a later
  `close at 13:00` gives 09:30-13:00. It also opens an earlier notice's holiday.
- **A footer can set hours.** A webinar's `Dates: 2027-11-26` and `Hours: 14:00-15:00` become that
  day's only session. A footer's `Reason: you subscribed` is shown too.
- **Prose beside a notice is never flagged.** `Withdraws: 11` with "We'll instead close at 09:45"
  gives a full day. So does `New hours: Mon-Fri 10:00-15:00` under `From January:`, or under
  `Effective:` with `Monday 3 January 2028` or `2028-01-03 onwards`. So does an HTML table with
  `Dates` and `Hours` as column headings, below a notice.
- **A PDF beside a notice that has dates** is listed by `check`, but `status` gives no warning.
- **Withdrawing a correction** leaves the dates of both notices open.
- **HTML that can't be read is let pass** if the plain text has the notice, even when only the HTML
  has a second holiday (`26 Novembre 2027`). Beyond what NOTES.md allows, so is another exchange's
  notice that's only in the HTML, if its serial can't be read (`Serial: 7a`).
- **Some struck or hidden fields are followed:** those struck by a style sheet's `#id`, `.old td` or
  `@media` rule, or hidden by a class.
- **Lost mail looks like no mail.** A mailbox that's empty, or cut between two lines, gives regular
  hours for the dates that were lost. So does a notice that arrives with an `X-Status: D` header.
