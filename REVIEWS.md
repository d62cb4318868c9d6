# Reviews
Bugs 3, 5, 11 and 12 are still open, and so is bug 9 where one cell holds both label and value in a
row with no label's cell. The rest are fixed.

## 2027-01-07, at 2c21656
I ran the built program on about 150 handmade mailboxes: reasons, several notices in one mail,
replies and forwards, HTML tables and styles, sheets in four encodings, cut files, and odd zones,
instants and years. 5,000 mutated mailboxes gave no panic, and test/size.sh took 10 s. Sessions in
2027 and 2050 match Python's zoneinfo in 539 of 553 zones. The other 14 look like changes between
the two databases (2025b and the built-in 2026f), which I couldn't confirm.

### Bugs, worst first
Each input is a mail's body, with example/schedules.txt. In every case `check` says only
`nothing to settle`, and nothing is written to standard error.

**1. A blank `Reason` moves a holiday to another exchange.**

    Exchange: XNYS
    Serial: 12
    Dates: 2027-11-25
    Hours: closed

    Dates: 2027-11-26
    Hours: closed
    Reason:

    Tokyo
    Exchange: XTKS
    Serial: 3
    Dates: 2027-11-23
    Hours: closed

- Right: on 26 November XNYS is closed and XTKS is open, as they are if the `Reason` has text or is
  left out. A blank reason counts as not given, and a notice begins with the paragraph that names
  its exchange (NOTES.md).
- Seen: `status XNYS 2027-11-26T15:00Z` says `open` (exit 0), and `status XTKS 2027-11-26T01:00Z`
  says `closed`. Tokyo's calendar has `2027-11-26 Fri  closed  (notice 3)`.

**2. A correction in prose isn't listed if it quotes the old notice.** Mail 1 is notice 12, which
closes XNYS on 2027-11-25. Mail 2 is an ordinary reply to it:

    Correction: the market will also be closed on 26 November 2027.

    -----Original Message-----
    From: x

    Exchange: XNYS
    Serial: 12
    Dates: 2027-11-25
    Hours: closed

- Right: `check` lists mail 2. README.md promises that a notice that's only in prose has its mail
  listed under `no notice`, and that is the desk's only guard against one. It is listed, and
  `status` warns, if the reply is plain text that quotes with `>`.
- Seen: `status XNYS 2027-11-26T15:00Z` says `open`, and mail 2 is never mentioned. The same goes
  for a reply with `>` in its plain part and `<blockquote type="cite">` in its HTML part.

**3. Dates and hours in prose are refused only under some labels.**

    Exchange: XNYS
    Serial: 12
    Dates: 2027-11-25
    Hours: closed

    Effective: 2028-01-03 onward
    New hours for 2028: Mon-Fri 10:00-15:00

- Right: the notice is unreadable (exit 3), as it is with `New hours`. The ticket and NOTES.md both
  say "under any labels".
- Seen: `status XNYS 2028-01-03T20:30Z`, half an hour after the new close, says `open` (exit 0). So
  it does with `New hours (New York time)`, `New hours (UTC-05:00)` or
  `New regular weekly trading hours`, with `With effect from trade date` for `Effective`, and with
  plain hours in place of the week.
- Straight after `Reason: Holiday`, the line `Weekly hours for 2028: Mon-Fri 10:00-15:00` isn't
  refused either. It's printed as part of the reason, and changes no hours.

**4. In a table whose cells are paragraphs, a misspelled field is dropped.** Notice 11 closes XNYS
on 2027-11-26. Then comes this HTML, in the layout that Word and Outlook write:

    <table>
    <tr><td><p>Exchange:</p></td><td><p>XNYS</p></td></tr>
    <tr><td><p>Serial:</p></td><td><p>12</p></td></tr>
    <tr><td><p>Dates:</p></td><td><p>2027-11-25</p></td></tr>
    <tr><td><p>Hours:</p></td><td><p>closed</p></td></tr>
    <tr><td><p>Supercedes:</p></td><td><p>11</p></td></tr>
    </table>

- Right: a misspelled field makes its notice unreadable (NOTES.md), as this one does without the
  `<p>` tags. Spelled `Supersedes`, it's read, and the 26th is open.
- Seen: `status XNYS 2027-11-26T15:00Z` says `closed` (exit 1), by the notice that was superseded.
  Rows for `Date:` and `Hour:`, for `Weekday hours:`, or for the ticket's `Effective:` and
  `New hours:` are dropped too.

**5. A date shows the reason of a replaced notice.** Both notices give their reason first:

    Reason: Thanksgiving Day

    Exchange: XNYS
    Serial: 12
    Replaces: 11
    Dates: 2027-11-25
    Hours: closed

    -----Original Message-----

    Reason: Hurricane

    Exchange: XNYS
    Serial: 11
    Dates: 2027-11-24
    Hours: closed

- Right: `Thanksgiving Day`, as when the two come in separate mails, or else no reason. A replaced
  notice never affects any answer (SPEC.md).
- Seen: `2027-11-25 Thu  closed  (notice 12)  Hurricane`. This is akin to the open question in
  NOTES.md about a footer's `Reason`, but here the reason is another notice's.

**6. A blank `Reason` in a table shows the sign-off.** Take the table of bug 4, make its last row
`<tr><td><p>Reason:</p></td><td><p>&nbsp;</p></td></tr>`, and put `<p>Kind regards</p>` below it.

- Right: no reason. The ticket and README.md say that a blank one counts as not given. NOTES.md
  makes an exception for tables, but the ticket has none.
- Seen: `2027-11-25 Thu  closed  (notice 12)  Kind regards`, even if the mail has a plain part
  whose `Reason` is blank.

### For the owner to decide
README.md or NOTES.md allows each of these. I tried each, and it gives an answer that could cost
money, while `check` says `nothing to settle`. Only the PDF gets a line there.

- **Lasting hours open holidays.** After a holiday on 25 November, a later
  `Dates: 2027-11-01 onward` with `Hours: 09:30-17:00` opens it. Should `check` note that?
- **An early close can lengthen the day.** Under `Hours: 09:30-12:00` from a date onward, a later
  `close at 13:00` gives 09:30-13:00. It also opens an earlier notice's holiday.
- **A footer can set hours.** A webinar's `Dates: 2027-11-26` and `Hours: 14:00-15:00` become that
  day's only session. A footer's `Reason: you subscribed` is shown too.
- **Prose beside a notice is never flagged.** `Withdraws: 11` with "We'll instead close at 09:45"
  gives a full day. So does `New hours: Mon-Fri 10:00-15:00` under `From January:`, or under
  `Effective:` with `Monday 3 January 2028` or `2028-01-03 onwards`. So does an HTML table with
  `Dates` and `Hours` as column headings, below a notice.
- **A PDF beside a notice that has dates** is listed by `check`, but `status` gives no warning.
- **Withdrawing a correction** leaves the dates of both notices open.
- **HTML that can't be read is let pass** if the plain text has the notice, even when only the HTML
  has a second holiday (`26 Novembre 2027`). Beyond what NOTES.md allows, so is another exchange's
  notice that's only in the HTML, if its serial can't be read (`Serial: 7a`).
- **Some struck or hidden fields are followed:** those struck by a style sheet's `#id`, `.old td` or
  `@media` rule, or hidden by a class.
- **Lost mail looks like no mail.** A mailbox that's empty, or cut between two lines, gives regular
  hours for the dates that were lost. So does a notice that arrives with an `X-Status: D` header.

## 2027-01-07, second review, at 2551d44
The code hasn't changed since the review above, so its six bugs stand. I looked elsewhere, with
about 150 more mailboxes: HTML that's laid out in cells and `<div>`s, nested MIME (digests, related
parts, uuencode, attached mailboxes), mbox separators and deleted flags, odd times and arguments,
clock changes at midnight, and 15 large inputs. I found no panic, and no fault in the engine.

### Bugs, worst first
Each input is a mail's body, with example/schedules.txt. Unless a notice is called unreadable,
`check` says only `nothing to settle`, and nothing is written to standard error.

**7. A value's second paragraph is dropped, though it's in the same table cell.**

    <table>
    <tr><td>Exchange:</td><td>XTKS</td></tr>
    <tr><td>Serial:</td><td>3</td></tr>
    <tr><td>Dates:</td><td>2027-11-26</td></tr>
    <tr><td>Hours:</td><td><p>09:00-11:30</p><p>12:30-14:00</p></td></tr>
    </table>

- Right: both sessions, or else unreadable, as it is with `<br>` between them. Half a field mustn't
  be taken for the whole (NOTES.md, rule 6).
- Seen: `status XTKS 2027-11-26T13:00+09:00` says `closed` (exit 1).
- Likewise, `Weekly hours` of `<p>Mon-Thu 09:30-16:00</p><p>Fri 09:30-13:00</p>` close every Friday,
  and `Withdraws` of `<p>10</p><p>11</p>` leaves 11 standing.

**8. A blank line that's written `<div>&nbsp;</div>` doesn't count as one.**

    <div>Exchange: XNYS</div><div>Serial: 12</div>
    <div>Dates: 2027-11-26</div><div>Hours: close at 13:00</div>
    <div>Reason: Thanksgiving</div>
    <div>&nbsp;</div>
    <div>Member help desk</div><div>Time zone: Europe/London</div>

- Right: unreadable (exit 3), as it is with `<div><br></div>`, which looks the same. HTML is read as
  it's shown, and prose parts the zone from its dates (NOTES.md).
- Seen: `status XNYS 2027-11-26T15:00Z` says `closed` (exit 1). The calendar has
  `09:30-13:00 Europe/London  (notice 12)  Thanksgiving Member help desk`.
- With an ordinary `Kind regards` below the blank line, the sign-off is shown in the reason, even if
  the mail has a plain part. With no `Reason`, it makes a good notice unreadable.
- If the blank line parts two notices, and the second begins with `Replaces: 2` above
  `Exchange: XTKS`, then XNYS's notice 2 is replaced and Tokyo's stands. Both answers are wrong.

**9. A field is dropped if another cell comes before it in its row.** Notice 11 closes XNYS on
2027-11-26. Then comes:

    <table><tr><td>Issued:</td><td>4 January 2027</td><td>Replaces:</td><td>11</td></tr></table>
    <p>Exchange: XNYS<br>Serial: 12<br>Dates: 2027-11-25<br>Hours: closed</p>

- Right: the 26th is open, since a replaced notice never affects any answer (SPEC.md). Or else the
  notice is unreadable, as it is if `Replaces: 11` comes first on a line with `Issued:`.
- Seen: `status XNYS 2027-11-26T15:00Z` says `closed` (exit 1).
- So it does with `<td>Correction</td><td>Replaces: 11</td>`. In a row that begins with `Reason:`,
  the field is shown and not followed: `Thanksgiving Replaces: 11`.

**10. After a blank `Reason`, a signature is read as part of the notice.** This is akin to bug 1,
but it needs only one notice.

    Exchange: XNYS
    Serial: 12
    Dates: 2027-11-22 onward
    Weekly hours: Mon-Fri 10:00-15:00
    Reason:

    Member help desk
    Hours: 08:00-18:00

- Right: unreadable (exit 3), as it is if the `Reason` has text. A blank reason counts as not given,
  and prose parts these `Hours` from their dates (NOTES.md).
- Seen: XNYS trades 08:00-18:00 on every weekday from then on. A signature's `Time zone` is followed
  in the same way.
- It goes wrong the other way too. `Kind regards` and `Tel: 555 0100` below a blank `Reason` make a
  good notice unreadable, and do no harm if the `Reason` has text.

**11. A misspelled `Exchange` gives its holiday to the exchange above.**

    Exchange: XNYS
    Serial: 12
    Dates: 2027-11-25
    Hours: closed

    Exchage: XTKS
    Serail: 3
    Dates: 2027-11-26
    Hours: closed

- Right: unreadable. A misspelled field makes its notice so, even among prose, if its label is
  nearly right and its value suits it (NOTES.md).
- Seen: `status XNYS 2027-11-26T15:00Z` says `closed`, and `status XTKS 2027-11-26T01:00Z` says
  `open`. The same goes for `Exchange code:` with `Serial no:`, for `*Exchange:*` with `*Serial:*`,
  and for `Exchnage:` with no serial.

**12. A field with a full-width colon (U+FF1A) is dropped.** Notice 11 closes XNYS on 2027-11-26.
Notice 12 closes it on the 25th, and has `Replaces：11` in a paragraph of its own.

- Right: followed, or else unreadable, as `Replaces： 11` and `Replace:11` are.
- Seen: the 26th is still `closed  (notice 11)`. A paragraph of `Dates：2027-11-24` and
  `Hours：closed` is dropped too.

**13. A long run of empty table rows makes every answer take minutes.** An HTML body has a notice,
and then a table, such as a pasted sheet's unused rows. Each row is `<tr>`, ten of `  <td></td>` and
`</tr>`, on lines of their own.

- Right: under a second. With one letter in each row, 40,000 rows take 0.3 s.
- Seen: `status` takes 3.5 s for 5,000 rows, 54 s for 20,000 (2.6 MB), and 215 s for 40,000 (5 MB),
  even for another exchange. Cells of `&nbsp;` are slow too.

### For the owner to decide
README.md or NOTES.md allows each of these, or says nothing of it. Apart from the last, each gives
an answer that could cost money, while `check` says `nothing to settle`.

- **A zone that's given for an early close moves the whole day.** For XNYS, `close at 18:00` with
  `Time zone: UTC` most likely means 13:00 in New York. It gives 09:30-16:00 UTC, so `status` says
  `open` at 05:00 in New York and `closed` at noon.
- **A zone outlives the hours that it came with.** After `Hours: 14:30-18:00` with `Time zone: UTC`,
  a later `Hours: regular` for that date, with no `Replaces`, gives 09:30-16:00 UTC.
- **Some `Hours` can't mean what they come to.** Sessions for a range that's just a Saturday and a
  Sunday open neither. For XNYS, `close at 17:00` changes nothing, and `close at 01:00` closes the
  whole day. Should `check` note these?
- **`Replaces` may name a serial that isn't in the archive.** So `Replaces: 1` for `11` leaves 11
  standing.
- **A mail can vanish into the one before it,** if its `From ` line has no date
  (`From MAILER-DAEMON`), has a byte-order mark, or was appended to a file that was cut in mid-line.
  It's lost if the mail before is multipart, or if it's in base64 itself.
- **Mail in Gmail's trash is followed** (`X-Gmail-Labels: Trash`).
- **More HTML isn't read as it's shown.** Fields hidden by `opacity:0`, by
  `max-height:0;overflow:hidden` or in a `<template>` are followed. A second holiday is dropped if
  its lines are `<span style="display:block">`, below another such line.
- **Many versions of one serial make `check` slow.** A sheet that's sent 250 times under one serial,
  growing from 250 rows to 500, takes it 40 s. `status` takes 0.4 s.
