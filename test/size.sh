#!/bin/sh
# Runs each command on 100,000 mails for 10 exchanges, far more than a desk gets in a century.
set -eu

awk 'BEGIN {
  for (e = 0; e < 10; e++) printf "Exchange: X%d\nZone: America/New_York\nMon-Fri: 09:30-16:00\n", e
}' > schedules.txt

# Every tenth notice of an exchange replaces the one before it. Only days 1 to 20 are closed.
awk 'BEGIN {
  for (n = 0; n < 100000; n++) {
    serial = int(n / 10) + 1
    printf "From a@b.example Mon Jan  4 09:00:00 2027\nSubject: Notice %d\n\n", n
    printf "Exchange: X%d\nSerial: %d\n", n % 10, serial
    if (serial % 10 == 0) printf "Replaces: %d\n", serial - 1
    printf "Dates: %d-%02d-%02d\n", 2000 + serial % 100, 1 + int(serial / 100) % 12, 1 + int(serial / 500) % 20
    printf "Hours: closed\n\n"
  }
}' > notices.mbox

sessions() { "$PROGRAM" -s schedules.txt -m notices.mbox "$@"; }

start=$(date +%s)
sessions status X3 2027-01-25T15:00Z | grep -q '^open'
[ "$(sessions next-open X3 2027-01-23T00:00Z)" = 2027-01-25T09:30:00-05:00 ]
sessions calendar X3 2000-01-01 2099-12-31 > century
[ "$(wc -l < century)" -eq 36525 ]
grep -q '^2027-01-01 Fri  closed  (notice 27)$' century
[ "$(sessions check)" = "nothing to settle" ]
echo "four commands on 100,000 mails took $(( $(date +%s) - start )) s"

# One sheet of 100,000 rows, in which every holiday is withdrawn.
awk 'BEGIN {
  print "From a@b.example Mon Jan  4 09:00:00 2027\nContent-Type: text/csv\n"
  print "exchange,serial,dates,hours,withdraws"
  for (n = 1; n < 100000; n += 2) printf "X3,%d,2027-01-25,closed,\nX3,%d,,,%d\n", n, n + 1, n
}' > notices.mbox

start=$(date +%s)
sessions status X3 2027-01-25T15:00Z | grep -q '^open'
echo "a sheet of 100,000 rows took $(( $(date +%s) - start )) s"

# One exchange's 100,000 weeks, each of which begins later and has an early close to judge. The last
# has a second version, so its dates are in dispute under all of them.
awk 'function mail(serial, date, closes) {
  print "From a@b.example Mon Jan  4 09:00:00 2027\n"
  printf "Exchange: X3\nSerial: %d\nDates: %s onward\n", serial, date
  printf "Weekly hours: Mon-Sun 10:00-%s\nDates: %s\nHours: close at 13:00\n\n", closes, date
}
BEGIN {
  for (n = 0; n < 100000; n++) {
    date = sprintf("%d-%02d-%02d", 2000 + int(n / 336), 1 + int(n / 28) % 12, 1 + n % 28)
    mail(n + 1, date, "17:00")
  }
  mail(100000, date, "18:00")
}' > notices.mbox

start=$(date +%s)
sessions status X3 2000-01-29T21:30Z | grep -q '^open .*T17:00:00-05:00 (notice 28)$'
[ "$(sessions next-open X3 2027-01-23T00:00Z)" = 2027-01-23T10:00:00-05:00 ]
sessions calendar X3 2297-01-01 2297-12-31 > year || [ $? -eq 3 ]
grep -q '^2297-08-11 ...  10:00-13:00 America/New_York  (notice 99999)$' year
grep -q '^2297-08-12 ...  unknown  (notice 100000 is in dispute)$' year
[ "$(sessions check | head -n 1)" = "conflict: X3 notice 100000" ]
echo "four commands on 100,000 weeks took $(( $(date +%s) - start )) s"

# One exchange's 100,000 early closes, each of which repeats its zone.
awk 'BEGIN {
  for (n = 0; n < 100000; n++) {
    printf "From a@b.example Mon Jan  4 09:00:00 2027\n\nExchange: X3\nSerial: %d\n", n + 1
    printf "Dates: %d-%02d-%02d\n", 2000 + int(n / 336), 1 + int(n / 28) % 12, 1 + n % 28
    print "Hours: close at 13:00\nZone: America/New_York\n"
  }
}' > notices.mbox

start=$(date +%s)
sessions status X3 2027-01-25T15:00Z | grep -q '^open .*T13:00:00-05:00 (notice 9097)$'
[ "$(sessions check)" = "nothing to settle" ]
echo "100,000 early closes with a zone took $(( $(date +%s) - start )) s"

# One notice with 100,000 rows, each with its own reason, and then 100,000 copies of one notice.
awk 'BEGIN {
  print "From a@b.example Mon Jan  4 09:00:00 2027\nContent-Type: text/csv\n"
  print "exchange,serial,dates,hours,reason"
  for (n = 0; n < 100000; n++) {
    printf "X3,1,%d-%02d-%02d,closed,Row %d\n", 2000 + int(n / 336), 1 + int(n / 28) % 12, 1 + n % 28, n
  }
  for (n = 0; n < 100000; n++) {
    print "\nFrom a@b.example Mon Jan  4 09:00:00 2027\n"
    printf "Exchange: X3\nSerial: 2\nDates: 2000-07-01 onward\nHours: closed\nReason: Copy %d\n", n % 2
  }
}' > notices.mbox

start=$(date +%s)
sessions calendar X3 2000-01-01 2000-12-31 > year
grep -q '^2000-02-01 Tue  closed  (notice 1)  Row 28$' year
grep -q '^2000-07-01 Sat  closed  (notice 2)  Copy 0; Copy 1$' year
echo "200,000 reasons took $(( $(date +%s) - start )) s"

# One page of 300,000 hidden paragraphs that are never closed, after its notice.
awk 'BEGIN {
  print "From a@b.example Mon Jan  4 09:00:00 2027\nContent-Type: text/html\n"
  print "<p>Exchange: X3<br>Serial: 1<br>Dates: 2027-01-25<br>Hours: closed</p>"
  for (n = 0; n < 300000; n++) print "<p hidden>x"
}' > notices.mbox

start=$(date +%s)
[ "$(sessions calendar X3 2027-01-25 2027-01-25)" = "2027-01-25 Mon  closed  (notice 1)" ]
echo "a page of 300,000 unclosed tags took $(( $(date +%s) - start )) s"

# One notice in a table that goes on for 100,000 empty rows, and 100,000 more that have a label.
awk 'BEGIN {
  print "From a@b.example Mon Jan  4 09:00:00 2027\nContent-Type: text/html\n"
  print "<table><tr><td>Exchange:<td>X3<tr><td>Serial:<td>1<tr><td>Dates:<td><p>2027-01-25,"
  print "<p>2027-01-26<tr><td>Hours:<td>closed"
  for (n = 0; n < 100000; n++) print "<tr>\n  <td></td>\n  <td></td>\n  <td></td>\n</tr>"
  print "<tr><td>&nbsp;"
  for (n = 0; n < 100000; n++) print "<tr><td><p>Desk:<td>&nbsp;<td><p>one<p>two"
}' > notices.mbox

start=$(date +%s)
[ "$(sessions calendar X3 2027-01-26 2027-01-26)" = "2027-01-26 Tue  closed  (notice 1)" ]
echo "a table of 200,000 rows took $(( $(date +%s) - start )) s"
