#!/bin/sh
# Runs each command on 100,000 mails for 10 exchanges, far more than a desk gets in a century.
set -eu

awk 'BEGIN {
  for (e = 0; e < 10; e++) printf "Exchange: X%d\nZone: America/New_York\nMon-Fri: 09:30-16:00\n", e
}' > schedules.txt

# Every tenth notice of an exchange replaces the one before it. Only days 1 to 20 are closed.
awk 'BEGIN {
  for (n = 0; n < 100000; n++) {
    serial = int(n / 10) + 1
    printf "From a@b.example Mon Jan  4 09:00:00 2027\nSubject: Notice %d\n\n", n
    printf "Exchange: X%d\nSerial: %d\n", n % 10, serial
    if (serial % 10 == 0) printf "Replaces: %d\n", serial - 1
    printf "Dates: %d-%02d-%02d\n", 2000 + serial % 100, 1 + int(serial / 100) % 12, 1 + int(serial / 500) % 20
    printf "Hours: closed\n\n"
  }
}' > notices.mbox

sessions() { "$PROGRAM" -s schedules.txt -m notices.mbox "$@"; }

start=$(date +%s)
sessions status X3 2027-01-25T15:00Z | grep -q '^open'
[ "$(sessions next-open X3 2027-01-23T00:00Z)" = 2027-01-25T09:30:00-05:00 ]
sessions calendar X3 2000-01-01 2099-12-31 > century
[ "$(wc -l < century)" -eq 36525 ]
grep -q '^2027-01-01 Fri  closed  (notice 27)$' century
[ "$(sessions check)" = "nothing to settle" ]
echo "four commands on 100,000 mails took $(( $(date +%s) - start )) s"

# One sheet of 100,000 rows, in which every holiday is withdrawn.
awk 'BEGIN {
  print "From a@b.example Mon Jan  4 09:00:00 2027\nContent-Type: text/csv\n"
  print "exchange,serial,dates,hours,withdraws"
  for (n = 1; n < 100000; n += 2) printf "X3,%d,2027-01-25,closed,\nX3,%d,,,%d\n", n, n + 1, n
}' > notices.mbox

start=$(date +%s)
sessions status X3 2027-01-25T15:00Z | grep -q '^open'
echo "a sheet of 100,000 rows took $(( $(date +%s) - start )) s"

# One page of 300,000 hidden paragraphs that are never closed, after its notice.
awk 'BEGIN {
  print "From a@b.example Mon Jan  4 09:00:00 2027\nContent-Type: text/html\n"
  print "<p>Exchange: X3<br>Serial: 1<br>Dates: 2027-01-25<br>Hours: closed</p>"
  for (n = 0; n < 300000; n++) print "<p hidden>x"
}' > notices.mbox

start=$(date +%s)
[ "$(sessions calendar X3 2027-01-25 2027-01-25)" = "2027-01-25 Mon  closed  (notice 1)" ]
echo "a page of 300,000 unclosed tags took $(( $(date +%s) - start )) s"
