#!/bin/sh
# Runs the built program, $PROGRAM, on real files and pipes.
set -eu

# Checks a command's exit code and its whole output.
expect() {
  expected_code=$1
  expected_output=$2
  shift 2
  code=0
  output=$("$PROGRAM" -s schedules.txt "$@") || code=$?
  if [ "$code" != "$expected_code" ] || [ "$output" != "$expected_output" ]; then
    echo "$*: expected $expected_code '$expected_output', but got $code '$output'"
    exit 1
  fi
}

mail() {
  printf 'From a@b.example Mon Jan  4 09:00:00 2027\nSubject: Notice\n\n'
  printf '%s\n' "Exchange: XLON" "$@" ""
}

printf 'Exchange: XLON\nZone: Europe/London\nMon-Fri: 08:00-16:30\n' > schedules.txt
mail "Serial: 1" "Dates: 2027-05-03" "Hours: closed" > holiday.mbox
mail "Serial: 1" "Dates: 2027-05-04" "Hours: closed" > rival.mbox
mail "Serial: 2" "Withdraws: 1" > withdrawal.mbox
: > empty.mbox

open="open from 2027-05-03T08:00:00+01:00 to 2027-05-03T16:30:00+01:00"
expect 0 "$open" -m empty.mbox status XLON 2027-05-03T07:00Z
expect 1 "closed" -m holiday.mbox status XLON 2027-05-03T07:00Z
expect 0 "$open" -m withdrawal.mbox -m holiday.mbox status XLON 2027-05-03T07:00Z
expect 0 "2027-05-04T08:00:00+01:00" -m holiday.mbox next-open XLON 2027-05-01T00:00Z
expect 0 "2027-05-03 Mon  closed  (notice 1)" -m holiday.mbox calendar XLON 2027-05-03 2027-05-03
expect 0 "nothing to settle" -m holiday.mbox check
expect 3 "unknown: on 2027-05-03, notice 1 is in dispute" \
  -m holiday.mbox -m rival.mbox status XLON 2027-05-03T07:00Z
expect 2 "" -m missing.mbox check

# A mailbox may come through a pipe.
cat holiday.mbox | expect 1 "closed" -m /dev/stdin status XLON 2027-05-03T07:00Z
