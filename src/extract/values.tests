expect tidy("\u{feff} 09:30\u{a0}\u{2013}\t16:00 ") == "09:30 - 16:00"
expect parse_exchange("xnys") == "XNYS"
expect parse_serial("0042") == 42

test "what isn't a code, a serial or a zone is refused" {
  expect parse_exchange(each("", "New York")) fails Invalid { .. }
  expect parse_serial(each("", "-1", "2027/4", "99999999999999999999")) fails Invalid { .. }
  expect parse_zone("New York") fails Invalid { .. }
}

test "dates are single, ranges or open-ended" {
  expect parse_dates("1970-01-02, 3 Jan 1970 TO 5 january 1970, 1970-01-09 onward") == [
    DateRange { first: 1, last: 1 },
    DateRange { first: 2, last: 4 },
    DateRange { first: 8, last: last_day },
  ]
}

test "a date that's wrong or unclear is refused" {
  text = each(
    "",
    "2027-02-30",
    "01/02/2027",
    "3 Jan 27",
    "2027-01-01,",
    "9999-01-01",
    "0000-01-01",
    "2027-01-02 to 2027-01-01",
  )

  expect parse_dates(text) fails Invalid { .. }
}

test "hours are words or sessions" {
  expect parse_hours_change("Closed") == :closed
  expect parse_hours_change("regular") == :regular
  expect parse_hours_change("Close at 13:00") == :early_close(780)
  expect parse_hours_change("13:00 - 24:00, 09:00-11:30")
    == :special([Period { opens: 540, closes: 690 }, Period { opens: 780, closes: 1440 }])
  expect parse_hours("17:00(-1)-02:00 (+1)") == [Period { opens: -420, closes: 1560 }]
  expect parse_hours("00:00(-1)-24:00(+1)") == [Period { opens: -1440, closes: 2880 }]
}

test "hours that are wrong or unclear are refused" {
  text = each(
    "",
    "09:30",
    "16:00-09:30",
    "09:30-09:30",
    "9:30-16:00",
    "09:30-24:01",
    "09:30-16:00 ET",
    "09:00-12:00, 11:00-13:00",
    "09:00-12:00(+2)",
    "09:00-12:00(",
    "close at 1pm",
  )

  expect parse_hours_change(text) fails Invalid { .. }
}
