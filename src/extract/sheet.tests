import ./body { read_text }

fn flaws(text: Str) -> List<Text> {
  read_sheet("here", text).filter_map(each => each.flaw?.message())
}

test "rows that share a serial are one notice, the same as it would be in a body" {
  sheet = """
    \u{feff}Serial,Exchange,Hours,Dates,Time zone,Supersedes,Reason
    7,XNYS,closed,"2027-12-24, 2027-12-27",,3,Christmas
    1,XDFM,,2027-03-01 onward,Asia/Dubai,,
    ,,,,,,
    07,xnys,close at 13:00,2027-12-23,,3,
    """

  body = """
    Exchange: XNYS
    Serial: 7
    Replaces: 3
    Dates: 2027-12-23
    Hours: close at 13:00
    Dates: 2027-12-24, 2027-12-27
    Hours: closed
    Reason: Christmas

    Exchange: XDFM
    Serial: 1
    Dates: 2027-03-01 onward
    Zone: Asia/Dubai
    """

  expect flaws(sheet).is_empty()
  expect read_sheet("here", sheet) == read_text("here", body)
}

test "a reason belongs to its row alone" {
  sheet = """
    reason,exchange,serial,replaces,dates,hours
    First,A,3,1,,
    ,A,3,,2027-01-04,closed
    Between,A,3,2,,
    "A  long
    storm",A,3,,2027-01-05,closed
    Last,A,3,,,
    ,A,3,,2027-01-06,closed
    """

  body = "Exchange: A\nSerial: 3\nReplaces: 1, 2\nDates: 2027-01-04, 2027-01-06\nHours: closed\n"
    + "Dates: 2027-01-05\nHours: closed\nReason: A long storm"
  expect flaws(sheet).is_empty() and read_sheet("here", sheet) == read_text("here", body)
}

test "semicolons and tabs separate cells too" {
  sheet = "exchange,serial,replaces\r\nXNYS,7,3\r\n".replace(",", each(";", "\t"))
  expect read_sheet("here", sheet) == read_text("here", "Exchange: XNYS\nSerial: 7\nReplaces: 3")
}

test "a week's semicolons don't part its cell" {
  week = "Mon 10:00-12:00; Tue 10:00-13:00; Wed 10:00-14:00; Thu 10:00-15:00; Fri closed"
  sheet = each(
    "exchange,serial,dates,weekly hours\nA,2,2027-01-04 onward,{week}",
    "Weekly Hours;exchange;serial;dates\n\"{week}\";A;2;2027-01-04 onward",
  )

  body = "Exchange: A\nSerial: 2\nDates: 2027-01-04 onward\nWeekly hours: {week}"
  expect flaws(sheet).is_empty() and read_sheet("here", sheet) == read_text("here", body)
}

test "a week doesn't take the dates of the row above, or go unseen for want of a serial" {
  sheet = each(
    "exchange,serial,dates,hours,weekly hours\nA,2,2027-01-01,closed,\nA,2,,,Mon 10:00-12:00",
    "exchange,dates,weekly hours\nA,2027-01-01 onward,Mon 10:00-12:00",
  )

  expect flaws(sheet).size == 1
}

test "another kind of table holds no notice" {
  expect read_sheet("here", each("", "exchange,fee\nXNYS,\"3")).is_empty()
}

test "a sheet that's unclear has a flaw" {
  expect flaws("exchange,serial,replaced\nA,2,1")
    == ["the sheet has an unknown column, \"replaced\""]
  expect flaws("serial,replaces,cancels\n3,2,1") == ["the sheet has two columns for replaces"]
  expect flaws("Holidays\nexchange,serial,replaces\nA,2,1").size == 1
  expect flaws("exchange,serial,replaces\nA,2").size == 1
  expect flaws("exchange,serial,withdraws\nA,0,\nA,,").size == 2
  expect flaws("exchange,serial,dates,hours,zone\nA,2,2027-01-01,closed,\nA,2,,,UTC").size == 1
}

test "a notice under a bad header keeps its exchange and serial, so it can be replaced" {
  column = each("remarks", "Hours ")
  sheet = "exchange,serial,dates,hours,{column}\nA,2,2027-01-01,closed,\nB,5,2027-01-01,closed,"
  found = read_sheet("here", sheet)
  expect found.map(one => (one.exchange else "", one.notice?.serial else 0)) == [("A", 2), ("B", 5)]
  expect found.all(one => one.flaw is not none)
}

test "a sheet that doesn't say whose its rows are stops every exchange" {
  sheet = each(
    "exchange,serial,Exchange\nA,2,B",
    "exchange,serial,remarks\n,,closed on Monday",
    "exchange,serial,remarks",
  )

  [found] = read_sheet("here", sheet) else panic("expected one finding")
  expect found.flaw is not none and found.exchange is none
}
