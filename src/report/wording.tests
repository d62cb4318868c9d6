import engine/clocks { load_zone }

expect [clock(-420), clock(0), clock(570), clock(1440)]
  == ["17:00(-1)", "00:00", "09:30", "00:00(+1)"]

expect [closing_clock(0), closing_clock(1440), closing_clock(1500), closing_clock(2880)]
  == ["24:00(-1)", "24:00", "01:00(+1)", "24:00(+1)"]

expect notice_list([9, 4]) == "notices 4, 9"
expect from_mail("a\u{1b}[2J\n") == "a\u{fffd}[2J\u{fffd}"

test "a timestamp is local, unless its offset has odd seconds" {
  monrovia = load_zone("Africa/Monrovia") else panic("no such zone")
  expect timestamp(monrovia, Moment.epoch()) == "1970-01-01T00:00:00Z"

  kolkata = load_zone("Asia/Kolkata") else panic("no such zone")
  expect timestamp(kolkata, Moment.epoch()) == "1970-01-01T05:30:00+05:30"
}
