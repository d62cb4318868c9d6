import ./samples { from_to, week_of, weekdays }

type Few = Int where 0 <= it <= 9

test "each date has the weeks of the highest serial that covers it, or else the schedule's" (
  drawn: List<(Few, Few, Few?, Few)>,
) {
  standing = drawn.map(((serial, first, more, closes)) => {
    last = more.map(days => first + days) else last_day
    Notice { serial, weeks: [Entry { first, last, change: week_of(7, from_to(0, closes + 1)) }] }
  })

  timetable = lay_out(weekdays(), standing)
  for day in List.filled_by(22, i => i - 1) + [first_day, last_day] {
    covering = standing.filter(notice => notice.touches(:week, day))
    highest = covering.map(notice => notice.serial).max()
    var expected =
      covering.filter(notice => notice.serial == highest).map(notice => notice.weeks[0].change)
    if expected.is_empty() { expected.push(weekdays()) }

    expect during(timetable, day, day) == timetable.filter(stretch => stretch.covers(day))
    listed = during(timetable, day, day).map(stretch => stretch.change)
    expect listed.all(week => expected.has(week)) and expected.all(week => listed.has(week))
  }
}
