fn period(opens: Int, closes: Int) -> Period { Period { opens: opens * 60, closes: closes * 60 } }

test "an early close cuts one session and drops those after it" {
  regular: Hours = [period(9, 12), period(13, 16)]
  expect close_early(regular, 14 * 60) == [period(9, 12), period(13, 14)]
  expect close_early(regular, 13 * 60) == [period(9, 12)]
  expect close_early(regular, 11 * 60) == [period(9, 11)]
  expect close_early(regular, 9 * 60).is_empty()
}

test "an early close after the regular close changes nothing" {
  expect close_early([period(9, 16)], 18 * 60) == [period(9, 16)]
  expect close_early([], 13 * 60).is_empty()
}

test "a week overlaps when an overnight session runs into another" {
  expect not has_overlap([[period(0, 24)], [period(0, 24)], [], [], [], [], [period(0, 24)]])
  expect has_overlap([[period(9, 34)], [period(9, 16)], [], [], [], [], []])
  expect has_overlap([[period(-7, 16)], [], [], [], [], [], [period(9, 18)]])
  expect has_overlap([[period(20, 44)], [], [period(-7, 16)], [], [], [], []])
}
