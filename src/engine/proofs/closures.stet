// Why the search for the next opening may pass over a long closure.
part of queries

spec fn is_quiet(calendar: Calendar, day: Day) -> Bool {
  draft = calendar.draft(day)
  draft.sessions.is_empty() and draft.skipped_opens.is_empty() and draft.doubt is none
}

// Until a notice starts or stops applying, each date is like one of the first seven.
proof fn quiet_week_repeats(calendar: Calendar, first: Day, day: Day) {
  require first + 7 <= day
  require every other: Day {
    if first <= other < first + 7 { is_quiet(calendar, other) }
  }

  require every other: Day {
    if first <= other <= day {
      every notice in calendar.book.received { treats_alike(notice, first, other) }
    }
  }

  claim is_quiet(calendar, day)

  same_weekday = first + (day - first) % 7
  prove is_quiet(calendar, same_weekday)
  quiet_date_has_no_hours(calendar, same_weekday)
  same_decision(calendar.book, same_weekday, day)
}

proof fn one_more_date(calendar: Calendar, date: TradingDay, instant: Moment, answer: Answer) {
  claim if is_outcome(calendar, date) and is_next_before(calendar, date.day, instant, answer) {
    is_next_before(calendar, date.day + 1, instant, sooner(answer, date, instant))
  }
}
