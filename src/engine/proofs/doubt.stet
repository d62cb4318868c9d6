// Why the doubt about a date needn't try each notice's hours under each week.
part of calendar

spec fn is_allowed_for(regular: Hours, bounds: (Minute, Minute), fullest: Hours) -> Bool {
  lie_within(regular, bounds) and (regular.is_empty() or not fullest.is_empty())
}

spec fn has_room(
  book: Book,
  notice: Notice,
  day: Day,
  regular: Hours,
  bounds: (Minute, Minute),
) -> Bool {
  was_replaced(book.received, notice.serial)
    or if notice.hours_on(regular, day) is some(hours) { lie_within(hours, bounds) } else { true }
}

proof fn still_reached(book: Book, day: Day, bounds: (Minute, Minute), hours: Hours) {
  require are_reached(book, day, bounds) and might_have_hours(book, day, hours)
  claim are_reached(book, day, widened(bounds, hours))
}

proof fn one_week_suffices(
  book: Book,
  day: Day,
  fullest: Hours,
  bounds: (Minute, Minute),
  hours: Hours,
) {
  require every regular: Hours {
    if might_be_regular(book, day, regular) { is_allowed_for(regular, bounds, fullest) }
  }

  require every notice in book.received { has_room(book, notice, day, fullest, bounds) }
  claim if might_have_hours(book, day, hours) { lie_within(hours, bounds) }

  prove every regular: Hours {
    every change: HoursChange {
      if is_allowed_for(regular, bounds, fullest) and lie_within(change.apply(fullest), bounds) {
        lie_within(change.apply(regular), bounds)
      }
    }
  }
}
