// Why a date depends only on the notices that stand, and not on their order.
part of calendar

// Each notice that stands in `a` stands in `b`, and is challenged in both or in neither.
pub spec fn stand_in(a: Book, b: Book) -> Bool {
  every notice in a.received {
    if not was_replaced(a.received, notice.serial) {
      b.received.has(notice)
        and not was_replaced(b.received, notice.serial)
        and is_named(a, notice.serial) == is_named(b, notice.serial)
    }
  }
}

pub spec fn is_named(book: Book, serial: Serial) -> Bool {
  any notice in book.received { notice.replaces.has(serial) }
}

pub spec fn same_schedule(a: Calendar, b: Calendar) -> Bool {
  a.home_zone == b.home_zone and a.book.week == b.book.week
}

pub proof fn same_draft(a: Calendar, b: Calendar, day: Day) {
  require same_schedule(a, b) and stand_in(a.book, b.book) and stand_in(b.book, a.book)
  claim a.draft(day) == b.draft(day)

  same_terms(a.book, b.book, day)
  prove every name, local in a.zones {
    if b.zones.has(name) { identical(local, b.zones[name]) }
  }

  if decide(a.book, day) is :disputed(serial) {
    same_widest_hours(a.book, b.book, day)
    (earliest, latest) = widest_hours(a.book, day)
    reaches_as_far(a, b, day, earliest, latest)
    reaches_as_far(b, a, day, earliest, latest)
    prove a.disputed_day(day, serial) == b.disputed_day(day, serial)
  }
}

proof fn same_terms(a: Book, b: Book, day: Day) {
  require a.week == b.week and stand_in(a, b) and stand_in(b, a)
  claim decide(a, day) == decide(b, day)

  rulings_match(a, b, :week, day)
  rulings_match(a, b, :hours, day)
  rulings_match(a, b, :zone, day)

  // Versions that agree do so under the regular hours that are followed.
  match a.ruling(:week, day) {
    :no_notice => prove is_listed(a.timetable, day, regular_hours(a.week, day))
    :follows(notice) => if notice.regular_on(day) is some(regular) {
      prove is_listed(a.timetable, day, regular)
    }
    :disputed(_) => {}
  }
}

proof fn rulings_match(a: Book, b: Book, topic: Topic, day: Day) {
  require a.week == b.week and stand_in(a, b) and stand_in(b, a)
  claim same_ruling(a.timetable, a.ruling(topic, day), b.ruling(topic, day))

  same_regular_hours(a, b)
}

proof fn same_widest_hours(a: Book, b: Book, day: Day) {
  require a.week == b.week and stand_in(a, b) and stand_in(b, a)
  claim widest_hours(a, day) == widest_hours(b, day)

  prove every hours: Hours {
    might_have_hours(a, day, hours) == might_have_hours(b, day, hours)
  } by {
    might_still_have(a, b, day, hours)
    might_still_have(b, a, day, hours)
  }
}

proof fn might_still_have(a: Book, b: Book, day: Day, hours: Hours) {
  require a.week == b.week and stand_in(a, b)
  claim if might_have_hours(a, day, hours) { might_have_hours(b, day, hours) }
}

proof fn reaches_as_far(a: Calendar, b: Calendar, day: Day, earliest: Minute, latest: Minute) {
  require same_schedule(a, b) and stand_in(a.book, b.book)
  claim b.in_any_zone(day, earliest, latest).0 <= a.in_any_zone(day, earliest, latest).0
  claim b.in_any_zone(day, earliest, latest).1 >= a.in_any_zone(day, earliest, latest).1

  prove every name, local in a.zones {
    if b.zones.has(name) { identical(local, b.zones[name]) }
  }
}
