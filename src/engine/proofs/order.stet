// What the answers don't depend on.
part of queries

// Both calendars have the same dates, and give the same status and the same next opening.
pub spec fn answer_alike(a: Calendar, b: Calendar, instant: Moment) -> Bool {
  (every day: Day { a.draft(day) == b.draft(day) }) and every x: Answer {
    every y: Answer {
      (not is_status(a, instant, x) or not is_status(b, instant, y) or say_the_same(x, y))
        and (not is_next(a, instant, x) or not is_next(b, instant, y) or say_the_same(x, y))
    }
  }
}

pub spec fn say_the_same(x: Answer, y: Answer) -> Bool {
  match x {
    :session(session, _) => y is :session(other, _) and session == other
    :no_session => y is :no_session
    :unknown(_) => y is :unknown(_)
  }
}

// The notices may be read in any order, and any of them twice.
pub proof fn order_changes_no_answer(a: Calendar, b: Calendar, instant: Moment) {
  require same_schedule(a, b)
  require every notice in a.book.received { b.book.received.has(notice) }
  require every notice in b.book.received { a.book.received.has(notice) }
  claim answer_alike(a, b, instant)

  prove every serial: Serial {
    was_replaced(a.book.received, serial) == was_replaced(b.book.received, serial)
  }

  only_standing_notices_matter(a, b, instant)
}

// A replaced notice could have given any other dates, weeks, hours or zones.
pub proof fn replaced_notice_changes_no_answer(a: Calendar, b: Calendar, instant: Moment) {
  require same_schedule(a, b) and a.book.received.size == b.book.received.size
  require every i, notice in a.book.received {
    other = b.book.received[i]
    notice.serial == other.serial
      and notice.replaces == other.replaces
      and (notice == other or was_replaced(a.book.received, notice.serial))
  }

  claim answer_alike(a, b, instant)

  prove every serial: Serial {
    was_replaced(a.book.received, serial) == was_replaced(b.book.received, serial)
  }

  only_standing_notices_matter(a, b, instant)
}

// If it replaced nothing itself, it might as well never have been sent.
pub proof fn replaced_notice_can_be_left_out(
  a: Calendar,
  b: Calendar,
  gone: Serial,
  instant: Moment,
) {
  require same_schedule(a, b) and was_replaced(a.book.received, gone)
  require every notice in a.book.received {
    if notice.serial == gone { notice.replaces.is_empty() } else { b.book.received.has(notice) }
  }

  require every notice in b.book.received { notice.serial != gone and a.book.received.has(notice) }
  claim answer_alike(a, b, instant)

  prove every serial: Serial {
    was_replaced(a.book.received, serial) == was_replaced(b.book.received, serial)
  }

  only_standing_notices_matter(a, b, instant)
}

proof fn only_standing_notices_matter(a: Calendar, b: Calendar, instant: Moment) {
  require same_schedule(a, b) and stand_in(a.book, b.book) and stand_in(b.book, a.book)
  claim answer_alike(a, b, instant)

  prove every day: Day { a.draft(day) == b.draft(day) } by { same_draft(a, b, day) }
  prove every day: Day { is_overlapped(a, day) == is_overlapped(b, day) }
  prove every x: Answer {
    every y: Answer {
      if is_status(a, instant, x) and is_status(b, instant, y) { say_the_same(x, y) }
    }
  }

  prove every x: Answer {
    every y: Answer {
      if is_next(a, instant, x) and is_next(b, instant, y) { say_the_same(x, y) }
    }
  } by {
    one_next_opening(a, b, instant, x, y)
  }
}

// Neither answer is sooner than the other, and only one session opens at any instant.
proof fn one_next_opening(a: Calendar, b: Calendar, instant: Moment, x: Answer, y: Answer) {
  require every day: Day { a.draft(day) == b.draft(day) }
  require every day: Day { is_overlapped(a, day) == is_overlapped(b, day) }
  require is_next(a, instant, x) and is_next(b, instant, y)
  claim say_the_same(x, y)

  if x is :session(_, date) | :unknown(date) { prove has_none_sooner(b, date.day, instant, y) }
  if y is :session(_, date) | :unknown(date) { prove has_none_sooner(a, date.day, instant, x) }
  if x is :session(one, date) and y is :session(other, other_date) {
    prove one.opens == other.opens and not collide(a, date.day, other_date.day)
    prove date.day == other_date.day
  }
}
