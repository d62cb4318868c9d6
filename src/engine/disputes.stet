// Works out how far the doubt about a disputed date reaches.
part of calendar

// The doubt covers every instant that the date could be open at, however the dispute is settled.
fn Calendar.disputed_day(self, day: Day, serial: Serial) -> TradingDay {
  claim never panics
  claim result.day == day and result.doubt == :disputed(serial)
  claim every hours: Hours {
    every name, local in @zones {
      if might_have_hours(@book, day, hours) and might_have_zone(self, day, name) {
        every session in sessions_of(local, day, hours) {
          result.begins <= session.opens and session.closes <= result.ends
        }
      }
    }
  }

  (earliest, latest) = widest_hours(@book, day)
  (begins, ends) = @in_any_zone(day, earliest, latest)
  TradingDay { day, zone_name: @home_zone, begins, ends, doubt: :disputed(serial) }
}

// Returns the bounds of the date, of its regular hours and of those in any notice that stands.
fn widest_hours(book: Book, day: Day) -> (Minute, Minute) {
  claim never panics
  claim are_widest(book, book.received, day, result.0, result.1)

  regular = regular_hours(book.week, day)
  var bounds = widened((0, minutes_per_day), regular)
  for at, notice in book.received {
    invariant are_widest(book, book.received[..at], day, bounds.0, bounds.1)

    if notice.hours_on(regular, day) is some(hours) and not book.is_replaced(notice.serial) {
      bounds = widened(bounds, hours)
    }
  }

  bounds
}

spec fn are_widest(book: Book, notices: [Notice], day: Day, earliest: Int, latest: Int) -> Bool {
  usual = widened((0, minutes_per_day), regular_hours(book.week, day))
  earliest <= usual.0
    and usual.1 <= latest
    and (every notice in notices {
      every period in standing_hours(book, notice, day) {
        earliest <= period.opens and period.closes <= latest
      }
    })
    and (earliest == usual.0 or any notice in notices {
      any period in standing_hours(book, notice, day) { earliest == period.opens }
    })
    and (latest == usual.1 or any notice in notices {
      any period in standing_hours(book, notice, day) { latest == period.closes }
    })
}

spec fn standing_hours(book: Book, notice: Notice, day: Day) -> [Period] {
  if notice.hours_on(regular_hours(book.week, day), day) is some(hours)
      and not was_replaced(book.received, notice.serial) {
    hours
  } else {
    []
  }
}

// Places two times as far apart as the schedule's zone, or that of any notice that stands, puts
// them.
fn Calendar.in_any_zone(self, day: Day, earliest: Minute, latest: Minute) -> (Moment, Moment) {
  claim never panics
  claim are_furthest(self, @book.received, day, earliest, latest, result.0, result.1)

  home = @zones[@home_zone]
  var begins = place(home, day, earliest).at, ends = place(home, day, latest).at
  for at, notice in @book.received {
    invariant are_furthest(self, @book.received[..at], day, earliest, latest, begins, ends)

    if change_on(notice.zones, day) is some(name) and not @book.is_replaced(notice.serial) {
      begins = min(begins, place(@zones[name], day, earliest).at)
      ends = max(ends, place(@zones[name], day, latest).at)
    }
  }

  (begins, ends)
}

spec fn are_furthest(
  calendar: Calendar,
  notices: [Notice],
  day: Day,
  earliest: Minute,
  latest: Minute,
  begins: Moment,
  ends: Moment,
) -> Bool {
  home = calendar.zones[calendar.home_zone]
  begins <= place(home, day, earliest).at
    and place(home, day, latest).at <= ends
    and (every notice in notices {
      local = standing_zone(calendar, notice, day)
      begins <= place(local, day, earliest).at and place(local, day, latest).at <= ends
    })
    and (begins == place(home, day, earliest).at or any notice in notices {
      begins == place(standing_zone(calendar, notice, day), day, earliest).at
    })
    and (ends == place(home, day, latest).at or any notice in notices {
      ends == place(standing_zone(calendar, notice, day), day, latest).at
    })
}

spec fn standing_zone(calendar: Calendar, notice: Notice, day: Day) -> Zone {
  if change_on(notice.zones, day) is some(name)
      and calendar.zones.has(name)
      and not was_replaced(calendar.book.received, notice.serial) {
    calendar.zones[name]
  } else {
    calendar.zones[calendar.home_zone]
  }
}

spec fn might_have_hours(book: Book, day: Day, hours: Hours) -> Bool {
  hours == regular_hours(book.week, day) or any notice in book.received {
    notice.hours_on(regular_hours(book.week, day), day) == hours
      and not was_replaced(book.received, notice.serial)
  }
}

spec fn might_have_zone(calendar: Calendar, day: Day, name: Text) -> Bool {
  received = calendar.book.received
  name == calendar.home_zone or any notice in received {
    change_on(notice.zones, day) == name and not was_replaced(received, notice.serial)
  }
}
