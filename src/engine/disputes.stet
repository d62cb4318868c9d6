// Works out how far the doubt about a disputed date reaches.
part of calendar

// The doubt covers every instant that the date could be open at, however the dispute is settled.
fn Calendar.disputed_day(self, day: Day, serial: Serial) -> TradingDay {
  claim never panics
  claim result.day == day and result.doubt == :disputed(serial)
  claim every hours: Hours {
    every name, local in @zones {
      if might_have_hours(@book, day, hours) and might_have_zone(self, day, name) {
        every session in sessions_of(local, day, hours) {
          result.begins <= session.opens and session.closes <= result.ends
        }
      }
    }
  }

  (earliest, latest) = widest_hours(@book, day)
  (begins, ends) = @in_any_zone(day, earliest, latest)
  TradingDay { day, zone_name: @home_zone, begins, ends, doubt: :disputed(serial) }
}

// Returns the bounds of the date, and of any hours that it could get from the schedule and the
// notices that stand.
fn widest_hours(book: Book, day: Day) -> (Minute, Minute) {
  claim never panics
  claim result.0 <= 0 and minutes_per_day <= result.1 and are_reached(book, day, result)
  claim every hours: Hours {
    if might_have_hours(book, day, hours) { lie_within(hours, result) }
  }

  // A notice's hours go beyond the regular ones only if it gives sessions of its own. Those are the
  // same under every week that trades on the date, so one such week is enough.
  var fullest: Hours = regular_hours(book.week, day)
  var bounds = widened((0, minutes_per_day), fullest)
  prove might_have_hours(book, day, fullest)
  for at, notice in book.with_weeks {
    invariant might_be_regular(book, day, fullest) and are_reached(book, day, bounds)
    invariant bounds.0 <= 0 and minutes_per_day <= bounds.1
    invariant is_allowed_for(regular_hours(book.week, day), bounds, fullest)
    invariant every done in book.with_weeks[..at] {
      if done.regular_on(day) is some(regular) { is_allowed_for(regular, bounds, fullest) }
    }

    regular = notice.regular_on(day) else continue
    prove might_be_regular(book, day, regular)
    proof still_reached(book, day, bounds, regular)
    bounds = widened(bounds, regular)
    if fullest.is_empty() { fullest = regular }
  }

  spec by_weeks = bounds
  prove every regular: Hours {
    if might_be_regular(book, day, regular) { is_allowed_for(regular, by_weeks, fullest) }
  }

  for at, notice in book.received {
    invariant are_reached(book, day, bounds) and bounds.0 <= by_weeks.0 and by_weeks.1 <= bounds.1
    invariant every done in book.received[..at] { has_room(book, done, day, fullest, bounds) }

    if notice.hours_on(fullest, day) is some(hours) and not book.is_replaced(notice.serial) {
      proof still_reached(book, day, bounds, hours)
      bounds = widened(bounds, hours)
    }
  }

  prove every hours: Hours {
    if might_have_hours(book, day, hours) { lie_within(hours, bounds) }
  } by {
    one_week_suffices(book, day, fullest, bounds, hours)
  }

  bounds
}

spec fn lie_within(hours: Hours, bounds: (Minute, Minute)) -> Bool {
  every period in hours { bounds.0 <= period.opens and period.closes <= bounds.1 }
}

// Neither bound is further out than it has to be.
spec fn are_reached(book: Book, day: Day, bounds: (Minute, Minute)) -> Bool {
  (bounds.0 == 0 or any hours: Hours {
    might_have_hours(book, day, hours) and any period in hours { period.opens == bounds.0 }
  })
    and (bounds.1 == minutes_per_day or any hours: Hours {
      might_have_hours(book, day, hours) and any period in hours { period.closes == bounds.1 }
    })
}

// Places two times as far apart as the schedule's zone, or that of any notice that stands, puts
// them.
fn Calendar.in_any_zone(self, day: Day, earliest: Minute, latest: Minute) -> (Moment, Moment) {
  claim never panics
  claim are_furthest(self, @book.received, day, earliest, latest, result.0, result.1)

  home = @zones[@home_zone]
  var begins = place(home, day, earliest).at, ends = place(home, day, latest).at
  for at, notice in @book.received {
    invariant are_furthest(self, @book.received[..at], day, earliest, latest, begins, ends)

    if change_on(notice.zones, day) is some(name) and not @book.is_replaced(notice.serial) {
      begins = min(begins, place(@zones[name], day, earliest).at)
      ends = max(ends, place(@zones[name], day, latest).at)
    }
  }

  (begins, ends)
}

spec fn are_furthest(
  calendar: Calendar,
  notices: [Notice],
  day: Day,
  earliest: Minute,
  latest: Minute,
  begins: Moment,
  ends: Moment,
) -> Bool {
  home = calendar.zones[calendar.home_zone]
  begins <= place(home, day, earliest).at
    and place(home, day, latest).at <= ends
    and (every notice in notices {
      local = standing_zone(calendar, notice, day)
      begins <= place(local, day, earliest).at and place(local, day, latest).at <= ends
    })
    and (begins == place(home, day, earliest).at or any notice in notices {
      begins == place(standing_zone(calendar, notice, day), day, earliest).at
    })
    and (ends == place(home, day, latest).at or any notice in notices {
      ends == place(standing_zone(calendar, notice, day), day, latest).at
    })
}

spec fn standing_zone(calendar: Calendar, notice: Notice, day: Day) -> Zone {
  if change_on(notice.zones, day) is some(name)
      and calendar.zones.has(name)
      and not was_replaced(calendar.book.received, notice.serial) {
    calendar.zones[name]
  } else {
    calendar.zones[calendar.home_zone]
  }
}

spec fn might_be_regular(book: Book, day: Day, regular: Hours) -> Bool {
  regular == regular_hours(book.week, day) or any notice in book.received {
    notice.regular_on(day) == regular and not was_replaced(book.received, notice.serial)
  }
}

spec fn might_have_hours(book: Book, day: Day, hours: Hours) -> Bool {
  any regular: Hours {
    might_be_regular(book, day, regular)
      and (hours == regular or any notice in book.received {
        notice.hours_on(regular, day) == hours and not was_replaced(book.received, notice.serial)
      })
  }
}

spec fn might_have_zone(calendar: Calendar, day: Day, name: Text) -> Bool {
  received = calendar.book.received
  name == calendar.home_zone or any notice in received {
    change_on(notice.zones, day) == name and not was_replaced(received, notice.serial)
  }
}
