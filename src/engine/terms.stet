// Turns the rulings for a date into the hours and the zone that hold on it.
pub module

import ./book { Book, competes, is_in_dispute, is_regular, same_notices_touch, wins }
import ./hours { Hours }
import ./notices { Day, Serial, Topic, change_on, regular_hours, same_changes, treats_alike }

pub data Terms {
  hours: Hours,
  zone_name: Text? = none,       // none if it's the schedule's
  serials: List<Serial> = [],    // the notices that they come from
  hours_serial: Serial? = none,  // the one of those whose Hours win
}

pub type Decision = settled(Terms) | disputed(Serial)

// The notice with this serial would win the date's week, its hours or its zone, but is in dispute.
pub spec fn holds_up(book: Book, serial: Serial, day: Day) -> Bool {
  any notice in book.received {
    notice.serial == serial
      and (wins(book.received, notice, :week, day)
        or wins(book.received, notice, :hours, day)
        or wins(book.received, notice, :zone, day))
      and is_in_dispute(book.timetable, book.received, notice)
  }
}

pub spec fn is_untouched(book: Book, topic: Topic, day: Day) -> Bool {
  every notice in book.received { not competes(book.received, notice, topic, day) }
}

pub spec fn follows_from(book: Book, day: Day, regular: Hours, hours: Hours) -> Bool {
  if is_untouched(book, :hours, day) { return hours == regular }
  every notice in book.received {
    if wins(book.received, notice, :hours, day) { notice.hours_on(regular, day) == hours }
  }
}

pub fn decide(book: Book, day: Day) -> Decision {
  claim never panics
  claim if result is :disputed(serial) { holds_up(book, serial, day) }
  claim if result is :settled(_) {
    every serial: Serial { not holds_up(book, serial, day) }
  }

  // The latest notice that stands gives the hours, on top of the regular hours. Without one,
  // they're the regular hours.
  claim if result is :settled(terms) {
    every regular: Hours {
      if is_regular(book.week, book.received, day, regular) {
        follows_from(book, day, regular, terms.hours)
      }
    }
  }

  claim if result is :settled(_) {
    any regular: Hours { is_regular(book.week, book.received, day, regular) }
  }

  // The notices that give it its week and its hours are cited.
  claim if result is :settled(terms) {
    every notice in book.received {
      if wins(book.received, notice, :week, day) or wins(book.received, notice, :hours, day) {
        terms.serials.has(notice.serial)
      }
    }
  }

  // `hours_serial` is the serial of just those notices whose Hours win it.
  claim if result is :settled(terms) {
    every notice in book.received {
      (terms.hours_serial == notice.serial) == wins(book.received, notice, :hours, day)
    }
  }

  // The latest notice that stands gives the zone too.
  claim if result is :settled(terms) {
    every notice in book.received {
      if wins(book.received, notice, :zone, day) {
        change_on(notice.zones, day) == terms.zone_name and terms.serials.has(notice.serial)
      }
    }
  }

  claim if result is :settled(terms) { (terms.zone_name is none) == is_untouched(book, :zone, day) }

  var terms = Terms { hours: regular_hours(book.week, day) }
  match book.ruling(:week, day) {
    :no_notice => {}
    :disputed(serial) => return :disputed(serial)
    :follows(notice) => {
      terms.hours = notice.regular_on(day) else panic("the notice touches this date")
      terms.serials.push(notice.serial)
    }
  }

  match book.ruling(:hours, day) {
    :no_notice => {}
    :disputed(serial) => return :disputed(serial)
    :follows(notice) => {
      terms.hours = notice.hours_on(terms.hours, day) else panic("the notice touches this date")
      terms.serials.push_unique(notice.serial)
      terms.hours_serial = notice.serial
    }
  }

  match book.ruling(:zone, day) {
    :no_notice => {}
    :disputed(serial) => return :disputed(serial)
    :follows(notice) => {
      terms.zone_name = change_on(notice.zones, day)
      terms.serials.push_unique(notice.serial)
    }
  }

  :settled(terms)
}

// Two dates have the same terms if they fall on the same weekday, and no notice tells them apart.
pub proof fn same_decision(book: Book, day: Day, other: Day) {
  require (day - other).floor_mod(7) == 0
  require every notice in book.received { treats_alike(notice, day, other) }
  claim decide(book, day) == decide(book, other)

  prove regular_hours(book.week, day) == regular_hours(book.week, other)
  prove every notice in book.received {
    notice.regular_on(day) == notice.regular_on(other)
      and change_on(notice.hours, day) == change_on(notice.hours, other)
      and change_on(notice.zones, day) == change_on(notice.zones, other)
  } by {
    same_changes(notice, day, other)
  }

  same_notices_touch(book, :week, day, other)
  same_notices_touch(book, :hours, day, other)
  same_notices_touch(book, :zone, day, other)
}
