// Decides which of an exchange's notices holds on a date.
pub module

import ./agreement { agree, are_alike }
import ./hours { Hours, Week }
import ./notices { Day, Notice, Serial, Topic, lists_boundaries, regular_hours, treats_alike }
import ./timetable { Timetable, is_latest_week, is_listed, lay_out }

pub type Ruling =
  | no_notice
  | follows(Notice)
  | disputed(Serial)  // the notice that would win is in dispute, so nothing is decided

// A notice is replaced if a later one says so. If that one has versions that conflict, they all
// have to say so.
pub spec fn was_replaced(received: [Notice], serial: Serial) -> Bool {
  any later in received { all_replace(received, later, serial) }
}

pub spec fn all_replace(received: [Notice], later: Notice, serial: Serial) -> Bool {
  later.replaces.has(serial) and every version in received {
    if version.serial == later.serial { version.replaces.has(serial) }
  }
}

// For a notice that wasn't replaced: another has its serial and disagrees, or one side of a
// conflict says that it's replaced.
pub spec fn is_in_dispute(timetable: Timetable, received: [Notice], notice: Notice) -> Bool {
  has_rival(timetable, received, notice)
    or any other in received { other.replaces.has(notice.serial) }
}

pub spec fn has_rival(timetable: Timetable, received: [Notice], notice: Notice) -> Bool {
  any other in received {
    other.serial == notice.serial and not agree(timetable, other, notice)
  }
}

pub spec fn competes(received: [Notice], notice: Notice, topic: Topic, day: Day) -> Bool {
  notice.touches(topic, day) and not was_replaced(received, notice.serial)
}

pub spec fn wins(received: [Notice], notice: Notice, topic: Topic, day: Day) -> Bool {
  competes(received, notice, topic, day) and every other in received {
    if competes(received, other, topic, day) { other.serial <= notice.serial }
  }
}

// These are the date's regular hours. It has several only if the winning notice's versions differ.
pub spec fn is_regular(week: Week, received: [Notice], day: Day, hours: Hours) -> Bool {
  if every notice in received { not competes(received, notice, :week, day) } {
    return hours == regular_hours(week, day)
  }

  any notice in received {
    wins(received, notice, :week, day) and notice.regular_on(day) == hours
  }
}

// The date has this zone from the highest serial below `serial` that stands and gives it one, or
// else from the schedule. It has several only if that notice's versions differ.
pub spec fn had_zone(home: Text, received: [Notice], serial: Serial, day: Day, name: Text) -> Bool {
  if every notice in received {
    notice.serial >= serial or not competes(received, notice, :zone, day)
  } {
    return name == home
  }

  any notice in received {
    notice.serial < serial
      and not was_replaced(received, notice.serial)
      and (any entry in notice.zones { entry.covers(day) and entry.change == name })
      and every other in received {
        if other.serial < serial and competes(received, other, :zone, day) {
          other.serial <= notice.serial
        }
      }
  }
}

pub spec fn is_right(
  ruling: Ruling,
  timetable: Timetable,
  received: [Notice],
  topic: Topic,
  day: Day,
) -> Bool {
  match ruling {
    :no_notice => every notice in received { not competes(received, notice, topic, day) }
    :follows(notice) => received.has(notice)
      and wins(received, notice, topic, day)
      and not is_in_dispute(timetable, received, notice)
    :disputed(serial) => any notice in received {
      notice.serial == serial
        and wins(received, notice, topic, day)
        and is_in_dispute(timetable, received, notice)
    }
  }
}

pub spec fn are_with_weeks(received: [Notice], with_weeks: [Notice]) -> Bool {
  (every notice in with_weeks {
    received.has(notice) and not was_replaced(received, notice.serial)
  })
    and every notice in received {
      notice.weeks.is_empty() or was_replaced(received, notice.serial) or with_weeks.has(notice)
    }
}

pub type Book {
  pub readonly week: Week,  // the schedule's
  pub readonly received: List<Notice>,
  pub readonly timetable: Timetable,      // what a notice comes to depends on the regular hours
  pub readonly with_weeks: List<Notice>,  // those that stand and give weeks, which few do
  replaced: Set<Serial>,
  conflicting: Set<Serial>,  // serials with versions that disagree
  named: Set<Serial>,        // serials that any version of any notice says that it replaces
}
  claim every serial: Serial { @replaced.has(serial) == was_replaced(@received, serial) }
  claim are_with_weeks(@received, @with_weeks)
  claim every day: Day {
    every hours: Hours {
      is_listed(@timetable, day, hours) == is_regular(@week, @received, day, hours)
    }
  }
  claim every serial: Serial {
    @conflicting.has(serial) == any notice in @received {
      notice.serial == serial and has_rival(@timetable, @received, notice)
    }
  }
  claim every notice in @received {
    (@conflicting.has(notice.serial) or @named.has(notice.serial))
      == is_in_dispute(@timetable, @received, notice)
  }

pub fn Book.new(week: Week, received: [Notice]) -> Book {
  claim result.week == week and result.received == received

  versions = versions_by_serial(received)
  replaced = replaced_serials(received, versions)
  with_weeks =
    received.filter(notice => not notice.weeks.is_empty() and not replaced.has(notice.serial))
  timetable = lay_out(week, with_weeks)
  prove every day: Day {
    every hours: Hours {
      is_listed(timetable, day, hours) == is_regular(week, received, day, hours)
    }
  } by {
    other_notices_give_no_week(week, received, with_weeks, day, hours)
  }

  var conflicting = Set<Serial>(), named = Set<Serial>()
  for at, notice in received {
    invariant every serial: Serial {
      named.has(serial) == any later in received[..at] { later.replaces.has(serial) }
    }

    invariant every serial: Serial {
      conflicting.has(serial) == any done in received[..at] {
        done.serial == serial and has_rival(timetable, received, done)
      }
    }

    if versions[notice.serial].any(version => not are_alike(timetable, version, notice)) {
      conflicting.add(notice.serial)
    }

    named.extend(notice.replaces)
  }

  Book { week, received, timetable, with_weeks, replaced, conflicting, named }
}

proof fn other_notices_give_no_week(
  week: Week,
  received: [Notice],
  with_weeks: [Notice],
  day: Day,
  hours: Hours,
) {
  require are_with_weeks(received, with_weeks)
  claim is_latest_week(week, with_weeks, day, hours) == is_regular(week, received, day, hours)
}

fn replaced_serials(received: [Notice], versions: Map<Serial, List<Notice>>) -> Set<Serial> {
  proved require are_grouped(received, versions)
  claim every serial: Serial { result.has(serial) == was_replaced(received, serial) }

  var replaced = Set<Serial>()
  for at, notice in received {
    invariant every serial: Serial {
      replaced.has(serial) == any later in received[..at] { all_replace(received, later, serial) }
    }

    same_serial = versions[notice.serial]
    replaced.extend(
      notice.replaces.filter(serial => same_serial.all(version => version.replaces.has(serial)))
    )
  }

  replaced
}

spec fn are_grouped(received: [Notice], versions: Map<Serial, List<Notice>>) -> Bool {
  (every notice in received {
    versions.has(notice.serial) and versions[notice.serial].has(notice)
  })
    and every serial, same_serial in versions {
      every version in same_serial { version.serial == serial and received.has(version) }
    }
}

fn versions_by_serial(received: [Notice]) -> Map<Serial, List<Notice>> {
  claim are_grouped(received, result)

  var versions = Map<Serial, List<Notice>>()
  for notice in received {
    versions.get_or_insert(notice.serial, []).push_unique(notice)
  }

  versions
}

pub fn Book.is_replaced(self, serial: Serial) -> Bool { @replaced.has(serial) }

pub fn Book.ruling(self, topic: Topic, day: Day) -> Ruling {
  claim is_right(result, @timetable, @received, topic, day)

  if topic == :week and @with_weeks.is_empty() { return :no_notice }
  winner = @received[@find_latest(topic, day) else return :no_notice]
  if @conflicting.has(winner.serial) or @named.has(winner.serial) {
    return :disputed(winner.serial)
  }

  :follows(winner)
}

// Returns the first position of the highest serial that touches the date and hasn't been replaced.
fn Book.find_latest(self, topic: Topic, day: Day) -> Size? {
  claim is_latest(result, self, @received.size, topic, day)

  var latest: Size? = none
  for at, notice in @received {
    invariant is_latest(latest, self, at, topic, day)

    if not notice.touches(topic, day) or @is_replaced(notice.serial) { continue }
    if latest is some(best) and @received[best].serial >= notice.serial { continue }
    latest = at
  }

  latest
}

spec fn is_latest(latest: Size?, book: Book, count: Int, topic: Topic, day: Day) -> Bool {
  received = book.received
  best = latest else return every i in 0..count { not competes(received, received[i], topic, day) }
  best < count and competes(received, received[best], topic, day) and every i in 0..count {
    if competes(received, received[i], topic, day) {
      received[i].serial < received[best].serial
        or (received[i].serial == received[best].serial and best <= i)
    }
  }
}

// Returns the first date after `day` on which any notice starts or stops applying. Until then,
// every date has the same rulings as `day`.
pub fn Book.next_boundary(self, day: Day) -> Day? {
  claim if result is some(boundary) { day < boundary }
  claim every later: Day {
    if day <= later and (result is none or (result is some(boundary) and later < boundary)) {
      every notice in @received { treats_alike(notice, day, later) }
    }
  }

  boundaries = @received.flat_map(notice => notice.boundaries())
  prove every notice in @received { lists_boundaries(boundaries, notice) }
  Day.of(try boundaries.filter(boundary => boundary > day).min())
}

// Returns the serials that a person has to settle, lowest first. Replacing a conflict settles it,
// unless its versions also disagree about replacing a notice that still stands.
pub fn Book.conflicts(self) -> List<Serial> {
  claim every serial in result {
    any notice in @received {
      notice.serial == serial and has_rival(@timetable, @received, notice)
    }
  }

  claim every notice in @received {
    if has_rival(@timetable, @received, notice) and not was_replaced(@received, notice.serial) {
      result.has(notice.serial)
    }
  }

  // The harm to avoid: a date that's in dispute while there's nothing to settle.
  claim every notice in @received {
    if is_in_dispute(@timetable, @received, notice) and not was_replaced(@received, notice.serial) {
      not result.is_empty()
    }
  }

  var unsettled = Set<Serial>()
  for at, notice in @received {
    invariant every done in @received[..at] {
      if @conflicting.has(done.serial) and @needs_settling(done) { unsettled.has(done.serial) }
    }

    if @conflicting.has(notice.serial) and @needs_settling(notice) { unsettled.add(notice.serial) }
  }

  serials = unsettled.keys().sorted()
  prove every serial in unsettled { serials.has(serial) }
  serials
}

fn Book.needs_settling(self, version: Notice) -> Bool {
  not @is_replaced(version.serial) or version.replaces.any(serial => not @is_replaced(serial))
}

// Of the versions of a notice that agree, any may be the one that's followed.
pub spec fn same_ruling(timetable: Timetable, a: Ruling, b: Ruling) -> Bool {
  if a is :follows(x) and b is :follows(y) {
    x.serial == y.serial and agree(timetable, x, y)
  } else {
    a == b
  }
}

// Each notice that stands in `a` stands in `b`.
pub spec fn still_stand(a: Book, b: Book) -> Bool {
  every notice in a.received {
    was_replaced(a.received, notice.serial)
      or (b.received.has(notice) and not was_replaced(b.received, notice.serial))
  }
}

// Only the notices that stand bear on the regular hours, and so on which versions agree.
pub proof fn same_regular_hours(a: Book, b: Book) {
  require a.week == b.week and still_stand(a, b) and still_stand(b, a)
  claim every day: Day {
    every hours: Hours {
      is_regular(a.week, a.received, day, hours) == is_regular(b.week, b.received, day, hours)
    }
  }

  claim every x: Notice {
    every y: Notice { agree(a.timetable, x, y) == agree(b.timetable, x, y) }
  }

  prove every day: Day {
    every hours: Hours {
      is_regular(a.week, a.received, day, hours) == is_regular(b.week, b.received, day, hours)
    }
  } by {
    stays_regular(a, b, day, hours)
    stays_regular(b, a, day, hours)
  }

  prove every day: Day {
    every hours: Hours {
      is_listed(a.timetable, day, hours) == is_listed(b.timetable, day, hours)
    }
  }
}

proof fn stays_regular(a: Book, b: Book, day: Day, hours: Hours) {
  require a.week == b.week and still_stand(a, b) and still_stand(b, a)
  claim if is_regular(a.week, a.received, day, hours) { is_regular(b.week, b.received, day, hours) }

  prove every notice in a.received {
    if competes(a.received, notice, :week, day) {
      b.received.has(notice) and competes(b.received, notice, :week, day)
    }
  }

  prove every notice in b.received {
    if competes(b.received, notice, :week, day) {
      a.received.has(notice) and competes(a.received, notice, :week, day)
    }
  }

  prove every notice in a.received {
    if wins(a.received, notice, :week, day) {
      b.received.has(notice) and wins(b.received, notice, :week, day)
    }
  }
}

// Reading the notices in another order, or reading one twice, changes no ruling.
pub proof fn order_is_ignored(a: Book, b: Book, topic: Topic, day: Day) {
  require a.week == b.week
  require every notice in a.received { b.received.has(notice) }
  require every notice in b.received { a.received.has(notice) }
  claim same_ruling(a.timetable, a.ruling(topic, day), b.ruling(topic, day))

  // The same serials are replaced in both, so the same notices win.
  prove every serial: Serial {
    was_replaced(a.received, serial) == was_replaced(b.received, serial)
  }

  same_regular_hours(a, b)
  prove every notice in a.received {
    wins(a.received, notice, topic, day) == wins(b.received, notice, topic, day)
      and is_in_dispute(a.timetable, a.received, notice)
        == is_in_dispute(a.timetable, b.received, notice)
  }
}

pub proof fn same_notices_touch(book: Book, topic: Topic, day: Day, other: Day) {
  require every notice in book.received {
    notice.touches(topic, day) == notice.touches(topic, other)
  }

  claim book.ruling(topic, day) == book.ruling(topic, other)

  prove book.find_latest(topic, day) == book.find_latest(topic, other)
}

// A replaced notice could have given any other dates, weeks, hours or zones, and no ruling would
// change.
pub proof fn replaced_notices_are_ignored(a: Book, b: Book, topic: Topic, day: Day) {
  require a.week == b.week and a.received.size == b.received.size
  require every i, notice in a.received {
    other = b.received[i]
    notice.serial == other.serial
      and notice.replaces == other.replaces
      and (notice == other or was_replaced(a.received, notice.serial))
  }

  claim same_ruling(a.timetable, a.ruling(topic, day), b.ruling(topic, day))

  // The same serials are replaced in both, so both have the same notices left.
  prove every serial: Serial {
    was_replaced(a.received, serial) == was_replaced(b.received, serial)
  }

  prove every notice in a.received {
    was_replaced(a.received, notice.serial) or b.received.has(notice)
  }

  prove every notice in b.received {
    was_replaced(b.received, notice.serial) or a.received.has(notice)
  }

  same_regular_hours(a, b)
}

// The harm to avoid: acting on a notice that any other contradicts or withdraws.
pub proof fn never_follows_a_challenged_notice(book: Book, topic: Topic, day: Day) {
  claim if book.ruling(topic, day) is :follows(notice) {
    every other in book.received {
      not other.replaces.has(notice.serial)
        and (other.serial != notice.serial or agree(book.timetable, other, notice))
    }
  }
}
