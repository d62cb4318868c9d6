// Lays out which week gives the regular hours, over all dates at once.
pub module

part proofs/stretches

import ./hours { Hours, Week }
import ./notices { Day, Entry, Notice, first_day, last_day, regular_hours }
import ./offers { Offer, are_offered, offers_of }

// Every date is in one of these stretches, or in several if its notice's versions differ.
pub type Timetable = List<Entry<Week>> where is_in_order(it)

fn is_in_order(stretches: [Entry<Week>]) -> Bool {
  every i in 1..stretches.size {
    stretches[i - 1].first <= stretches[i].first and stretches[i - 1].last <= stretches[i].last
  }
}

// Returns the stretches that have any date from `first` to `last`.
pub fn during(timetable: Timetable, first: Int, last: Int) -> [Entry<Week>] {
  claim every stretch in result { timetable.has(stretch) }
  claim every stretch in timetable {
    if first <= stretch.last and stretch.first <= last { result.has(stretch) }
  }

  begun = timetable[..timetable.partition_point(stretch => stretch.first <= last)]
  begun[begun.partition_point(stretch => stretch.last < first)..]
}

pub spec fn is_listed(timetable: Timetable, day: Day, regular: Hours) -> Bool {
  any stretch in timetable {
    stretch.covers(day) and regular_hours(stretch.change, day) == regular
  }
}

// The highest serial that gives the date a week gives it these hours, or else the schedule does.
pub spec fn is_latest_week(schedule: Week, standing: [Notice], day: Day, regular: Hours) -> Bool {
  if every notice in standing { not notice.touches(:week, day) } {
    return regular == regular_hours(schedule, day)
  }

  any notice in standing {
    notice.regular_on(day) == regular and every other in standing {
      if other.touches(:week, day) { other.serial <= notice.serial }
    }
  }
}

// `standing` has to leave out the notices that have been replaced.
pub fn lay_out(schedule: Week, standing: [Notice]) -> Timetable {
  claim every day: Day {
    every regular: Hours {
      is_listed(result, day, regular) == is_latest_week(schedule, standing, day, regular)
    }
  }

  offers = weeks_by_first_date(schedule, standing)
  timetable = leading_stretches(offers)
  prove every day: Day {
    every regular: Hours {
      is_listed(timetable, day, regular) == is_latest_week(schedule, standing, day, regular)
    }
  } by {
    listed_is_latest(schedule, standing, offers, timetable, day, regular)
    latest_is_listed(schedule, standing, offers, timetable, day, regular)
  }

  timetable
}

fn weeks_by_first_date(schedule: Week, standing: [Notice]) -> List<Offer<Week>> {
  claim are_weeks(result, schedule, standing) and begin_in_order(result)

  var offers = offers_of(schedule, standing, notice => notice.weeks)
  prove are_weeks(offers, schedule, standing)
  offers.sort_by(offer => (offer.first, offer.rank))
  prove are_weeks(offers, schedule, standing) and begin_in_order(offers)
  offers.dedup()
  offers
}

// Goes through the dates in order. `running` has the offers that have begun, and could still lead.
fn leading_stretches(offers: [Offer<Week>]) -> Timetable {
  proved require begin_in_order(offers)
  claim all_lead(offers, result) and none_is_missed(offers, result, last_day + 1)

  var stretches = List<Entry<Week>>()
  var running = List<Offer<Week>>()
  var begun = 0
  var first: Int = first_day
  while first <= last_day {
    invariant first_day <= first and 0 <= begun <= offers.size
    invariant are_running(offers, begun, running, first)
    invariant all_lead(offers, stretches) and none_is_missed(offers, stretches, first)

    while begun < offers.size and offers[begun].first <= first {
      invariant 0 <= begun <= offers.size and are_running(offers, begun, running, first)

      running.push(offers[begun])
      begun += 1
    }

    top = copy running.max_by(offer => offer.rank) else panic("the schedule covers every date")
    leaders = running.filter(offer => offer.rank == top.rank)
    var last: Int = if begun < offers.size { offers[begun].first - 1 } else { last_day }
    for leader in leaders { last = min(last, leader.last) }
    added = leaders.map(leader => Entry { first, last, change: leader.change })
    proof leaders_lead(offers, begun, running, leaders, top, first, last)
    proof one_more_stretch(offers, stretches, added, leaders, first, last)
    stretches.append(added)

    spec before = running
    running.retain(offer => could_lead(offer, top, last + 1))
    proof still_running(offers, begun, before, running, top, first, last + 1)
    first = last + 1
  }

  stretches
}

fn could_lead(offer: Offer<Week>, top: Offer<Week>, from: Int) -> Bool {
  offer.last >= from and (offer.rank >= top.rank or offer.last > top.last)
}
