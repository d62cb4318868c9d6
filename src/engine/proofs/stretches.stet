// Why going through the dates once finds the week that wins each of them.
part of timetable

spec fn are_weeks(offers: [Offer<Week>], schedule: Week, standing: [Notice]) -> Bool {
  are_offered(offers, schedule, standing, notice => notice.weeks)
}

spec fn begin_in_order(offers: [Offer<Week>]) -> Bool {
  every j in 0..offers.size {
    every i in 0..j { offers[i].first <= offers[j].first }
  }
}

spec fn leads(offers: [Offer<Week>], offer: Offer<Week>, day: Int) -> Bool {
  offer.covers(day) and every other in offers {
    if other.covers(day) { other.rank <= offer.rank }
  }
}

spec fn all_lead(offers: [Offer<Week>], stretches: [Entry<Week>]) -> Bool {
  every stretch in stretches {
    every day: Day {
      if stretch.covers(day) {
        any offer in offers { leads(offers, offer, day) and offer.change == stretch.change }
      }
    }
  }
}

spec fn none_is_missed(offers: [Offer<Week>], stretches: [Entry<Week>], end: Int) -> Bool {
  every offer in offers {
    every day: Day {
      if day < end and leads(offers, offer, day) {
        any stretch in stretches { stretch.covers(day) and stretch.change == offer.change }
      }
    }
  }
}

// An offer that has begun is dropped only if it's over, or a higher one lasts as long.
spec fn are_running(offers: [Offer<Week>], begun: Int, running: [Offer<Week>], day: Int) -> Bool {
  (every offer in running { offers.has(offer) and offer.covers(day) })
    and (every i, offer in offers { i < begun or day <= offer.first })
    and every i, offer in offers {
      i >= begun
        or offer.last < day
        or running.has(offer)
        or any other in running { other.rank > offer.rank and other.last >= offer.last }
    }
}

spec fn are_leaders(offers: [Offer<Week>], leaders: [Offer<Week>], first: Int, last: Int) -> Bool {
  (every leader in leaders { offers.has(leader) }) and every offer in offers {
    every day: Day {
      if first <= day <= last { leads(offers, offer, day) == leaders.has(offer) }
    }
  }
}

proof fn leaders_lead(
  offers: [Offer<Week>],
  begun: Int,
  running: [Offer<Week>],
  leaders: [Offer<Week>],
  top: Offer<Week>,
  first: Int,
  last: Int,
) {
  require are_running(offers, begun, running, first) and leaders.has(top)
  require every offer in running { offer.rank <= top.rank }
  require every offer in running {
    if offer.rank == top.rank { leaders.has(offer) }
  }

  require every leader in leaders {
    running.has(leader) and leader.rank == top.rank and last <= leader.last
  }

  require every i, offer in offers { i < begun or last < offer.first }
  claim are_leaders(offers, leaders, first, last)
}

proof fn one_more_stretch(
  offers: [Offer<Week>],
  stretches: [Entry<Week>],
  added: [Entry<Week>],
  leaders: [Offer<Week>],
  first: Int,
  last: Int,
) {
  require all_lead(offers, stretches) and none_is_missed(offers, stretches, first)
  require are_leaders(offers, leaders, first, last) and added.size == leaders.size
  require every i, stretch in added {
    stretch.first == first and stretch.last == last and stretch.change == leaders[i].change
  }

  claim all_lead(offers, stretches + added) and none_is_missed(offers, stretches + added, last + 1)
}

proof fn still_running(
  offers: [Offer<Week>],
  begun: Int,
  before: [Offer<Week>],
  running: [Offer<Week>],
  top: Offer<Week>,
  first: Day,
  next: Int,
) {
  require are_running(offers, begun, before, first)
    and before.has(top)
    and first <= next <= last_day + 1
  require every i, offer in offers { i < begun or next <= offer.first }
  require every offer in running { before.has(offer) and could_lead(offer, top, next) }
  require every offer in before {
    if could_lead(offer, top, next) { running.has(offer) }
  }

  claim are_running(offers, begun, running, next)
}

proof fn listed_is_latest(
  schedule: Week,
  standing: [Notice],
  offers: [Offer<Week>],
  timetable: Timetable,
  day: Day,
  regular: Hours,
) {
  require are_weeks(offers, schedule, standing) and all_lead(offers, timetable)
  claim if is_listed(timetable, day, regular) { is_latest_week(schedule, standing, day, regular) }
}

proof fn latest_is_listed(
  schedule: Week,
  standing: [Notice],
  offers: [Offer<Week>],
  timetable: Timetable,
  day: Day,
  regular: Hours,
) {
  require are_weeks(offers, schedule, standing) and none_is_missed(offers, timetable, last_day + 1)
  claim if is_latest_week(schedule, standing, day, regular) { is_listed(timetable, day, regular) }

  // The latest week's offer leads, so it has a stretch. The prover is slow to find this by itself.
  prove if is_latest_week(schedule, standing, day, regular) {
    any offer in offers {
      leads(offers, offer, day) and regular_hours(offer.change, day) == regular
    }
  }
}
