// Lays out which week gives the regular hours, over all dates at once.
pub module

import ./hours { Hours, Week }
import ./notices { Day, Entry, Notice, first_day, last_day, regular_hours }

// Every date is in one of these stretches, or in several if its notice's versions differ.
pub type Timetable = List<Entry<Week>> where is_in_order(it)

fn is_in_order(stretches: [Entry<Week>]) -> Bool {
  every i in 1..stretches.size {
    stretches[i - 1].first <= stretches[i].first and stretches[i - 1].last <= stretches[i].last
  }
}

// Returns the stretches that have any date from `first` to `last`.
pub fn during(timetable: Timetable, first: Int, last: Int) -> [Entry<Week>] {
  claim every stretch in result { timetable.has(stretch) }
  claim every stretch in timetable {
    if first <= stretch.last and stretch.first <= last { result.has(stretch) }
  }

  begun = timetable[..timetable.partition_point(stretch => stretch.first <= last)]
  begun[begun.partition_point(stretch => stretch.last < first)..]
}

pub spec fn is_listed(timetable: Timetable, day: Day, regular: Hours) -> Bool {
  any stretch in timetable {
    stretch.covers(day) and regular_hours(stretch.change, day) == regular
  }
}

// A week that competes for a range of dates.
type Offer { rank: Int, first: Day, last: Day, week: Week } where first <= last

// The schedule ranks below every serial.
const schedule_rank = -1

// `standing` has to leave out the notices that have been replaced.
pub fn lay_out(schedule: Week, standing: [Notice]) -> Timetable {
  var offers = List<Offer>()
  offers.push(Offer { rank: schedule_rank, first: first_day, last: last_day, week: schedule })
  for notice in standing {
    for entry in notice.weeks {
      offers.push(Offer {
        rank: notice.serial,
        first: entry.first,
        last: entry.last,
        week: entry.change,
      })
    }
  }

  offers.sort_by(offer => (offer.first, offer.rank))
  offers.dedup()
  leading_stretches(offers)
}

// Goes through the dates in order. `running` has the offers that have begun, and could still lead.
fn leading_stretches(offers: [Offer]) -> Timetable {
  var stretches = List<Entry<Week>>(), running = List<Offer>(), begun = 0, first: Int = first_day
  while first <= last_day {
    while begun < offers.size and offers[begun].first <= first {
      running.push(offers[begun])
      begun += 1
    }

    top = running.max_by(offer => offer.rank) else panic("the schedule covers every date")
    (rank, top_ends) = (top.rank, top.last)
    leaders = running.filter(offer => offer.rank == rank)
    var last: Int = if begun < offers.size { offers[begun].first - 1 } else { last_day }
    for leader in leaders { last = min(last, leader.last) }
    for leader in leaders { stretches.push(Entry { first, last, change: leader.week }) }

    first = last + 1
    running.retain(offer => offer.last >= first and (offer.rank == rank or offer.last > top_ends))
  }

  stretches
}
