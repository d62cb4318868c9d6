// Finds the zone that dates had before a notice, going by the lower serials alone.
pub module

part proofs/earlier_zones

import ./book { Book, competes, had_zone, was_replaced }
import ./notices { Day, Entry, Notice, Serial, last_day }
import ./offers { Offer, are_offered, is_schedule, offers_of, schedule_offer, schedule_rank }

pub type ZoneHistory {
  pub readonly home: Text,
  pub readonly book: read Book,
  offers: List<Offer<Text>>,  // the lowest rank is first
}
  claim rise(@offers) and give_earlier_zones(@offers, @home, @book.received)

pub fn ZoneHistory.new(home: Text, book: Book) -> ZoneHistory {
  claim result.home == home and identical(result.book, book)

  ZoneHistory { home, book, offers: zones_by_rank(home, book) }
}

fn zones_by_rank(home: Text, book: Book) -> List<Offer<Text>> {
  claim rise(result) and give_earlier_zones(result, home, book.received)

  always = schedule_offer(home)
  giving = book.received.filter(
    notice => not notice.zones.is_empty() and not book.is_replaced(notice.serial)
  )
  var offers = offers_of(home, giving, notice => notice.zones)
  offers.sort_by(offer => offer.rank)
  proof leaders_are_latest(offers, home, book.received, giving)

  // An exchange may repeat its zone in every notice, and then there's nothing to search.
  if offers.all(offer => offer.change == home) {
    proof schedule_is_enough(offers, always, book.received)
    return [always]
  }

  offers
}

// Before this serial, each of the entry's dates had its zone and no other.
pub spec fn is_kept(home: Text, received: [Notice], serial: Serial, entry: Entry<Text>) -> Bool {
  every day: Day {
    every name: Text {
      if entry.covers(day) and had_zone(home, received, serial, day, name) { name == entry.change }
    }
  }
}

// Returns the first of the entry's dates that had some other zone before this serial, if any did.
pub fn ZoneHistory.first_moved(self, serial: Serial, entry: Entry<Text>) -> Day? {
  claim (result is none) == is_kept(@home, @book.received, serial, entry)

  var day: Int = entry.first
  while day <= entry.last {
    invariant entry.first <= day and only_leads(@offers, serial, entry.first, day - 1, entry.change)

    day = 1 + (kept_until(@offers, serial, day, entry.change) else return day)
  }

  none
}

// If the date had just this zone, returns a date up to which that's sure to last.
fn kept_until(offers: [Offer<Text>], serial: Serial, day: Day, name: Text) -> Day? {
  proved require rise(offers)
  claim if result is some(last) {
    day <= last and only_leads(offers, serial, day, last, name)
  } else {
    any other: Text { other != name and leads(offers, serial, day, other) }
  }

  lower = offers[..offers.partition_point(offer => offer.rank < serial)]
  var last: Day = last_day, top = schedule_rank
  for at, offer in reverse lower {
    invariant day <= last
    invariant top == schedule_rank or any seen in lower[at..] { seen.covers(day) }
    invariant every seen in lower[at..] {
      if seen.covers(day) {
        seen.change == name and seen.rank == top and last <= seen.last
      } else {
        seen.last < day or last < seen.first
      }
    }

    if offer.rank < top { break }
    if day < offer.first {
      last = min(last, offer.first - 1)
    } else if day <= offer.last {
      prove leads(offers, serial, day, offer.change)
      if offer.change != name { return none }
      top = offer.rank
      last = min(last, offer.last)
    }
  }

  last
}
