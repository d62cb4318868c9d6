// Why the highest offer below a serial is the zone that a date had before that notice.
part of zone_history

spec fn Offer.covers(self, day: Int) -> Bool { @first <= day <= @last }

spec fn rise(offers: [Offer]) -> Bool {
  every j in 0..offers.size {
    every i in 0..j { offers[i].rank <= offers[j].rank }
  }
}

spec fn is_schedule(offer: Offer, home: Text) -> Bool {
  offer.rank == schedule_rank
    and offer.first == first_day
    and offer.last == last_day
    and offer.name == home
}

spec fn is_offer(offer: Offer, rank: Int, entry: Entry<Text>) -> Bool {
  offer.rank == rank
    and offer.first == entry.first
    and offer.last == entry.last
    and offer.name == entry.change
}

// They're the zones of the schedule and of the notices that stand, and nothing else.
spec fn are_offered(offers: [Offer], home: Text, received: [Notice]) -> Bool {
  (any offer in offers { is_schedule(offer, home) })
    and (every notice in received {
      was_replaced(received, notice.serial) or every entry in notice.zones {
        any offer in offers { is_offer(offer, notice.serial, entry) }
      }
    })
    and every offer in offers {
      is_schedule(offer, home) or any notice in received {
        not was_replaced(received, notice.serial)
          and any entry in notice.zones { is_offer(offer, notice.serial, entry) }
      }
    }
}

// Of the offers below this serial that cover the date, one of the highest has this zone.
spec fn leads(offers: [Offer], serial: Int, day: Int, name: Text) -> Bool {
  any offer in offers {
    offer.rank < serial and offer.covers(day) and offer.name == name and every other in offers {
      if other.rank < serial and other.covers(day) { other.rank <= offer.rank }
    }
  }
}

spec fn only_leads(offers: [Offer], serial: Int, first: Int, last: Int, name: Text) -> Bool {
  every day: Day {
    every other: Text {
      if first <= day <= last and leads(offers, serial, day, other) { other == name }
    }
  }
}

spec fn give_earlier_zones(offers: [Offer], home: Text, received: [Notice]) -> Bool {
  every serial: Serial {
    every day: Day {
      every name: Text {
        leads(offers, serial, day, name) == had_zone(home, received, serial, day, name)
      }
    }
  }
}

proof fn leaders_are_latest(offers: [Offer], home: Text, received: [Notice]) {
  require are_offered(offers, home, received)
  claim give_earlier_zones(offers, home, received)

  prove every serial: Serial {
    every day: Day {
      every name: Text {
        leads(offers, serial, day, name) == had_zone(home, received, serial, day, name)
      }
    }
  } by {
    leader_is_latest(offers, home, received, serial, day, name)
  }
}

proof fn leader_is_latest(
  offers: [Offer],
  home: Text,
  received: [Notice],
  serial: Serial,
  day: Day,
  name: Text,
) {
  require are_offered(offers, home, received)
  claim if leads(offers, serial, day, name) { had_zone(home, received, serial, day, name) }
  claim if had_zone(home, received, serial, day, name) { leads(offers, serial, day, name) }

  prove every notice in received {
    if competes(received, notice, :zone, day) {
      any offer in offers { offer.rank == notice.serial and offer.covers(day) }
    }
  }

  prove every offer in offers {
    if offer.covers(day) and not is_schedule(offer, home) {
      any notice in received {
        notice.serial == offer.rank and competes(received, notice, :zone, day)
      }
    }
  }
}

proof fn schedule_is_enough(offers: [Offer], always: Offer, received: [Notice]) {
  require give_earlier_zones(offers, always.name, received)
  require is_schedule(always, always.name) and offers.has(always)
  require every offer in offers { offer.name == always.name }
  claim give_earlier_zones([always], always.name, received)

  prove every serial: Serial {
    every day: Day { leads(offers, serial, day, always.name) }
  } by {
    spec covering = offers.filter(offer => offer.rank < serial and offer.covers(day))
    prove covering.has(always)
    prove covering.max_by(offer => offer.rank) is some(top) and top.name == always.name
  }
}
