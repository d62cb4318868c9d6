// Why the highest offer below a serial is the zone that a date had before that notice.
part of zone_history

spec fn rise(offers: [Offer<Text>]) -> Bool {
  every j in 0..offers.size {
    every i in 0..j { offers[i].rank <= offers[j].rank }
  }
}

// They're the zones of the schedule and of the notices that stand, which `giving` lists.
spec fn are_zones(offers: [Offer<Text>], home: Text, received: [Notice], giving: [Notice]) -> Bool {
  are_offered(offers, home, giving, notice => notice.zones)
    and (every notice in giving {
      received.has(notice) and not was_replaced(received, notice.serial)
    })
    and every notice in received {
      notice.zones.is_empty() or was_replaced(received, notice.serial) or giving.has(notice)
    }
}

// Of the offers below this serial that cover the date, one of the highest has this zone.
spec fn leads(offers: [Offer<Text>], serial: Int, day: Int, name: Text) -> Bool {
  any offer in offers {
    offer.rank < serial and offer.covers(day) and offer.change == name and every other in offers {
      if other.rank < serial and other.covers(day) { other.rank <= offer.rank }
    }
  }
}

spec fn only_leads(offers: [Offer<Text>], serial: Int, first: Int, last: Int, name: Text) -> Bool {
  every day: Day {
    every other: Text {
      if first <= day <= last and leads(offers, serial, day, other) { other == name }
    }
  }
}

spec fn give_earlier_zones(offers: [Offer<Text>], home: Text, received: [Notice]) -> Bool {
  every serial: Serial {
    every day: Day {
      every name: Text {
        leads(offers, serial, day, name) == had_zone(home, received, serial, day, name)
      }
    }
  }
}

proof fn leaders_are_latest(
  offers: [Offer<Text>],
  home: Text,
  received: [Notice],
  giving: [Notice],
) {
  require are_zones(offers, home, received, giving)
  claim give_earlier_zones(offers, home, received)

  prove every serial: Serial {
    every day: Day {
      every name: Text {
        leads(offers, serial, day, name) == had_zone(home, received, serial, day, name)
      }
    }
  } by {
    leader_is_latest(offers, home, received, giving, serial, day, name)
  }
}

proof fn leader_is_latest(
  offers: [Offer<Text>],
  home: Text,
  received: [Notice],
  giving: [Notice],
  serial: Serial,
  day: Day,
  name: Text,
) {
  require are_zones(offers, home, received, giving)
  claim if leads(offers, serial, day, name) { had_zone(home, received, serial, day, name) }
  claim if had_zone(home, received, serial, day, name) { leads(offers, serial, day, name) }

  prove every notice in received {
    if competes(received, notice, :zone, day) {
      any offer in offers { offer.rank == notice.serial and offer.covers(day) }
    }
  }

  prove every offer in offers {
    if offer.covers(day) and not is_schedule(offer, home) {
      any notice in received {
        notice.serial == offer.rank and competes(received, notice, :zone, day)
      }
    }
  }
}

proof fn schedule_is_enough(offers: [Offer<Text>], always: Offer<Text>, received: [Notice]) {
  require give_earlier_zones(offers, always.change, received)
  require is_schedule(always, always.change) and offers.has(always)
  require every offer in offers { offer.change == always.change }
  claim give_earlier_zones([always], always.change, received)

  prove every serial: Serial {
    every day: Day { leads(offers, serial, day, always.change) }
  } by {
    spec covering = offers.filter(offer => offer.rank < serial and offer.covers(day))
    prove covering.has(always)
    prove covering.max_by(offer => offer.rank) is some(top) and top.change == always.change
  }
}
