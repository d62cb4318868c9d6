// Why it's enough to look at the dates nearby.
part of calendar

pub spec fn has_real_zones(calendar: Calendar) -> Bool {
  every _, local in calendar.zones { is_real(local) }
}

pub proof fn real_zones_stay_near(calendar: Calendar) {
  require has_real_zones(calendar)
  claim stays_near(calendar)

  prove every day: Day { calendar.draft(day).is_near_its_date() } by {
    date_stays_near(calendar, day)
  }
}

proof fn date_stays_near(calendar: Calendar, day: Day) {
  require has_real_zones(calendar)
  claim calendar.draft(day).is_near_its_date()

  prove every _, local in calendar.zones {
    every minute: Minute {
      utc_midnight(day - days_before)
        <= place(local, day, minute).at
        <= utc_midnight(day + days_after)
    }
  } by {
    placed_within_a_day(local, day, minute)
  }

  if decide(calendar.book, day) is :disputed(serial) {
    (earliest, latest) = widest_hours(calendar.book, day)
    (begins, ends) = calendar.in_any_zone(day, earliest, latest)
    prove any _, local in calendar.zones { begins == place(local, day, earliest).at }
    prove any _, local in calendar.zones { ends == place(local, day, latest).at }
    prove calendar.disputed_day(day, serial).is_near_its_date()
  }
}

proof fn neighbors_suffice(calendar: Calendar, drafts: [TradingDay], start: Day, at: Size) {
  require stays_near(calendar)
  require at < drafts.size and start + drafts.size - 1 <= last_day
  require at >= reach or start == first_day
  require at + reach < drafts.size or start + drafts.size - 1 == last_day
  require every i, draft in drafts { draft == calendar.draft(start + i) }
  claim is_outcome(calendar, without_overlap(drafts, at))

  day = start + at
  prove every other: Day {
    if collide(calendar, day, other) {
      day - reach <= other <= day + reach and clash(drafts[at], drafts[other - start])
    }
  }

  prove every other, rival in drafts {
    if other != at and clash(drafts[at], rival) { collide(calendar, day, rival.day) }
  }
}

// A date with any hours has a session, or else a skipped opening to report.
pub proof fn quiet_date_has_no_hours(calendar: Calendar, day: Day) {
  require calendar.draft(day).sessions.is_empty() and calendar.draft(day).skipped_opens.is_empty()
  claim if decide(calendar.book, day) is :settled(terms) { terms.hours.is_empty() }

  if decide(calendar.book, day) is :settled(terms) and terms.hours.first() is some(period) {
    prove not calendar.draft(day).skipped_opens.has(period.opens)
  }
}
