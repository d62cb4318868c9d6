// Places one date's hours on the timeline.
pub module

import zone { Zone }
import ./clocks { place, shown, wall_time }
import ./hours { Hours, Minute, Period }
import ./notices { Day }

// It includes `opens`, but not `closes`.
pub data Session { opens: Moment, closes: Moment } where opens < closes

pub fn Session.has(self, instant: Moment) -> Bool { @opens <= instant < @closes }

pub fn Session.overlaps(self, other: Session) -> Bool {
  @opens < other.closes and other.opens < @closes
}

pub fn are_in_order(sessions: [Session]) -> Bool {
  every j in 0..sessions.size {
    every i in 0..j { sessions[i].closes <= sessions[j].opens }
  }
}

// Returns the instants of a date's hours in this zone.
pub fn sessions_of(local: Zone, day: Day, hours: Hours) -> List<Session> {
  claim never panics
  claim are_in_order(result)
  claim every session in result {
    any period in hours { is_placed(local, day, period, session) }
  }

  claim every period in hours {
    place(local, day, period.opens).at == place(local, day, period.closes).at
      or any session in result { is_placed(local, day, period, session) }
  }

  var sessions = List<Session>()
  for period in hours {
    opens = place(local, day, period.opens).at
    closes = place(local, day, period.closes).at

    // A session that lies wholly in a skipped hour never happens.
    if opens < closes { sessions.push(Session { opens, closes }) }
  }

  sessions
}

pub spec fn is_placed(local: Zone, day: Day, period: Period, session: Session) -> Bool {
  session.opens == place(local, day, period.opens).at
    and session.closes == place(local, day, period.closes).at
}

// Returns the opening times that the clocks jump over.
pub fn skipped_opens_of(local: Zone, day: Day, hours: Hours) -> List<Minute> {
  claim every minute: Minute {
    is_skipped = shown(local, place(local, day, minute).at) != wall_time(day, minute)
    result.has(minute) == (is_skipped and any period in hours { period.opens == minute })
  }

  hours.map(period => period.opens).filter(minute => place(local, day, minute).is_skipped)
}
