// What must never happen to a desk, in the instants that are answered.
part of queries

// The latest notice that stands for this date gives it this change.
pub spec fn is_in_force(calendar: Calendar, day: Day, change: HoursChange) -> Bool {
  received = calendar.book.received
  any notice in received {
    wins(received, notice, :hours, day) and change_on(notice.hours, day) == change
  }
}

// No answer gives a session on a holiday, whatever week it has, since `is_status` and `is_next`
// only give held ones.
pub proof fn no_session_on_a_holiday(calendar: Calendar, day: Day, session: Session) {
  require is_in_force(calendar, day, :closed)
  claim not is_held(calendar, day, session)
}

// However the clocks jump, a session under an early close is the start of one that the date would
// have had without it, and it's over once the clocks reach the time given.
pub proof fn early_close_lengthens_nothing(
  calendar: Calendar,
  day: Day,
  usual: Hours,
  cutoff: Minute,
  session: Session,
) {
  require is_in_force(calendar, day, :early_close(cutoff)) and is_held(calendar, day, session)
  require is_regular(calendar.book.week, calendar.book.received, day, usual)

  spec local = calendar.zones[calendar.draft(day).zone_name]
  claim any regular in sessions_of(local, day, usual) {
    session.opens == regular.opens and session.closes <= regular.closes
  }

  claim every instant: Moment {
    if instant < session.closes { shown(local, instant) < wall_time(day, cutoff) }
  }

  cut = close_early(usual, cutoff)
  prove calendar.draft(day).sessions == sessions_of(local, day, cut)
  if cut.find_where(period => is_placed(local, day, period, session)) is some(at) {
    later_is_never_sooner(local, day, cut[at].closes, usual[at].closes)
    prove cut[at].closes <= cutoff
    prove any whole in sessions_of(local, day, usual) { is_placed(local, day, usual[at], whole) }
  }
}

// Nor does it stop trading sooner than it says.
pub proof fn early_close_keeps_the_rest(
  calendar: Calendar,
  day: Day,
  usual: Hours,
  cutoff: Minute,
  instant: Moment,
) {
  require is_in_force(calendar, day, :early_close(cutoff)) and not is_in_doubt(calendar, day)
  require is_regular(calendar.book.week, calendar.book.received, day, usual)

  spec local = calendar.zones[calendar.draft(day).zone_name]
  claim every regular in sessions_of(local, day, usual) {
    if regular.opens <= instant < regular.closes and instant < place(local, day, cutoff).at {
      is_open(calendar, instant)
    }
  }

  cut = close_early(usual, cutoff)
  prove calendar.draft(day).sessions == sessions_of(local, day, cut)
  prove every period in usual {
    if place(local, day, period.opens).at <= instant < place(local, day, period.closes).at
        and instant < place(local, day, cutoff).at {
      any session in sessions_of(local, day, cut) { session.opens <= instant < session.closes }
    }
  } by {
    if period.opens >= cutoff { later_is_never_sooner(local, day, cutoff, period.opens) }
    prove any kept in cut {
      kept.opens == period.opens and kept.closes == min(period.closes, cutoff)
    }
  }
}
