// Answers "is it open?" and "when does it next open?".
pub module

part proofs/closures, proofs/harms, proofs/order

import ./book { is_regular, was_replaced, wins }
import ./calendar {
  Calendar, TradingDay, collide, days_after, days_before, is_held, is_in_doubt, is_outcome,
  is_overlapped, quiet_date_has_no_hours, same_draft, same_schedule, stand_in, stays_near,
}
import ./clocks { later_is_never_sooner, place, shown, utc_day, utc_midnight, wall_time }
import ./hours { Hours, Minute, close_early }
import ./notices { Day, HoursChange, Serial, change_on, first_day, last_day, treats_alike }
import ./sessions { Session, is_placed, sessions_of }
import ./terms { same_decision }

pub type Instant = Moment where first_day <= utc_day(it) <= last_day

pub type Answer =
  | session(Session, TradingDay)
  | no_session
  | unknown(TradingDay)  // the date that's in doubt

// `shifted` has the dates on the way to the answer on which a session starts in a skipped hour.
pub data Reply { answer: Answer, shifted: List<TradingDay> }

pub spec fn is_open(calendar: Calendar, instant: Moment) -> Bool {
  any day: Day {
    any session in calendar.draft(day).sessions {
      is_held(calendar, day, session) and session.opens <= instant < session.closes
    }
  }
}

pub spec fn is_doubted(calendar: Calendar, instant: Moment) -> Bool {
  any day: Day {
    is_in_doubt(calendar, day) and calendar.draft(day).begins <= instant < calendar.draft(day).ends
  }
}

pub spec fn is_status(calendar: Calendar, instant: Moment, answer: Answer) -> Bool {
  match answer {
    :session(session, date) => is_outcome(calendar, date)
      and is_held(calendar, date.day, session)
      and session.opens <= instant < session.closes
    :no_session => not is_open(calendar, instant) and not is_doubted(calendar, instant)
    :unknown(date) => not is_open(calendar, instant)
      and is_outcome(calendar, date)
      and is_in_doubt(calendar, date.day)
      and date.begins <= instant < date.ends
  }
}

// Finds the session that the instant falls in.
pub fn session_at(calendar: Calendar, instant: Instant) -> Reply {
  claim if stays_near(calendar) { is_status(calendar, instant, result.answer) }

  // A session that starts in a skipped hour is reported with every answer about its date.
  claim if stays_near(calendar) {
    every day: Day {
      draft = calendar.draft(day)
      if draft.begins <= instant < draft.ends and not draft.skipped_opens.is_empty() {
        any each in result.shifted {
          each.day == day and each.skipped_opens == draft.skipped_opens
        }
      }
    }
  }

  today = utc_day(instant)
  nearby = calendar.days(first_day_reaching(instant), min(today + days_before, last_day))
  prove every day: Day {
    if stays_near(calendar) and calendar.draft(day).begins <= instant < calendar.draft(day).ends {
      at = day - first_day_reaching(instant)
      0 <= at < nearby.size and nearby[at].day == day and is_outcome(calendar, nearby[at])
    }
  }

  shifted = nearby.filter(each => each.spans(instant) and not each.skipped_opens.is_empty())
  Reply { answer: session_among(nearby, instant), shifted }
}

fn first_day_reaching(instant: Instant) -> Day { max(utc_day(instant) - days_after + 1, first_day) }

fn session_among(days: [TradingDay], instant: Moment) -> Answer {
  claim (result is :session(..)) == any each in days {
    any session in each.sessions { session.opens <= instant < session.closes }
  }

  claim if result is :session(session, date) {
    days.has(date) and date.sessions.has(session) and session.opens <= instant < session.closes
  }

  claim if result is :unknown(date) {
    days.has(date) and date.doubt is not none and date.begins <= instant < date.ends
  }

  // It's never called closed while a date in doubt might be open.
  claim if result is :no_session {
    every each in days {
      each.doubt is none or instant < each.begins or each.ends <= instant
    }
  }

  for each in days {
    if each.sessions.first_where(session => session.has(instant)) is some(session) {
      return :session(session, each)
    }
  }

  doubted = days.first_where(each => each.doubt is not none and each.spans(instant))
  :unknown(doubted else return :no_session)
}

// The answer is an opening after the instant, or a doubt that lasts past it.
pub spec fn is_ahead(calendar: Calendar, instant: Moment, answer: Answer) -> Bool {
  match answer {
    :session(session, date) => is_outcome(calendar, date)
      and is_held(calendar, date.day, session)
      and instant < session.opens
    :unknown(date) =>
      is_outcome(calendar, date) and is_in_doubt(calendar, date.day) and instant < date.ends
    :no_session => true
  }
}

// This date has no opening or doubt, after the instant, that should have been the answer instead.
pub spec fn has_none_sooner(calendar: Calendar, day: Day, instant: Moment, answer: Answer) -> Bool {
  draft = calendar.draft(day)
  if is_in_doubt(calendar, day) {
    return draft.ends <= instant or match answer {
      :session(found, _) => found.opens <= draft.begins
      :unknown(date) => date.begins <= draft.begins
      :no_session => false
    }
  }

  every session in draft.sessions {
    session.opens <= instant or match answer {
      :session(found, _) => found.opens <= session.opens
      :unknown(date) => date.begins < session.opens
      :no_session => false
    }
  }
}

pub spec fn is_next(calendar: Calendar, instant: Moment, answer: Answer) -> Bool {
  is_next_before(calendar, last_day + 1, instant, answer)
}

pub spec fn is_next_before(calendar: Calendar, end: Int, instant: Moment, answer: Answer) -> Bool {
  is_ahead(calendar, instant, answer) and every day: Day {
    if day < end { has_none_sooner(calendar, day, instant, answer) }
  }
}

// Finds the first session that opens after the instant. That's unknown if a date in doubt might
// have an earlier one.
pub fn next_session(calendar: Calendar, instant: Instant) -> Reply {
  claim if stays_near(calendar) { is_next(calendar, instant, result.answer) }

  var answer = Answer.no_session, shifted = List<TradingDay>()
  var first = first_day_reaching(instant)
  loop {
    invariant if stays_near(calendar) { is_next_before(calendar, first, instant, answer) }

    week = calendar.days(first, min(first + 6, last_day))
    for at, each in week {
      invariant if stays_near(calendar) { is_next_before(calendar, first + at, instant, answer) }

      proof one_more_date(calendar, each, instant, answer)
      if each.ends > instant and not each.skipped_opens.is_empty() { shifted.push(each) }
      answer = sooner(answer, each, instant)
    }

    first = next_week(calendar, week) else break
    if answer.time() is some(found) and found < utc_midnight(first - days_before) { break }
  }

  if answer.time() is some(found) { shifted.retain(each => each.begins <= found) }
  Reply { answer, shifted }
}

// Returns the date's first opening after the instant, if that beats the answer so far.
fn sooner(answer: Answer, trading_day: TradingDay, instant: Moment) -> Answer {
  if trading_day.ends <= instant { return answer }
  candidate = first_opening(trading_day, instant)
  if candidate.is_before(answer) { candidate } else { answer }
}

fn first_opening(trading_day: TradingDay, instant: Moment) -> Answer {
  if trading_day.doubt is not none { return :unknown(trading_day) }
  session = trading_day.sessions.first_where(each => each.opens > instant) else return :no_session
  :session(session, trading_day)
}

// The earliest that the exchange could open, by this answer.
fn Answer.time(self) -> Moment? {
  match self {
    :session(session, _) => session.opens
    :unknown(trading_day) => trading_day.begins
    :no_session => none
  }
}

// A known opening beats a doubt that begins at the same instant, since nothing can come sooner.
fn Answer.is_before(self, other: Answer) -> Bool {
  mine = @time() else return false
  theirs = other.time() else return true
  mine < theirs or (mine == theirs and self is :session(..))
}

// Returns the date on which to go on searching. A whole week with no hours repeats until some
// notice starts or stops applying, so a long closure is passed in one step.
fn next_week(calendar: Calendar, week: [TradingDay]) -> Day? {
  proved require week.size > 0 and week.size == min(7, last_day - week[0].day + 1)
  proved require every i, each in week {
    each.day == week[0].day + i and (not stays_near(calendar) or is_outcome(calendar, each))
  }

  claim if result is some(next) { next >= week[0].day + 7 }
  claim every day: Day {
    is_passed = day >= week[0].day + 7 and (result is none or (result is some(next) and day < next))
    if stays_near(calendar) and is_passed { is_quiet(calendar, day) }
  }

  first = week[0].day
  following = try Day.of(first + 7)
  has_hours = week.any(each => {
    not each.sessions.is_empty() or not each.skipped_opens.is_empty() or each.doubt is not none
  })

  if has_hours { return following }

  boundary = calendar.book.next_boundary(first)
  prove every day: Day {
    if stays_near(calendar) and first <= day < first + 7 { is_quiet(calendar, day) }
  } by {
    prove is_outcome(calendar, week[day - first])
  }

  prove every day: Day {
    if stays_near(calendar) and following <= day < (boundary else (last_day + 1)) {
      is_quiet(calendar, day)
    }
  } by {
    quiet_week_repeats(calendar, first, day)
  }

  max(following, try boundary)
}
