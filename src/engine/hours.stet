// Trading hours as they're written: wall-clock times, with no date or zone yet.
pub module

pub const minutes_per_day = 24 * 60

// Minutes from the midnight that begins a trading date. An overnight session may begin on the day
// before that date, or end on the day after.
pub type Minute = Int where -minutes_per_day <= it <= 2 * minutes_per_day

// One session's wall-clock times. It includes `opens`, but not `closes`.
pub data Period { opens: Minute, closes: Minute } where opens < closes

// One trading date's sessions, earliest first.
pub type Hours = List<Period> where is_in_order(it)

pub fn is_in_order(periods: [Period]) -> Bool {
  every i in 1..periods.size { periods[i - 1].closes <= periods[i].opens }
}

// Returns what's left of the regular sessions when trading stops at `cutoff`.
pub fn close_early(regular: Hours, cutoff: Minute) -> Hours {
  // No session is added or made longer.
  claim result.size <= regular.size
  claim every i, period in result {
    period.opens == regular[i].opens and period.closes <= regular[i].closes
  }

  // Trading stops at the cutoff, and no sooner.
  claim every period in result { period.closes <= cutoff }
  claim every i, period in regular {
    if period.opens < cutoff {
      i < result.size and result[i].closes == min(period.closes, cutoff)
    }
  }

  var kept = List<Period>()
  for period in regular {
    if period.opens >= cutoff { break }
    kept.push(Period { opens: period.opens, closes: min(period.closes, cutoff) })
  }

  kept
}

// An exchange's regular hours, from Monday to Sunday.
pub type Week = List<Hours> where it.size == 7

// Returns whether an overnight session runs into another day's, in this week or the next.
pub fn has_overlap(week: Week) -> Bool {
  for weekday, today in week {
    for days_later in 1..=2 {
      shift = days_later * minutes_per_day
      for later in week[(weekday + days_later) % 7] {
        if today.any(p => later.opens + shift < p.closes and p.opens < later.closes + shift) {
          return true
        }
      }
    }
  }

  false
}
