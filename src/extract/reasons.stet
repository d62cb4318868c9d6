// The reasons that notices give for their Hours. They're kept beside a notice and not in it, so the
// engine never sees them, and they can't make a conflict or change an hour.
pub module

import engine/calendar { TradingDay }
import engine/notices { Day, Serial }
import ./values { DateRange }

// Reasons, in the order written, and the dates whose Hours they're given with.
pub data Explanation { dates: List<DateRange>, reasons: List<Text> }

fn Explanation.covers(self, day: Day) -> Bool {
  @dates.any(range => range.first <= day <= range.last)
}

// One exchange's reasons: for each serial, the explanations of each of its versions.
pub data Reasons { versions: Map<Serial, Set<List<Explanation>>> }

// Returns the reasons given with the Hours that win the date, which may have repeats.
pub fn Reasons.on(self, date: TradingDay) -> List<Text> {
  if date.doubt is not none { return [] }

  serial = date.hours_serial else return []
  versions = @versions.get(serial) else return []
  given = versions.map(version => {
    version.filter(each => each.covers(date.day)).flat_map(each => each.reasons)
  })

  // The order in which the versions were read mustn't show.
  given.sorted_by(reasons => (-reasons.size, reasons[..])).flat_map(reasons => reasons)
}
