// The reasons that notices give for their Hours. They're kept beside a notice and not in it, so the
// engine never sees them, and they can't make a conflict or change an hour.
pub module

import engine/calendar { TradingDay }
import engine/notices { Day, Serial }
import ./values { DateRange }

// Reasons, in the order written, and the dates whose Hours they're given with.
pub data Explanation { dates: List<DateRange>, reasons: List<Text> }

fn Explanation.covers(self, day: Day) -> Bool {
  @dates.any(range => range.first <= day <= range.last)
}

// One exchange's reasons: for each serial, the explanations of each of its versions.
pub data Reasons { versions: Map<Serial, Set<List<Explanation>>> }

pub spec fn gives(explanations: [Explanation], day: Day, reason: Text) -> Bool {
  any each in explanations {
    each.reasons.has(reason) and any range in each.dates { range.first <= day <= range.last }
  }
}

pub spec fn Reasons.lists(self, serial: Serial, version: List<Explanation>) -> Bool {
  @versions.has(serial) and @versions[serial].has(version)
}

// Returns the reasons given with the Hours that win the date, which may have repeats.
pub fn Reasons.on(self, date: TradingDay) -> List<Text> {
  claim every reason: Text {
    result.has(reason)
      == (date.doubt is none
        and date.hours_serial is some(serial)
        and any version: List<Explanation> {
          @lists(serial, version) and gives(version, date.day, reason)
        })
  }

  if date.doubt is not none { return [] }

  serial = date.hours_serial else return []
  versions = @versions.get(serial) else return []
  given = versions.map(version => given_on(version, date.day))
  spec listed = versions.keys()
  prove every i, reasons in given {
    @lists(serial, listed[i])
      and every reason: Text { reasons.has(reason) == gives(listed[i], date.day, reason) }
  }

  in_fixed_order(given)
}

// The order in which the versions were read mustn't show.
fn in_fixed_order(given: [List<Text>]) -> List<Text> {
  claim every reason: Text {
    result.has(reason) == any reasons in given { reasons.has(reason) }
  }

  given.sorted_by(reasons => (-reasons.size, reasons[..])).flat_map(reasons => reasons)
}

fn given_on(version: [Explanation], day: Day) -> List<Text> {
  claim every reason: Text { result.has(reason) == gives(version, day, reason) }

  version.filter(each => each.covers(day)).flat_map(each => each.reasons)
}
