// Ranks the weeks or the zones that the schedule and the notices give, so that the highest serial
// can be found for each date.
import ./notices { Day, Entry, Notice, Serial, first_day, last_day }

// The schedule ranks below every serial.
pub const schedule_rank = -1

// A week or a zone that competes for a range of dates.
pub data Offer<T> { rank: Int, first: Day, last: Day, change: T }
  where rank >= schedule_rank, first <= last

pub fn schedule_offer<T>(take schedule: T) -> Offer<T> {
  Offer { rank: schedule_rank, first: first_day, last: last_day, change: schedule }
}

// `entries_in` picks out a notice's weeks or its zones.
pub fn offers_of<T: Copy + Equal>(
  schedule: T,
  notices: [Notice],
  entries_in: fn(Notice) -> [Entry<T>],
) -> List<Offer<T>> {
  claim are_offered(result, schedule, notices, entries_in)

  given =
    notices.flat_map(notice => entries_in(notice).map(entry => offer_of(notice.serial, entry)))
  given + [schedule_offer(schedule)]
}

fn offer_of<T: Copy>(rank: Serial, entry: Entry<T>) -> Offer<T> {
  Offer { rank, first: entry.first, last: entry.last, change: entry.change }
}

pub spec fn Offer.covers(self, day: Int) -> Bool { @first <= day <= @last }

pub spec fn is_schedule<T: Equal>(offer: Offer<T>, schedule: T) -> Bool {
  offer.rank == schedule_rank
    and offer.first == first_day
    and offer.last == last_day
    and offer.change == schedule
}

pub spec fn is_offer<T: Equal>(offer: Offer<T>, rank: Int, entry: Entry<T>) -> Bool {
  offer.rank == rank
    and offer.first == entry.first
    and offer.last == entry.last
    and offer.change == entry.change
}

// They're the schedule's and the notices' entries, and nothing else.
pub spec fn are_offered<T: Equal>(
  offers: [Offer<T>],
  schedule: T,
  notices: [Notice],
  entries_in: fn(Notice) -> [Entry<T>],
) -> Bool {
  (any offer in offers { is_schedule(offer, schedule) })
    and (every notice in notices {
      every entry in entries_in(notice) {
        any offer in offers { is_offer(offer, notice.serial, entry) }
      }
    })
    and every offer in offers {
      is_schedule(offer, schedule) or any notice in notices {
        any entry in entries_in(notice) { is_offer(offer, notice.serial, entry) }
      }
    }
}
