// The report of `check`: what a person has to settle, and what they should know.
pub module

import engine/agreement { are_alike }
import engine/book { Book }
import engine/calendar { Calendar, Schedule }
import engine/notices { Day, Notice, Serial, date_of }
import extract/archive { Archive, blocks }
import extract/fields { Finding }
import extract/values { DateRange }
import ./wording { Report, flaw_line, from_mail, skipped_notes }

// Overlaps and skipped hours are looked for in `range`, since clocks go on shifting forever.
pub fn review(archive: Archive, schedules: Map<Text, Schedule>, range: DateRange) -> Report {
  var problems = List<Text>(), notes = List<Text>()
  for finding in archive.findings {
    if finding.exchange is none { problems.push("unreadable: {flaw_line(finding)}") }
  }

  for code in archive.unscheduled(schedules) {
    problems.push("no schedule: {code} has notices but no schedule")
  }

  for code in schedules.keys().sorted() {
    own = archive.findings_for(code, schedules[code])
    calendar = Calendar(schedules[code], own.filter_map(finding => finding.notice))
    problems.append(notice_problems(code, own, calendar.book))
    calendar.each_day(range.first, range.last, each => {
      if each.doubt is some(:overlaps(other)) {
        problems.push("overlap: {code} on {date_of(each.day)}, with a session of {date_of(other)}")
      }

      for note in skipped_notes(each) {
        notes.push("clock shift: {code} on {date_of(each.day)}, {note}")
      }
    })

    notes.append(open_ended_lines(code, own, calendar.book))
  }

  for source in archive.without_notice + archive.unread {
    notes.push("no notice: {from_mail(source)}")
  }

  if problems.is_empty() {
    return Report { verdict: :yes, lines: notes + ["nothing to settle"] }
  }

  Report { verdict: :unknown, lines: problems + notes }
}

fn notice_problems(code: Str, own: [Finding], book: Book) -> List<Text> {
  var lines = own
    .filter(finding => blocks(finding, code, book))
    .map(finding => "unreadable: {flaw_line(finding)}")

  var by_serial = Map<Serial, List<Finding>>()
  for finding in own {
    if finding.notice is some(notice) { by_serial.get_or_insert(notice.serial, []).push(finding) }
  }

  for serial in book.conflicts() {
    lines.push("conflict: {code} notice {serial}")
    lines.append(version_lines(book, by_serial[serial]))
  }

  lines
}

// Sessions from a date onward are hours like any other, so they overrule even a later notice's
// week.
fn open_ended_lines(code: Str, own: [Finding], book: Book) -> List<Text> {
  var starts = List<(Serial, Day)>(), week_ends = List<(Serial, Day)>()
  for finding in own {
    notice = finding.notice else continue
    if book.is_replaced(notice.serial) { continue }
    if finding.open_ended_from is some(first) { starts.push((notice.serial, first)) }
    if notice.weeks.last() is some(entry) { week_ends.push((notice.serial, entry.last)) }
  }

  var pairs = Set<(Serial, Serial)>()
  for (earlier, first) in starts {
    for (later, last) in week_ends {
      if earlier < later and first <= last { pairs.add((earlier, later)) }
    }
  }

  pairs.keys().sorted().map(((earlier, later)) => {
    "open-ended: {code} notice {earlier} may hide the weekly hours of notice {later}"
  })
}

// Copies of one version get the same number, so that a person can see which mails agree.
fn version_lines(book: Book, findings: [Finding]) -> List<Text> {
  var versions = List<Notice>(), numbered = List<(Int, Text)>()
  for finding in findings {
    notice = finding.notice else panic("only a notice has a serial")
    index =
      versions.find_where(version => are_alike(book.timetable, version, notice)) else versions.size
    if index == versions.size { versions.push(notice) }
    numbered.push((index + 1, from_mail(finding.source)))
  }

  numbered.sort_by(((number, _)) => number)
  numbered.map(((number, source)) => "  version {number}: {source}")
}
