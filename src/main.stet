import cli
import io
import system
import zone
import engine/calendar { Calendar, Schedule }
import engine/clocks { utc_day }
import engine/notices { Day, date_of, last_day }
import engine/queries { Instant }
import extract/archive { Archive }
import extract/schedules
import extract/values { DateRange, Invalid, invalid }
import report/answers
import report/check
import report/listing
import report/wording { Report }

// Says when exchanges are in session, from their weekly schedules and their notice mail.
data Options {
  mail: Mailboxes,      // an mbox file of notices
  schedules: cli.File,  // the file of regular weekly hours
  command: Command,
}

type Mailboxes = List<cli.File> where it.size > 0, "is required"

type Command =
  | status(exchange: Text, instant: Text?)  // say whether it's open at an instant, or now
  | next_open(exchange: Text, instant: Text?)  // say when its next session opens
  | calendar(exchange: Text, first: Text, last: Text)  // print its sessions on a range of dates
  | check(first: Text?, last: Text?)  // list conflicts, unreadable mail and skipped hours

Options is cli.Cli {
  mail as "-m --mail FILE", schedules as "-s --schedules FILE", command as "COMMAND"
}

const bad_input_code = 2

fn main() -> u8 {
  options = cli.read<Options>("sessions") catch e { return cli.report(e) }
  verdict = run(options) catch e {
    message = match e {
      Invalid(problem) => problem.reason
      io.Error(problem) => "{problem.unquoted()}"
    }

    return io.report(bad_input_code, "sessions: {system.unquoted_line(message)}")
  }

  verdict.exit_code
}

type Desk { schedules: Map<Text, Schedule>, archive: Archive }

fn run(options: Options) -> wording.Verdict {
  desk = Desk { schedules: read_schedules(options.schedules), archive: read_archive(options.mail) }
  report = match options.command {
    :status(exchange, text) => {
      instant = parse_instant(text)
      desk.ask(exchange, calendar => answers.status(calendar, instant))
    }
    :next_open(exchange, text) => {
      instant = parse_instant(text)
      desk.ask(exchange, calendar => answers.next_open(calendar, instant))
    }
    :calendar(exchange, first, last) => {
      range = date_range(values.parse_day(first), values.parse_day(last))
      reasons = desk.archive.reasons_for(values.parse_exchange(exchange))
      desk.ask(exchange, calendar => listing.list_days(calendar, reasons, range))
    }
    :check(first, last) => check.review(desk.archive, desk.schedules, check_range(first, last))
  }

  for warning in report.warnings { Log.line("sessions: {system.unquoted_line(warning)}") }
  io.with_stdout(add => for line in report.lines { add("{line}\n") })
  report.verdict
}

fn Desk.ask(self, name: Str, question: fn(Calendar) -> Report) -> Report {
  exchange = values.parse_exchange(name)
  schedule = @schedules.get(exchange) else fail invalid("{exchange} has no schedule")
  calendar = @archive.calendar_for(exchange, schedule) catch e { return answers.blocked(e) }
  var report = question(calendar)
  report.warnings.append(answers.unused_mail(@archive, @schedules))
  report
}

// An instant needs its offset, since a bare time could be the desk's or the exchange's.
fn parse_instant(given: Text?) -> Instant {
  moment = if given is some(text) {
    zone.parse_iso8601(text)?.moment()
      else fail invalid("\"{text}\" isn't an instant with an offset, such as 2027-11-26T14:30Z")
  } else {
    Clock.now()
  }

  Instant.of(moment) else fail invalid("{moment} is outside the years 1 to 9998")
}

fn date_range(first: Day, last: Day) -> DateRange {
  if last < first { fail invalid("{date_of(last)} is before {date_of(first)}") }
  DateRange { first, last }
}

// Unless it's told otherwise, `check` looks a year ahead from today.
fn check_range(first: Text?, last: Text?) -> DateRange {
  start = if first is some(text) { values.parse_day(text) } else { utc_day(parse_instant(none)) }
  end = if last is some(text) { values.parse_day(text) } else { min(start + 366, last_day) }
  date_range(start, end)
}

fn read_schedules(file: cli.File) -> Map<Text, Schedule> {
  text = io.read_text(file.path())
  schedules.parse(text) catch e { fail invalid("{file.text()}: line {e.line}: {e.reason}") }
}

fn read_archive(files: [cli.File]) -> Archive {
  var archive = Archive()
  for file in files {
    var reader = io.reader(file.path())
    archive.add_mailbox(file.text(), () => reader.next()) catch e {
      if e is io.Error(problem) { fail problem }
      fail invalid("{file.text()}: {e}")
    }
  }

  archive
}
