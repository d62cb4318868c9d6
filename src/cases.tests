// The exchanges and notices that model.tests draws from, and the mail that says them. Dates are
// counted from the Friday before a clock change, and instants in minutes from its midnight in UTC.
import time
import extract/sample_mail { attached, enveloped, forwarded, html_part, multipart }

pub table Season | zone: Str             | friday: Str  | change_at: Int | before: Int | after: Int {
  spring         | "America/New_York"    | "2027-03-12" | 3300           | -300        | -240
  autumn         | "America/New_York"    | "2027-11-05" | 3240           | -240        | -300
  half_hour      | "Australia/Lord_Howe" | "2027-10-01" | 2370           | 630         | 660
  at_midnight    | "America/Santiago"    | "2027-09-03" | 3120           | -240        | -180
}

pub fn Season.at(self, minute: Int) -> Moment {
  (time.Date.parse(@friday) else panic("no such date")).start_of_day() + 1m * minute
}

pub fn Season.date(self, day: Int) -> time.Date { time.date(@at(day * 1440)) }

pub table SampleWeek | line: Str {
  with_lunch         | "Mon-Fri: 09:00-12:00, 13:00-16:00"
  from_the_eve       | "Mon-Fri: 17:00(-1)-16:15"
  from_sunday        | "Sun-Thu: 00:10-01:45, 02:15-11:30"
  past_midnight      | "Mon-Fri: 09:00-15:00, 21:00-02:30(+1)"
  six_days           | "Mon-Thu: 09:00-12:00, 13:00-16:00\nFri-Sat: 09:00-11:00"
}

fn SampleWeek.as_week(self) -> Text { @line.replace(": ", " ").replace("\n", "; ") }

pub table Change | label: Str | value: Str {
  holiday        | "Hours"    | "closed"
  regular        | "Hours"    | "regular"
  half_day       | "Hours"    | "close at 11:00"
  morning        | "Hours"    | "09:00-11:00"
  late           | "Hours"    | "close at 20:00"
  small_hours    | "Hours"    | "close at 02:20"
  on_the_eve     | "Hours"    | "close at 20:00(-1)"
  after_midnight | "Hours"    | "close at 02:20(+1)"
  night          | "Hours"    | "01:00-02:00, 02:00-03:00, 04:00-06:00"
  brief          | "Hours"    | "00:20-00:40, 01:35-02:05, 02:10-02:25, 02:50-03:05"
  overnight      | "Hours"    | "18:00-10:00(+1)"
  eve            | "Hours"    | "15:00(-1)-08:00"
  tokyo          | "Zone"     | "Asia/Tokyo"
  fixed          | "Zone"     | "UTC-09:45"
  home           | "Zone"     | ""
  withdrawal     | ""         | ""
}

pub table Reason | written: Str      | shown: Str {
  blank          | ""                | ""
  storm          | "Storm"           | "Storm"
  fire           | "A   small fire"  | "A small fire"
  bell           | "Bell\u{7}"       | "Bell\u{fffd}"
  struck         | "F\u{336}og Rain" | ""
}

pub type Format = plain | html | sheet | text_file | forwarded

pub type Fault =
  | bad_date
  | bad_replaces
  | bad_week
  | misspelled
  | unknown_column
  | in_pdf
  | no_dates
  | bare_zone

pub type Number = Int where 1 <= it <= 7
pub type Offset = Int where 0 <= it <= 4

pub data Draw {
  serial: Number,
  replaces: Number?,
  first: Offset,
  last: Offset,
  change: Change,
  week: SampleWeek?,  // its dates get this too, or only this if its change is a withdrawal
  zone: Change?,      // if this is a zone and its change is Hours, its dates get both
  is_listed: Bool,    // its dates are named one by one, and not as a range
  format: Format,
  reason: Reason?,
  is_reason_first: Bool,  // it's above the dates
}

// A notice can only replace an earlier one, its dates have to run forward, and it has to do
// something.
pub fn Draw.made_valid(self) -> Draw {
  replaces: Number? = if @replaces is some(serial) and serial < @serial { serial } else { none }
  does_nothing = @change == :withdrawal and replaces is none and @week is none
  change = if does_nothing { Change.holiday } else { @change }
  zone = if change.label == "Hours" and @zone?.label == "Zone" { @zone } else { none }
  Draw { ..self, replaces, change, zone, last: max(@first, @last) }
}

// The same dates in the other wording and in another format, which may or may not mean the same.
// Its reason is another too.
pub fn Draw.reworded(self) -> Draw {
  format = Format.all[(Int(@format) + 1) % Format.all.size]
  reason = @reason.map(old_one => Reason.all[(Int(old_one) + 1) % Reason.all.size])
  Draw { ..self, is_listed: not @is_listed, format, reason }
}

pub type Fields = List<(Text, Text)>

fn Draw.fields(self, season: Season) -> Fields {
  var fields: Fields = [("Exchange", "X"), ("Serial", "{@serial}")]
  verb = if @change == :withdrawal { "Withdraws" } else { "Replaces" }
  if @replaces is some(serial) { fields.push((verb, "{serial}")) }
  if @change == :withdrawal and @week is none { return fields }

  dates = if @is_listed {
    List.filled_by(@last - @first + 1, i => "{season.date(@last - i)}").join(", ")
  } else {
    "{season.date(@first)} to {season.date(@last)}"
  }

  fields.push(("Dates", dates))
  if @week is some(week) { fields.push(("Weekly hours", week.as_week())) }
  if @change == :withdrawal { return fields }

  for given in [some(@change), @zone] {
    change = given else continue
    fields.push((change.label, if change == :home { season.zone } else { change.value }))
  }

  fields
}

pub fn Draw.mail(self, season: Season) -> Text {
  var fields = @fields(season)
  if @reason is some(reason) {
    fields.insert(if @is_reason_first { 2 } else { fields.size }, ("Reason", reason.written))
  }

  @format.mail(fields)
}

pub fn Format.mail(self, fields: Fields) -> Text { enveloped(written(self, fields)) }

// A mail that gives this serial and can't be read. It replaces nothing, unless its fault needs
// that.
pub fn faulty_mail(serial: Number, fault: Fault, format: Format) -> Text {
  heading: Fields = [("Exchange", "X"), ("Serial", "{serial}")]
  holiday: Fields = [("Dates", "2027-03-15"), ("Hours", "closed")]
  enveloped(match fault {
    :bad_date => written(format, heading + [("Dates", "2027-02-30"), ("Hours", "closed")])
    :bad_replaces => written(format, heading + [("Replaces", "none")] + holiday)
    :bad_week => written(format, heading + holiday + [("Weekly hours", "Mon closed; Mon closed")])
    :misspelled => written(format, heading + holiday + [("Reason", "a slip"), ("Replace", "0")])
    :unknown_column => written(:sheet, heading + holiday + [("Remarks", "")])
    :in_pdf => with_file(written(format, heading + [("Withdraws", "0")]), "hours.pdf", "%PDF")
    :no_dates => written(format, heading + [("Replaces", "0")])
    :bare_zone => written(format, heading + holiday + [("Zone", "EST")])
  })
}

fn written(format: Format, fields: Fields) -> Text {
  lines = fields.map(((label, value)) => "{label}: {value}").join("\n")
  match format {
    :plain => "\nDear members,\n\n{lines}\n\nRegards"
    :html => {
      paragraphs = fields.map(((label, value)) => "<p><b>{label}:</b>&nbsp;{value}</p>")
      html_part(paragraphs.join(""))
    }
    :sheet => {
      header = fields.map(((label, _)) => label).join(",")
      row = fields.map(((_, value)) => "\"{value}\"").join(",")
      with_file("\nExchange: X\nSerial: {fields[1].1}", "notice.csv", "{header}\r\n{row}\r\n")
    }
    :text_file => with_file("\nSee the file.", "notice.txt", lines)
    :forwarded => forwarded("Subject: Notice\n\n{lines}")
  }
}

fn with_file(body: Str, name: Str, contents: Str) -> Text {
  multipart("mixed", [body, attached(name, contents)], boundary: name)
}
