// Asks the real main about some mail, on a simulated machine.
import server/scenarios { CommandResult, run_command }
import ./main

const usual_schedules = """
  Exchange: XNYS
  Zone: America/New_York
  Mon-Fri: 09:30-16:00

  Exchange: XTKS
  Zone: Asia/Tokyo
  Mon-Fri: 09:00-11:30, 12:30-15:30

  Exchange: XLON
  Zone: Europe/London
  Mon-Fri: 08:00-16:30

  Exchange: XTAE
  Zone: Asia/Jerusalem
  Sun-Thu: 10:00-17:30

  Exchange: XSGE
  Zone: Asia/Shanghai
  Mon-Fri: 09:00-15:00

  Exchange: XCME
  Zone: America/Chicago
  Mon-Fri: 09:00-18:00
  """

// The machine's files, by name.
pub type Inputs { files: List<(Text, Text)> }

// The schedules are in "hours", and the mails in "box".
pub fn given(mails: [Text], schedules: Str = usual_schedules) -> Inputs {
  Inputs { files: [("hours", schedules), ("box", mails.join(""))] }
}

// A question has to name this one with -m.
pub fn Inputs.with_mailbox(self, name: Str, mails: [Text]) -> Inputs {
  var files = copy @files
  files.push((name, mails.join("")))
  Inputs { files }
}

pub fn Inputs.run(self, arguments: Str) -> CommandResult {
  files: List<(Str, [u8])> = @files.map(file => (file.0[..], file.1.bytes))
  var outcome: CommandResult? = none
  scenarios.run(main.main, autostart: false, files: files, () => {
    outcome = run_command(arguments)
  })

  outcome else panic("the command has run")
}

pub fn Inputs.ask(self, question: Str) -> CommandResult { @run("-s hours -m box {question}") }

// `warnings` are the lines of standard error, without the program's name.
pub fn Inputs.expect_answer(self, question: Str, exit_code: u8, lines: Str, warnings: Str = "") {
  stderr = warnings.lines().map(line => "sessions: {line}\n").join("")
  expect @ask(question) == CommandResult { exit_code, stdout: "{lines}\n", stderr }
}

// `flaws` say where each unreadable notice is, and what's wrong with it.
pub fn Inputs.expect_unreadable(self, question: Str, flaws: Str) {
  @expect_answer(question, 3, "unknown: a notice can't be read", flaws)
}

pub fn Inputs.expect_bad_input(self, question: Str, message: Str) {
  expect @ask(question) == CommandResult { exit_code: 2, stderr: "sessions: {message}\n" }
}

// The rest are messages that the tests of several files expect.
pub const zone_forms =
  "Give a name with a slash, such as America/New_York, or UTC, or an offset such as UTC-05:00"

pub fn needs_mark(date: Str, time: Str) -> Text {
  "box, mail 1 \"Hi\": on {date}, \"close at {time}\" is in a session only on the day before "
    + "or after. Mark an overnight time (-1) or (+1)"
}
