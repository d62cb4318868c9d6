// Asks the real main about some mail, on a simulated machine.
import server/scenarios { CommandResult, run_command }
import ./main

const schedules = """
  Exchange: XNYS
  Zone: America/New_York
  Mon-Fri: 09:30-16:00

  Exchange: XTKS
  Zone: Asia/Tokyo
  Mon-Fri: 09:00-11:30, 12:30-15:30
  """

// `problem` is why the last of the mails can't be read.
pub fn expect_unreadable(mails: [Text], question: Str, problem: Str) {
  warning = "sessions: box, mail {mails.size} \"Hi\": {problem}\n"
  expect_answer(mails, question, 3, "unknown: a notice can't be read", warning)
}

pub fn expect_answer(mails: [Text], question: Str, exit_code: u8, lines: Str, stderr: Str = "") {
  mailbox = mails.join("")
  files: [(Str, [u8])] = [("hours", schedules.bytes), ("box", mailbox.bytes)]
  scenarios.run(main.main, autostart: false, files: files, () => {
    expect run_command("-s hours -m box {question}")
      == CommandResult { exit_code, stdout: "{lines}\n", stderr }
  })
}
