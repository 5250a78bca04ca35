// Tests the command's input and output, and lets the tests in tests/ run the whole program.
import tasks
import server/scenarios { CommandResult, run_command, start_command, write_file }

const round = """
  order: policy
  1AC.1: Warming is real
  1AC.2: The plan cuts emissions
  1NC.1 >1AC.1: The models are wrong
  2AC.1: Jobs add-on
  2NC.1 >1AC.2: Emissions move abroad
  1AR.1: Emissions stay home
  2NR.1 >2AC.1: No jobs
  2AR.1:
  """

pub fn report_of(flow: Str, through: Text? = none) -> Text { report_on(flow, through: through) }
pub fn ballot_of(flow: Str) -> Text { report_on(flow, as_ballot: true) }

// Runs the real main on a simulated machine, whose file `round` is a sound flow and `bad` isn't.
pub fn with_tool(scene: fn()) {
  scenarios.run(main, autostart: false, files: [("round", round), ("bad", "order: ld\nx")], scene)
}

// Runs the tool with --through, on a file and on standard input.
pub fn expect_through(speech: Str, flow: Str, expected: Str) {
  with_tool(() => {
    write_file("round.flow", flow)
    expect run_command("--through {speech} round.flow") == CommandResult { stdout: expected }
    expect run_command("--through {speech}", input: flow) == CommandResult { stdout: expected }
  })
}

test "the report says what each side dropped, and where" with scenarios {
  expected = """
    Order: 1AC 1NC 2AC 2NC 1NR 1AR 2NR 2AR
    No notes, so taken as silent: 1NR

    Dropped by aff: 2
      in 2AC
        1NC.1  The models are wrong
      in 1AR
        2NC.1  Emissions move abroad

    Dropped by neg: 3
      in 1NC
        1AC.2  The plan cuts emissions
            answered later by 2NC.1
      in 2NC/1NR
        2AC.1  Jobs add-on
      in 2NR
        1AR.1  Emissions stay home
            first made after neg's last chance for a new response

    Disallowed: 1
      2NR.1  No jobs
          disallowed: new response to 2AC.1 in a final speech

    Covered: 1
      1AC.1  Warming is real
          covered by 1NC.1

    No speech left to answer: 1
      2AR.1

    """
  with_tool(() => {
    expect run_command("round") == CommandResult { stdout: expected }
    expect run_command("", input: round) == CommandResult { stdout: expected }
    expect run_command("-", input: round) == CommandResult { stdout: expected }
  })
}

test "a missing file or a wrong option exits with 2" with scenarios {
  with_tool(() => {
    expect run_command("x")
      == CommandResult { exit_code: 2, stderr: "debateflow: \"x\": no such file or folder\n" }
    expect run_command("--fast").exit_code == 2
    expect run_command("--help").stdout.contains("order: policy")
  })
}

test "a note's text can't control the terminal" {
  expect report_on("order: ld\n1AC.1: a\tb\u{1b}[2J").contains("1AC.1  a b\u{fffd}[2J\n")
  expect ballot_of("order: ld\n1AC.1: a\tb\u{1b}[2J").contains("1AC.1  a b\u{fffd}[2J\n")
}

test "damaged input gets a report or mistakes" (position: u16, new_byte: u8?) {
  var input = copy round.bytes
  index = Int(position) % input.size
  if new_byte is some(byte) { input[index] = byte } else { input.truncate(index) }
  expect tasks.isolated(limits: tasks.Limits { cpu: :total(1s), memory: 1 << 28 }, () => {
    output = report_on(input) catch Mistakes(mistakes) { return not mistakes.all.is_empty() }
    output.starts_with("Order: ")
  })
}

test "a reader that goes away ends the tool with 141" with scenarios {
  with_tool(() => {
    process = start_command("round")
    process.close_output()
    expect process.wait_for_exit(1m) == 141
  })
}
