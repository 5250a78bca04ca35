// debateflow [--ballot | --through SPEECH] [FILE]
//
// Reads a flow, links its notes into a graph, and reports what each side dropped.
import cli
import io
import printf
import system
import ./ballot
import ./graph
import ./mistakes { Mistakes }
import ./notation
import ./outline
import ./report

// Reports which points in a debate flow went unanswered.
//
// Reads FILE, or standard input if there's none. A flow has these lines:
//
//   order: policy               or ld, or a list such as PM=gov LO=opp
//   1AC.1: text                 point 1 of the speech 1AC
//   1NC.1 >1AC.1: text          answers 1AC.1
//   2AC.1 ^1AC.1: text          repeats 1AC.1
//   1NC.2 >1AC.2-4,1AC.6: text  answers several points at once
//   group econ: 1AC.2-4         names a group, for >econ or ^econ
data Options {
  file: cli.FileOrDash?,
  ballot: Bool,    // print a ballot of the drops that decide the round, in place of the report
  through: Text?,  // report the round as it stood when this speech ended
}
  where not ballot or through is none,
    "--ballot needs a finished round, so it can't go with --through"

Options is cli.Cli { file as "FILE", through as "--through SPEECH" }

// The name given to --through isn't in the flow's order.
type UnknownSpeech { name: Text }

const exit_bad_flow: u8 = 1
const exit_unreadable: u8 = 2
const exit_wrong_option: u8 = 2
const exit_output_lost: u8 = 3

fn report_on(input: [u8], as_ballot: Bool = false, through: Text? = none) -> Text {
  proved require not as_ballot or through is none

  // The claims on `link` and `render` carry over, since only the stop comes between the steps.
  claim before graph.link(flow) {
    last notation.parse returned parsed and identical(parsed, flow)
  }

  claim before report.render(shown, _) {
    last graph.link returned linked
      and if through is some(name) {
        linked.order.find(name) is some(speech) and graph.is_stopped_after(linked, speech, shown)
      } else {
        identical(linked, shown)
      }
  }

  claim before report.render_ballot(shown, _) {
    last graph.link returned linked and identical(linked, shown)
  }

  claim if succeeds and not as_ballot {
    any report.render(_, _) returned text { text == result }
  }

  claim if succeeds and as_ballot {
    any report.render_ballot(_, _) returned text { text == result }
  }

  // A flow is only refused for a mistake that one of the steps found.
  claim (fails Mistakes { .. })
    == (notation.decode failed or notation.parse failed or graph.link failed)

  // And --through is only refused for a speech that the order lacks.
  claim if fails UnknownSpeech { name } {
    through == name and last graph.link returned linked and linked.order.find(name) is none
  }

  // The whole flow is linked first, so that a mistake in a later speech is still an error.
  var round = graph.link(notation.parse(notation.decode(input)))
  if as_ballot { return report.render_ballot(round, ballot.of(round)) }

  if through is some(name) {
    speech = round.order.find(name) else fail UnknownSpeech { name }
    round = graph.stop_after(round, speech)
  }

  report.render(round, outline.of(round))
}

fn read_input(file: cli.FileOrDash?) -> List<u8> { io.reader_or_stdin(file?.path()).read_all() }

fn print_mistakes(file: cli.FileOrDash?, mistakes: Mistakes) {
  source = file?.text() else "-"
  for mistake in mistakes.all {
    io.print_error(printf.replace_control_chars("{source}:{mistake.line}: {mistake.message}"))
  }
}

fn main() -> u8 {
  // Nothing is printed for a flow with a mistake, and it never exits with 0.
  claim before io.with_stdout(_) { report_on returned _ }
  claim if report_on failed Mistakes { .. } { result == exit_bad_flow }

  // Nor is anything printed for an unknown speech, which is a wrong option.
  claim if report_on failed UnknownSpeech { .. } { result == exit_wrong_option }

  // Any other flow's report is printed whole, or else the exit code says that it wasn't.
  claim not (report_on returned _)
    or (result == exit_output_lost and io.with_stdout failed)
    or (result == 0 and any report_on(_, _) returned text { io.printed() == text.bytes })
  claim never uses Stdout except [io.with_stdout, cli.read, cli.report]

  options = cli.read<Options>("debateflow") catch e { return cli.report(e) }
  input = read_input(options.file) catch e { return io.report(exit_unreadable, "debateflow: {e}") }
  output = report_on(input, options.ballot, options.through) catch e {
    match e {
      Mistakes(mistakes) => {
        print_mistakes(options.file, mistakes)
        return exit_bad_flow
      }
      UnknownSpeech(unknown) => {
        name = system.unquoted_line(unknown.name)
        return io.report(
          exit_wrong_option,
          "debateflow: --through: the order has no speech '{name}'",
        )
      }
    }
  }

  io.with_stdout(add => add(output)) catch e {
    return io.report(exit_output_lost, "debateflow: the report is incomplete: {e}")
  }

  0
}
