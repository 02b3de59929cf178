// crane-moves [--time 10s] [FILE]
//
// Reads a bay, plans its lifts, and prints the verdict and the driver's sheet.
import cli
import io
import system
import ./bay { Bay }
import ./obstacle { Obstacle }
import ./outcome { Outcome }
import ./plan { extra_lifts_in, has_no_plan }
import ./planner
import ./sheet

// Plans how to dig containers out of a bay in pickup order, with the fewest extra lifts.
data Options {
  file: cli.FileOrDash?,  // the bay, which is otherwise read from standard input
  time: Duration = 10s,   // how long to search
}

Options is cli.Cli { file as "FILE", time as "-t --time" }

const bad_input: u8 = 2
const lost_output: u8 = 3

table exit_code(outcome: Outcome) -> u8 {
  :shortest(_) or :unproved(_, _) => 0
  :impossible(_)                  => 1
  :undecided(_)                   => 4
}

fn extra_lifts(count: Int) -> Text { count.with_noun("extra lift", "extra lifts") }

fn why_impossible(cause: Obstacle?) -> Text {
  match cause {
    some(:too_heavy(container)) =>
      "{container.name} has to move, but the crane can't lift {bay.tonnes_text(container.weight)}"
    some(:no_room(container)) =>
      "the other stacks have no room for what's on top of {container.name}"
    some(:jammed) | none => "no sequence of allowed lifts serves every truck"
  }
}

spec fn counted(words: [u8], lifts: Int) -> [u8] {
  words + decimal_with_commas(lifts) + " extra lift"
}

fn verdict(outcome: Outcome) -> Text {
  claim result.starts_with("Shortest plan") == (outcome is :shortest(_))
  claim result.starts_with("Impossible") == (outcome is :impossible(_))

  // Each figure is printed after the words that it belongs to.
  claim match outcome {
    :shortest(plan) => result.starts_with(counted("Shortest plan: ", extra_lifts_in(plan.moves)))
    :unproved(plan, at_least) => result.starts_with(
      counted("Best plan found in time: ", extra_lifts_in(plan.moves))
    ) and result.contains("none has fewer than " + decimal_with_commas(at_least) + ".")
    :impossible(_) => true
    :undecided(at_least) => result.contains(counted("It would need at least ", at_least))
  }

  match outcome {
    :shortest(plan) => "Shortest plan: {extra_lifts(plan.extra_lifts())}. No plan has fewer."
    :unproved(plan, at_least) => "Best plan found in time: {extra_lifts(plan.extra_lifts())}.\n"
      + "A shorter one may exist, but none has fewer than {at_least.with_commas()}. Search for longer with --time."
    :impossible(cause) => "Impossible: {why_impossible(cause)}."
    :undecided(at_least) => "Out of time: no plan was found, but the bay may still have one.\n"
      + "It would need at least {extra_lifts(at_least)}. Search for longer with --time."
  }
}

fn print_outcome(outcome: Outcome) {
  // The verdict and the sheet are about the same outcome, and a plan never comes without its sheet.
  claim before verdict(described) { described == outcome }
  claim if succeeds {
    verdict returned _ and if outcome is :shortest(_) | :unproved(_, _) { sheet.write returned _ }
  }

  claim before sheet.write(written, _) {
    outcome is :shortest(plan) | :unproved(plan, _) and plan == written
  }

  io.with_stdout(add => {
    add("{verdict(outcome)}\n")
    if outcome is :shortest(plan) | :unproved(plan, _) {
      add("\n")
      sheet.write(plan, piece => add(piece))
    }
  })
}

fn read_bay(file: cli.FileOrDash?) -> Bay {
  // The bay is parsed from all of the input, so the claims of `parse` are about that.
  claim if succeeds {
    last io.Reader.read_all returned input
      and any bay.parse(text) returned parsed { text.bytes == input and parsed == result }
  }

  reader = io.reader_or_stdin(file?.path())
  bytes = reader.read_all()
  bay.parse(bytes.utf8() else fail bay.Mistake { line: none, message: "the bay isn't UTF-8 text" })
}

fn report_error(code: u8, message: Str) -> u8 {
  io.report(code, "crane-moves: {system.unquoted_line(message)}")
}

fn main() -> u8 {
  // The verdict that's printed is true of the bay that was read.
  claim before verdict(outcome) {
    last read_bay returned problem and outcome.is_true_of(problem)
  }

  // So is the exit code for an impossible bay.
  claim if result == 1 { last read_bay returned problem and has_no_plan(problem) }

  options = cli.read<Options>("crane-moves") catch e { return cli.report(e) }
  problem = read_bay(options.file) catch e {
    return report_error(bad_input, match e {
      bay.Mistake { line: some(line), message } => "line {line}: {message}"
      bay.Mistake { message, .. } => message
      io.Error(reason) => "{reason}"
    })
  }

  started = Clock.monotonic()
  outcome = planner.solve(problem, () => Clock.monotonic() - started >= options.time)
  print_outcome(outcome) catch e {
    return report_error(lost_output, "the output is incomplete: {e}")
  }

  exit_code(outcome)
}
