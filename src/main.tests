// These tests run the real main on a simulated machine. This file has how the command is called and
// how it ends. The files in cases/ have what it prints for a bay, by topic, and use these helpers.
import server/scenarios { CommandResult, run_command, start_command }

pub const buried = "height 2\nstack A:24 B:8\nstack\npickup A\n"

pub fn with_tool(scene: fn()) {
  scenarios.run(main, autostart: false, files: [("bay", buried)], scene)
}

pub fn refusal(message: Str) -> CommandResult {
  CommandResult { exit_code: 2, stderr: "crane-moves: {message}\n" }
}

// The whole output, whether the bay is in a file or on standard input.
pub fn expect_sheet(text: Str, printed: Text) {
  with_tool(() => {
    scenarios.write_file("bay.txt", text)
    expect run_command("bay.txt") == CommandResult { stdout: printed }
    expect run_command("", input: text) == CommandResult { stdout: printed }
    expect run_command("-", input: text) == CommandResult { stdout: printed }
  })
}

// The first line of a sheet, and what each of its lifts says.
pub fn expect_lifts(text: Str, first_line: Str, lifts: Str) {
  with_tool(() => {
    printed = run_command("", input: text)
    lines = printed.stdout.lines()
    expect printed.exit_code == 0 and lines[0] == first_line
    expect lines.filter(line => line.starts_with("Lift")).join("\n") == lifts
  })
}

test "a plan is printed from a file or from standard input" with scenarios {
  with_tool(() => {
    printed = run_command("bay")
    expect printed.exit_code == 0 and printed.stderr == ""
    expect printed.stdout.starts_with("Shortest plan: 1 extra lift. No plan has fewer.\n\n")
    expect printed.stdout.lines().filter(line => line.starts_with("Lift")) == [
      "Lift 1 of 2: move B (8 t) from stack 1 to stack 2",
      "Lift 2 of 2: load A (24 t) from stack 1 onto truck 1",
    ]

    expect run_command("", input: buried) == printed
    expect run_command("-", input: buried) == printed
  })
}

// test/stops_on_time.py also times the built program with no --time.
test "the search has 10 seconds by default" { expect Options { file: none }.time == 10s }

test "a plan that isn't proved shortest isn't called so" {
  problem = bay.parse(buried)
  :shortest(plan) = planner.solve(problem, () => false) else panic("the bay has a plan")
  expect exit_code(:unproved(plan, 0)) == 0
  expect verdict(:unproved(plan, 0))
    == "Best plan found in time: 1 extra lift.\n"
      + "A shorter one may exist, but none has fewer than 0. Search for longer with --time."
}

test "bad input is refused" with scenarios {
  with_tool(() => {
    expect run_command("x") == refusal("\"x\": no such file or folder")
    expect run_command("north.txt") == refusal("\"north.txt\": no such file or folder")
    expect run_command("", input: "") == refusal("there's no height line")
    expect run_command("", input: buried + "pickup Z") == refusal("line 5: Z isn't in any stack")
    expect run_command("--time soon bay").exit_code == 2
    expect run_command("--time=-1s bay").exit_code == 2

    scenarios.write_file("binary", [u8(0xff)])
    expect run_command("binary") == refusal("the bay isn't UTF-8 text")
  })
}

test "a reader that goes away ends the tool with 141" with scenarios {
  with_tool(() => {
    process = start_command("bay")
    process.close_output()
    expect process.wait_for_exit(1m) == 141
  })
}
