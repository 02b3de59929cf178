// These tests run the real main on a simulated machine.
import server/scenarios { CommandResult, run_command, start_command }

const buried = "height 2\nstack A:24 B:8\nstack\npickup A\n"

// B can only go where C is, and C can only go on top of B.
const deadlocked = "height 3\nmargin 0\nstack A:9 B:9\nstack C:1\npickup A\n"

fn with_tool(scene: fn()) {
  scenarios.run(main, autostart: false, files: [("bay", buried)], scene)
}

test "a plan is printed from a file or from standard input" with scenarios {
  with_tool(() => {
    printed = run_command("bay")
    expect printed.exit_code == 0 and printed.stderr == ""
    expect printed.stdout.starts_with("Shortest plan: 1 extra lift. No plan has fewer.\n\n")
    expect printed.stdout.lines().filter(line => line.starts_with("Lift")) == [
      "Lift 1 of 2: move B (8 t) from stack 1 to stack 2",
      "Lift 2 of 2: load A (24 t) from stack 1 onto truck 1",
    ]

    expect run_command("", input: buried) == printed
    expect run_command("-", input: buried) == printed
  })
}

test "an impossible bay is called so only when there's time to show it" with scenarios {
  with_tool(() => {
    expect run_command("", input: deadlocked) == CommandResult {
      exit_code: 1,
      stdout: "Impossible: no sequence of allowed lifts serves every truck.\n",
    }

    expect run_command("--time 0s", input: deadlocked) == CommandResult {
      exit_code: 4,
      stdout: "Out of time: no plan was found, but the bay may still have one.\n"
        + "It would need at least 1 extra lift. Search for longer with --time.\n",
    }
  })
}

test "an obstacle is named, with no search" with scenarios {
  with_tool(() => {
    expect run_command("--time 0s", input: buried + "capacity 20") == CommandResult {
      exit_code: 1,
      stdout: "Impossible: A has to move, but the crane can't lift 24 t.\n",
    }

    expect run_command("--time 0s", input: "height 2\nstack A:1 B:1\npickup A") == CommandResult {
      exit_code: 1,
      stdout: "Impossible: the other stacks have no room for what's on top of A.\n",
    }
  })
}

test "a plan that isn't proved shortest isn't called so" {
  problem = bay.parse(buried)
  :shortest(plan) = planner.solve(problem, () => false) else panic("the bay has a plan")
  expect exit_code(:unproved(plan, 0)) == 0
  expect verdict(:unproved(plan, 0))
    == "Best plan found in time: 1 extra lift.\n"
      + "A shorter one may exist, but none has fewer than 0. Search for longer with --time."
}

// test/large.py also times the built program with no --time.
test "the search has 10 seconds by default" { expect Options { file: none }.time == 10s }

fn refusal(message: Str) -> CommandResult {
  CommandResult { exit_code: 2, stderr: "crane-moves: {message}\n" }
}

test "bad input is refused" with scenarios {
  with_tool(() => {
    expect run_command("x") == refusal("\"x\": no such file or folder")
    expect run_command("", input: "") == refusal("there's no height line")
    expect run_command("", input: buried + "pickup Z") == refusal("line 5: Z isn't in any stack")
    expect run_command("--time soon bay").exit_code == 2
    expect run_command("--time=-1s bay").exit_code == 2

    scenarios.write_file("binary", [u8(0xff)])
    expect run_command("binary") == refusal("the bay isn't UTF-8 text")
  })
}

const numbered_comment = "a comment can't start with # and a digit; put a space after the #"

test "a truck number isn't taken for a comment" with scenarios {
  with_tool(() => {
    expect run_command("", input: "height 2\nstack A:10 B:10\nstack\npickup B #1 A #2\n")
      == refusal("line 4: {numbered_comment}")

    scenarios.write_file("bay.txt", "# north bay\nheight 2\nstack A:10#2 B:10\nstack\npickup A\n")
    expect run_command("bay.txt") == refusal("line 3: {numbered_comment}")
  })
}

test "any other # starts a comment" with scenarios {
  text = """
    #1 crane
      #2 bay
    height 2 #two
    stack A:10 B:10 # 2 boxes
    stack #
    pickup B A # trucks #1 and #2

    """

  printed = """
    Shortest plan: 0 extra lifts. No plan has fewer.

    [A #2] is container A, for truck 2.  >A #2< has just been set down.  (  ) is where it was.

    Starting bay
      2 | [B #1]   .
      1 | [A #2]   .
        +--------------
            1      2

    Lift 1 of 2: load B (10 t) from stack 1 onto truck 1
      2 | (    )   .
      1 | [A #2]   .
        +--------------
            1      2

    Lift 2 of 2: load A (10 t) from stack 1 onto truck 2
      2 |   .      .
      1 | (    )   .
        +--------------
            1      2

    """

  with_tool(() => {
    expect run_command("", input: text) == CommandResult { stdout: printed }
  })
}

test "a bay with no pickup line is refused, after any other mistake" with scenarios {
  with_tool(() => {
    stacks = "stack A:10 B:10\nstack\n"
    expect run_command("", input: "height 2\n{stacks}") == refusal("there's no pickup line")
    expect run_command("", input: "height 2\n{stacks}# pickup B A\n")
      == refusal("there's no pickup line")
    expect run_command("", input: "height 1\n{stacks}")
      == refusal("line 2: this stack is 2 high, and the limit is 1")
  })
}

test "a pickup line with no names gets a plan of no lifts" with scenarios {
  text = "height 2\nstack A:10 B:10\nstack\npickup\n"
  printed = """
    Shortest plan: 0 extra lifts. No plan has fewer.

    [A #2] is container A, for truck 2.  >A #2< has just been set down.  (  ) is where it was.

    Starting bay
      2 | [B]  .
      1 | [A]  .
        +--------
           1   2

    """

  with_tool(() => {
    expect run_command("", input: text) == CommandResult { stdout: printed }
  })
}

fn expect_sheet(text: Str, printed: Text) {
  with_tool(() => {
    scenarios.write_file("bay.txt", text)
    expect run_command("bay.txt") == CommandResult { stdout: printed }
    expect run_command("", input: text) == CommandResult { stdout: printed }
  })
}

test "a slot's trucks are called in the order that needs no digging" with scenarios {
  text = "height 2\nstack A:10 B:10\nstack\nslot 08:00 A B\n"
  expect_sheet(text, """
    Shortest plan: 0 extra lifts. No plan has fewer.

    Call the trucks in this order
      truck 2 for B, slot 08:00
      truck 1 for A, slot 08:00

    [A #2] is container A, for truck 2.  >A #2< has just been set down.  (  ) is where it was.

    Starting bay
      2 | [B #2]   .
      1 | [A #1]   .
        +--------------
            1      2

    Lift 1 of 2: load B (10 t) from stack 1 onto truck 2
      2 | (    )   .
      1 | [A #1]   .
        +--------------
            1      2

    Lift 2 of 2: load A (10 t) from stack 1 onto truck 1
      2 |   .      .
      1 | (    )   .
        +--------------
            1      2

    """)
}

test "slot and pickup lines are served in the order written" with scenarios {
  text = """
    height 2
    reach 1
    stack A:20 B:18
    stack F:14 C:10
    stack D:24 E:12
    slot 23:30 A B C
    pickup D
    slot 24:00
    slot 24:30 F E

    """

  expect_sheet(text, """
    Shortest plan: 1 extra lift. No plan has fewer.

    Call the trucks in this order
      truck 2 for B, slot 23:30
      truck 1 for A, slot 23:30
      truck 3 for C, slot 23:30
      truck 4 for D
      truck 6 for E, slot 24:30
      truck 5 for F, slot 24:30

    [A #2] is container A, for truck 2.  >A #2< has just been set down.  (  ) is where it was.

    Starting bay
      2 | [B #2] [C #3] [E #6]
      1 | [A #1] [F #5] [D #4]
        +---------------------
            1      2      3

    Lift 1 of 7: load B (18 t) from stack 1 onto truck 2
      2 | (    ) [C #3] [E #6]
      1 | [A #1] [F #5] [D #4]
        +---------------------
            1      2      3

    Lift 2 of 7: load A (20 t) from stack 1 onto truck 1
      2 |   .    [C #3] [E #6]
      1 | (    ) [F #5] [D #4]
        +---------------------
            1      2      3

    Lift 3 of 7: load C (10 t) from stack 2 onto truck 3
      2 |   .    (    ) [E #6]
      1 |   .    [F #5] [D #4]
        +---------------------
            1      2      3

    Lift 4 of 7: move E (12 t) from stack 3 to stack 2
      2 |   .    >E #6< (    )
      1 |   .    [F #5] [D #4]
        +---------------------
            1      2      3

    Lift 5 of 7: load D (24 t) from stack 3 onto truck 4
      2 |   .    [E #6]   .
      1 |   .    [F #5] (    )
        +---------------------
            1      2      3

    Lift 6 of 7: load E (12 t) from stack 2 onto truck 6
      2 |   .    (    )   .
      1 |   .    [F #5]   .
        +---------------------
            1      2      3

    Lift 7 of 7: load F (14 t) from stack 2 onto truck 5
      2 |   .      .      .
      1 |   .    (    )   .
        +---------------------
            1      2      3

    """)
}

test "a bay that's jammed in the order written has a plan in another" with scenarios {
  text = "height 2\nmargin 2\nstack A:30 X:28\nstack B:26 Y:8\nstack Z:9\nslot 06:00 A B\n"
  expect_sheet(text, """
    Shortest plan: 2 extra lifts. No plan has fewer.

    Call the trucks in this order
      truck 2 for B, slot 06:00
      truck 1 for A, slot 06:00

    [A #2] is container A, for truck 2.  >A #2< has just been set down.  (  ) is where it was.

    Starting bay
      2 | [X   ] [Y   ]   .
      1 | [A #1] [B #2] [Z   ]
        +---------------------
            1      2      3

    Lift 1 of 4: move Y (8 t) from stack 2 to stack 3
      2 | [X   ] (    ) >Y   <
      1 | [A #1] [B #2] [Z   ]
        +---------------------
            1      2      3

    Lift 2 of 4: load B (26 t) from stack 2 onto truck 2
      2 | [X   ]   .    [Y   ]
      1 | [A #1] (    ) [Z   ]
        +---------------------
            1      2      3

    Lift 3 of 4: move X (28 t) from stack 1 to stack 2
      2 | (    )   .    [Y   ]
      1 | [A #1] >X   < [Z   ]
        +---------------------
            1      2      3

    Lift 4 of 4: load A (30 t) from stack 1 onto truck 1
      2 |   .      .    [Y   ]
      1 | (    ) [X   ] [Z   ]
        +---------------------
            1      2      3

    """)
}

test "a slot may come after a pickup line, and may be empty" with scenarios {
  text = "height 3\nstack C:10 B:10 A:10\npickup A\nslot 00:00\nslot 47:59 C B\n"
  expect_sheet(text, """
    Shortest plan: 0 extra lifts. No plan has fewer.

    Call the trucks in this order
      truck 1 for A
      truck 3 for B, slot 47:59
      truck 2 for C, slot 47:59

    [A #2] is container A, for truck 2.  >A #2< has just been set down.  (  ) is where it was.

    Starting bay
      3 | [A #1]
      2 | [B #3]
      1 | [C #2]
        +-------
            1

    Lift 1 of 3: load A (10 t) from stack 1 onto truck 1
      3 | (    )
      2 | [B #3]
      1 | [C #2]
        +-------
            1

    Lift 2 of 3: load B (10 t) from stack 1 onto truck 3
      3 |   .
      2 | (    )
      1 | [C #2]
        +-------
            1

    Lift 3 of 3: load C (10 t) from stack 1 onto truck 2
      3 |   .
      2 |   .
      1 | (    )
        +-------
            1

    """)
}

test "an impossible bay with slots has no list for the gate" with scenarios {
  with_tool(() => {
    text = "height 2\ncapacity 35\nstack A:10 B:40\nstack\nslot 08:00 A B\n"
    expect run_command("", input: text) == CommandResult {
      exit_code: 1,
      stdout: "Impossible: B has to move, but the crane can't lift 40 t.\n",
    }
  })
}

test "no container is blamed for a jam unless it has no room in any order" with scenarios {
  with_tool(() => {
    stacks = "height 2\nstack A:1 X:1\nstack B:1 Y:1\n"
    expect run_command("--time 0s", input: "{stacks}slot 08:00 A B") == CommandResult {
      exit_code: 1,
      stdout: "Impossible: no sequence of allowed lifts serves every truck.\n",
    }

    expect run_command("--time 0s", input: "{stacks}slot 08:00 A\nslot 08:30 B") == CommandResult {
      exit_code: 1,
      stdout: "Impossible: the other stacks have no room for what's on top of A.\n",
    }
  })
}

test "a bad slot is refused" with scenarios {
  with_tool(() => {
    stacks = "height 2\nstack A:10 B:10\nstack\n"
    expect run_command("", input: "{stacks}slot A B\n")
      == refusal("line 4: slot takes a time first, as in slot 08:30 A B")
    expect run_command("", input: "{stacks}slot 08:30 A\npickup B\nslot 08:00 A\n")
      == refusal("line 6: slot 08:00 isn't later than slot 08:30")
    expect run_command("", input: "{stacks}pickup B\nslot 08:00 A B\n")
      == refusal("line 5: B is picked up twice")
  })
}

test "a container goes to the nearest empty stack" with scenarios {
  text = "height 2\nstack\nstack\nstack\nstack A:20 B:18\npickup A\n"
  expect_sheet(text, """
    Shortest plan: 1 extra lift. No plan has fewer.

    [A #2] is container A, for truck 2.  >A #2< has just been set down.  (  ) is where it was.

    Starting bay
      2 |   .      .      .    [B   ]
      1 |   .      .      .    [A #1]
        +----------------------------
            1      2      3      4

    Lift 1 of 2: move B (18 t) from stack 4 to stack 3
      2 |   .      .      .    (    )
      1 |   .      .    >B   < [A #1]
        +----------------------------
            1      2      3      4

    Lift 2 of 2: load A (20 t) from stack 4 onto truck 1
      2 |   .      .      .      .
      1 |   .      .    [B   ] (    )
        +----------------------------
            1      2      3      4

    """)
}

test "of two empty stacks that are equally near, it goes to the lower" with scenarios {
  text = "height 2\nstack\nstack\nstack A:20 B:18\nstack\npickup A B\n"
  expect_sheet(text, """
    Shortest plan: 1 extra lift. No plan has fewer.

    [A #2] is container A, for truck 2.  >A #2< has just been set down.  (  ) is where it was.

    Starting bay
      2 |   .      .    [B #2]   .
      1 |   .      .    [A #1]   .
        +----------------------------
            1      2      3      4

    Lift 1 of 3: move B (18 t) from stack 3 to stack 2
      2 |   .      .    (    )   .
      1 |   .    >B #2< [A #1]   .
        +----------------------------
            1      2      3      4

    Lift 2 of 3: load A (20 t) from stack 3 onto truck 1
      2 |   .      .      .      .
      1 |   .    [B #2] (    )   .
        +----------------------------
            1      2      3      4

    Lift 3 of 3: load B (18 t) from stack 2 onto truck 2
      2 |   .      .      .      .
      1 |   .    (    )   .      .
        +----------------------------
            1      2      3      4

    """)
}

test "the nearest empty stack may be to the right" with scenarios {
  text = "height 2\nstack\nstack C:22 D:9\nstack A:20 B:18\nstack\npickup A\n"
  expect_sheet(text, """
    Shortest plan: 1 extra lift. No plan has fewer.

    [A #2] is container A, for truck 2.  >A #2< has just been set down.  (  ) is where it was.

    Starting bay
      2 |   .    [D   ] [B   ]   .
      1 |   .    [C   ] [A #1]   .
        +----------------------------
            1      2      3      4

    Lift 1 of 2: move B (18 t) from stack 3 to stack 4
      2 |   .    [D   ] (    )   .
      1 |   .    [C   ] [A #1] >B   <
        +----------------------------
            1      2      3      4

    Lift 2 of 2: load A (20 t) from stack 3 onto truck 1
      2 |   .    [D   ]   .      .
      1 |   .    [C   ] (    ) [B   ]
        +----------------------------
            1      2      3      4

    """)
}

test "a stack that has been filled is no longer empty" with scenarios {
  text = "height 3\nstack\nstack\nstack\nstack A:24 B:20 C:12\nstack\npickup A C B\n"
  expect_sheet(text, """
    Shortest plan: 2 extra lifts. No plan has fewer.

    [A #2] is container A, for truck 2.  >A #2< has just been set down.  (  ) is where it was.

    Starting bay
      3 |   .      .      .    [C #2]   .
      2 |   .      .      .    [B #3]   .
      1 |   .      .      .    [A #1]   .
        +-----------------------------------
            1      2      3      4      5

    Lift 1 of 5: move C (12 t) from stack 4 to stack 3
      3 |   .      .      .    (    )   .
      2 |   .      .      .    [B #3]   .
      1 |   .      .    >C #2< [A #1]   .
        +-----------------------------------
            1      2      3      4      5

    Lift 2 of 5: move B (20 t) from stack 4 to stack 5
      3 |   .      .      .      .      .
      2 |   .      .      .    (    )   .
      1 |   .      .    [C #2] [A #1] >B #3<
        +-----------------------------------
            1      2      3      4      5

    Lift 3 of 5: load A (24 t) from stack 4 onto truck 1
      3 |   .      .      .      .      .
      2 |   .      .      .      .      .
      1 |   .      .    [C #2] (    ) [B #3]
        +-----------------------------------
            1      2      3      4      5

    Lift 4 of 5: load C (12 t) from stack 3 onto truck 2
      3 |   .      .      .      .      .
      2 |   .      .      .      .      .
      1 |   .      .    (    )   .    [B #3]
        +-----------------------------------
            1      2      3      4      5

    Lift 5 of 5: load B (20 t) from stack 5 onto truck 3
      3 |   .      .      .      .      .
      2 |   .      .      .      .      .
      1 |   .      .      .      .    (    )
        +-----------------------------------
            1      2      3      4      5

    """)
}

test "a stack that a truck has cleared is empty" with scenarios {
  text = "height 2\nstack\nstack\nstack C:14\nstack A:20 B:18\nslot 08:00 A C\npickup B\n"
  expect_sheet(text, """
    Shortest plan: 1 extra lift. No plan has fewer.

    Call the trucks in this order
      truck 2 for C, slot 08:00
      truck 1 for A, slot 08:00
      truck 3 for B

    [A #2] is container A, for truck 2.  >A #2< has just been set down.  (  ) is where it was.

    Starting bay
      2 |   .      .      .    [B #3]
      1 |   .      .    [C #2] [A #1]
        +----------------------------
            1      2      3      4

    Lift 1 of 4: load C (14 t) from stack 3 onto truck 2
      2 |   .      .      .    [B #3]
      1 |   .      .    (    ) [A #1]
        +----------------------------
            1      2      3      4

    Lift 2 of 4: move B (18 t) from stack 4 to stack 3
      2 |   .      .      .    (    )
      1 |   .      .    >B #3< [A #1]
        +----------------------------
            1      2      3      4

    Lift 3 of 4: load A (20 t) from stack 4 onto truck 1
      2 |   .      .      .      .
      1 |   .      .    [B #3] (    )
        +----------------------------
            1      2      3      4

    Lift 4 of 4: load B (18 t) from stack 3 onto truck 3
      2 |   .      .      .      .
      1 |   .      .    (    )   .
        +----------------------------
            1      2      3      4

    """)
}

test "it passes a nearer stack whose container it would crush" with scenarios {
  text = "height 2\nmargin 2\nstack\nstack\nstack L:4\nstack A:30 B:28\npickup A\n"
  expect_sheet(text, """
    Shortest plan: 1 extra lift. No plan has fewer.

    [A #2] is container A, for truck 2.  >A #2< has just been set down.  (  ) is where it was.

    Starting bay
      2 |   .      .      .    [B   ]
      1 |   .      .    [L   ] [A #1]
        +----------------------------
            1      2      3      4

    Lift 1 of 2: move B (28 t) from stack 4 to stack 2
      2 |   .      .      .    (    )
      1 |   .    >B   < [L   ] [A #1]
        +----------------------------
            1      2      3      4

    Lift 2 of 2: load A (30 t) from stack 4 onto truck 1
      2 |   .      .      .      .
      1 |   .    [B   ] [L   ] (    )
        +----------------------------
            1      2      3      4

    """)
}

test "the only empty stack is used, however far it is" with scenarios {
  text = "height 2\nstack\nstack C:22 D:9\nstack E:16 F:7\nstack A:20 B:18\npickup A\n"
  expect_sheet(text, """
    Shortest plan: 1 extra lift. No plan has fewer.

    [A #2] is container A, for truck 2.  >A #2< has just been set down.  (  ) is where it was.

    Starting bay
      2 |   .    [D   ] [F   ] [B   ]
      1 |   .    [C   ] [E   ] [A #1]
        +----------------------------
            1      2      3      4

    Lift 1 of 2: move B (18 t) from stack 4 to stack 1
      2 |   .    [D   ] [F   ] (    )
      1 | >B   < [C   ] [E   ] [A #1]
        +----------------------------
            1      2      3      4

    Lift 2 of 2: load A (20 t) from stack 4 onto truck 1
      2 |   .    [D   ] [F   ]   .
      1 | [B   ] [C   ] [E   ] (    )
        +----------------------------
            1      2      3      4

    """)
}

test "a reader that goes away ends the tool with 141" with scenarios {
  with_tool(() => {
    process = start_command("bay")
    process.close_output()
    expect process.wait_for_exit(1m) == 141
  })
}

// The first line of a sheet, and what each of its lifts says.
fn expect_lifts(text: Str, first_line: Str, lifts: Str) {
  with_tool(() => {
    printed = run_command("", input: text)
    lines = printed.stdout.lines()
    expect printed.exit_code == 0 and lines[0] == first_line
    expect lines.filter(line => line.starts_with("Lift")).join("\n") == lifts
  })
}

test "one container takes six extra lifts to clear in a tight bay" with scenarios {
  text = """
    height 5
    reach 2
    margin 0
    stack BA:11 BB:30 BC:19 BD:9
    stack BE:21 BF:9
    stack BG:17 BH:29
    stack BI:30 BJ:22
    pickup BI
    """

  expect_lifts(
    text,
    "Shortest plan: 6 extra lifts. No plan has fewer.",
    """
      Lift 1 of 7: move BF (9 t) from stack 2 to stack 1
      Lift 2 of 7: move BE (21 t) from stack 2 to stack 4
      Lift 3 of 7: move BH (29 t) from stack 3 to stack 2
      Lift 4 of 7: move BE (21 t) from stack 4 to stack 2
      Lift 5 of 7: move BG (17 t) from stack 3 to stack 2
      Lift 6 of 7: move BJ (22 t) from stack 4 to stack 3
      Lift 7 of 7: load BI (30 t) from stack 4 onto truck 1
      """,
  )
}

test "other lifts are made if that lets a container take the lower of two stacks" with scenarios {
  text = """
    height 5
    reach 2
    margin 0
    stack
    stack A:17 B:5 C:18 D:9
    stack
    stack E:13 F:25 G:5 H:11 I:25
    pickup E B H F D G C
    """

  expect_lifts(
    text,
    "Shortest plan: 9 extra lifts. No plan has fewer.",
    """
      Lift 1 of 16: move I (25 t) from stack 4 to stack 3
      Lift 2 of 16: move D (9 t) from stack 2 to stack 3
      Lift 3 of 16: move C (18 t) from stack 2 to stack 1
      Lift 4 of 16: move D (9 t) from stack 3 to stack 1
      Lift 5 of 16: move B (5 t) from stack 2 to stack 1
      Lift 6 of 16: move H (11 t) from stack 4 to stack 2
      Lift 7 of 16: move G (5 t) from stack 4 to stack 2
      Lift 8 of 16: move F (25 t) from stack 4 to stack 3
      Lift 9 of 16: load E (13 t) from stack 4 onto truck 1
      Lift 10 of 16: load B (5 t) from stack 1 onto truck 2
      Lift 11 of 16: move G (5 t) from stack 2 to stack 4
      Lift 12 of 16: load H (11 t) from stack 2 onto truck 3
      Lift 13 of 16: load F (25 t) from stack 3 onto truck 4
      Lift 14 of 16: load D (9 t) from stack 1 onto truck 5
      Lift 15 of 16: load G (5 t) from stack 4 onto truck 6
      Lift 16 of 16: load C (18 t) from stack 1 onto truck 7
      """,
  )
}

test "the nearest stack is filled first if that lets a later lift go farther" with scenarios {
  text = """
    height 5
    reach 2
    margin 0
    stack
    stack A:12 B:12 C:15 D:14 E:23
    stack F:17 G:5 H:17
    stack
    stack I:23 J:24 K:14 L:7
    pickup F E A B I H L K
    """

  expect_lifts(
    text,
    "Shortest plan: 10 extra lifts. No plan has fewer.",
    """
      Lift 1 of 18: move L (7 t) from stack 5 to stack 4
      Lift 2 of 18: move H (17 t) from stack 3 to stack 1
      Lift 3 of 18: move G (5 t) from stack 3 to stack 1
      Lift 4 of 18: load F (17 t) from stack 3 onto truck 1
      Lift 5 of 18: load E (23 t) from stack 2 onto truck 2
      Lift 6 of 18: move D (14 t) from stack 2 to stack 3
      Lift 7 of 18: move K (14 t) from stack 5 to stack 3
      Lift 8 of 18: move L (7 t) from stack 4 to stack 3
      Lift 9 of 18: move J (24 t) from stack 5 to stack 4
      Lift 10 of 18: move C (15 t) from stack 2 to stack 4
      Lift 11 of 18: move B (12 t) from stack 2 to stack 4
      Lift 12 of 18: load A (12 t) from stack 2 onto truck 3
      Lift 13 of 18: load B (12 t) from stack 4 onto truck 4
      Lift 14 of 18: load I (23 t) from stack 5 onto truck 5
      Lift 15 of 18: move G (5 t) from stack 1 to stack 2
      Lift 16 of 18: load H (17 t) from stack 1 onto truck 6
      Lift 17 of 18: load L (7 t) from stack 3 onto truck 7
      Lift 18 of 18: load K (14 t) from stack 3 onto truck 8
      """,
  )
}

test "the nearest stack is passed if every shortest plan passes it" with scenarios {
  text = """
    height 4
    reach 2
    margin 0
    stack A:16 B:25 C:29
    stack D:8 E:25 F:17 G:20
    stack
    stack
    pickup F C E A
    """

  expect_lifts(
    text,
    "Shortest plan: 2 extra lifts. No plan has fewer.",
    """
      Lift 1 of 6: move G (20 t) from stack 2 to stack 4
      Lift 2 of 6: load F (17 t) from stack 2 onto truck 1
      Lift 3 of 6: load C (29 t) from stack 1 onto truck 2
      Lift 4 of 6: load E (25 t) from stack 2 onto truck 3
      Lift 5 of 6: move B (25 t) from stack 1 to stack 3
      Lift 6 of 6: load A (16 t) from stack 1 onto truck 4
      """,
  )
}

test "so is the lower of two, also with slots" with scenarios {
  text = """
    height 3
    reach 2
    margin 0
    stack A:27 B:25 C:8
    stack
    stack D:8 E:6 F:28
    stack
    slot 08:00 E A
    pickup F
    slot 09:00 B
    """

  expect_lifts(
    text,
    "Shortest plan: 3 extra lifts. No plan has fewer.",
    """
      Lift 1 of 7: move F (28 t) from stack 3 to stack 4
      Lift 2 of 7: load E (6 t) from stack 3 onto truck 1
      Lift 3 of 7: move C (8 t) from stack 1 to stack 3
      Lift 4 of 7: move B (25 t) from stack 1 to stack 2
      Lift 5 of 7: load A (27 t) from stack 1 onto truck 2
      Lift 6 of 7: load F (28 t) from stack 4 onto truck 3
      Lift 7 of 7: load B (25 t) from stack 2 onto truck 4
      """,
  )
}
