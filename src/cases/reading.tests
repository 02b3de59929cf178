// How the command reads a bay, and which bays it refuses.
import server/scenarios { CommandResult, run_command }
import ../main { expect_sheet, refusal, with_tool }

const numbered_comment = "a comment can't start with # and a digit; put a space after the #"

test "a file from Windows is read, with its lines in any order and decimal weights" with scenarios {
  text = "\u{feff}height 3\r\ncapacity 20.5\r\nmargin 0.5\r\npickup A\r\n"
    + "stack\tA:4 B:20.500\r\nstack C:19.999\r\nstack H:40 D:20\r\npickup C\r\n"

  expect_sheet(text, """
    Shortest plan: 1 extra lift. No plan has fewer.

    [A #2] is container A, for truck 2.  >A #2< has just been set down.  (  ) is where it was.

    Starting bay
      3 |   .      .      .
      2 | [B   ]   .    [D   ]
      1 | [A #1] [C #2] [H   ]
        +---------------------
            1      2      3

    Lift 1 of 3: move B (20.5 t) from stack 1 to stack 3
      3 |   .      .    >B   <
      2 | (    )   .    [D   ]
      1 | [A #1] [C #2] [H   ]
        +---------------------
            1      2      3

    Lift 2 of 3: load A (4 t) from stack 1 onto truck 1
      3 |   .      .    [B   ]
      2 |   .      .    [D   ]
      1 | (    ) [C #2] [H   ]
        +---------------------
            1      2      3

    Lift 3 of 3: load C (19.999 t) from stack 2 onto truck 2
      3 |   .      .    [B   ]
      2 |   .      .    [D   ]
      1 |   .    (    ) [H   ]
        +---------------------
            1      2      3

    """)
}

test "a truck number isn't taken for a comment" with scenarios {
  with_tool(() => {
    expect run_command("", input: "height 2\nstack A:10 B:10\nstack\npickup B #1 A #2\n")
      == refusal("line 4: {numbered_comment}")

    scenarios.write_file("bay.txt", "# north bay\nheight 2\nstack A:10#2 B:10\nstack\npickup A\n")
    expect run_command("bay.txt") == refusal("line 3: {numbered_comment}")
  })
}

test "any other # starts a comment" with scenarios {
  text = """
    #1 crane
      #2 bay
    height 2 #two
    stack A:10 B:10 # 2 boxes
    stack #
    pickup B A # trucks #1 and #2

    """

  expect_sheet(text, """
    Shortest plan: 0 extra lifts. No plan has fewer.

    [A #2] is container A, for truck 2.  >A #2< has just been set down.  (  ) is where it was.

    Starting bay
      2 | [B #1]   .
      1 | [A #2]   .
        +--------------
            1      2

    Lift 1 of 2: load B (10 t) from stack 1 onto truck 1
      2 | (    )   .
      1 | [A #2]   .
        +--------------
            1      2

    Lift 2 of 2: load A (10 t) from stack 1 onto truck 2
      2 |   .      .
      1 | (    )   .
        +--------------
            1      2

    """)
}

test "a bay with no pickup line is refused, after any other mistake" with scenarios {
  with_tool(() => {
    stacks = "stack A:10 B:10\nstack\n"
    expect run_command("", input: "height 2\n{stacks}") == refusal("there's no pickup line")
    expect run_command("", input: "height 2\n{stacks}# pickup B A\n")
      == refusal("there's no pickup line")
    expect run_command("", input: "height 1\n{stacks}")
      == refusal("line 2: this stack is 2 high, and the limit is 1")
  })
}

test "a pickup line with no names gets a plan of no lifts" with scenarios {
  text = "height 2\nstack A:10 B:10\nstack\npickup\n"
  expect_sheet(text, """
    Shortest plan: 0 extra lifts. No plan has fewer.

    [A #2] is container A, for truck 2.  >A #2< has just been set down.  (  ) is where it was.

    Starting bay
      2 | [B]  .
      1 | [A]  .
        +--------
           1   2

    """)
}

test "a bad slot is refused" with scenarios {
  with_tool(() => {
    stacks = "height 2\nstack A:10 B:10\nstack\n"
    expect run_command("", input: "{stacks}slot A B\n")
      == refusal("line 4: slot takes a time first, as in slot 08:30 A B")
    expect run_command("", input: "{stacks}slot 08:30 A\npickup B\nslot 08:00 A\n")
      == refusal("line 6: slot 08:00 isn't later than slot 08:30")
    expect run_command("", input: "{stacks}pickup B\nslot 08:00 A B\n")
      == refusal("line 5: B is picked up twice")
  })
}
