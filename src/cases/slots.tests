// Time slots: the order that the plan chooses, and the gate's list.
import server/scenarios { CommandResult, run_command }
import ../main { expect_sheet, with_tool }

test "a slot's trucks are called in the order that needs no digging" with scenarios {
  text = "height 2\nstack A:10 B:10\nstack\nslot 08:00 A B\n"
  expect_sheet(text, """
    Shortest plan: 0 extra lifts. No plan has fewer.

    Call the trucks in this order
      truck 2 for B, slot 08:00
      truck 1 for A, slot 08:00

    [A #2] is container A, for truck 2.  >A #2< has just been set down.  (  ) is where it was.

    Starting bay
      2 | [B #2]   .
      1 | [A #1]   .
        +--------------
            1      2

    Lift 1 of 2: load B (10 t) from stack 1 onto truck 2
      2 | (    )   .
      1 | [A #1]   .
        +--------------
            1      2

    Lift 2 of 2: load A (10 t) from stack 1 onto truck 1
      2 |   .      .
      1 | (    )   .
        +--------------
            1      2

    """)
}

test "slot and pickup lines are served in the order written" with scenarios {
  text = """
    height 2
    reach 1
    stack A:20 B:18
    stack F:14 C:10
    stack D:24 E:12
    slot 23:30 A B C
    pickup D
    slot 24:00
    slot 24:30 F E

    """

  expect_sheet(text, """
    Shortest plan: 1 extra lift. No plan has fewer.

    Call the trucks in this order
      truck 2 for B, slot 23:30
      truck 1 for A, slot 23:30
      truck 3 for C, slot 23:30
      truck 4 for D
      truck 6 for E, slot 24:30
      truck 5 for F, slot 24:30

    [A #2] is container A, for truck 2.  >A #2< has just been set down.  (  ) is where it was.

    Starting bay
      2 | [B #2] [C #3] [E #6]
      1 | [A #1] [F #5] [D #4]
        +---------------------
            1      2      3

    Lift 1 of 7: load B (18 t) from stack 1 onto truck 2
      2 | (    ) [C #3] [E #6]
      1 | [A #1] [F #5] [D #4]
        +---------------------
            1      2      3

    Lift 2 of 7: load A (20 t) from stack 1 onto truck 1
      2 |   .    [C #3] [E #6]
      1 | (    ) [F #5] [D #4]
        +---------------------
            1      2      3

    Lift 3 of 7: load C (10 t) from stack 2 onto truck 3
      2 |   .    (    ) [E #6]
      1 |   .    [F #5] [D #4]
        +---------------------
            1      2      3

    Lift 4 of 7: move E (12 t) from stack 3 to stack 2
      2 |   .    >E #6< (    )
      1 |   .    [F #5] [D #4]
        +---------------------
            1      2      3

    Lift 5 of 7: load D (24 t) from stack 3 onto truck 4
      2 |   .    [E #6]   .
      1 |   .    [F #5] (    )
        +---------------------
            1      2      3

    Lift 6 of 7: load E (12 t) from stack 2 onto truck 6
      2 |   .    (    )   .
      1 |   .    [F #5]   .
        +---------------------
            1      2      3

    Lift 7 of 7: load F (14 t) from stack 2 onto truck 5
      2 |   .      .      .
      1 |   .    (    )   .
        +---------------------
            1      2      3

    """)
}

test "a slot may come after a pickup line, and may be empty" with scenarios {
  text = "height 3\nstack C:10 B:10 A:10\npickup A\nslot 00:00\nslot 47:59 C B\n"
  expect_sheet(text, """
    Shortest plan: 0 extra lifts. No plan has fewer.

    Call the trucks in this order
      truck 1 for A
      truck 3 for B, slot 47:59
      truck 2 for C, slot 47:59

    [A #2] is container A, for truck 2.  >A #2< has just been set down.  (  ) is where it was.

    Starting bay
      3 | [A #1]
      2 | [B #3]
      1 | [C #2]
        +-------
            1

    Lift 1 of 3: load A (10 t) from stack 1 onto truck 1
      3 | (    )
      2 | [B #3]
      1 | [C #2]
        +-------
            1

    Lift 2 of 3: load B (10 t) from stack 1 onto truck 3
      3 |   .
      2 | (    )
      1 | [C #2]
        +-------
            1

    Lift 3 of 3: load C (10 t) from stack 1 onto truck 2
      3 |   .
      2 |   .
      1 | (    )
        +-------
            1

    """)
}

test "a bay that's jammed in the order written has a plan in another" with scenarios {
  text = "height 2\nmargin 2\nstack A:30 X:28\nstack B:26 Y:8\nstack Z:9\nslot 06:00 A B\n"
  expect_sheet(text, """
    Shortest plan: 2 extra lifts. No plan has fewer.

    Call the trucks in this order
      truck 2 for B, slot 06:00
      truck 1 for A, slot 06:00

    [A #2] is container A, for truck 2.  >A #2< has just been set down.  (  ) is where it was.

    Starting bay
      2 | [X   ] [Y   ]   .
      1 | [A #1] [B #2] [Z   ]
        +---------------------
            1      2      3

    Lift 1 of 4: move Y (8 t) from stack 2 to stack 3
      2 | [X   ] (    ) >Y   <
      1 | [A #1] [B #2] [Z   ]
        +---------------------
            1      2      3

    Lift 2 of 4: load B (26 t) from stack 2 onto truck 2
      2 | [X   ]   .    [Y   ]
      1 | [A #1] (    ) [Z   ]
        +---------------------
            1      2      3

    Lift 3 of 4: move X (28 t) from stack 1 to stack 2
      2 | (    )   .    [Y   ]
      1 | [A #1] >X   < [Z   ]
        +---------------------
            1      2      3

    Lift 4 of 4: load A (30 t) from stack 1 onto truck 1
      2 |   .      .    [Y   ]
      1 | (    ) [X   ] [Z   ]
        +---------------------
            1      2      3

    """)
}

test "an impossible bay with slots has no list for the gate" with scenarios {
  with_tool(() => {
    text = "height 2\ncapacity 35\nstack A:10 B:40\nstack\nslot 08:00 A B\n"
    expect run_command("", input: text) == CommandResult {
      exit_code: 1,
      stdout: "Impossible: B has to move, but the crane can't lift 40 t.\n",
    }
  })
}
