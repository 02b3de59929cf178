// Which empty stack a container goes to when the crane can reach them all: always the nearest.
import server/scenarios
import ../main { expect_sheet }

test "a container goes to the nearest empty stack" with scenarios {
  text = "height 2\nstack\nstack\nstack\nstack A:20 B:18\npickup A\n"
  expect_sheet(text, """
    Shortest plan: 1 extra lift. No plan has fewer.

    [A #2] is container A, for truck 2.  >A #2< has just been set down.  (  ) is where it was.

    Starting bay
      2 |   .      .      .    [B   ]
      1 |   .      .      .    [A #1]
        +----------------------------
            1      2      3      4

    Lift 1 of 2: move B (18 t) from stack 4 to stack 3
      2 |   .      .      .    (    )
      1 |   .      .    >B   < [A #1]
        +----------------------------
            1      2      3      4

    Lift 2 of 2: load A (20 t) from stack 4 onto truck 1
      2 |   .      .      .      .
      1 |   .      .    [B   ] (    )
        +----------------------------
            1      2      3      4

    """)
}

test "a container goes to the lower of two empty stacks that are equally near" with scenarios {
  text = "height 2\nstack\nstack\nstack A:20 B:18\nstack\npickup A B\n"
  expect_sheet(text, """
    Shortest plan: 1 extra lift. No plan has fewer.

    [A #2] is container A, for truck 2.  >A #2< has just been set down.  (  ) is where it was.

    Starting bay
      2 |   .      .    [B #2]   .
      1 |   .      .    [A #1]   .
        +----------------------------
            1      2      3      4

    Lift 1 of 3: move B (18 t) from stack 3 to stack 2
      2 |   .      .    (    )   .
      1 |   .    >B #2< [A #1]   .
        +----------------------------
            1      2      3      4

    Lift 2 of 3: load A (20 t) from stack 3 onto truck 1
      2 |   .      .      .      .
      1 |   .    [B #2] (    )   .
        +----------------------------
            1      2      3      4

    Lift 3 of 3: load B (18 t) from stack 2 onto truck 2
      2 |   .      .      .      .
      1 |   .    (    )   .      .
        +----------------------------
            1      2      3      4

    """)
}

test "the nearest empty stack may be to the right" with scenarios {
  text = "height 2\nstack\nstack C:22 D:9\nstack A:20 B:18\nstack\npickup A\n"
  expect_sheet(text, """
    Shortest plan: 1 extra lift. No plan has fewer.

    [A #2] is container A, for truck 2.  >A #2< has just been set down.  (  ) is where it was.

    Starting bay
      2 |   .    [D   ] [B   ]   .
      1 |   .    [C   ] [A #1]   .
        +----------------------------
            1      2      3      4

    Lift 1 of 2: move B (18 t) from stack 3 to stack 4
      2 |   .    [D   ] (    )   .
      1 |   .    [C   ] [A #1] >B   <
        +----------------------------
            1      2      3      4

    Lift 2 of 2: load A (20 t) from stack 3 onto truck 1
      2 |   .    [D   ]   .      .
      1 |   .    [C   ] (    ) [B   ]
        +----------------------------
            1      2      3      4

    """)
}

test "the only empty stack is used, however far it is" with scenarios {
  text = "height 2\nstack\nstack C:22 D:9\nstack E:16 F:7\nstack A:20 B:18\npickup A\n"
  expect_sheet(text, """
    Shortest plan: 1 extra lift. No plan has fewer.

    [A #2] is container A, for truck 2.  >A #2< has just been set down.  (  ) is where it was.

    Starting bay
      2 |   .    [D   ] [F   ] [B   ]
      1 |   .    [C   ] [E   ] [A #1]
        +----------------------------
            1      2      3      4

    Lift 1 of 2: move B (18 t) from stack 4 to stack 1
      2 |   .    [D   ] [F   ] (    )
      1 | >B   < [C   ] [E   ] [A #1]
        +----------------------------
            1      2      3      4

    Lift 2 of 2: load A (20 t) from stack 4 onto truck 1
      2 |   .    [D   ] [F   ]   .
      1 | [B   ] [C   ] [E   ] (    )
        +----------------------------
            1      2      3      4

    """)
}

test "a container passes a nearer stack whose container it would crush" with scenarios {
  text = "height 2\nmargin 2\nstack\nstack\nstack L:4\nstack A:30 B:28\npickup A\n"
  expect_sheet(text, """
    Shortest plan: 1 extra lift. No plan has fewer.

    [A #2] is container A, for truck 2.  >A #2< has just been set down.  (  ) is where it was.

    Starting bay
      2 |   .      .      .    [B   ]
      1 |   .      .    [L   ] [A #1]
        +----------------------------
            1      2      3      4

    Lift 1 of 2: move B (28 t) from stack 4 to stack 2
      2 |   .      .      .    (    )
      1 |   .    >B   < [L   ] [A #1]
        +----------------------------
            1      2      3      4

    Lift 2 of 2: load A (30 t) from stack 4 onto truck 1
      2 |   .      .      .      .
      1 |   .    [B   ] [L   ] (    )
        +----------------------------
            1      2      3      4

    """)
}

test "a stack that has been filled is no longer empty" with scenarios {
  text = "height 3\nstack\nstack\nstack\nstack A:24 B:20 C:12\nstack\npickup A C B\n"
  expect_sheet(text, """
    Shortest plan: 2 extra lifts. No plan has fewer.

    [A #2] is container A, for truck 2.  >A #2< has just been set down.  (  ) is where it was.

    Starting bay
      3 |   .      .      .    [C #2]   .
      2 |   .      .      .    [B #3]   .
      1 |   .      .      .    [A #1]   .
        +-----------------------------------
            1      2      3      4      5

    Lift 1 of 5: move C (12 t) from stack 4 to stack 3
      3 |   .      .      .    (    )   .
      2 |   .      .      .    [B #3]   .
      1 |   .      .    >C #2< [A #1]   .
        +-----------------------------------
            1      2      3      4      5

    Lift 2 of 5: move B (20 t) from stack 4 to stack 5
      3 |   .      .      .      .      .
      2 |   .      .      .    (    )   .
      1 |   .      .    [C #2] [A #1] >B #3<
        +-----------------------------------
            1      2      3      4      5

    Lift 3 of 5: load A (24 t) from stack 4 onto truck 1
      3 |   .      .      .      .      .
      2 |   .      .      .      .      .
      1 |   .      .    [C #2] (    ) [B #3]
        +-----------------------------------
            1      2      3      4      5

    Lift 4 of 5: load C (12 t) from stack 3 onto truck 2
      3 |   .      .      .      .      .
      2 |   .      .      .      .      .
      1 |   .      .    (    )   .    [B #3]
        +-----------------------------------
            1      2      3      4      5

    Lift 5 of 5: load B (20 t) from stack 5 onto truck 3
      3 |   .      .      .      .      .
      2 |   .      .      .      .      .
      1 |   .      .      .      .    (    )
        +-----------------------------------
            1      2      3      4      5

    """)
}

test "a stack that a truck has cleared is empty" with scenarios {
  text = "height 2\nstack\nstack\nstack C:14\nstack A:20 B:18\nslot 08:00 A C\npickup B\n"
  expect_sheet(text, """
    Shortest plan: 1 extra lift. No plan has fewer.

    Call the trucks in this order
      truck 2 for C, slot 08:00
      truck 1 for A, slot 08:00
      truck 3 for B

    [A #2] is container A, for truck 2.  >A #2< has just been set down.  (  ) is where it was.

    Starting bay
      2 |   .      .      .    [B #3]
      1 |   .      .    [C #2] [A #1]
        +----------------------------
            1      2      3      4

    Lift 1 of 4: load C (14 t) from stack 3 onto truck 2
      2 |   .      .      .    [B #3]
      1 |   .      .    (    ) [A #1]
        +----------------------------
            1      2      3      4

    Lift 2 of 4: move B (18 t) from stack 4 to stack 3
      2 |   .      .      .    (    )
      1 |   .      .    >B #3< [A #1]
        +----------------------------
            1      2      3      4

    Lift 3 of 4: load A (20 t) from stack 4 onto truck 1
      2 |   .      .      .      .
      1 |   .      .    [B #3] (    )
        +----------------------------
            1      2      3      4

    Lift 4 of 4: load B (18 t) from stack 3 onto truck 3
      2 |   .      .      .      .
      1 |   .      .    (    )   .
        +----------------------------
            1      2      3      4

    """)
}
