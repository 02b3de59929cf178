// Which empty stack a container goes to when the nearest can put a later lift out of reach.
import server/scenarios
import ../main { expect_lifts, expect_sheet }

test "other lifts are made if that lets a container take the lower of two stacks" with scenarios {
  text = """
    height 5
    reach 2
    margin 0
    stack
    stack A:17 B:5 C:18 D:9
    stack
    stack E:13 F:25 G:5 H:11 I:25
    pickup E B H F D G C
    """

  expect_lifts(
    text,
    "Shortest plan: 9 extra lifts. No plan has fewer.",
    """
      Lift 1 of 16: move I (25 t) from stack 4 to stack 3
      Lift 2 of 16: move D (9 t) from stack 2 to stack 3
      Lift 3 of 16: move C (18 t) from stack 2 to stack 1
      Lift 4 of 16: move D (9 t) from stack 3 to stack 1
      Lift 5 of 16: move B (5 t) from stack 2 to stack 1
      Lift 6 of 16: move H (11 t) from stack 4 to stack 2
      Lift 7 of 16: move G (5 t) from stack 4 to stack 2
      Lift 8 of 16: move F (25 t) from stack 4 to stack 3
      Lift 9 of 16: load E (13 t) from stack 4 onto truck 1
      Lift 10 of 16: load B (5 t) from stack 1 onto truck 2
      Lift 11 of 16: move G (5 t) from stack 2 to stack 4
      Lift 12 of 16: load H (11 t) from stack 2 onto truck 3
      Lift 13 of 16: load F (25 t) from stack 3 onto truck 4
      Lift 14 of 16: load D (9 t) from stack 1 onto truck 5
      Lift 15 of 16: load G (5 t) from stack 4 onto truck 6
      Lift 16 of 16: load C (18 t) from stack 1 onto truck 7
      """,
  )
}

test "the nearest stack is filled first if that lets a later lift go farther" with scenarios {
  text = """
    height 5
    reach 2
    margin 0
    stack
    stack A:12 B:12 C:15 D:14 E:23
    stack F:17 G:5 H:17
    stack
    stack I:23 J:24 K:14 L:7
    pickup F E A B I H L K
    """

  expect_lifts(
    text,
    "Shortest plan: 10 extra lifts. No plan has fewer.",
    """
      Lift 1 of 18: move L (7 t) from stack 5 to stack 4
      Lift 2 of 18: move H (17 t) from stack 3 to stack 1
      Lift 3 of 18: move G (5 t) from stack 3 to stack 1
      Lift 4 of 18: load F (17 t) from stack 3 onto truck 1
      Lift 5 of 18: load E (23 t) from stack 2 onto truck 2
      Lift 6 of 18: move D (14 t) from stack 2 to stack 3
      Lift 7 of 18: move K (14 t) from stack 5 to stack 3
      Lift 8 of 18: move L (7 t) from stack 4 to stack 3
      Lift 9 of 18: move J (24 t) from stack 5 to stack 4
      Lift 10 of 18: move C (15 t) from stack 2 to stack 4
      Lift 11 of 18: move B (12 t) from stack 2 to stack 4
      Lift 12 of 18: load A (12 t) from stack 2 onto truck 3
      Lift 13 of 18: load B (12 t) from stack 4 onto truck 4
      Lift 14 of 18: load I (23 t) from stack 5 onto truck 5
      Lift 15 of 18: move G (5 t) from stack 1 to stack 2
      Lift 16 of 18: load H (17 t) from stack 1 onto truck 6
      Lift 17 of 18: load L (7 t) from stack 3 onto truck 7
      Lift 18 of 18: load K (14 t) from stack 3 onto truck 8
      """,
  )
}

test "the nearest stack is passed if every shortest plan passes it" with scenarios {
  text = """
    height 4
    reach 2
    margin 0
    stack A:16 B:25 C:29
    stack D:8 E:25 F:17 G:20
    stack
    stack
    pickup F C E A
    """

  expect_lifts(
    text,
    "Shortest plan: 2 extra lifts. No plan has fewer.",
    """
      Lift 1 of 6: move G (20 t) from stack 2 to stack 4
      Lift 2 of 6: load F (17 t) from stack 2 onto truck 1
      Lift 3 of 6: load C (29 t) from stack 1 onto truck 2
      Lift 4 of 6: load E (25 t) from stack 2 onto truck 3
      Lift 5 of 6: move B (25 t) from stack 1 to stack 3
      Lift 6 of 6: load A (16 t) from stack 1 onto truck 4
      """,
  )
}

test "with slots, the lower of two stacks is passed if every shortest plan passes it"
    with scenarios {
  text = """
    height 3
    reach 2
    margin 0
    stack A:27 B:25 C:8
    stack
    stack D:8 E:6 F:28
    stack
    slot 08:00 E A
    pickup F
    slot 09:00 B
    """

  expect_lifts(
    text,
    "Shortest plan: 3 extra lifts. No plan has fewer.",
    """
      Lift 1 of 7: move F (28 t) from stack 3 to stack 4
      Lift 2 of 7: load E (6 t) from stack 3 onto truck 1
      Lift 3 of 7: move C (8 t) from stack 1 to stack 3
      Lift 4 of 7: move B (25 t) from stack 1 to stack 2
      Lift 5 of 7: load A (27 t) from stack 1 onto truck 2
      Lift 6 of 7: load F (28 t) from stack 4 onto truck 3
      Lift 7 of 7: load B (25 t) from stack 2 onto truck 4
      """,
  )
}

// Lift 6 passes stack 2. It would pass no empty stack if C were left there, and loaded after it.
test "no truck is kept waiting so that its stack isn't empty" with scenarios {
  text = """
    height 4
    reach 1
    margin 0
    stack A:18 B:15
    stack C:6 D:17 E:7
    stack F:9 G:28 H:28 I:15
    stack
    pickup D I C A F B

    """

  expect_sheet(text, """
    Shortest plan: 6 extra lifts. No plan has fewer.

    [A #2] is container A, for truck 2.  >A #2< has just been set down.  (  ) is where it was.

    Starting bay
      4 |   .      .    [I #2]   .
      3 |   .    [E   ] [H   ]   .
      2 | [B #6] [D #1] [G   ]   .
      1 | [A #4] [C #3] [F #5]   .
        +----------------------------
            1      2      3      4

    Lift 1 of 12: move I (15 t) from stack 3 to stack 4
      4 |   .      .    (    )   .
      3 |   .    [E   ] [H   ]   .
      2 | [B #6] [D #1] [G   ]   .
      1 | [A #4] [C #3] [F #5] >I #2<
        +----------------------------
            1      2      3      4

    Lift 2 of 12: move E (7 t) from stack 2 to stack 3
      4 |   .      .    >E   <   .
      3 |   .    (    ) [H   ]   .
      2 | [B #6] [D #1] [G   ]   .
      1 | [A #4] [C #3] [F #5] [I #2]
        +----------------------------
            1      2      3      4

    Lift 3 of 12: load D (17 t) from stack 2 onto truck 1
      4 |   .      .    [E   ]   .
      3 |   .      .    [H   ]   .
      2 | [B #6] (    ) [G   ]   .
      1 | [A #4] [C #3] [F #5] [I #2]
        +----------------------------
            1      2      3      4

    Lift 4 of 12: load I (15 t) from stack 4 onto truck 2
      4 |   .      .    [E   ]   .
      3 |   .      .    [H   ]   .
      2 | [B #6]   .    [G   ]   .
      1 | [A #4] [C #3] [F #5] (    )
        +----------------------------
            1      2      3      4

    Lift 5 of 12: load C (6 t) from stack 2 onto truck 3
      4 |   .      .    [E   ]   .
      3 |   .      .    [H   ]   .
      2 | [B #6]   .    [G   ]   .
      1 | [A #4] (    ) [F #5]   .
        +----------------------------
            1      2      3      4

    Lift 6 of 12: move E (7 t) from stack 3 to stack 4
      4 |   .      .    (    )   .
      3 |   .      .    [H   ]   .
      2 | [B #6]   .    [G   ]   .
      1 | [A #4]   .    [F #5] >E   <
        +----------------------------
            1      2      3      4

    Lift 7 of 12: move H (28 t) from stack 3 to stack 2
      4 |   .      .      .      .
      3 |   .      .    (    )   .
      2 | [B #6]   .    [G   ]   .
      1 | [A #4] >H   < [F #5] [E   ]
        +----------------------------
            1      2      3      4

    Lift 8 of 12: move G (28 t) from stack 3 to stack 2
      4 |   .      .      .      .
      3 |   .      .      .      .
      2 | [B #6] >G   < (    )   .
      1 | [A #4] [H   ] [F #5] [E   ]
        +----------------------------
            1      2      3      4

    Lift 9 of 12: move B (15 t) from stack 1 to stack 2
      4 |   .      .      .      .
      3 |   .    >B #6<   .      .
      2 | (    ) [G   ]   .      .
      1 | [A #4] [H   ] [F #5] [E   ]
        +----------------------------
            1      2      3      4

    Lift 10 of 12: load A (18 t) from stack 1 onto truck 4
      4 |   .      .      .      .
      3 |   .    [B #6]   .      .
      2 |   .    [G   ]   .      .
      1 | (    ) [H   ] [F #5] [E   ]
        +----------------------------
            1      2      3      4

    Lift 11 of 12: load F (9 t) from stack 3 onto truck 5
      4 |   .      .      .      .
      3 |   .    [B #6]   .      .
      2 |   .    [G   ]   .      .
      1 |   .    [H   ] (    ) [E   ]
        +----------------------------
            1      2      3      4

    Lift 12 of 12: load B (15 t) from stack 2 onto truck 6
      4 |   .      .      .      .
      3 |   .    (    )   .      .
      2 |   .    [G   ]   .      .
      1 |   .    [H   ]   .    [E   ]
        +----------------------------
            1      2      3      4

    """)
}
