// Bays whose shortest plan lifts more than the containers that are in the way.
import server/scenarios
import ../main { expect_lifts, expect_sheet }

test "a light container is moved to make room for a heavy one" with scenarios {
  text = """
    height 3
    reach 1
    margin 0
    stack A:20 B:20
    stack C:4
    stack D:4
    pickup A

    """

  expect_sheet(text, """
    Shortest plan: 2 extra lifts. No plan has fewer.

    [A #2] is container A, for truck 2.  >A #2< has just been set down.  (  ) is where it was.

    Starting bay
      2 | [B   ]   .      .
      1 | [A #1] [C   ] [D   ]
        +---------------------
            1      2      3

    Lift 1 of 3: move C (4 t) from stack 2 to stack 3
      2 | [B   ]   .    >C   <
      1 | [A #1] (    ) [D   ]
        +---------------------
            1      2      3

    Lift 2 of 3: move B (20 t) from stack 1 to stack 2
      2 | (    )   .    [C   ]
      1 | [A #1] >B   < [D   ]
        +---------------------
            1      2      3

    Lift 3 of 3: load A (20 t) from stack 1 onto truck 1
      2 |   .      .    [C   ]
      1 | (    ) [B   ] [D   ]
        +---------------------
            1      2      3

    """)
}

test "moving a container that isn't in the way can save a lift" with scenarios {
  text = """
    height 4
    stack A:10 D:10 E:10
    stack B:10
    stack C:10
    pickup A B C D E

    """

  expect_sheet(text, """
    Shortest plan: 3 extra lifts. No plan has fewer.

    [A #2] is container A, for truck 2.  >A #2< has just been set down.  (  ) is where it was.

    Starting bay
      3 | [E #5]   .      .
      2 | [D #4]   .      .
      1 | [A #1] [B #2] [C #3]
        +---------------------
            1      2      3

    Lift 1 of 8: move B (10 t) from stack 2 to stack 3
      3 | [E #5]   .      .
      2 | [D #4]   .    >B #2<
      1 | [A #1] (    ) [C #3]
        +---------------------
            1      2      3

    Lift 2 of 8: move E (10 t) from stack 1 to stack 2
      3 | (    )   .      .
      2 | [D #4]   .    [B #2]
      1 | [A #1] >E #5< [C #3]
        +---------------------
            1      2      3

    Lift 3 of 8: move D (10 t) from stack 1 to stack 2
      3 |   .      .      .
      2 | (    ) >D #4< [B #2]
      1 | [A #1] [E #5] [C #3]
        +---------------------
            1      2      3

    Lift 4 of 8: load A (10 t) from stack 1 onto truck 1
      3 |   .      .      .
      2 |   .    [D #4] [B #2]
      1 | (    ) [E #5] [C #3]
        +---------------------
            1      2      3

    Lift 5 of 8: load B (10 t) from stack 3 onto truck 2
      3 |   .      .      .
      2 |   .    [D #4] (    )
      1 |   .    [E #5] [C #3]
        +---------------------
            1      2      3

    Lift 6 of 8: load C (10 t) from stack 3 onto truck 3
      3 |   .      .      .
      2 |   .    [D #4]   .
      1 |   .    [E #5] (    )
        +---------------------
            1      2      3

    Lift 7 of 8: load D (10 t) from stack 2 onto truck 4
      3 |   .      .      .
      2 |   .    (    )   .
      1 |   .    [E #5]   .
        +---------------------
            1      2      3

    Lift 8 of 8: load E (10 t) from stack 2 onto truck 5
      3 |   .      .      .
      2 |   .      .      .
      1 |   .    (    )   .
        +---------------------
            1      2      3

    """)
}

test "one container takes six extra lifts to clear in a tight bay" with scenarios {
  text = """
    height 5
    reach 2
    margin 0
    stack BA:11 BB:30 BC:19 BD:9
    stack BE:21 BF:9
    stack BG:17 BH:29
    stack BI:30 BJ:22
    pickup BI
    """

  expect_lifts(
    text,
    "Shortest plan: 6 extra lifts. No plan has fewer.",
    """
      Lift 1 of 7: move BF (9 t) from stack 2 to stack 1
      Lift 2 of 7: move BE (21 t) from stack 2 to stack 4
      Lift 3 of 7: move BH (29 t) from stack 3 to stack 2
      Lift 4 of 7: move BE (21 t) from stack 4 to stack 2
      Lift 5 of 7: move BG (17 t) from stack 3 to stack 2
      Lift 6 of 7: move BJ (22 t) from stack 4 to stack 3
      Lift 7 of 7: load BI (30 t) from stack 4 onto truck 1
      """,
  )
}
