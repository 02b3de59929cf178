fn sheet_for(text: Str, moves: [Move]) -> Text {
  var sheet = ""
  write(Plan.replay(bay.parse(text), moves), piece => sheet.add(piece))
  sheet
}

test "each lift is followed by the bay as it then is" {
  moves = [Move { from: 0, to: 1 }, Move { from: 0, to: none }, Move { from: 1, to: none }]
  expect sheet_for("height 9\nstack A:24 B:8.5\nstack X:30 Y:30\npickup A B", moves) == """
    {legend}

    Starting bay
      3 |   .      .
      2 | [B #2] [Y   ]
      1 | [A #1] [X   ]
        +--------------
            1      2

    Lift 1 of 3: move B (8.5 t) from stack 1 to stack 2
      3 |   .    >B #2<
      2 | (    ) [Y   ]
      1 | [A #1] [X   ]
        +--------------
            1      2

    Lift 2 of 3: load A (24 t) from stack 1 onto truck 1
      3 |   .    [B #2]
      2 |   .    [Y   ]
      1 | (    ) [X   ]
        +--------------
            1      2

    Lift 3 of 3: load B (8.5 t) from stack 2 onto truck 2
      3 |   .    (    )
      2 |   .    [Y   ]
      1 |   .    [X   ]
        +--------------
            1      2

    """
}

test "an empty bay is just the ground" {
  expect sheet_for("height 1\nstack\nstack", []).ends_with("bay\n    +--------\n       1   2\n")
}

test "two-digit tiers and stacks keep their columns" {
  tall = List.filled_by(10, at => "{at}:1").join(" ")
  lines =
    sheet_for("height 10\n{"stack\n".repeat(9)}stack {tall}", []).lines().map(line => "{line}")
  expect lines[3] == "  10 |  .    .    .    .    .    .    .    .    .   [9 ]"
  expect lines[12] == "   1 |  .    .    .    .    .    .    .    .    .   [0 ]"
  expect lines[14] == "        1    2    3    4    5    6    7    8    9    10"
}
