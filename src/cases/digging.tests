// Bays whose shortest plan lifts more than the containers that are in the way.
import server/scenarios
import ../main { expect_lifts }

test "one container takes six extra lifts to clear in a tight bay" with scenarios {
  text = """
    height 5
    reach 2
    margin 0
    stack BA:11 BB:30 BC:19 BD:9
    stack BE:21 BF:9
    stack BG:17 BH:29
    stack BI:30 BJ:22
    pickup BI
    """

  expect_lifts(
    text,
    "Shortest plan: 6 extra lifts. No plan has fewer.",
    """
      Lift 1 of 7: move BF (9 t) from stack 2 to stack 1
      Lift 2 of 7: move BE (21 t) from stack 2 to stack 4
      Lift 3 of 7: move BH (29 t) from stack 3 to stack 2
      Lift 4 of 7: move BE (21 t) from stack 4 to stack 2
      Lift 5 of 7: move BG (17 t) from stack 3 to stack 2
      Lift 6 of 7: move BJ (22 t) from stack 4 to stack 3
      Lift 7 of 7: load BI (30 t) from stack 4 onto truck 1
      """,
  )
}
