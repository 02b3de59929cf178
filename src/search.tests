import ./crane { CraneRules }
import ./driver
import ./memo { Memo }

// Only three containers cover AH, but the weights leave few places to put them.
const eleven_stacks = """
  height 5
  reach 2
  margin 2
  stack AA:16 AB:13 AC:8
  stack AD:18 AE:8 AF:20 AG:15
  stack AH:17 AI:10 AJ:18 AK:16
  stack AL:15 AM:28
  stack AN:15 AO:25 AP:13 AQ:8
  stack AR:21 AS:8 AT:8
  stack AU:30 AV:30 AW:23 AX:11
  stack AY:24 AZ:30 BA:8 BB:9
  stack BC:17 BD:8 BE:11 BF:15
  stack BG:16 BH:10 BI:11
  stack BJ:18 BK:29 BL:8 BM:18
  pickup AH
  """

test "a first plan that wanders has no lift that could be left out" {
  var search = Search.new(bay.parse(eleven_stacks))
  with CraneRules = Memo.new(search.bay.crane) {
    while search.best is none { _ = search.run_round(() => false) }
  }

  expect search.best is some(plan) and plan.extra_lifts() > 9 and driver.needless_lifts(plan) == []
}
