const short_crane = Crane { height: 2, reach: 1, capacity: 2, margin: 0 }

// Each differs from some other in just one part, and gets another ruling.
fn lifts_to_ask() -> List<Lift> {
  allowed = Lift { weight: 2, from: 0, to: 1, beneath: [2] }
  [
    allowed,
    Lift { ..allowed, weight: 3 },
    Lift { ..allowed, from: 3 },
    Lift { ..allowed, to: 2 },
    Lift { ..allowed, beneath: [1] },
    Lift { ..allowed, beneath: [1], to: none },
    Lift { ..allowed, beneath: [2, 2] },
  ]
}

test "it gives Go's rulings, for any crane and with any memory" {
  var memo = Memo.new(short_crane, each(0, 300, default_memory))
  for crane in [short_crane, Crane { height: 3 }, short_crane] {
    for lift in lifts_to_ask() {
      ruling = with CraneRules = edit memo { CraneRules.check(crane, lift) }
      expect ruling == CraneRules.check(crane, lift)
    }
  }
}

type Counter { calls: Int = 0 }

Counter is CraneRules {
  fn check(edit self, crane: Crane, lift: Lift) -> Ruling {
    @calls += 1
    CraneRules.check(crane, lift)
  }
}

fn calls_to_ask_twice(memory: Int) -> Int {
  var counter = Counter {}
  with CraneRules = edit counter {
    with CraneRules = Memo.new(short_crane, memory) {
      for lift in lifts_to_ask() + lifts_to_ask() { _ = CraneRules.check(short_crane, lift) }
    }
  }

  counter.calls
}

test "Go is asked about a lift once, and again only if that has been forgotten" {
  expect calls_to_ask_twice(default_memory) == lifts_to_ask().size
  expect calls_to_ask_twice(300) == 2 * lifts_to_ask().size
}
