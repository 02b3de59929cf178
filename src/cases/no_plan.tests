// What the command says when a bay is impossible, or time runs out before it has a plan.
import server/scenarios { CommandResult, run_command }
import ../main { buried, with_tool }

// B can only go where C is, and C can only go on top of B.
const deadlocked = "height 3\nmargin 0\nstack A:9 B:9\nstack C:1\npickup A\n"

test "an impossible bay is called so only when there's time to show it" with scenarios {
  with_tool(() => {
    expect run_command("", input: deadlocked) == CommandResult {
      exit_code: 1,
      stdout: "Impossible: no sequence of allowed lifts serves every truck.\n",
    }

    expect run_command("--time 0s", input: deadlocked) == CommandResult {
      exit_code: 4,
      stdout: "Out of time: no plan was found, but the bay may still have one.\n"
        + "It would need at least 1 extra lift. Search for longer with --time.\n",
    }
  })
}

test "an obstacle is named, with no search" with scenarios {
  with_tool(() => {
    expect run_command("--time 0s", input: buried + "capacity 20") == CommandResult {
      exit_code: 1,
      stdout: "Impossible: A has to move, but the crane can't lift 24 t.\n",
    }

    expect run_command("--time 0s", input: "height 2\nstack A:1 B:1\npickup A") == CommandResult {
      exit_code: 1,
      stdout: "Impossible: the other stacks have no room for what's on top of A.\n",
    }
  })
}

test "a container has no room if the other stacks can take only some of its cover" with scenarios {
  with_tool(() => {
    text = "height 3\nstack A:10 X:10 Y:10\nstack Z:10 B:10\npickup A B\n"
    expect run_command("", input: text) == CommandResult {
      exit_code: 1,
      stdout: "Impossible: the other stacks have no room for what's on top of A.\n",
    }
  })
}

test "no container is blamed for a jam unless it has no room in any order" with scenarios {
  with_tool(() => {
    stacks = "height 2\nstack A:1 X:1\nstack B:1 Y:1\n"
    expect run_command("--time 0s", input: "{stacks}slot 08:00 A B") == CommandResult {
      exit_code: 1,
      stdout: "Impossible: no sequence of allowed lifts serves every truck.\n",
    }

    expect run_command("--time 0s", input: "{stacks}slot 08:00 A\nslot 08:30 B") == CommandResult {
      exit_code: 1,
      stdout: "Impossible: the other stacks have no room for what's on top of A.\n",
    }
  })
}
