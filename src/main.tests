// These tests run the real main on a simulated machine.
import server/scenarios { CommandResult, run_command }

const chores = "Chores,Ann,Bob\nDishes,30,25\nCat,4,10\n"

fn with_tool(scene: fn()) {
  scenarios.run(main, autostart: false, files: [("chores.csv", chores)], scene)
}

test "reads a file or standard input" with scenarios {
  with_tool(() => {
    from_file = run_command("chores.csv")
    expect from_file.exit_code == 0 and from_file.stdout.contains("30 > 25")
    expect run_command("", input: chores) == from_file
    expect run_command("-", input: chores) == from_file
  })
}

test "--swap is the same as swapping the columns" with scenarios {
  with_tool(() => {
    by_hand = run_command("--color", input: "Chores,Bob,Ann\nDishes,25,30\nCat,10,4\n")
    expect run_command("chores.csv --swap --color") == by_hand
  })
}

test "a mistake in the input exits with 1, and one in the command with 2" with scenarios {
  with_tool(() => {
    expect run_command("", input: "Chores,Ann,Bob\n,1,2") == CommandResult {
      exit_code: 1,
      stderr: "disagreement-line: line 2: the item needs a label\n",
    }

    expect run_command("x") == CommandResult {
      exit_code: 2,
      stderr: "disagreement-line: \"x\": no such file or folder\n",
    }
  })
}
