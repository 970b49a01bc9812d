// Sets up the real command on a simulated machine, for the tests that run it.
import server/scenarios { run_command }
import ./main

pub const chores = "Chores,Ann,Bob\nDishes,30,25\nCat,4,10\n"

// Inside `scene`, `run_command` runs the tool, in a folder that has chores.csv.
pub fn with_tool(scene: fn()) {
  scenarios.run(main.main, autostart: false, files: [("chores.csv", chores)], scene)
}

// Runs a command that has to succeed with no message, and returns what it printed.
pub fn output(arguments: Str, input: Str) -> Text {
  var printed = ""
  with_tool(() => {
    result = run_command(arguments, input: input)
    expect result.exit_code == 0 and result.stderr == ""
    printed = result.stdout
  })

  printed
}
