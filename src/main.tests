// These tests run the real main on a simulated machine.
import server/scenarios { CommandResult, run_command, start_command, write_file }
import ./commands { chores, output, with_tool }

const saved_charts: [(Str, Str)] = embed "../test/charts/"

// The result of a command that prints the chart which is saved under that name.
fn chart(name: Str) -> CommandResult {
  (_, stdout) = saved_charts.first_where(((file, _)) => file == "{name}.out")
    else panic("the chart is in test/charts")

  CommandResult { stdout }
}

// The result of a command that has a wrong option, or one that doesn't suit the input.
fn refusal(message: Str) -> CommandResult {
  CommandResult { exit_code: 2, stderr: "disagreement-line: {message}\n" }
}

// The result of a command whose input has a mistake.
fn mistake(message: Str) -> CommandResult { CommandResult { ..refusal(message), exit_code: 1 } }

fn too_large(label: Str, fitting: Str) -> CommandResult {
  advice = "the smallest round amount that fits is --pane {fitting}"
  refusal("'{label}' would be more than 2000 panes: {advice}")
}

const estate = """
  Mum's estate,Jo,Sam
  House,420000,380000
  Car,9000,7000
  Piano,2400,600
  Ring,1500,3800
  Paintings,900,2200
  Tools,300,800
  """

// ---- Where the input comes from

test "reads a file or standard input" with scenarios {
  with_tool(() => {
    from_file = run_command("chores.csv")
    expect from_file.exit_code == 0 and from_file.stdout.contains("30 > 25")
    expect run_command("", input: chores) == from_file
    expect run_command("-", input: chores) == from_file
  })
}

test "reads a spreadsheet's export, where a point is always a decimal point" with scenarios {
  with_tool(() => {
    rows = "Hedge;420.000;0\r\n\r\nMending the gate, twice;0;150\r\n"
    write_file("fence.csv", "\u{feff}The fence;Ann;Bob\r\n{rows}")
    expect run_command("fence.csv") == chart("spreadsheet_export")
  })
}

test "draws the sample when asked, or when there's no input, and then says so" with scenarios {
  with_tool(() => {
    expect run_command("--sample") == chart("sample")

    unasked = run_command("")
    expect unasked.stdout == chart("sample").stdout and unasked.stderr.contains("sample quarrel")
    expect run_command("--plain", has_terminal: true).stdout.contains("Rosa")
    expect run_command("-").exit_code == 1
    expect run_command("chores.csv --sample").exit_code == 2
  })
}

const readme: Str = embed "../README.md"

test "the example in README.md prints the chart that's shown there" with scenarios {
  (input, arguments) = ("Chores,Ann,Bob\nDishes,30,25\nThe cat,4,10\n", "--plain --width 60")
  expect readme.contains("printf '{input.replace("\n", "\\n")}' | tmp/main {arguments}\n")
  expect readme.contains("```text\n{output(arguments, input).trim_chars("\n")}\n```")
}

// ---- Color, and swapping the neighbors

test "a terminal gets color and a pipe doesn't, unless they're told otherwise" with scenarios {
  is_colored = each(true, false)
  with_tool(() => {
    (arguments, has_terminal) = if is_colored {
      each(("chores.csv", true), ("chores.csv --color", false))
    } else {
      each(("chores.csv", false), ("chores.csv --plain", true), ("NO_COLOR=1 chores.csv", true))
    }

    expect run_command(arguments, has_terminal: has_terminal).stdout.contains("\u{1b}[")
      == is_colored
  })
}

test "the first neighbor is ruby, though the second's name sorts first" with scenarios {
  with_tool(() => {
    expect run_command("--color --pane 1 --width 60", input: "Pets,Zoe,Alf\nCat,7,4\n")
      == chart("color_with_names_out_of_order")
  })
}

test "--swap is the same as swapping the columns" with scenarios {
  with_tool(() => {
    by_hand = run_command("--color", input: "Chores,Bob,Ann\nDishes,25,30\nCat,10,4\n")
    expect run_command("chores.csv --swap --color") == by_hand
  })
}

// ---- Width

test "--width sets the width" with scenarios {
  with_tool(() => {
    rows = run_command("chores.csv --width 100").stdout.lines().map(row => row.char_count())
    expect rows.max() == 99
    expect run_command("chores.csv --width 59").exit_code == 2
  })
}

test "the chart fills a terminal from 60 to 120 columns, and `-` reads what's typed"
    with scenarios {
  (columns, width) = each((40, 59), (61, 61), (100, 99), (120, 119), (300, 119))
  with_tool(() => {
    tool = start_command("- --plain", has_terminal: true)
    tool.resize(columns, 24)
    tool.type_text("Chores,Ann,Bob\rCat,4,10\r")
    tool.close_input()
    expect tool.wait_for_exit(1s) == 0
    expect tool.stdout().contains("4 < 10")
    expect tool.stdout().lines().map(row => row.char_count()).max() == width
  })
}

test "a tie whose figures fit the rope doesn't widen the chart" with scenarios {
  (arguments, width) =
    each(("--unit 'pounds sterling' --width 80", 79), ("--unit euros --width 60", 59))

  with_tool(() => {
    result = run_command(arguments, input: "Estate,Ann,Bob\nHouse,420000,420000\nPiano,900,700\n")
    rows = result.stdout.lines()
    expect rows.map(row => row.char_count()).max() == width

    piano = rows.first_where(row => row.contains("Piano")) else panic("the piano hangs")
    expect piano.cut_text("ano").0.char_count() < width / 2
  })
}

test "a tie's figures may take the whole rope, and then widen it by just enough" with scenarios {
  with_tool(() => {
    house = "Estate,Ann,Bob\nHouse,420000,420000\n"
    expect run_command("--unit 'pounds sterling' --width 80", input: house)
      == chart("tie_takes_the_whole_rope")
    expect run_command("--unit euros --width 60", input: "Estate,Ann,Bob\nFarm,4200000,4200000\n")
      == chart("tie_widens_the_chart")
  })
}

test "beside a tie that fills the rope, the other items still hang to their sides" with scenarios {
  with_tool(() => {
    input = "Estate,Ann,Bob\nHouse,420000,420000\nPiano,900,700\nRing,100,700\n"
    expect run_command("--unit 'pounds sterling' --width 80", input: input)
      == chart("tie_draws_the_others_in")
  })
}

test "a disputed item widens the chart until it can hang to one side" with scenarios {
  with_tool(() => {
    input = "Estate,Ann,Bob\nHouse,420000,380000\n"
    expect run_command("--unit 'pounds sterling' --width 80", input: input)
      == chart("dispute_widens_the_chart")
  })
}

test "a large sheet grows downward, and doesn't widen the chart" with scenarios {
  with_tool(() => {
    input = "Bills\tAnn\tBob\nRent\t300\t270\nBins\t4\t12\n"
    expect run_command("--pane 1 --width 60", input: input) == chart("large_sheet_on_a_short_rope")
  })
}

// ---- What a pane is worth, and the warning

test "--pane is written like a figure, and is above 0" with scenarios {
  with_tool(() => {
    expect run_command("chores.csv --pane ' 0.70 '").stdout.contains("One pane is worth 0.7.")
    for amount in ["0", "-1", "''", "five", "1,000", "0.0000001", "1000000000001"] {
      result = run_command("chores.csv --pane {amount}")
      expect result.exit_code == 2 and result.stdout == "" and result.stderr.contains("above 0")
    }
  })
}

test "--pane allows a figure of 2000 panes, and otherwise names the first of the highest"
    with scenarios {
  with_tool(() => {
    expect run_command("--pane 210", input: estate).stdout.contains("One pane is worth 210.")
    expect run_command("--pane 209.999999", input: estate) == too_large("House", "250")

    tied = ",Ann,Bob\nCat,3000,0\nDog,1,4000\nFern,4000,4000"
    expect run_command(each("--pane 1", "--pane 1 --swap"), input: tied) == too_large("Dog", "2")
  })
}

test "a color that's too small for a pane gets a warning, with advice if there is any"
    with scenarios {
  with_tool(() => {
    expect run_command("", input: estate) == chart("warning_with_advice")
    expect run_command("", input: "The flat,Ann,Bob\nPrice,300000,299990\n")
      == chart("warning_without_advice")
  })
}

// ---- The basket

test "--basket lists an item, and the scale goes by the rest" with scenarios {
  with_tool(() => {
    expect run_command("--basket House", input: estate) == chart("basket_leaves_a_finer_scale")
  })
}

test "an item in the basket doesn't limit --pane" with scenarios {
  with_tool(() => {
    bills = "Bills,Ann,Bob\nRent,9000,9000\nFood,270,240\nBins,15,36\n"
    expect run_command("--basket Rent --pane 3", input: bills)
      == chart("basket_allows_a_finer_pane")
    expect run_command("--basket Rent --pane 0.1", input: bills) == too_large("Food", "0.2")
  })
}

test "--basket takes every item with the label, however it's spaced and however often it's named"
    with scenarios {
  with_tool(() => {
    input = "Moving out,Ann,Bob\nVan,900,300\nKeys,20,20\nDeposit,100,700\nVan,50,50\n"
    arguments = "--basket Deposit --basket ' Van ' --basket Deposit --swap"
    expect run_command(arguments, input: input) == chart("basket_with_a_repeated_label")
  })
}

test "--basket takes a label as it's written in the input" with scenarios {
  label = each("-ish", "--swap", "Old \t\u{a0}van", "Bell\u{7}", "洗濯", "\u{10fe80}")
  with_tool(() => {
    result = run_command("--basket '{label}'", input: "{chores}{label},7,8")
    expect result.stdout.cut_text("In the basket").1?.contains("7 < 8") == true
  })
}

test "--basket refuses a label that matches nothing, and to leave nothing hanging" with scenarios {
  with_tool(() => {
    label = each("house", "Hous", "")
    expect run_command("--basket '{label}'", input: estate)
      == refusal("there's no item labeled '{label}' to put in the basket")
    expect run_command("--basket Dishes", input: "Chores,Ann,Bob\nDishes,30,25\nDishes,4,10\n")
      == refusal("the basket would take every item: leave at least one hanging")
  })
}

// ---- Units

test "--unit goes with each figure, the totals and the pane" with scenarios {
  with_tool(() => {
    heirlooms = "Mum's estate,Jo,Sam\nCar,9000,7000\nPiano,2400,1000\nRing,1500,3800\n"
    expect run_command("--unit £", input: heirlooms) == chart("unit_before_the_number")
    expect run_command("--unit h", input: "Chores,Ann,Bob\nDishes,30,25\nThe cat,1,10\n")
      == chart("unit_after_the_number")
  })
}

test "--unit works with the other options" with scenarios {
  with_tool(() => {
    rows = "House,1250000,1180000.5\nClock,900,700\nTools,300,300\nStamp,0.125,0\n"
    arguments = "--unit '$' --basket House --basket Stamp --swap --pane 12.5"
    expect run_command(arguments, input: "Mum's estate,Jo,Sam\n{rows}")
      == chart("unit_with_basket_swap_and_pane")

    garden = "The garden,Ann,Bob\nLawn,1500,1234.5678\nShed,100,150\n"
    expect run_command("--unit ' sq  ft ' --basket Lawn --pane 2.5", input: garden)
      == chart("unit_with_spaces")
  })
}

test "--unit takes any text, and tidies it like a label" with scenarios {
  (text, figures) = each(
    (" £\u{a0}", "£30 > £25"),
    ("sq\t\nft", "30 sq ft > 25 sq ft"),
    ("-ish", "30 -ish > 25 -ish"),
    ("\u{1b}[m", "30 \u{fffd}[m > 25 \u{fffd}[m"),
  )

  with_tool(() => {
    expect run_command("chores.csv --unit '{text}'").stdout.contains(figures)
  })
}

test "a unit's own period ends the sentence" with scenarios {
  with_tool(() => {
    expect run_command("--unit hrs.", input: "Chores,Ann,Bob\nDishes,300,401\n")
      == chart("unit_ends_the_sentence")
  })
}

test "the input, the errors and the warning's advice have no unit" with scenarios {
  with_tool(() => {
    input = "Chores,Ann,Bob\nDishes,30,25\nThe cat,£4,10\n"
    result = run_command("--unit £", input: input)
    expect result.exit_code == 1 and result.stdout == "" and result.stderr.contains("£4")
    expect result == run_command("", input: input)
    expect run_command("--unit £ --pane 1", input: ",Jo,Sam\nFarm,5000000,0")
      == too_large("Farm", "2500")
    expect run_command("--unit £", input: ",Jo,Sam\nFarm,5000000,4998000").stdout
      .contains("Try --pane 2500.")
  })
}

test "a unit that's blank or too wide is refused, before the input is read" with scenarios {
  text = each("", "  ", "\u{200b}", "hours every fortnight")
  input = each("Chores,Ann,Bob\nDishes,30,25\n", "Chores,Ann,Ann\nDishes,30,25\n", "not a quarrel")
  with_tool(() => {
    expect run_command("--unit '{text}'", input: input)
      == refusal("--unit must be 1 to 20 columns wide (see --help)")
  })
}

test "the help describes --unit" with scenarios {
  with_tool(() => { expect run_command("--help").stdout.contains("--unit TEXT") })
}

// ---- Slips in the input

test "a quote that swallows an item is refused, at the line where its row begins" with scenarios {
  rows = each("\",300,40\n\",50,50\n", "\"Sofa,300,40\nLamp,5,5\nTV 32\",50,50\n")
  input = "Estate,Ann,Bob\nChair,10,10\n{rows}".replace(",", each(",", "\t"))
  with_tool(() => {
    expect run_command("", input: input) == mistake("line 3: a quote runs on past this line")
  })
}

test "of three ditto marks, the first is reported, though the last is never closed" with scenarios {
  with_tool(() => {
    expect run_command("", input: "Estate,Ann,Bob\nChair,10,10\n\",300,40\n\",50,50\n\",7,8\n")
      == mistake("line 3: a quote runs on past this line")
  })
}

const missing_heading =
  "the first line has to name the quarrel and both neighbors, as in Chores,Ann,Bob"

test "a forgotten heading is refused, though the first item's figures aren't plain" with scenarios {
  first = each("House,\"420,000\",\"380,000\"", "Dishes,$30,$25", "Dishes,30,?", "Dishes,$30,?")
  with_tool(() => {
    expect run_command("", input: "{first}\nPiano,900,700\n") == mistake(missing_heading)
  })
}

test "two keycap emoji have digits and no letter, so they aren't names" with scenarios {
  with_tool(() => {
    expect run_command("", input: "Chores,1\u{fe0f}\u{20e3},2\u{fe0f}\u{20e3}\nDishes,30,25\n")
      == mistake(missing_heading)
  })
}

test "a spreadsheet's total row is refused, even from the basket" with scenarios {
  label = each("Total", "TOTAL")
  input = "Chores,Ann,Bob\nDishes,30,0\nBins,0,30\n{label},30,30\n"
  with_tool(() => {
    expect run_command(each("", "--basket {label}"), input: input)
      == mistake("line 4: '{label}' looks like a sum of other items: remove or rename it")
  })
}

test "what only looks like a slip is still drawn" with scenarios {
  with_tool(() => {
    input = "The landing,4A,4B\n\"Pots,\npans\",30,25\nTotal repaint,4,10\n"
    expect run_command("", input: input) == chart("lookalikes_of_slips")
  })
}

// ---- Exit codes, and which mistake is reported

test "a mistake in the input exits with 1, and one in the command with 2" with scenarios {
  with_tool(() => {
    expect run_command("", input: "Chores,Ann,Bob\n,1,2")
      == mistake("line 2: the item needs a label")
    expect run_command("x") == refusal("\"x\": no such file or folder")
  })
}

test "a bad unit comes after any other wrong option, and before a missing file" with scenarios {
  with_tool(() => {
    other = each("--pane 0", "--width 3", "--color --plain", "--sample chores.csv", "--unknown")
    expect run_command("--unit '' {other}") == run_command(other)
    expect run_command("missing.csv --unit ''").stderr.contains("--unit must be")
  })
}

test "a mistake in the input comes before an unsuitable label, and that before the pane"
    with scenarios {
  with_tool(() => {
    arguments = "--pane 0.001 --basket Cat --basket Dishes"
    expect run_command("{arguments} --basket Dog", input: "{chores}Fern,1,x").exit_code == 1
    expect run_command("chores.csv {arguments} --basket Dog --basket Ant").stderr.contains("'Dog'")
    expect run_command("chores.csv {arguments}").stderr.contains("every item")
  })
}
