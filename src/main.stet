// The command: reads a quarrel, and prints its chart.
import cli
import io
import system
import terminal
import unix { Terminal }
import ./amounts
import ./charts { Width }
import ./inputs
import ./labels
import ./printing { Style }
import ./scales { Scale }
import ./units { Unit }
import ./views { View }

const tool_name: Literal = "disagreement-line"
const sample_csv: [u8] = embed "sample.csv"

type PaneWorth { scale: Scale }

PaneWorth is Shown {
  fn text(self) -> Text { amounts.format(@scale) }
}

PaneWorth is FromText {
  misfit = "must be a plain number above 0, up to a trillion, with at most 6 decimals"

  fn read(text: Str) -> PaneWorth? {
    PaneWorth { scale: try Scale.of(try amounts.parse(labels.printable(text))) }
  }
}

// Returns the argument as it would read if it were a label in the input.
fn tidied(argument: cli.AnyText) -> Text {
  labels.printable(system.raw_name_bytes(argument.text()).utf8_lossy())
}

// Hangs two people's figures on one clothesline, and shows how much they already agree.
data Options {
  file: cli.FileOrDash?,  // CSV: a line such as Chores,Ann,Bob and then lines such as Dishes,30,25
  sample: Bool,  // draw the built-in quarrel, as happens when there's no input
  width: Width?,  // columns to fill, in place of the terminal's
  pane: PaneWorth?,  // what one pane is worth, if no hanging figure is over 2000 times that
  basket: List<cli.AnyText>,  // take the items with this label off the line, and list them
  unit: cli.AnyText?,  // what the figures are in: $, £, € or ¥ goes before each, other text after
  swap: Bool,  // have the neighbors change houses
  color: Bool,  // use color even in a pipe
  plain: Bool,  // use textures in place of color
}
  where not (color and plain), "choose one of --color and --plain",
    not sample or file is none, "choose one of FILE and --sample"

Options is cli.Cli {
  file as "FILE",
  width as "-w --width",
  pane as "--pane AMOUNT",
  basket as "--basket LABEL",
  unit as "--unit TEXT"
}

fn chart_width(options: Options) -> Width {
  if options.width is some(width) { return width }
  if not Terminal.is_terminal(:output) { return 80 }

  match Terminal.size(:output) {
    :ok(columns, _) => columns.clamp(60, 120)
    :unknown => 80
  }
}

fn chart_style(options: Options) -> Style {
  if options.color { return :colored }
  if options.plain or terminal.palette(:output) is :plain | :no_color { :plain } else { :colored }
}

// Unlike --pane, this can't be left to a type that's FromText. Only an AnyText may begin with a
// dash, and a bad unit is reported after every other wrong option.
fn chart_unit(options: Options) -> Unit {
  text = options.unit else return :unitless
  units.parse(tidied(text)) else fail cli.invalid(tool_name, "--unit must be 1 to 20 columns wide")
}

fn chart_view(options: Options) -> View {
  basket = Set.of(options.basket.map(tidied))
  View { pane: options.pane?.scale, basket, unit: chart_unit(options) }
}

fn report(exit_code: u8, message: Str) -> u8 {
  io.report(exit_code, "{tool_name}: {system.unquoted_line(message)}")
}

fn read_input(options: Options) -> List<u8> {
  if options.sample { return copy sample_csv }
  if options.file is some(file) { return io.reader_or_stdin(file.path()).read_all() }

  piped = if Terminal.is_terminal(:input) { List<u8>() } else { io.read_stdin() }
  if not piped.is_empty() { return piped }

  io.print_error("There was no input, so this is the sample quarrel. To hang your own, see --help.")
  copy sample_csv
}

fn main() -> u8 {
  options = cli.read<Options>(tool_name) catch e { return cli.report(e) }
  view = chart_view(options) catch e { return cli.report(e) }

  input = read_input(options) catch e { return report(2, "{e}") }
  given = inputs.parse(input) catch problem { return report(1, problem.message()) }
  quarrel = if options.swap { given.swapped() } else { given }
  view.check(quarrel) catch refusal { return report(2, refusal.message()) }

  style = chart_style(options)
  for row in charts.draw(quarrel, chart_width(options), view).rows {
    Console.print(printing.line(row, style))
  }

  0
}
