// The command: reads a quarrel, and prints its chart.
import cli
import io
import system
import terminal
import unix { Terminal }
import ./charts { Width }
import ./printing { Style }
import ./quarrels

// Hangs two people's figures on one clothesline, and shows how much they already agree.
data Options {
  file: cli.FileOrDash?,  // CSV: a line such as Chores,Ann,Bob and then lines such as Dishes,30,25
  width: Width?,  // how many columns to fill (default: the terminal's, up to 120, or else 80)
  swap: Bool,  // have the neighbors change houses
  color: Bool,  // use color even in a pipe
  plain: Bool,  // use textures in place of color
} where not (color and plain), "choose one of --color and --plain"

Options is cli.Cli { file as "FILE", width as "-w --width" }

fn chart_width(options: Options) -> Width {
  if options.width is some(width) { return width }
  if not Terminal.is_terminal(:output) { return 80 }

  match Terminal.size(:output) {
    :ok(columns, _) => columns.clamp(60, 120)
    :unknown => 80
  }
}

fn chart_style(options: Options) -> Style {
  if options.color { return :colored }
  if options.plain or terminal.palette(:output) is :plain | :no_color { :plain } else { :colored }
}

fn report(exit_code: u8, message: Str) -> u8 {
  io.report(exit_code, "disagreement-line: {system.unquoted_line(message)}")
}

fn read_input(options: Options) -> List<u8> {
  reader = io.reader_or_stdin(options.file?.path())
  reader.read_all()
}

fn main() -> u8 {
  options = cli.read<Options>("disagreement-line") catch e { return cli.report(e) }
  input = read_input(options) catch e { return report(2, "{e}") }
  given = quarrels.parse(input) catch problem { return report(1, problem.message()) }
  quarrel = if options.swap { given.swapped() } else { given }

  style = chart_style(options)
  for row in charts.draw(quarrel, chart_width(options)).rows {
    Console.print(printing.line(row, style))
  }

  0
}
