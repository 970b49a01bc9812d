// The command: reads a quarrel, and prints its chart.
import cli
import io
import system
import ./amounts
import ./quarrels

// Hangs two people's figures on one clothesline, and shows how much they already agree.
data Options {
  file: cli.FileOrDash?,  // CSV: a line such as Chores,Ann,Bob and then lines such as Dishes,30,25
}

Options is cli.Cli { file as "FILE" }

fn report(exit_code: u8, message: Str) -> u8 {
  io.report(exit_code, "disagreement-line: {system.unquoted_line(message)}")
}

fn read_input(options: Options) -> List<u8> {
  reader = io.reader_or_stdin(options.file?.path())
  reader.read_all()
}

fn main() -> u8 {
  options = cli.read<Options>("disagreement-line") catch e { return cli.report(e) }
  input = read_input(options) catch e { return report(2, "{e}") }
  quarrel = quarrels.parse(input) catch problem { return report(1, problem.message()) }

  totals = quarrel.totals()
  Console.print("{amounts.format(totals.violet)} shared")
  0
}
