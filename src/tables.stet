// Splits CSV text into rows of printable cells, whichever separator it's written with.
import csv
import ./amounts
import ./labels

pub data Row { line: Int, cells: List<Text> }

// Something after which it's no longer clear where a cell begins or ends.
pub type Flaw = bad_csv(csv.ParseError) | run_on_quote(line: Int)

pub type Table {
  pub readonly rows: List<Row> = [],  // those above the flaw that have something in them
  pub readonly flaw: Flaw? = none,    // the first in the text
  has_figures: Bool = false,          // whether any row has two, even at or below a run-on quote
}

// Words can have any separator in them, but only the real one comes between two figures. If there
// are no such figures, the text will be refused, and a guess is enough to say why.
pub fn read(text: Str) -> Table {
  guess = csv.guess_separator(text)
  for separator in [guess, ',', ';', '\t', '|'] {
    attempt = read_with(text, separator)
    if attempt.has_figures and attempt.flaw is not some(:bad_csv(_)) { return attempt }
  }

  read_with(text, guess)
}

fn read_with(text: Str, separator: csv.Separator) -> Table {
  leniency = csv.Leniency { quotes: :allow_bare, trim_around_quotes: true }
  strict = csv.repair(text, separator, leniency)
  var reader = csv.reader(strict, separator), found = Table {}
  loop {
    has_row = reader.next() catch error {
      found.add_flaw(:bad_csv(error))
      return found
    }

    if not has_row { return found }

    line = reader.line
    if reader.row.any(cell => runs_on(cell, separator)) { found.add_flaw(:run_on_quote(line)) }
    found.add_row(Row { line, cells: reader.row.map(cell => labels.printable(cell)) })
  }
}

// A later flaw may only follow from the first, as when the last of three ditto marks isn't closed.
fn Table.add_flaw(edit self, flaw: Flaw) {
  if @flaw is none { @flaw = flaw }
}

fn Table.add_row(edit self, take row: Row) {
  @has_figures = @has_figures or row.has_two_figures()
  if @flaw is none and row.cells.any(cell => not cell.is_empty()) { @rows.push(row) }
}

// True if the cell may have swallowed an item's line. Pass it before it's made printable, which
// turns tabs and line breaks into spaces.
fn runs_on(cell: Str, separator: csv.Separator) -> Bool {
  (cell.has('\n') or cell.has('\r')) and cell.bytes.count(c => c == separator) >= 2
}

fn Row.has_two_figures(self) -> Bool {
  @cells.size == 3 and @cells[1..].all(cell => amounts.parse(cell) is not none)
}
