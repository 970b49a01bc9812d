// Reads a quarrel from CSV, or says what's wrong with the input.
import csv
import unicode
import ./amounts { Amount }
import ./labels
import ./quarrels { Item, Quarrel }

pub type Problem =
  | not_utf8
  | bad_csv(csv.ParseError)
  | quote_runs_on(line: Int)
  | wrong_cell_count(line: Int, count: Int)
  | no_names
  | same_names
  | no_label(line: Int)
  | total_row(line: Int, label: Text)
  | bad_figure(line: Int, cell: Text)
  | no_items
  | total_too_large

pub fn Problem.message(self) -> Text {
  match self {
    :not_utf8 => "the input isn't UTF-8"
    :bad_csv(error) => "line {error.line}: {error.kind.message()}"
    :quote_runs_on(line) => "line {line}: a quote runs on past this line"
    :wrong_cell_count(line, count) =>
      "line {line}: expected 3 cells, a label and one for each neighbor, but found {count}"
    :no_names => "the first line has to name the quarrel and both neighbors, as in Chores,Ann,Bob"
    :same_names => "the two neighbors need different names"
    :no_label(line) => "line {line}: the item needs a label"
    :total_row(line, label) =>
      "line {line}: '{label}' looks like a sum of other items: remove or rename it"
    :bad_figure(line, cell) =>
      "line {line}: '{cell}' isn't a plain number from 0 to a trillion, with at most 6 decimals"
    :no_items => "there's nothing to hang: add a line such as Dishes,30,25"
    :total_too_large => "the figures add up to more than a trillion: give them in larger units"
  }
}

// Reads a row of headings, and then a row for each item.
pub fn parse(input: [u8]) -> Quarrel {
  text = input.utf8() else fail Problem.not_utf8
  rows = read_rows(text, find_separator(text)) catch e { fail Problem.bad_csv(e) }
  heading = rows.first() else fail Problem.no_names
  (title, left, right) = heading.three_cells()
  if look_like_figures(left, right) or is_invisible(left) or is_invisible(right) {
    fail Problem.no_names
  }

  if left == right { fail Problem.same_names }

  items = rows[1..].map(row => row.item(is_alone: rows.size == 2))
  if items.is_empty() { fail Problem.no_items }
  if amounts.add_up(items.map(item => item.split())) is none { fail Problem.total_too_large }

  Quarrel { title, left, right, items }
}

// Such names belong to an item whose heading was forgotten, and it mustn't vanish from the chart.
fn look_like_figures(left: Str, right: Str) -> Bool {
  // A number can have a letter in it, as 1e3 does.
  if left.to_float() is not none and right.to_float() is not none { return true }

  characters = (left + right).char_list()
  characters.any(c => c is '0'..='9') and not characters.any(c => unicode.is_letter(c))
}

type Row { line: Int, cells: List<Text>, has_run_on_quote: Bool }

// Words can have any separator in them, but only the real one comes between two figures. If there
// are no such figures, the text will be refused, and a guess is enough to say why.
fn find_separator(text: Str) -> csv.Separator {
  guess = csv.guess_separator(text)
  for separator in [guess, ',', ';', '\t', '|'] {
    rows = read_rows(text, separator) catch _ { continue }
    if rows.any(row => row.has_two_figures()) { return separator }
  }

  guess
}

// Leaves out the rows that have nothing in them.
fn read_rows(text: Str, separator: csv.Separator) -> List<Row> {
  leniency = csv.Leniency { quotes: :allow_bare, trim_around_quotes: true }
  strict = csv.repair(text, separator, leniency)
  var reader = csv.reader(strict, separator), rows = List<Row>()
  loop {
    has_row = reader.next() catch error {
      // The earlier quote is the one to report, as with the first of three ditto marks.
      if rows.any(row => row.has_run_on_quote) { return rows }
      fail error
    }

    if not has_row { return rows }

    cells = reader.row.map(cell => labels.printable(cell))
    has_run_on_quote = reader.row.any(cell => runs_on(cell, separator))
    if has_run_on_quote or cells.any(cell => not cell.is_empty()) {
      rows.push(Row { line: reader.line, cells, has_run_on_quote })
    }
  }
}

// True if the cell may have swallowed an item's line. Pass it before it's made printable, which
// turns tabs and line breaks into spaces.
fn runs_on(cell: Str, separator: csv.Separator) -> Bool {
  (cell.has('\n') or cell.has('\r')) and cell.bytes.count(c => c == separator) >= 2
}

fn Row.has_two_figures(self) -> Bool {
  @cells.size == 3 and @cells[1..].all(cell => amounts.parse(cell) is not none)
}

fn Row.three_cells(self) -> (Text, Text, Text) {
  if @has_run_on_quote { fail Problem.quote_runs_on(@line) }
  [label, left, right] = @cells else fail Problem.wrong_cell_count(@line, @cells.size)
  (label, left, right)
}

fn Row.item(self, is_alone: Bool) -> Item {
  (label, left, right) = @three_cells()
  if is_invisible(label) { fail Problem.no_label(@line) }
  if is_total(label) and not is_alone { fail Problem.total_row(@line, label) }
  Item { label, left: @figure(left), right: @figure(right) }
}

// A spreadsheet's total would count the items again, and as shared wherever their gaps cancel out.
fn is_total(label: Str) -> Bool {
  label.lower_ascii() is "total" | "totals" | "subtotal" | "grand total"
}

fn Row.figure(self, cell: Str) -> Amount {
  amounts.parse(cell) else fail Problem.bad_figure(@line, cell)
}

fn is_invisible(text: Str) -> Bool {
  unicode.words(text).all(word => unicode.display_width(word) == 0)
}
