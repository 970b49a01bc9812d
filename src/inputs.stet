// Reads a quarrel from CSV, or says what's wrong with the input.
import csv
import unicode
import ./amounts { Amount }
import ./quarrels { Item, Quarrel }
import ./tables { Row }

pub type Problem =
  | not_utf8
  | bad_csv(csv.ParseError)
  | quote_runs_on(line: Int)
  | wrong_cell_count(line: Int, count: Int)
  | no_names
  | same_names
  | no_label(line: Int)
  | total_row(line: Int, label: Text)
  | bad_figure(line: Int, cell: Text)
  | no_items
  | total_too_large

pub fn Problem.message(self) -> Text {
  match self {
    :not_utf8 => "the input isn't UTF-8"
    :bad_csv(error) => "line {error.line}: {error.kind.message()}"
    :quote_runs_on(line) => "line {line}: a quote runs on past this line"
    :wrong_cell_count(line, count) =>
      "line {line}: expected 3 cells, a label and one for each neighbor, but found {count}"
    :no_names => "the first line has to name the quarrel and both neighbors, as in Chores,Ann,Bob"
    :same_names => "the two neighbors need different names"
    :no_label(line) => "line {line}: the item needs a label"
    :total_row(line, label) =>
      "line {line}: '{label}' looks like a sum of other items: remove or rename it"
    :bad_figure(line, cell) =>
      "line {line}: '{cell}' isn't a plain number from 0 to a trillion, with at most 6 decimals"
    :no_items => "there's nothing to hang: add a line such as Dishes,30,25"
    :total_too_large => "the figures add up to more than a trillion: give them in larger units"
  }
}

// Reads a row of headings, and then a row for each item. Only the first mistake is reported, in the
// order of the steps below.
pub fn parse(input: [u8]) -> Quarrel {
  // The input has to be text, and CSV.
  text = input.utf8() else fail Problem.not_utf8
  given = tables.read(text)
  if given.flaw is some(:bad_csv(error)) { fail Problem.bad_csv(error) }

  // Each line has its turn, down to any quote that runs on.
  is_alone = given.rows.size == 2 and given.flaw is none
  var heading: Heading? = none, items = List<Item>()
  for row in given.rows {
    if heading is none { heading = read_heading(row) } else { items.push(read_item(row, is_alone)) }
  }

  if given.flaw is some(:run_on_quote(line)) { fail Problem.quote_runs_on(line) }

  // Together, the lines have to make a quarrel.
  Heading { title, left, right } = heading else fail Problem.no_names
  if items.is_empty() { fail Problem.no_items }
  if amounts.add_up(items.map(item => item.split())) is none { fail Problem.total_too_large }

  Quarrel { title, left, right, items }
}

type Heading { title: Text, left: Text, right: Text }

fn read_heading(row: Row) -> Heading {
  (title, left, right) = three_cells(row)
  if look_like_figures(left, right) or is_invisible(left) or is_invisible(right) {
    fail Problem.no_names
  }

  if left == right { fail Problem.same_names }
  Heading { title, left, right }
}

fn read_item(row: Row, is_alone: Bool) -> Item {
  (label, left, right) = three_cells(row)
  if is_invisible(label) { fail Problem.no_label(row.line) }
  if is_total(label) and not is_alone { fail Problem.total_row(row.line, label) }
  Item { label, left: read_figure(left, row.line), right: read_figure(right, row.line) }
}

fn three_cells(row: Row) -> (Text, Text, Text) {
  [label, left, right] = row.cells else fail Problem.wrong_cell_count(row.line, row.cells.size)
  (label, left, right)
}

fn read_figure(cell: Str, line: Int) -> Amount {
  amounts.parse(cell) else fail Problem.bad_figure(line, cell)
}

// Such names belong to an item whose heading was forgotten, and it mustn't vanish from the chart.
fn look_like_figures(left: Str, right: Str) -> Bool {
  // A number can have a letter in it, as 1e3 does.
  if left.to_float() is not none and right.to_float() is not none { return true }

  characters = (left + right).char_list()
  characters.any(c => c is '0'..='9') and not characters.any(c => unicode.is_letter(c))
}

// A spreadsheet's total would count the items again, and as shared wherever their gaps cancel out.
fn is_total(label: Str) -> Bool {
  label.lower_ascii() is "total" | "totals" | "subtotal" | "grand total"
}

fn is_invisible(text: Str) -> Bool {
  unicode.words(text).all(word => unicode.display_width(word) == 0)
}
