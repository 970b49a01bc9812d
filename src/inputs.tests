const one = 1_000_000

test "reads the headings and the items" {
  input = each(
    "Chores,Ann,Bob\nDishes,3,2.5\n",
    "\u{feff}Chores, Ann, Bob\r\n\r\n  \r\n,,\r\n Dishes , 3 , \"2.50\"",
    "Chores\tAnn\tBob\nDishes\t3\t2.5\n",
    "Chores | Ann | Bob\nDishes | 3 | 2.5\n",
    "Chores;Ann;Bob\nDishes;3;2.5\n",
  )
  items: List<Item> = [Item { label: "Dishes", left: 3 * one, right: 2_500_000 }]
  expect parse(input) == Quarrel { title: "Chores", left: "Ann", right: "Bob", items }
}

test "punctuation in the words, or a line of spaces, doesn't hide the separator" {
  input = each(
    "Rent, bills, food, etc\tAnn\tBob\nGas, water\t1\t2\n",
    "Chores|Smith, Ann|Jones, Bob\nPots, pans|1|2\n",
    "Wash; dry; iron; fold,Ann,Bob\nSocks; shirts,1,2\n",
    "Chores;Ann;Bob\n \nCat;1;2\n",
    "Chores,\tAnn,\tBob\nCat,\t1,\t2\n",
  )
  expect parse(input).items.map(item => (item.left, item.right)) == [(one, 2 * one)]
}

test "every row becomes an item, in order, even if it repeats another" (
  rows: List<(Bool, u8, u8)>,
) {
  if rows.is_empty() { return }

  items = (rows + rows.reversed()).map(((is_cat, left, right)) => Item {
    label: if is_cat { "Cat" } else { "Dishes" },
    left: Int(left) * one,
    right: Int(right) * one,
  })

  text = items.map(item => "\n{item.label},{item.left / one},{item.right / one}").join("")
  expect parse("Chores,Ann,Bob{text}").items == items
}

table Divider | character: csv.Separator {
  comma       | ','
  semicolon   | ';'
  tab         | '\t'
  bar         | '|'
}

// What can come between the words of a title, a name or a label.
table Joint | text: Str {
  space     | " "
  comma     | ", "
  semicolon | ";"
  bar       | "|"
  quote     | "\""
}

type Joints = List<Joint> where it.size <= 4
type Entries = List<(Joints, u8, u8)> where 1 <= it.size <= 4
type Sheet { heading: [Joints; 3], entries: Entries, divider: Divider, has_blank_lines: Bool }

fn phrase(word: Str, joints: [Joint]) -> Text {
  joints.map(joint => "{word}{joint.text}").join("") + word
}

fn Sheet.quarrel(self) -> Quarrel {
  Quarrel {
    title: phrase("Chores", @heading[0]),
    left: phrase("Ann", @heading[1]),
    right: phrase("Bob", @heading[2]),
    items: @entries.map(((joints, left, right)) => Item {
      label: phrase("Cat", joints),
      left: Int(left) * one,
      right: Int(right) * one,
    }),
  }
}

fn Sheet.line(self, cells: [Text]) -> Text {
  var writer = csv.Writer.for_programs(@divider.character)
  writer.write_row(cells)
  writer.take_text() + if @has_blank_lines { " \n" } else { "" }
}

fn Sheet.rows(self) -> List<Text> {
  quarrel = @quarrel()
  rows = quarrel.items.map(item => @line([item.label, "{item.left / one}", "{item.right / one}"]))
  [@line([quarrel.title, quarrel.left, quarrel.right])] + rows
}

fn Sheet.text(self) -> Text { @rows().join("") }

test "any quarrel reads back, whichever separator it's written with" (sheet: Sheet) {
  expect parse(sheet.text()) == sheet.quarrel()
}

test "a wrong figure is blamed on its own line, whichever the separator" (sheet: Sheet) {
  line = sheet.text().lines().size + 1
  input = sheet.text() + sheet.line(["Dog", "1", "lots"])
  expect parse(input) fails Problem.bad_figure(line, "lots")
}

expect parse("Chores,2026,Bob\nCat,1,2").left == "2026"
expect parse("Chores,Ann,2027\nCat,1,2").right == "2027"

fn label_of(cell: Str) -> Text { parse(",Ann,Bob\n{cell},1,2").items[0].label }

expect label_of("\"Pots,\n  pans\"") == "Pots, pans"
expect label_of("12\" pizza") == "12\" pizza"
expect label_of("a;b;c;d") == "a;b;c;d"
expect label_of("\u{1b}[2Jboo") == "\u{fffd}[2Jboo"

expect parse([0xff]) fails Problem.not_utf8
expect parse(each("", "Dishes,3,2\nCat,1,1", "Chores,,Bob\nCat,1,1")) fails Problem.no_names
expect parse("Chores,Ann,Ann\nCat,1,1") fails Problem.same_names
expect parse("Chores,Ann,Bob\n") fails Problem.no_items
expect parse("Chores,Ann,Bob\n\nCat,1") fails Problem.wrong_cell_count(3, 2)
expect parse("Chores,Ann,Bob\nCat,1,000,2") fails Problem.wrong_cell_count(2, 4)
expect parse("Chores,Ann,Bob\n\u{200b},1,2") fails Problem.no_label(2)
expect parse("Chores,Ann,Bob\nCat,1,-2") fails Problem.bad_figure(2, "-2")
expect parse("Chores,Ann,Bob\n\"Cat,1,2") fails Problem.bad_csv(_)
expect parse("Chores,Ann,Bob\nCat,1e12,0\nDog,0,1") fails Problem.total_too_large

// A quote that someone typed into a cell, with no thought of CSV.
type Stray = ditto | opening | inch_mark

fn Stray.in_cell(self, cell: Str) -> Text {
  match self {
    :ditto => "\""
    :opening => "\"{cell}"
    :inch_mark => "{cell}\""
  }
}

test "wherever two quotes stray, each line is still an item, or the input is refused" {
  var lines = List<List<Text>>()
  lines.push(["Estate", "Ann", "Bob"])
  lines.grow_by(3, ["Chair", "30", "4"])
  first = each(0..11)
  for at in [first, each(first + 1..12)] {
    lines[at / 3][at % 3] = each(Stray.all).in_cell(lines[at / 3][at % 3])
  }

  separator = "{Char(each(Divider.all).character)}"
  input = lines.map(cells => cells.join(separator)).join(each("\n", "\r\n"))
  quarrel = parse(input) catch _ { return }
  expect quarrel.items.map(item => (item.left, item.right)) == List.filled(3, (30 * one, 4 * one))
}

// What a quoted cell may have in it.
table Piece | text: Str {
  word      | "Cat"
  comma     | ","
  semicolon | ";"
  tab       | "\t"
  bar       | "|"
  lf        | "\n"
  cr        | "\r"
}

fn complaint(input: Str) -> Text? {
  _ = parse(input) catch problem { return problem.message() }
  none
}

test "a quoted label is refused just when it has a line break and two of the file's separators" (
  sheet: Sheet,
  pieces: List<Piece>,
) {
  label = "Dog" + pieces.map(piece => piece.text).join("")
  input = sheet.text() + sheet.line([label, "1", "2"])
  separators = label.bytes.count(c => c == sheet.divider.character)
  if separators >= 2 and (pieces.has(:lf) or pieces.has(:cr)) {
    expect complaint(input)
      == "line {sheet.text().lines().size + 1}: a quote runs on past this line"
  } else {
    expect parse(input).items.last()?.label == label.words().list().join(" ")
  }
}

const dittos = "\",300,40\n\",50,50\n"

expect parse("Estate,Ann,\"Bob\nChair,1,2\"\nCat,1,2") fails Problem.quote_runs_on(1)
expect parse(",Ann,Bob\n\"Big\nchair\",\",1\nCat,\",2") fails Problem.quote_runs_on(2)
expect parse("Estate\tAnn\tBob\nCat\t1\t2\n\"\t\t\n\"\t\t") fails Problem.quote_runs_on(3)
expect parse(",Ann,Bob\n{dittos}\",1,2") fails Problem.quote_runs_on(2)
expect parse(",Ann,Bob\nCat,1,x\n{dittos}") fails Problem.bad_figure(2, "x")

test "broken CSV comes before any other mistake, unless a quote has run on above it" {
  unclosed = "\"Dog,1,2"
  expect parse(",Ann,Ann\nCat,1,x\n{unclosed}") fails Problem.bad_csv(_)
  expect parse(",Ann,Ann\n{dittos}{unclosed}") fails Problem.same_names
  expect parse(",Ann,Bob\nCat,1,x\n{dittos}{unclosed}") fails Problem.bad_figure(2, "x")
}

test "a quote that runs on comes in its line's turn, and its row counts as an item" {
  expect parse(",Ann,Bob\nTotal,1,2\n{dittos}") fails Problem.total_row(2, _)
  expect parse(",Ann,Bob\n{dittos}Cat,1,x") fails Problem.quote_runs_on(2)
  expect parse(",Ann,Bob\nCat,1e12,0\nDog,0,1\n{dittos}") fails Problem.quote_runs_on(4)
}

test "figures at or below a quote that runs on still show which the separator is" {
  rows = each("\";1;2\n\";3;4", "\";1;2\n\";x;y\nCat;3;4")
  expect parse("Rent, bills, food, etc;Ann;Bob\n{rows}") fails Problem.quote_runs_on(2)
}

// What a name, or a figure that's been taken for one, may have in it.
table Sign     | text: Str | is_letter: Bool | is_digit: Bool {
  latin        | "A"       | true            | false
  cyrillic     | "я"       | true            | false
  han          | "王"      | true            | false
  zero         | "0"       | false           | true
  nine         | "9"       | false           | true
  arabic_digit | "٣"       | false           | false
  comma        | ","       | false           | false
  point        | "."       | false           | false
  euro         | "€"       | false           | false
  query        | "?"       | false           | false
  emoji        | "🐈"      | false           | false
}

type Signs = List<Sign> where 1 <= it.size <= 3

test "a heading is taken for an item just when its names have a digit and no letter" (
  sheet: Sheet,
  first: Signs,
  second: Signs,
) {
  left = first.map(sign => sign.text).join("")
  right = second.map(sign => sign.text).join("")
  input = sheet.line(["House", left, right]) + sheet.line(["Piano", "900", "700"])
  signs = first + second
  if signs.any(sign => sign.is_digit) and not signs.any(sign => sign.is_letter) {
    expect parse(input) fails Problem.no_names
  } else if left == right {
    expect parse(input) fails Problem.same_names
  } else {
    quarrel = parse(input)
    expect (quarrel.left, quarrel.right) == (left, right)
  }
}

test "with no heading, the first item isn't lost, however its figures are dressed" {
  dresses = ["#", "$#", "# €", "#%", "#,000", "1 #,5", "(#)", "~#", "#-50", "1:#"]
  known = each(dresses).replace("#", "30")
  other = each(dresses[..] + ["?", "-", ""]).replace("#", each("25", "30"))
  figures = each("{known}\t{other}", "{other}\t{known}")
  expect parse("Dishes\t{figures}\nBins\t3\t4") fails Problem.no_names
}

// Two numbers aren't names, even if they're written with letters.
expect parse("Dishes,{each("1e3,2E3", "30,2e1")}\nCat,1,2") fails Problem.no_names

expect parse("Dishes,30h,25h\nCat,1,2").left == "30h"

table TotalName | text: Str {
  total         | "total"
  totals        | "totals"
  subtotal      | "subtotal"
  grand_total   | "grand total"
}

// A row for a total, which needn't be the right sum.
type TotalRow { name: TotalName, capitals: [Bool; 11], left: u8, right: u8 }

fn TotalRow.label(self) -> Text {
  var label = ""
  for at, c in @name.text.char_list() {
    label.push_char(if @capitals[at] { unicode.upper_char(c) } else { c })
  }

  label
}

test "a total is refused at its own line, whatever its capitals, its figures and its place" (
  sheet: Sheet,
  total: TotalRow,
  place: u8,
) {
  var rows = sheet.rows()
  at = 1 + Int(place) % rows.size
  rows.insert(at, sheet.line([total.label(), "{total.left}", "{total.right}"]))
  line = rows[..at].join("").lines().size + 1
  expect complaint(rows.join(""))
    == "line {line}: '{total.label()}' looks like a sum of other items: remove or rename it"
}

test "a total that's the only item hangs" (total: TotalRow) {
  expect label_of(total.label()) == total.label()
}

test "a label that has more to it than a total's name is ordinary" (sheet: Sheet, total: TotalRow) {
  label = each("# repaint", "The #", "#ly", "#:").replace("#", total.label())
  expect parse(sheet.text() + sheet.line([label, "1", "2"])).items.last()?.label == label
}

expect parse(",Ann,Bob\nCat,1,2\n Grand  Total ,1,2") fails Problem.total_row(3, "Grand Total")

expect parse(",Ann,Bob\nCat,1,2\nTotal,{each("1e12,1e12", "$1,$2", ",")}") fails Problem.total_row(
  3,
  _,
)

expect parse(",Ann,Bob\nSubtotal,1,2\nTotal,1,2") fails Problem.total_row(2, _)
expect parse(",Ann,Bob\nCat,1,x\nTotal,1,2") fails Problem.bad_figure(2, "x")
expect parse("Total,Ann,Bob\n\nTotal,1,2\n,,\n").items.size == 1
expect parse("Estate;Ann;Bob\nHouse;420.000;380.000").items[0].left == 420 * one
