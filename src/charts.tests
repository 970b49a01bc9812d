import csv
import unicode
import ./amounts { Glass }
import ./inputs
import ./labels
import ./paints { Paint }
import ./pictures { Cell }
import ./printing
import ./quarrels { Item }
import ./units

// Labels of every awkward sort. No two have a word in common.
table Label | text: Str {
  short     | "Cat"
  even      | "Dishes"
  wordy     | "Taking those bins out on Tuesday nights"
  long_word | "Rindfleischetikettierungsüberwachung"
  wide      | "洗濯物を干して畳んで仕舞うこと"
  joined    | "👨‍👩‍👧 cafe\u{301}"
}

// Small figures often tie. The widest have every digit, and leave room for a thousand items.
type Figure = small(u8) | any_size(LongFigure)
type LongFigure = Int where 0 <= it <= amounts.max_amount / 1000

fn Figure.amount(self) -> amounts.Amount {
  match self {
    :small(number) => Int(number) * 1_000_000
    :any_size(amount) => amount
  }
}

type Entry { label: Label, left: Figure, right: Figure }
type Entries = List<Entry> where 1 <= it.size <= 12
type Columns = Int where 60 <= it <= 130

fn quarrel_of(entries: [Entry]) -> Quarrel {
  items = entries.map(entry => Item {
    label: entry.label.text,
    left: entry.left.amount(),
    right: entry.right.amount(),
  })

  Quarrel { title: "Chores", left: "Ann", right: "Bobby", items }
}

type PaneCount = Int where 1 <= it <= 2000

table UnitName | text: Str {
  currency     | "€"
  longest      | "hours every weekend."
  wide         | "平方メートル毎時間"
  lopsided     | "(<e\u{301}👨‍👩‍👧"
}

// How many panes the highest hanging figure should come to, a label to put in the basket, and what
// the figures are in.
type Request { panes: PaneCount?, basket: Label?, unit: UnitName? }

// The first item always hangs.
fn Request.view(self, quarrel: Quarrel) -> View {
  var view = View {}
  if @unit is some(name) { view.unit = units.parse(name.text) else panic("it's a unit") }
  if @basket is some(label) and label.text != quarrel.items[0].label { view.basket.add(label.text) }

  highest = view.hanging(quarrel).map(item => item.higher()).max() else 0
  if @panes is some(count) { view.pane = max(highest.ceil_div(count), 1) }
  view
}

fn count_panes(rows: [List<Cell>], glass: Glass) -> Int {
  rows.sum(row => row.count(cell => cell.mark == :pane(glass)))
}

fn plain_rows(picture: Picture) -> List<Text> {
  picture.rows.map(row => printing.line(row, :plain))
}

fn count_words(picture: Picture, text: Str) -> Int {
  picture.rows.sum(row => row.count(cell => cell.mark == :words(text)))
}

test "every pane that was measured hangs on a line, and lies in the bar" (
  entries: Entries,
  width: Columns,
) {
  quarrel = quarrel_of(entries)
  scale = scales.choose(quarrel.items.map(item => max(item.left, item.right)).max() else 0)
  measured = quarrel.items.map(item => scales.measure(item.split(), scale))
  rows = draw(quarrel, width).rows
  ground = rows.find_where(row => row[0].paper == :scenery(:ground)) else panic("there's ground")
  for area in [rows[..ground], rows[ground..]] {
    expect count_panes(area, :ruby) == measured.sum(panes => panes.ruby)
    expect count_panes(area, :violet) == measured.sum(panes => panes.violet)
    expect count_panes(area, :blue) == measured.sum(panes => panes.blue)
  }
}

test "the totals under the bar are the exact sums of the figures" (
  entries: Entries,
  width: Columns,
) {
  quarrel = quarrel_of(entries)
  both = quarrel.items.sum(item => Int(min(item.left, item.right)))
  left = quarrel.items.sum(item => Int(item.left))
  right = quarrel.items.sum(item => Int(item.right))

  rows = plain_rows(draw(quarrel, width))
  key = rows.find_where(row => row.contains("shared")) else panic("there's a key")
  printed = rows[key - 1].words().filter_map(word => amounts.parse(word))
  expect printed == [left - both, both, right - both]
}

table pieces(label: Label) -> List<Text> {
  :short     => ["Cat"]
  :even      => ["Dishes"]
  :wordy     => ["Taking those", "bins out on", "Tuesday", "nights"]
  :long_word => ["Rindfleischetikettier", "ungsüberwachung"]
  :wide      => ["洗濯物を干して畳んで", "仕舞うこと"]
  :joined    => [label.text]
}

test "every label is there in full, and every row lines up" (
  entries: Entries,
  width: Columns,
  request: Request,
) {
  view = request.view(quarrel_of(entries))
  picture = draw(quarrel_of(entries), width, view)
  for label in Label.all {
    rows: List<Text> = if view.basket.has(label.text) { [label.text] } else { pieces(label) }
    for piece in rows {
      expect count_words(picture, piece) == entries.count(entry => entry.label == label)
    }
  }

  for row in picture.rows {
    fenced = row + [Cell { ..row[0], mark: :stroke('|') }]
    expect unicode.display_width(printing.line(fenced, :plain)) == picture.width + 1
  }
}

test "a garment hangs on the side of whoever gave the higher figure" (entry: Entry) {
  picture = draw(quarrel_of([entry]), 80)
  row = picture.rows.first_where(cells => cells.any(cell => cell.mark is :pane(_))) else return
  first = row.find_where(cell => cell.mark is :pane(_)) else panic("the row has a pane")
  last = row.find_last_where(cell => cell.mark is :pane(_)) else panic("the row has a pane")
  if entry.left.amount() > entry.right.amount() { expect first + last < picture.width - 1 }
  if entry.left.amount() < entry.right.amount() { expect first + last > picture.width - 1 }
}

test "in a crowd, each label is still on its own side" (entries: Entries, width: Columns) {
  var quarrel = quarrel_of(entries)
  for edit item in quarrel.items {
    item.label = if item.left > item.right {
      "L"
    } else if item.left < item.right {
      "R"
    } else {
      "T"
    }
  }

  picture = draw(quarrel, width)
  for row in picture.rows {
    for column, cell in row {
      if cell.mark == :words("L") { expect column < picture.middle() }
      if cell.mark == :words("T") { expect column == picture.middle() }
      if cell.mark == :words("R") { expect column > picture.middle() }
    }
  }
}

test "a long title is there in full, and so is each name, at the roof and under the bar" {
  size = each(1, 13, 14, 27, 28, 57, 58, 200)
  heading = "{"Q".repeat(size)},{"X".repeat(size)},{"語".repeat(size)}"
  picture = draw(inputs.parse("{heading}\nCat,1,2"), each(60, 61, 63, 65, 80))
  text = plain_rows(picture).join("\n")
  expect (text.count("Q"), text.count("X"), text.count("語")) == (size, 2 * size, 2 * size)
}

test "a long label in the basket is wrapped, and is there in full" {
  label = each("Q".repeat(200), "QQQQ ".repeat(49) + "QQQQ")
  picture =
    draw(inputs.parse(",Ann,Bob\nCat,1,2\n{label},3,4"), 60, View { basket: Set.of([label]) })
  text = plain_rows(picture).join("\n")
  expect picture.width == 59 and text.count("Q") == 200
}

// Returns a row as it's printed without color, with a # in each column of a label.
fn outline(row: [Cell]) -> List<Char> {
  masked = row.map(cell => {
    if cell.mark is :words(_) | :covered { Cell { ..cell, mark: :stroke('#') } } else { cell }
  })

  unicode.pad_end(printing.line(masked, :plain), row.size).char_list()
}

// Each of these looks like the one that's as far from the other end.
const lopsided = "<(╭╰▌▏\u{2571}\u{2572}▕▐╯╮)>"
const symmetric = " #=─━│┬┴╥┊◉○◆≡▄▀█·•\u{2573}"

fn is_mirror_image(a: Char, b: Char) -> Bool {
  at = lopsided.char_list().find(a) else return a == b and symmetric.char_list().has(a)
  lopsided.char_list().reversed()[at] == b
}

fn is_exchanged(a: Paint, b: Paint) -> Bool {
  :tinted(glass, shade) = a else return a == b
  b == :tinted(Glass.all[2 - Int(glass)], shade)
}

test "swapping the neighbors mirrors every cell and exchanges the colors" (
  entries: Entries,
  width: Columns,
  request: Request,
) {
  quarrel = quarrel_of(entries)
  view = request.view(quarrel)
  picture = draw(quarrel, width, view)
  swapped = draw(quarrel.swapped(), width, view)
  expect swapped.rows.size == picture.rows.size
  for at, row in picture.rows {
    other = swapped.rows[at].reversed()
    strokes = outline(row)
    other_strokes = outline(swapped.rows[at]).reversed()
    for column, cell in row {
      expect is_mirror_image(strokes[column], other_strokes[column])
      expect is_exchanged(cell.ink, other[column].ink)
      expect is_exchanged(cell.paper, other[column].paper)
      if cell.mark is :words(_) { expect other[column].mark == cell.mark }
    }
  }
}

test "whoever is named first is ruby, and on the left" {
  (first, second) = each(("Ann", "Bob"), ("Bob", "Ann"))
  picture = draw(inputs.parse(",{first},{second}\nCat,70,30"), 80)
  text = plain_rows(picture).join("\n")
  expect text.words().list()[..2] == [first, second]
  expect text.contains("70 > 30")
  expect count_panes(picture.rows, :ruby) == 2 * 40 and count_panes(picture.rows, :blue) == 0
}

fn expect_safe_to_print(picture: Picture) {
  for row in plain_rows(picture) { expect not row.char_list().any(c => c.is_unsafe_to_print()) }
}

test "whatever text is accepted can be drawn" (
  title: Text,
  names: (Text, Text),
  first: Item,
  second: Item,
  width: Columns,
) {
  var writer = csv.Writer.for_programs(',')
  writer.write_row([title, names.0, names.1])
  for item in [first, second] {
    writer.write_row([item.label, amounts.format(item.left), amounts.format(item.right)])
  }

  quarrel = inputs.parse(writer.take_text()) catch _ { return }
  expect_safe_to_print(draw(quarrel, width))
}

test "each ray is the color of the glass that it falls on" {
  picture = draw(inputs.parse(",Ann,Bob\nCat,100,0\nDog,100,100\nFern,0,100"), 80)
  rays = picture.rows.last_where(row => row.any(cell => cell.mark == :stroke('┊')))
    else panic("there are rays")
  var inks = rays.filter(cell => cell.mark == :stroke('┊')).map(cell => cell.ink)
  inks.dedup()
  expect inks == Glass.all.map(glass => Paint.tinted(glass, :beam))
}

const long_unit = "hours_every_weekend."

// Draws the rows for 60 columns, with the widest unit and any House in the basket. Returns the
// chart's width and its rows of text.
fn with_long_unit(rows: Str) -> (Int, List<Text>) {
  view = View { basket: Set.of(["House"]), unit: :other(long_unit) }
  picture = draw(inputs.parse(",Ann,Bob\n{rows}"), 60, view)
  (picture.width, plain_rows(picture))
}

test "the chart widens just enough for a row of figures in the basket" {
  (width, rows) = with_long_unit("Cat,1,2\nHouse,999999999990.999999,999999999990.999998")
  expect width == 89
  expect rows.has("999,999,999,990.999999 {long_unit} > 999,999,999,990.999998 {long_unit}")
}

test "the chart widens just enough to keep a total on it" {
  total = "999,999,999,999.999999 {long_unit}"
  (figures, start) = each(("999999999999.999999,0", 0), ("0,999999999999.999999", 127 - 43))
  (width, rows) = with_long_unit("Cat,{figures}")
  expect width == 127 and rows.any(row => row.find_bytes(total) == start)
}

test "the chart widens just enough to keep the totals apart" {
  third = "333333333333.333333"
  total = "333,333,333,333.333333 {long_unit}"
  (width, rows) = with_long_unit("Cat,{third},0\nDog,{third},{third}\nFern,0,{third}")
  expect width == 131 and rows.has("{total} {total} {total}")
}

test "whatever unit is accepted can be drawn" (entries: Entries, text: Text, request: Request) {
  quarrel = quarrel_of(entries)
  unit = units.parse(labels.printable(text)) else return
  expect_safe_to_print(draw(quarrel, 60, View { ..request.view(quarrel), unit }))
}
