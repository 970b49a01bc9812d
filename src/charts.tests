import unicode
import ./amounts { Glass }
import ./pictures { Cell }
import ./printing
import ./quarrels { Item }

// Labels of every awkward sort. No two have a word in common.
table Label | text: Str {
  short     | "Cat"
  even      | "Dishes"
  wordy     | "Taking those bins out on Tuesday nights"
  long_word | "Rindfleischetikettierungsüberwachung"
  wide      | "洗濯物を干して畳んで仕舞うこと"
  joined    | "👨‍👩‍👧 cafe\u{301}"
}

// Small figures often tie. The widest have every digit, and leave room for a thousand items.
type Figure = small(u8) | any_size(LongFigure)
type LongFigure = Int where 0 <= it <= amounts.max_amount / 1000

fn Figure.amount(self) -> amounts.Amount {
  match self {
    :small(number) => Int(number) * 1_000_000
    :any_size(amount) => amount
  }
}

type Entry { label: Label, left: Figure, right: Figure }
type Entries = List<Entry> where 1 <= it.size <= 12
type Columns = Int where 60 <= it <= 130

fn quarrel_of(entries: [Entry]) -> Quarrel {
  items = entries.map(entry => Item {
    label: entry.label.text,
    left: entry.left.amount(),
    right: entry.right.amount(),
  })

  Quarrel { title: "Chores", left: "Ann", right: "Bobby", items }
}

fn count_panes(rows: [List<Cell>], glass: Glass) -> Int {
  rows.sum(row => row.count(cell => cell.mark == :pane(glass)))
}

fn count_words(picture: Picture, text: Str) -> Int {
  picture.rows.sum(row => row.count(cell => cell.mark == :words(text)))
}

test "every pane that was measured hangs on a line, and lies in the bar" (
  entries: Entries,
  width: Columns,
) {
  quarrel = quarrel_of(entries)
  scale = scales.choose(quarrel.items.map(item => max(item.left, item.right)).max() else 0)
  measured = quarrel.items.map(item => scales.measure(item.split(), scale))
  rows = draw(quarrel, width).rows
  ground = rows.find_where(row => row[0].paper == :scenery(:ground)) else panic("there's ground")
  for area in [rows[..ground], rows[ground..]] {
    expect count_panes(area, :ruby) == measured.sum(panes => panes.ruby)
    expect count_panes(area, :violet) == measured.sum(panes => panes.violet)
    expect count_panes(area, :blue) == measured.sum(panes => panes.blue)
  }
}

test "the totals under the bar are the exact sums of the figures" (
  entries: Entries,
  width: Columns,
) {
  quarrel = quarrel_of(entries)
  both = quarrel.items.sum(item => Int(min(item.left, item.right)))
  left = quarrel.items.sum(item => Int(item.left))
  right = quarrel.items.sum(item => Int(item.right))

  rows = draw(quarrel, width).rows.map(row => printing.line(row, :plain))
  key = rows.find_where(row => row.contains("shared")) else panic("there's a key")
  printed = rows[key - 1].words().filter_map(word => amounts.parse(word))
  expect printed == [left - both, both, right - both]
}

table pieces(label: Label) -> List<Text> {
  :short     => ["Cat"]
  :even      => ["Dishes"]
  :wordy     => ["Taking those", "bins out on", "Tuesday", "nights"]
  :long_word => ["Rindfleischetikettier", "ungsüberwachung"]
  :wide      => ["洗濯物を干して畳んで", "仕舞うこと"]
  :joined    => [label.text]
}

test "every label is there in full, and every row lines up" (entries: Entries, width: Columns) {
  picture = draw(quarrel_of(entries), width)
  for label in Label.all {
    for piece in pieces(label) {
      expect count_words(picture, piece) == entries.count(entry => entry.label == label)
    }
  }

  for row in picture.rows {
    fenced = row + [Cell { ..row[0], mark: :stroke('|') }]
    expect unicode.display_width(printing.line(fenced, :plain)) == picture.width + 1
  }
}

test "a garment hangs on the side of whoever gave the higher figure" (entry: Entry) {
  picture = draw(quarrel_of([entry]), 80)
  row = picture.rows.first_where(cells => cells.any(cell => cell.mark is :pane(_))) else return
  first = row.find_where(cell => cell.mark is :pane(_)) else panic("the row has a pane")
  last = row.find_last_where(cell => cell.mark is :pane(_)) else panic("the row has a pane")
  if entry.left.amount() > entry.right.amount() { expect first + last < picture.width - 1 }
  if entry.left.amount() < entry.right.amount() { expect first + last > picture.width - 1 }
}
