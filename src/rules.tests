// Holds what the real command prints to the rules in NOTES.md. The right answers are worked out
// here from the figures, slowly, and with none of the program's code.
import server/scenarios
import ./commands { output }
import ./readings { Panes, Reading }

// The figures are in millionths.
data Entry { label: Text, left: Int, right: Int, is_in_basket: Bool = false }

data Dispute {
  entries: List<Entry>,
  is_ann_first: Bool = true,
  width: Int = 80,
  pane: Int? = none,
  unit: Text? = none,
}

// A generated dispute has figures of like size, so that most of its garments have panes.
type Figure = Int where 0 <= it <= 300
type Figures = List<(Figure, Figure)> where 1 <= it.size <= 12
type Exponent = Int where 0 <= it <= 14
type Columns = Int where 60 <= it <= 130
type Seed { figures: Figures, exponent: Exponent, is_ann_first: Bool, width: Columns }

fn Seed.dispute(self) -> Dispute {
  entries = entries_of(@figures.map(((left, right)) => (Int(left), Int(right))), 10.pow(@exponent))
  Dispute { entries, is_ann_first: @is_ann_first, width: @width }
}

const one = 1_000_000
const label_endings: List<Text> = ["", "x", " and all that goes with it", " bins"]

fn entries_of(figures: [(Int, Int)], multiplier: Int = one) -> List<Entry> {
  List.filled_by(figures.size, at => Entry {
    label: "no{at}{label_endings[at % label_endings.size]}",
    left: figures[at].0 * multiplier,
    right: figures[at].1 * multiplier,
  })
}

fn decimal(millionths: Int) -> Text {
  var text = "{millionths / one}.{(millionths % one).zero_pad(6)}"
  while text.ends_with("0") { _ = text.pop() }
  text.trim_suffix(".")
}

fn Dispute.written(self, millionths: Int) -> Text {
  unit = @unit else return decimal(millionths)
  var number = Text(decimal(millionths % one).trim_prefix("0")), whole = millionths / one
  while whole >= 1000 {
    number = ",{(whole % 1000).zero_pad(3)}{number}"
    whole /= 1000
  }

  if unit is not "$" | "£" | "€" | "¥" { return "{whole}{number} {unit}" }

  has_one_decimal = millionths % one != 0 and millionths % (one / 10) == 0
  "{unit}{whole}{number}{if has_one_decimal { "0" } else { "" }}"
}

fn Dispute.csv(self) -> Text {
  heading = if @is_ann_first { "Chores,Ann,Bob\n" } else { "Chores,Bob,Ann\n" }
  rows = @entries.map(entry => "{entry.label},{decimal(entry.left)},{decimal(entry.right)}")
  heading + rows.join("\n")
}

fn Dispute.arguments(self) -> Text {
  var arguments = "--width {@width}"
  if @pane is some(pane) { arguments.add(" --pane {decimal(pane)}") }
  if @unit is some(unit) { arguments.add(" --unit '{unit}'") }
  for entry in @entries {
    if entry.is_in_basket { arguments.add(" --basket '{entry.label}'") }
  }

  arguments
}

fn Dispute.hanging(self) -> Dispute {
  Dispute { ..self, entries: @entries.filter(entry => not entry.is_in_basket) }
}

fn Dispute.figures(self, entry: Entry) -> Text {
  sign = ["<", "=", ">"][(entry.left - entry.right).sign() + 1]
  "{@written(entry.left)} {sign} {@written(entry.right)}"
}

fn Entry.panes(self, scale: Int) -> Panes {
  Panes {
    ruby: nearest(max(@left - @right, 0), scale),
    violet: nearest(min(@left, @right), scale),
    blue: nearest(max(@right - @left, 0), scale),
  }
}

fn nearest(amount: Int, scale: Int) -> Int { amount / scale + Int(2 * (amount % scale) >= scale) }

// Runs the command, and reads back what it printed.
fn Dispute.chart(self) -> Reading { readings.read(output(@arguments(), @csv())) }

fn Dispute.lower_sum(self) -> Int { @entries.sum(entry => min(entry.left, entry.right)) }

fn Dispute.higher_sum(self) -> Int { @entries.sum(entry => max(entry.left, entry.right)) }

fn Dispute.scale(self) -> Int {
  if @pane is some(pane) { return pane }

  var scale = 1
  for exponent in reverse 0..17 {
    for tenths in [50, 25, 20, 10] {
      worth = tenths * 10.pow(exponent)
      fits = @entries.all(entry => max(entry.left, entry.right).ceil_div(10) <= worth)
      if fits and worth % 10 == 0 { scale = worth / 10 }
    }
  }

  scale
}

// Each of the eight steps from shut to wide open uncovers half a column on either side.
fn Dispute.uncovered_halves(self) -> Int {
  if @lower_sum() == @higher_sum() { return 16 }
  if @lower_sum() == 0 { return 0 }
  2 + 2 * (7 * @lower_sum() / @higher_sum())
}

fn Dispute.verdict(self) -> Text {
  if @higher_sum() == 0 { return "They agree that none of it is worth anything." }
  if @lower_sum() == 0 { return "They agree on none of it, so far." }
  if @lower_sum() == @higher_sum() { return "They already agree on all of it." }

  percent = i128(@lower_sum()) * 100 / @higher_sum()
  if percent == 0 { return "They agree on less than 1% of it, which is a start." }
  "They already agree on {percent}% of it."
}

fn Dispute.scale_note(self) -> Text {
  scale = @scale()
  is_rounded = @entries.any(entry => {
    min(entry.left, entry.right) % scale != 0 or (entry.left - entry.right) % scale != 0
  })

  period = if @unit?.ends_with(".") == true { "" } else { "." }
  note = "One pane is worth {@written(scale)}{period}"
  if is_rounded { "{note} Each color of a garment is rounded to whole panes." } else { note }
}

fn Entry.loses_color(self, scale: Int) -> Bool {
  (exact, shown) = (@panes(1), @panes(scale))
  (exact.ruby > 0 and shown.ruby == 0)
    or (exact.violet > 0 and shown.violet == 0)
    or (exact.blue > 0 and shown.blue == 0)
}

fn Dispute.warning(self) -> Text {
  scale = @scale()
  count = @entries.count(entry => entry.loses_color(scale))
  if count == 0 { return "" }

  var advice = ""
  for exponent in 0..18 {
    for halves in [2, 4, 5, 10] {
      pane = halves * 10.pow(exponent) / 2
      fits = @entries.all(entry => max(entry.left, entry.right) <= i128(pane) * 2000)
      if fits and not @entries.any(entry => entry.loses_color(pane)) {
        advice = " Try --pane {decimal(pane)}."
      }
    }
  }

  "{count} {if count == 1 { "item has" } else { "items have" }} a color too small for a pane.{advice}"
}

fn expect_true_wash(dispute: Dispute, chart: Reading) {
  scale = dispute.scale()
  expect chart.wash.size == dispute.entries.size
  for entry in dispute.entries {
    found = chart.wash.filter(hung => hung.label == entry.label)
    expect found.size == 1
    expect found[0].panes == entry.panes(scale)
    expect found[0].figures == dispute.figures(entry)
    if found[0].panes.total() > 101 { expect_large_sheet(found[0], entry, chart.width) }

    // A tie that's an even number of columns wide has to be half a column off.
    expect (found[0].offset / 2).sign() == (entry.right - entry.left).sign()
  }
}

// The walls and fittings take 28 columns, and it takes 6 more to hang 3 from the middle.
fn expect_large_sheet(sheet: readings.Hung, entry: Entry, chart_width: Int) {
  room = chart_width - if entry.left == entry.right { 28 } else { 34 }
  (columns, rows) = (sheet.shape[0].char_count(), sheet.shape.size)
  expect min(2 * rows, room) <= columns <= min(4 * rows, room)
  expect sheet.shape[..rows - 1].all(row => row.char_count() == columns)
  expect sheet.rope.trim_chars("-") == "╥{"-".repeat(columns - 2)}╥"

  // Along each row, ruby comes before violet, and violet before blue.
  for row in sheet.shape {
    expect row.char_list().map(c => Int(c != '\u{2571}') + Int(c == '\u{2572}')).is_sorted()
  }
}

fn expect_wider_gaps_farther_out(dispute: Dispute, chart: Reading) {
  gaps = Map.of(dispute.entries, entry => (entry.label, (entry.left - entry.right).abs()))
  for wide in chart.wash {
    for narrow in chart.wash {
      if wide.line != narrow.line or gaps[wide.label] <= gaps[narrow.label] { continue }

      // Something of even width is centered between two columns, and so looks half a column off.
      expect narrow.offset.abs() < wide.offset.abs().round_up(2)
    }
  }
}

fn expect_true_courtyard(dispute: Dispute, chart: Reading) {
  expect chart.bar == Panes {
    ruby: chart.wash.sum(hung => hung.panes.ruby),
    violet: chart.wash.sum(hung => hung.panes.violet),
    blue: chart.wash.sum(hung => hung.panes.blue),
  }

  // The bar is as thin as it can be, with two columns to spare at each end.
  expect chart.bar_rows == chart.bar.total().ceil_div(chart.width - 4)

  (first, second) = if dispute.is_ann_first { ("Ann", "Bob") } else { ("Bob", "Ann") }
  expect chart.captions
    == "\u{2571} only {first} \u{2571} ╳ shared ╳ \u{2572} only {second} \u{2572}"

  expect dispute.totals_row(chart.width) == chart.totals
}

// Returns none if the totals would touch each other, or run off a chart of that width.
fn Dispute.totals_row(self, width: Int) -> Text? {
  both = @lower_sum()
  left = @entries.sum(entry => entry.left) - both
  right = @entries.sum(entry => entry.right) - both
  var row = ""
  for (amount, center) in [(left, width / 6), (both, width / 2), (right, width - 1 - width / 6)] {
    total = @written(amount)

    // A total of even width is half a column off, toward Ann.
    spaces = center - (total.char_count() - Int(not @is_ann_first)) / 2 - row.char_count()
    if spaces < Int(row != "") { return none }
    row.add(" ".repeat(spaces) + total)
  }

  if row.char_count() <= width { row } else { none }
}

fn Dispute.widest_figures(self) -> Int {
  @entries.map(entry => @figures(entry).char_count()).max() else 0
}

// The walls and fittings take 28 columns, and the rest is rope. A tie may take all of it, but it
// takes 6 more to hang 3 from the middle.
fn Dispute.has_room(self, width: Int) -> Bool {
  hanging = @hanging()
  is_on_rope = hanging.entries.all(entry => {
    @figures(entry).char_count() <= width - if entry.left == entry.right { 28 } else { 34 }
  })

  // Only a unit can make the basket or the totals need more than that.
  is_on_rope
    and (@unit is none or (@widest_figures() <= width and hanging.totals_row(width) is not none))
}

fn expect_asked_width(dispute: Dispute, chart: Reading) {
  var width = dispute.width - Int(dispute.width % 2 == 0)
  while not dispute.has_room(width) { width += 2 }
  expect chart.width == width
}

fn expect_true_basket(dispute: Dispute, chart: Reading) {
  var rows = List<Text>()
  for entry in dispute.entries {
    if entry.is_in_basket { rows += [entry.label, dispute.figures(entry)] }
  }

  if rows.is_empty() {
    expect chart.basket.is_empty() and chart.hanging_verdict == ""
  } else {
    expect chart.basket.join("\n") == "In the basket\n{rows.join("\n")}\n"
    expect chart.hanging_verdict
      == dispute.hanging().verdict().replace("They", "Leaving out the basket, they")
  }
}

fn expect_true_chart(dispute: Dispute) {
  hanging = dispute.hanging()
  chart = dispute.chart()
  expect_asked_width(dispute, chart)
  expect_true_wash(hanging, chart)
  expect_wider_gaps_farther_out(hanging, chart)
  expect_true_courtyard(hanging, chart)
  expect_true_basket(dispute, chart)
  expect chart.uncovered == List.filled(8, dispute.uncovered_halves())
  expect chart.verdict == dispute.verdict()
  expect chart.scale_note == hanging.scale_note()
  expect chart.warning == hanging.warning()
}

test "the printed chart is true to any figures" (seed: Seed) with scenarios {
  expect_true_chart(seed.dispute())
}

test "the printed chart is true from no agreement to all of it" with scenarios {
  lower = each(0, 1, 19, 20, 300, 700, 1000, 1300, 1500, 1999, 2000)
  entries = entries_of([each((lower, 2000), (2000, lower))])
  expect_true_chart(Dispute { entries, is_ann_first: each(true, false) })
}

test "the printed chart is true to the smallest and the largest figures" with scenarios {
  trillion = 1_000_000_000_000 * one
  third = trillion / 3
  figures: List<(Int, Int)> = each(
    [(0, 0)],
    [(1, 0), (0, 0)],
    [(201, 3)],
    [(trillion, 1)],
    [(trillion - 1, trillion)],
    [(trillion - 2, trillion - 1)],
    [(third, 0), (third, third), (0, third)],
  )

  expect_true_chart(Dispute { entries: entries_of(figures, 1), width: each(60, 1000) })
}

test "the shutters and the verdict use the figures, and not the rounded panes" with scenarios {
  chart = Dispute { entries: entries_of([(5000, 5000), (1, 2)]) }.chart()
  expect chart.uncovered.all(halves => halves == 14)
  expect chart.verdict == "They already agree on 99% of it."
  expect chart.scale_note
    == "One pane is worth 50. Each color of a garment is rounded to whole panes."
}

test "the printed chart is true to a crowded wash" with scenarios {
  entries = entries_of(List.filled_by(60, at => (at * 37 % 101, at * at % 89)))
  expect_true_chart(Dispute { entries, is_ann_first: each(true, false), width: each(60, 80, 200) })
}

test "an item that slid in is still farther out than a narrower gap opposite" with scenarios {
  entries = entries_of([(3, 0), (2, 0), (1, 2)], 1)
  expect_true_chart(Dispute { entries, is_ann_first: each(true, false), width: 93 })
}

type PaneCount = Int where 1 <= it <= 2000

// Returns the pane on which the highest figure comes to about that many.
fn Dispute.pane_for(self, count: PaneCount) -> Int {
  max((@entries.map(entry => max(entry.left, entry.right)).max() else 0).ceil_div(count), 1)
}

test "the printed chart is true whatever a pane is worth" (seed: Seed, count: PaneCount)
    with scenarios {
  dispute = seed.dispute()
  expect_true_chart(Dispute { ..dispute, pane: dispute.pane_for(count) })
}

test "the printed chart is true to large sheets among small things" with scenarios {
  entries = entries_of([(4000, 1), (4000, 4000), (2200, 2200), (600, 900), (204, 0), (9, 30)])
  expect_true_chart(Dispute {
    entries,
    pane: 2 * one,
    is_ann_first: each(true, false),
    width: each(60, 80, 200),
  })
}

test "the printed chart is true to the longest figures, on the finest pane and the coarsest"
    with scenarios {
  trillion = 1_000_000_000_000 * one
  entries = entries_of([(trillion - 2, trillion - 1)], 1)
  expect_true_chart(Dispute { entries, pane: each(trillion / 2000, trillion), width: 60 })
}

test "the printed chart is true whatever is in the basket" (
  seed: Seed,
  picks: List<u8>,
  count: PaneCount?,
) with scenarios {
  var dispute = seed.dispute()
  for pick in picks.first_items(seed.figures.size - 1) {
    dispute.entries[Int(pick) % seed.figures.size].is_in_basket = true
  }

  if count is some(panes) { dispute.pane = dispute.hanging().pane_for(panes) }
  expect_true_chart(dispute)
}

test "each verdict has its form for the basket, and long figures there don't widen the chart"
    with scenarios {
  huge = 999_999_999_000_999_999
  hanging = each((0, 0), (0, 5), (1, 500), (3, 5), (5, 5))
  var entries = entries_of([(huge, huge - 1), hanging], 1)
  entries[0].is_in_basket = true
  expect_true_chart(Dispute { entries, width: 60, is_ann_first: each(true, false) })
}

test "adding the warning's advice to the command gives a chart that needs none" (
  seed: Seed,
  unit: UnitName?,
) with scenarios {
  var dispute = seed.dispute()
  if unit is some(name) { dispute.unit = name.text }
  dispute.entries[0].is_in_basket = dispute.entries.size % 2 == 0
  dispute.pane = 3 * dispute.hanging().pane_for(1)
  if dispute.chart().warning.cut_text("Try ").1 is some(advice) {
    advised = output("{dispute.arguments()} {advice.trim_suffix(".")}", dispute.csv())
    expect readings.read(advised).warning == ""
  }
}

table UnitName | text: Str {
  dollars      | "$"
  yen          | "¥"
  short        | "h"
  spaced       | "m² a day"
  longest      | "hours every weekend."
}

test "the printed chart is true in any unit" (
  seed: Seed,
  unit: UnitName,
  has_basket: Bool,
  count: PaneCount?,
) with scenarios {
  var dispute = Dispute { ..seed.dispute(), unit: unit.text }
  dispute.entries[0].is_in_basket = has_basket and dispute.entries.size > 1
  if count is some(panes) { dispute.pane = dispute.hanging().pane_for(panes) }
  expect_true_chart(dispute)
}

test "the printed chart is true to the longest amounts, in a unit of any width" with scenarios {
  long = 333_333_333_333_333_333
  figures: List<(Int, Int)> = each(
    [(long, long - 1), (1, 2)],
    [(0, 0), (long, 0)],
    [(0, 0), (long, 0), (long, long), (0, long)],
  )

  var entries = entries_of(figures, 1)
  entries[0].is_in_basket = true
  unit = "h".repeat(each(1..=20))
  expect_true_chart(Dispute {
    entries,
    unit,
    pane: long,
    width: 60,
    is_ann_first: each(true, false),
  })
}

type UnitWidth = Int where 1 <= it <= 20
type Digits = Int where 0 <= it <= 17

test "the printed chart is true to a tie of any length, among any other items" (
  seed: Seed,
  digits: Digits,
  unit_width: UnitWidth,
) with scenarios {
  var dispute = Dispute { ..seed.dispute(), unit: "h".repeat(unit_width) }
  agreed = 333_333_333_333_333_333 / 10.pow(digits)
  dispute.entries.push(Entry { label: "tie", left: agreed, right: agreed })
  expect_true_chart(dispute)
}

test "the printed chart is true as a tie's figures reach the ends of the rope, and pass them"
    with scenarios {
  entries = entries_of([(420_000, 420_000), (900, 700), (1, 2), (5, 5)])
  expect_true_chart(Dispute {
    entries,
    unit: "h".repeat(each(1..=20)),
    width: each(60, 80),
    is_ann_first: each(true, false),
  })
}
