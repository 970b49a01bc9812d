// The ground: the bar that the sunlight lays there, and the totals, basket and notes under it.
import ./agreement
import ./amounts { Amount, Glass, Split }
import ./figures
import ./garments { Pane, Spot }
import ./labels
import ./paints
import ./pictures { Picture, has_same_panes }
import ./quarrels { Item, Quarrel }
import ./scales { Panes, Scale }
import ./tallies { Tally }
import ./units { Unit }
import ./warnings

const ray_rows = 2

// Lays out as many panes of each color as hang above, a column at a time from the left. The bar is
// as thin as `max_width` allows.
pub fn bar(wash: [Panes], max_width: Int) -> List<Pane> {
  require max_width >= 1
  claim result.count(pane => pane.glass == :ruby) == wash.sum(panes => panes.ruby)
  claim result.count(pane => pane.glass == :violet) == wash.sum(panes => panes.violet)
  claim result.count(pane => pane.glass == :blue) == wash.sum(panes => panes.blue)

  sum = Panes {
    ruby: wash.sum(panes => Int(panes.ruby)),
    violet: wash.sum(panes => Int(panes.violet)),
    blue: wash.sum(panes => Int(panes.blue)),
  }

  height = sum.total().ceil_div(max_width)
  spots = List.filled_by(sum.total(), at => Spot { column: at / height, row: at % height })
  garments.glaze(spots, sum)
}

pub fn draw(edit picture: Picture, quarrel: Quarrel, tally: Tally, hung: [Panes]) {
  // `hung` is what's in the picture already, and the bar is that much again.
  proved require every glass: Glass {
    picture.panes(glass) == hung.sum(panes => panes.of_glass(glass))
  }

  claim every glass: Glass { picture.panes(glass) == 2 * (old picture).panes(glass) }
  claim draw_totals(quarrel: quarrel, totals: tally.hanging_totals, unit: tally.unit) called
  claim Picture.add_paragraph(text: agreement.verdict(tally.whole_totals)) called
  claim Picture.add_paragraph(text: scale_note(tally.hanging, tally.scale, tally.unit)) called
  claim draw_basket(items: tally.basket, unit: tally.unit) called
  claim if warnings.warning(tally.hanging, tally.scale) is some(warning) {
    Picture.add_paragraph(text: warning) called
  }

  draw_bar(edit picture, bar(hung, picture.width - 4))
  prove every glass: Glass { picture.panes(glass) == 2 * (old picture).panes(glass) }
  _ = picture.add_rows(1, :ground)

  draw_totals(edit picture, quarrel, tally.hanging_totals, tally.unit)
  _ = picture.add_rows(1, :ground)

  draw_basket(edit picture, tally.basket, tally.unit)
  draw_verdicts(edit picture, tally)
  draw_notes(edit picture, tally)
  _ = picture.add_rows(1, :ground)
}

fn draw_bar(edit picture: Picture, panes: [Pane]) {
  claim every glass: Glass {
    picture.panes(glass) == (old picture).panes(glass) + panes.count(pane => pane.glass == glass)
  }

  last = panes.last() else return
  width = last.spot.column + 1
  height = panes.count(pane => pane.spot.column == 0)
  left = picture.middle() - width / 2
  top = picture.add_rows(ray_rows + height, :ground) + ray_rows

  for pane in panes {
    Spot { column, row } = pane.spot
    light = 16 - (2 * row + 1 - height).abs() * 10 / height
    picture.set_pane(left + column, top + row, pane.glass, paints.glass_shade(light, column, row))
    if row == 0 and column % 3 == 1 { draw_ray(edit picture, left + column, top, pane.glass) }
  }
}

// The light fans out from between the houses, to the top of the bar.
fn draw_ray(edit picture: Picture, column: Int, bar_top: Int, glass: Glass) {
  for rise in 1..=ray_rows {
    offset = (column - picture.middle()) * (7 - rise) / 7
    picture.draw(picture.middle() + offset, bar_top - rise, "┊", :tinted(glass, :beam))
  }
}

// The least odd width of chart that has room for the totals, and for the figures in the basket.
pub fn min_width(tally: Tally) -> Int {
  widest = tally.basket.map(item => figures.width(item, tally.unit)).max() else 0
  var width = widest / 2 * 2 + 1
  while not totals_fit(tally.hanging_totals, tally.unit, width) { width += 2 }
  width
}

// The columns that the ruby, violet and blue totals are centered on.
fn total_centers(width: Int) -> [Int; 3] { [width / 6, width / 2, width - 1 - width / 6] }

// True if the totals are all on the chart, with a column between each and the next.
fn totals_fit(totals: Split, unit: Unit, chart_width: Int) -> Bool {
  centers = total_centers(chart_width)
  var end = -1
  for at, amount in [totals.ruby, totals.violet, totals.blue] {
    width = unit.width(amount)
    start = centers[at] - width / 2
    if start <= end { return false }
    end = start + width
  }

  end <= chart_width
}

type Total { glass: Glass, amount: Amount, caption: Text }

fn draw_totals(edit picture: Picture, quarrel: Quarrel, totals: Split, unit: Unit) {
  claim has_same_panes(picture, old picture)

  columns = [
    Total { glass: :ruby, amount: totals.ruby, caption: "only {quarrel.left}" },
    Total { glass: :violet, amount: totals.violet, caption: "shared" },
    Total { glass: :blue, amount: totals.blue, caption: "only {quarrel.right}" },
  ]

  top = picture.add_rows(1, :ground)
  caption_width = picture.width / 3 - 6
  for index, total in columns {
    center = total_centers(picture.width)[index]
    ink: paints.Paint = :tinted(total.glass, :lettering)
    picture.write_centered(center, top, unit.format(total.amount), ink)

    caption = labels.wrap(total.caption, caption_width, caption_width)
    for at, text in caption {
      if top + 1 + at == picture.height() { _ = picture.add_rows(1, :ground) }
      picture.write_centered(center, top + 1 + at, text, ink)
    }

    start = center - labels.widest(caption) / 2
    picture.set_swatch(start - 2, top + 1, total.glass)
    picture.set_swatch(start + labels.widest(caption) + 1, top + 1, total.glass)
  }
}

fn draw_basket(edit picture: Picture, items: [Item], unit: Unit) {
  claim has_same_panes(picture, old picture)

  if items.is_empty() { return }

  picture.add_paragraph("In the basket", :faint, :ground)
  for item in items {
    picture.add_paragraph(item.label, :chalk, :ground)
    row = picture.add_rows(1, :ground)
    figures.draw(edit picture, picture.middle(), row, item, unit)
  }

  _ = picture.add_rows(1, :ground)
}

fn draw_verdicts(edit picture: Picture, tally: Tally) {
  claim has_same_panes(picture, old picture)

  picture.add_paragraph(agreement.verdict(tally.whole_totals), :chalk, :ground)
  if not tally.basket.is_empty() {
    picture.add_paragraph(agreement.verdict_without_basket(tally.hanging_totals), :chalk, :ground)
  }
}

fn draw_notes(edit picture: Picture, tally: Tally) {
  claim has_same_panes(picture, old picture)

  picture.add_paragraph(scale_note(tally.hanging, tally.scale, tally.unit), :faint, :ground)
  if warnings.warning(tally.hanging, tally.scale) is some(warning) {
    picture.add_paragraph(warning, :chalk, :ground)
  }
}

fn scale_note(hanging: [Item], scale: Scale, unit: Unit) -> Text {
  // The sentence ends with one period, which may be the unit's own.
  spec words = "One pane is worth {unit.format(scale)}"
  spec end = words.size + Int(not words.ends_with("."))
  claim result.starts_with(words) and result.size >= end and result.bytes[end - 1] == '.'
  claim result.size == end or result.bytes[end] == ' '

  is_exact = hanging.all(item => item.left % scale == 0 and item.right % scale == 0)
  rounding = if is_exact { "" } else { " Each color of a garment is rounded to whole panes." }
  worth = unit.format(scale)
  period = if worth.ends_with(".") { "" } else { "." }
  "One pane is worth {worth}{period}{rounding}"
}
