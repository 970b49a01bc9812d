// The rope between the houses: how long it is, what it has room for, and how it's drawn.
import ./figures
import ./lines { Span }
import ./pictures { Picture }
import ./quarrels { Item }
import ./units { Unit }

// The columns at each end of a line that its pulley or hook takes up.
const fitting_width = 2

// Every line of a chart is this long. It runs for `half` columns on each side of the middle one.
pub type Rope { half: Int }

// `width` is the room between the walls, which is odd.
pub fn Rope.new(width: Int) -> Rope { Rope { half: width / 2 - fitting_width } }

fn Rope.length(self) -> Int { 2 * @half + 1 }

// Only a tie can take the whole rope, since anything else has to hang to one side.
fn least_distance(item: Item) -> Int {
  if item.left == item.right { 0 } else { lines.min_distance }
}

// The most columns that the item can take, and still hang where it should. Each part of it fits:
// - Its figures do, because the chart leaves at least `min_width` between the walls.
// - A large sheet does, because it's cut to this width.
// - A label or any other garment takes at most 21, and even the narrowest chart has room for 25.
pub fn Rope.room_for(self, item: Item) -> Int { @length() - 2 * least_distance(item) }

// True if the item's figures stay on the rope when they're as near the middle as it may hang.
spec fn has_room(item: Item, unit: Unit, half_rope: Int) -> Bool {
  spec distance = if item.left == item.right { 0 } else { 3 }
  distance + figures.width(item, unit) / 2 <= half_rope
}

// The least room that the items' figures need between the walls.
pub fn min_width(items: [Item], unit: Unit) -> Int {
  claim result % 2 == 1
  claim every half_rope: Size {
    (result <= 2 * (fitting_width + half_rope) + 1)
      == every item in items { has_room(item, unit, half_rope) }
  }

  half = items.map(item => least_distance(item) + figures.width(item, unit) / 2).max() else 0
  Rope { half }.length() + 2 * fitting_width
}

// How far from the middle to spread items that are up to `width` columns wide. A tie may fill the
// rope, and the items on other lines still have to hang to their sides.
pub fn Rope.reach(self, width: Int) -> u16 { u16(max(@farthest(width), lines.min_distance)) }

// Brings the item in from `offset`, as far as it takes to stay on the rope. Since it has room, that
// leaves it on its own side.
pub fn Rope.span_for(self, item: Item, offset: Int, width: Size) -> Span {
  require width <= @room_for(item)

  Span { offset: offset.clamp(-@farthest(width), @farthest(width)), width }
}

// The offset at which something that wide comes to the end of the rope.
fn Rope.farthest(self, width: Int) -> Int { @half - width / 2 }

// Adds three rows, and returns that of the lower strand, which the wash hangs from.
pub fn Rope.draw_pulley_line(self, edit picture: Picture) -> Int {
  top = picture.add_rows(3, :sky)
  start = picture.middle() - @half
  strand = "─".repeat(@length())
  picture.draw(start - 1, top, "╭{strand}╮", :scenery(:rope))
  picture.draw(picture.middle(), top, "◆", :scenery(:peg))
  picture.draw(start - fitting_width, top + 1, "━◉{" ".repeat(@length())}◉━", :scenery(:trim))
  picture.draw(start - 1, top + 2, "╰{strand}╯", :scenery(:rope))
  top + 2
}

// Adds one row, and returns it.
pub fn Rope.draw_extra_line(self, edit picture: Picture) -> Int {
  row = picture.add_rows(1, :sky)
  start = picture.middle() - @half
  strand = "─".repeat(@length())
  picture.draw(start - fitting_width, row, "━○{strand}○━", :scenery(:trim))
  picture.draw(start, row, strand, :scenery(:rope))
  row
}
