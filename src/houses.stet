// The two houses, with a neighbor at each window, and the sky between them.
import unicode
import ./agreement { Opening }
import ./amounts { Glass }
import ./labels
import ./pictures { Picture, has_same_panes }
import ./quarrels { Quarrel }

pub const wall_width = 12

const window_width = wall_width - 2
const neighbor: List<Text> = ["          ", "   ╭──╮   ", "   (••)   ", "  ╭╰──╯╮  "]
const sun: List<Text> = ["·  ▄███▄  ·", " · ▀███▀ · "]

// Adds the title, the names and the sun. Returns the row that the roofs belong in.
pub fn draw_sky(edit picture: Picture, quarrel: Quarrel) -> Int {
  claim has_same_panes(picture, old picture)

  _ = picture.add_rows(1, :sky)
  picture.add_paragraph(quarrel.title, :chalk, :sky)

  name_width = picture.middle() - 2
  left = labels.wrap(quarrel.left, name_width, name_width)
  right = labels.wrap(quarrel.right, name_width, name_width)
  _ = picture.add_rows(max(left.size, right.size), :sky)
  draw_name(edit picture, left, :ruby)
  draw_name(edit picture, right, :blue)

  roof_row = picture.add_rows(sun.size, :sky)
  for at, rays in sun {
    picture.draw(picture.middle() - rays.char_count() / 2, roof_row + at, rays, :scenery(:sun))
  }

  roof_row
}

// Centers a name over its house, in the last rows. A long one reaches out over the courtyard.
fn draw_name(edit picture: Picture, rows: [Text], glass: Glass) {
  for at, text in rows {
    width = unicode.display_width(text)
    inset = max((wall_width - width) / 2, 1)
    column = if glass == :ruby { inset } else { picture.width - inset - width }
    picture.write(column, picture.height() - rows.size + at, text, :tinted(glass, :lettering))
  }
}

// Builds both houses, from their roofs down to the last row.
pub fn draw(edit picture: Picture, roof_row: Int, opening: Opening) {
  claim has_same_panes(picture, old picture)

  for column in [0, picture.width - wall_width] {
    picture.draw(column, roof_row, "▄".repeat(wall_width), :scenery(:trim))
    for row in roof_row + 1..picture.height() {
      picture.draw(column, row, masonry((row - roof_row) % 6), :scenery(:mortar), :scenery(:stone))
    }

    draw_window(edit picture, column + 1, roof_row + 1, opening)
  }
}

table masonry(course: Int) -> Str {
  1    => "│ ─┴─      │"
  3    => "│      ─┬─ │"
  5    => "│   ─┴─    │"
  else => "│          │"
}

fn draw_window(edit picture: Picture, column: Int, top: Int, opening: Opening) {
  picture.draw(column, top, "▄".repeat(window_width), :scenery(:trim))
  for at, strokes in neighbor {
    picture.draw(column, top + 1 + at, strokes, :scenery(:lead), :scenery(:lamplight))
    draw_shutters(edit picture, column, top + 1 + at, opening)
  }

  picture.draw(column, top + 1 + neighbor.size, "▀".repeat(window_width), :scenery(:trim))
}

// Each step of the opening folds both leaves back by half a column.
fn draw_shutters(edit picture: Picture, column: Int, row: Int, opening: Opening) {
  leaf_width = (window_width - opening) / 2
  right_leaf = column + window_width - leaf_width
  for leaf in [column, right_leaf] {
    picture.draw(leaf, row, "≡".repeat(leaf_width), :scenery(:slat), :scenery(:shutter))
  }

  if opening == 0 { picture.draw(right_leaf - 1, row, "▕▏", :scenery(:lead)) }
  if opening % 2 == 1 {
    picture.draw(column + leaf_width, row, "▌", :scenery(:shutter))
    picture.draw(right_leaf - 1, row, "▐", :scenery(:shutter))
  }
}
