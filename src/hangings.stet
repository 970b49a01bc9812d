// One item as it hangs: its garment, with its label and its figures below.
import ./amounts { Glass }
import ./figures
import ./garments { Garment, Pane, Spot }
import ./labels
import ./paints { Shade }
import ./pictures { Picture }
import ./quarrels { Item }
import ./scales { Panes, Scale }
import ./units { Unit }

const label_width = 12
const max_word_width = 21

pub type Hanging {
  pub readonly item: Item,
  unit: Unit,
  pub readonly panes: Panes,
  garment: Garment,
  label: List<Text>,
  pub readonly offset: Int = 0,  // in columns, to the right of the middle
}
  claim every glass: Glass {
    @garment.panes.count(pane => pane.glass == glass) == @panes.of_glass(glass)
  }

// A large sheet is cut to be at most `room` columns wide.
pub fn Hanging.new(item: Item, scale: Scale, unit: Unit, room: Int) -> Hanging {
  panes = scales.measure(item.split(), scale)
  label = labels.wrap(item.label, label_width, max_word_width)
  Hanging { item, unit, panes, garment: garments.sew(panes, room), label }
}

pub fn Hanging.moved_to(self, offset: Int) -> Hanging { Hanging { ..self, offset } }

pub fn Hanging.is_large_sheet(self) -> Bool { garments.is_large(@panes.total()) }

pub fn Hanging.lettering_width(self) -> Int {
  max(labels.widest(@label), figures.width(@item, @unit))
}

pub fn Hanging.width(self) -> Int { max(@garment.width, @lettering_width()) }

// The garment, then its label, then a row for the figures.
pub fn Hanging.height(self) -> Int { @garment.height + @label.size + 1 }

pub fn Hanging.draw(self, edit picture: Picture, rope_row: Int) {
  claim every glass: Glass {
    picture.panes(glass) == (old picture).panes(glass) + @panes.of_glass(glass)
  }

  center = picture.middle() + @offset
  draw_garment(edit picture, center, rope_row, @garment)

  label_row = rope_row + 1 + @garment.height
  for at, text in @label {
    picture.write_centered(center, label_row + at, text, :scenery(:chalk))
  }

  figures.draw(edit picture, center, label_row + @label.size, @item, @unit)
}

fn draw_garment(edit picture: Picture, center: Int, rope_row: Int, garment: Garment) {
  claim every glass: Glass {
    picture.panes(glass)
      == (old picture).panes(glass) + garment.panes.count(pane => pane.glass == glass)
  }

  left = center - garment.width / 2
  for column in peg_columns(garment) { picture.draw(left + column, rope_row, "╥", :scenery(:peg)) }

  for at, pane in garment.panes {
    // This keeps the search short.
    invariant every glass: Glass {
      picture.panes(glass)
        == (old picture).panes(glass) + garment.panes[..at].count(done => done.glass == glass)
    }

    Spot { column, row } = pane.spot
    picture.set_pane(left + column, rope_row + 1 + row, pane.glass, glow(garment, pane))
  }
}

// An item that's too small for a single pane still gets a peg.
fn peg_columns(garment: Garment) -> [Int; 2] {
  top = garment.panes.filter(pane => pane.spot.row == 0).map(pane => pane.spot.column)
  [top.min() else 0, top.max() else 0]
}

// The light is strongest through the middle of a garment, and no two panes are quite alike.
fn glow(garment: Garment, pane: Pane) -> Shade {
  across = (2 * pane.spot.column + 1 - garment.width).abs() * 10 / garment.width
  down = (2 * pane.spot.row + 1 - garment.height).abs() * 10 / garment.height
  paints.glass_shade(20 - across - down, pane.spot.column, pane.spot.row)
}
