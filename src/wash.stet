// The lines between the houses, and the garments and labels that hang on them.
import ./amounts { Glass }
import ./areas { panes_due, panes_for }
import ./figures
import ./garments { Garment, Pane, Spot }
import ./labels
import ./lines { Wish }
import ./paints { Shade }
import ./pictures { Picture }
import ./quarrels { Item }
import ./ropes { Rope }
import ./scales { Panes, Scale }
import ./units { Unit }

const label_width = 12
const max_word_width = 21

type Hanging {
  item: Item,
  unit: Unit,
  panes: Panes,
  garment: Garment,
  label: List<Text>,
  offset: Int = 0,
}
  claim every glass: Glass {
    @garment.panes.count(pane => pane.glass == glass) == @panes.of_glass(glass)
  }

fn Hanging.lettering_width(self) -> Int { max(labels.widest(@label), figures.width(@item, @unit)) }

fn Hanging.width(self) -> Int { max(@garment.width, @lettering_width()) }

// The garment, then its label, then a row for the figures.
fn Hanging.height(self) -> Int { @garment.height + @label.size + 1 }

pub type Wash { hangings: List<Hanging>, rope: Rope }

pub fn Wash.new(items: [Item], scale: Scale, unit: Unit, rope: Rope) -> Wash {
  claim result.panes().size == items.size and every at, item in items {
    every glass: Glass {
      result.panes()[at].of_glass(glass) == panes_for(item, scale, glass)
    }
  }

  claim every glass: Glass {
    result.panes().sum(panes => panes.of_glass(glass)) == panes_due(items, scale, glass)
  }

  hangings = items.map(item => {
    panes = scales.measure(item.split(), scale)
    label = labels.wrap(item.label, label_width, max_word_width)
    Hanging { item, unit, panes, garment: garments.sew(panes, rope.room_for(item)), label }
  })

  Wash { hangings, rope }
}

// The panes in each garment.
pub fn Wash.panes(self) -> List<Panes> { @hangings.map(hanging => hanging.panes) }

// How far from the middle the items are spread. Large sheets don't count, or one of them would
// crowd all the small things into the middle.
fn Wash.reach(self) -> u16 {
  widths = @hangings.map(hanging => {
    if garments.is_large(hanging.panes.total()) {
      hanging.lettering_width()
    } else {
      hanging.width()
    }
  })

  @rope.reach(widths.max() else 0)
}

// Adds the lines below what's there. The pulley line comes first, and takes two extra rows.
pub fn Wash.draw(self, edit picture: Picture) {
  claim every glass: Glass {
    picture.panes(glass)
      == (old picture).panes(glass) + @panes().sum(panes => panes.of_glass(glass))
  }

  arranged = @arrange()
  for index, line in arranged {
    invariant every glass: Glass {
      picture.panes(glass)
        == (old picture).panes(glass) + arranged[..index].sum(done => panes_in(done, glass))
    }

    rope_row = if index == 0 {
      @rope.draw_pulley_line(edit picture)
    } else {
      @rope.draw_extra_line(edit picture)
    }

    height = line.map(hanging => hanging.height()).max() else panic("no line is left empty")
    _ = picture.add_rows(height + 1, :sky)
    draw_hangings(edit picture, line, rope_row)
  }
}

fn draw_hangings(edit picture: Picture, line: [Hanging], rope_row: Int) {
  claim every glass: Glass {
    picture.panes(glass) == (old picture).panes(glass) + panes_in(line, glass)
  }

  for hanging in line { hanging.draw(edit picture, rope_row) }
}

spec fn panes_in(hangings: [Hanging], glass: Glass) -> Int {
  hangings.sum(hanging => hanging.panes.of_glass(glass))
}

// Each item is on the side of its higher figure, and farther out than any with a narrower gap.
spec fn is_in_order(line: [Hanging]) -> Bool {
  every a in line {
    a.offset.sign() == (a.item.right - a.item.left).sign() and every b in line {
      if (a.item.right - a.item.left).abs() > (b.item.right - b.item.left).abs() {
        a.offset.abs() > b.offset.abs()
      }
    }
  }
}

// Returns what hangs on each line.
fn Wash.arrange(self) -> List<List<Hanging>> {
  claim every glass: Glass {
    result.sum(line => panes_in(line, glass)) == panes_in(@hangings, glass)
  }

  // Counting panes would miss an item that's too small to have any.
  claim result.sum(line => line.size) == @hangings.size
  claim every line in result { is_in_order(line) }

  hangings = @hangings.sorted_by(hanging => -hanging.item.gap())
  offsets = lines.offsets(hangings.map(hanging => hanging.item), @reach())
  wanted = List.filled_by(offsets.size, at => Wish {
    span: @rope.span_for(hangings[at].item, offsets[at], hangings[at].width()),
    gap: hangings[at].item.gap(),
  })

  var arranged = List<List<Hanging>>()
  places = lines.hang(wanted)
  for at, place in places {
    invariant every index, line in arranged {
      every hung in line {
        any i in 0..at {
          places[i].line == index
            and hung.item == hangings[i].item
            and hung.offset == places[i].span.offset
        }
      }
    }

    invariant every glass: Glass {
      arranged.sum(line => panes_in(line, glass)) == panes_in(hangings[..at], glass)
    }

    invariant arranged.sum(line => line.size) == at

    add_to_line(edit arranged, place.line, Hanging { ..hangings[at], offset: place.span.offset })
  }

  arranged
}

// Strings more lines if there aren't that many yet.
fn add_to_line(edit arranged: List<List<Hanging>>, index: Size, take hanging: Hanging) {
  claim every glass: Glass {
    arranged.sum(line => panes_in(line, glass))
      == (old arranged).sum(line => panes_in(line, glass)) + (old hanging).panes.of_glass(glass)
  }

  claim arranged.sum(line => line.size) == (old arranged).sum(line => line.size) + 1

  arranged.grow_to(index + 1, [])
  arranged[index].push(hanging)
}

fn Hanging.draw(self, edit picture: Picture, rope_row: Int) {
  claim every glass: Glass {
    picture.panes(glass) == (old picture).panes(glass) + @panes.of_glass(glass)
  }

  center = picture.middle() + @offset
  draw_garment(edit picture, center, rope_row, @garment)

  label_row = rope_row + 1 + @garment.height
  for at, text in @label {
    picture.write_centered(center, label_row + at, text, :scenery(:chalk))
  }

  figures.draw(edit picture, center, label_row + @label.size, @item, @unit)
}

fn draw_garment(edit picture: Picture, center: Int, rope_row: Int, garment: Garment) {
  claim every glass: Glass {
    picture.panes(glass)
      == (old picture).panes(glass) + garment.panes.count(pane => pane.glass == glass)
  }

  left = center - garment.width / 2
  for column in peg_columns(garment) { picture.draw(left + column, rope_row, "╥", :scenery(:peg)) }

  for at, pane in garment.panes {
    // This keeps the search short.
    invariant every glass: Glass {
      picture.panes(glass)
        == (old picture).panes(glass) + garment.panes[..at].count(done => done.glass == glass)
    }

    Spot { column, row } = pane.spot
    picture.set_pane(left + column, rope_row + 1 + row, pane.glass, glow(garment, pane))
  }
}

// An item that's too small for a single pane still gets a peg.
fn peg_columns(garment: Garment) -> [Int; 2] {
  top = garment.panes.filter(pane => pane.spot.row == 0).map(pane => pane.spot.column)
  [top.min() else 0, top.max() else 0]
}

// The light is strongest through the middle of a garment, and no two panes are quite alike.
fn glow(garment: Garment, pane: Pane) -> Shade {
  across = (2 * pane.spot.column + 1 - garment.width).abs() * 10 / garment.width
  down = (2 * pane.spot.row + 1 - garment.height).abs() * 10 / garment.height
  paints.glass_shade(20 - across - down, pane.spot.column, pane.spot.row)
}
