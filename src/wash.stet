// Arranges the items on the lines between the houses, and adds those lines to the picture.
import ./amounts { Glass }
import ./areas { panes_due, panes_for }
import ./hangings { Hanging }
import ./lines { Wish }
import ./pictures { Picture }
import ./quarrels { Item }
import ./ropes { Rope }
import ./scales { Panes, Scale }
import ./units { Unit }

pub type Wash { hangings: List<Hanging>, rope: Rope }

pub fn Wash.new(items: [Item], scale: Scale, unit: Unit, rope: Rope) -> Wash {
  claim result.panes().size == items.size and every at, item in items {
    every glass: Glass {
      result.panes()[at].of_glass(glass) == panes_for(item, scale, glass)
    }
  }

  claim every glass: Glass {
    result.panes().sum(panes => panes.of_glass(glass)) == panes_due(items, scale, glass)
  }

  Wash { hangings: items.map(item => Hanging(item, scale, unit, rope.room_for(item))), rope }
}

// The panes in each garment.
pub fn Wash.panes(self) -> List<Panes> { @hangings.map(hanging => hanging.panes) }

// How far from the middle the items are spread. Large sheets don't count, or one of them would
// crowd all the small things into the middle.
fn Wash.reach(self) -> u16 {
  widths = @hangings.map(hanging => {
    if hanging.is_large_sheet() { hanging.lettering_width() } else { hanging.width() }
  })

  @rope.reach(widths.max() else 0)
}

// Adds the lines below what's there. The pulley line comes first, and takes two extra rows.
pub fn Wash.draw(self, edit picture: Picture) {
  claim every glass: Glass {
    picture.panes(glass)
      == (old picture).panes(glass) + @panes().sum(panes => panes.of_glass(glass))
  }

  arranged = @arrange()
  for index, line in arranged {
    invariant every glass: Glass {
      picture.panes(glass)
        == (old picture).panes(glass) + arranged[..index].sum(done => panes_in(done, glass))
    }

    rope_row = if index == 0 {
      @rope.draw_pulley_line(edit picture)
    } else {
      @rope.draw_extra_line(edit picture)
    }

    height = line.map(hanging => hanging.height()).max() else panic("no line is left empty")
    _ = picture.add_rows(height + 1, :sky)
    draw_hangings(edit picture, line, rope_row)
  }
}

fn draw_hangings(edit picture: Picture, line: [Hanging], rope_row: Int) {
  claim every glass: Glass {
    picture.panes(glass) == (old picture).panes(glass) + panes_in(line, glass)
  }

  for hanging in line { hanging.draw(edit picture, rope_row) }
}

spec fn panes_in(hung: [Hanging], glass: Glass) -> Int {
  hung.sum(hanging => hanging.panes.of_glass(glass))
}

// Each item is on the side of its higher figure, and farther out than any with a narrower gap.
spec fn is_in_order(line: [Hanging]) -> Bool {
  every a in line {
    a.offset.sign() == (a.item.right - a.item.left).sign() and every b in line {
      if (a.item.right - a.item.left).abs() > (b.item.right - b.item.left).abs() {
        a.offset.abs() > b.offset.abs()
      }
    }
  }
}

// Returns what hangs on each line.
fn Wash.arrange(self) -> List<List<Hanging>> {
  claim every glass: Glass {
    result.sum(line => panes_in(line, glass)) == panes_in(@hangings, glass)
  }

  // Counting panes would miss an item that's too small to have any.
  claim result.sum(line => line.size) == @hangings.size
  claim every line in result { is_in_order(line) }

  sorted = @hangings.sorted_by(hanging => -hanging.item.gap())
  offsets = lines.offsets(sorted.map(hanging => hanging.item), @reach())
  wanted = List.filled_by(offsets.size, at => Wish {
    span: @rope.span_for(sorted[at].item, offsets[at], sorted[at].width()),
    gap: sorted[at].item.gap(),
  })

  var arranged = List<List<Hanging>>()
  places = lines.hang(wanted)
  for at, place in places {
    invariant every index, line in arranged {
      every hung in line {
        any i in 0..at {
          places[i].line == index
            and hung.item == sorted[i].item
            and hung.offset == places[i].span.offset
        }
      }
    }

    invariant every glass: Glass {
      arranged.sum(line => panes_in(line, glass)) == panes_in(sorted[..at], glass)
    }

    invariant arranged.sum(line => line.size) == at

    add_to_line(edit arranged, place.line, sorted[at].moved_to(place.span.offset))
  }

  arranged
}

// Strings more lines if there aren't that many yet.
fn add_to_line(edit arranged: List<List<Hanging>>, index: Size, take hanging: Hanging) {
  claim every glass: Glass {
    arranged.sum(line => panes_in(line, glass))
      == (old arranged).sum(line => panes_in(line, glass)) + (old hanging).panes.of_glass(glass)
  }

  claim arranged.sum(line => line.size) == (old arranged).sum(line => line.size) + 1

  arranged.grow_to(index + 1, [])
  arranged[index].push(hanging)
}
