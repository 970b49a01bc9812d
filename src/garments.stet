// The shapes of the wash. A garment has exactly the panes that it's given.
import ./amounts { Glass }
import ./scales { Panes, full_size_garment_panes }

type Kind = sock | shirt | sheet

// A pattern suits any number of panes from `min_panes` up. Every # is a pane, the row of = repeats
// as often as there are panes for it, and those left over go to the letters, in alphabetical order.
type Pattern { min_panes: Int, kind: Kind, rows: List<Text> }

const patterns: List<Pattern> = [
  pattern(0, :sock, "="),
  pattern(3, :sock, """
    =.
    ##
    """),
  pattern(5, :sock, """
    ==..
    ###a
    """),
  pattern(10, :sock, """
    ===...
    ####ab
    """),
  pattern(14, :sock, """
    ===...
    ###ab.
    .#####
    """),
  pattern(19, :sock, """
    ====....
    #####ac.
    .######b
    """),
  pattern(25, :shirt, """
    ..###.###..
    .#########.
    ba.#####.ab
    ...=====...
    """),
  pattern(40, :shirt, """
    ...###...###...
    .#############.
    cab.#######.bac
    ....=======....
    """),
  pattern(54, :shirt, """
    ...####...####...
    .###############.
    bac.#########.cab
    .d..#########..d.
    ....=========....
    """),
  pattern(68, :sheet, """
    ===============
    .aaaaaaaaaaaaaa
    """),
]

fn pattern(min_panes: Int, kind: Kind, drawing: Str) -> Pattern {
  Pattern { min_panes, kind, rows: drawing.lines().map(row => Text(row)) }
}

// A garment with more panes than the usual scale ever gives is a sheet that's cut to fit its room.
pub fn is_large(size: Int) -> Bool { size > full_size_garment_panes }

fn pattern_for(size: Int, room: Int) -> Pattern {
  if not is_large(size) {
    return patterns.last_where(each => each.min_panes <= size) else panic("a size isn't negative")
  }

  // That's about three times as many columns as rows.
  columns = min((3 * size).isqrt(), room)
  pattern(size, :sheet, "{"=".repeat(columns)}\n.{"a".repeat(columns - 1)}")
}

// Counted from the garment's top left corner.
pub data Spot { column: Int, row: Int }
pub data Pane { spot: Spot, glass: Glass }
pub data Garment { width: Int, height: Int, panes: List<Pane> }

// A toe or a colored sleeve points to the neighbor whose color the garment has, or else to the
// right. A large sheet is at most `room` columns wide.
pub fn sew(panes: Panes, room: Int) -> Garment {
  claim result.panes.count(pane => pane.glass == :ruby) == panes.ruby
  claim result.panes.count(pane => pane.glass == :violet) == panes.violet
  claim result.panes.count(pane => pane.glass == :blue) == panes.blue

  spots = cut(panes.total(), room)
  width = (spots.map(spot => spot.column + 1).max() else 0)
  height = (spots.map(spot => spot.row + 1).max() else 0)
  ruby_to_blue = if panes.ruby > 0 {
    spots.reversed().map(spot => Spot { ..spot, column: width - 1 - spot.column })
  } else {
    spots
  }

  Garment { width, height, panes: glaze(ruby_to_blue, panes) }
}

// Puts ruby in the first spots, violet in the next and blue in the last.
pub fn glaze(spots: [Spot], panes: Panes) -> List<Pane> {
  require spots.size == panes.total()
  claim result.count(pane => pane.glass == :ruby) == panes.ruby
  claim result.count(pane => pane.glass == :violet) == panes.violet
  claim result.count(pane => pane.glass == :blue) == panes.blue

  var glazed = List<Pane>()
  for at, spot in spots {
    // Ruby comes first.
    invariant glazed.count(pane => pane.glass == :ruby) == min(at, panes.ruby)

    // Violet begins once the ruby has run out.
    invariant glazed.count(pane => pane.glass == :violet)
      == (at - panes.ruby).clamp(0, panes.violet)

    // Blue begins once the other two have run out.
    invariant glazed.count(pane => pane.glass == :blue) == max(at - panes.ruby - panes.violet, 0)

    glass: Glass = if at < panes.ruby {
      :ruby
    } else if at < panes.ruby + panes.violet {
      :violet
    } else {
      :blue
    }

    glazed.push(Pane { spot, glass })
  }

  glazed
}

// Returns the spots of a garment that faces right, with its cuff last.
fn cut(size: Int, room: Int) -> List<Spot> {
  chosen = pattern_for(size, room)
  var marked = List<(u8, Spot)>()
  for row, marks in chosen.stretched(size) {
    for column, mark in marks.bytes {
      if mark != '.' { marked.push((mark, Spot { column, row })) }
    }
  }

  // Both # and = sort before the letters.
  marked.sort_by(((mark, spot)) => (mark, -spot.column))
  spots = marked[..size].map(((_, spot)) => spot)
  margin = spots.map(spot => spot.column).min() else 0
  spots
    .map(spot => Spot { ..spot, column: spot.column - margin })
    .sorted_by(spot => cuff_order(chosen.kind, spot))
}

fn Pattern.stretched(self, size: Int) -> List<Text> {
  spare = size - @rows.sum(row => row.count("#"))
  @rows.flat_map(row => List.filled(if row.has('=') { spare / row.count("=") } else { 1 }, row))
}

// A neighbor's color spreads down from a sock's top, and in from a shirt's sleeve or a sheet's
// edge.
fn cuff_order(kind: Kind, spot: Spot) -> (Int, Int) {
  match kind {
    :sock => (-spot.row, spot.column)
    :shirt | :sheet => (spot.column, spot.row)
  }
}
