// A picture as it looks in a mirror that also exchanges ruby and blue.
import ./amounts { Glass }
import ./paints { Paint }
import ./pictures { Cell, Mark, Picture }

// A label moves to its mirrored place but still reads forward, because all of its text is in one
// cell and the others print nothing.
pub fn reflect(picture: Picture) -> Picture {
  Picture { width: picture.width, rows: picture.rows.map(reflect_row) }
}

fn reflect_row(cells: List<Cell>) -> List<Cell> { cells.reversed().map(reflect_cell) }

fn reflect_cell(cell: Cell) -> Cell {
  Cell {
    mark: reflect_mark(cell.mark),
    ink: exchange_paint(cell.ink),
    paper: exchange_paint(cell.paper),
  }
}

fn reflect_mark(mark: Mark) -> Mark {
  match mark {
    :stroke(stroke) => :stroke(reflect_stroke(stroke))
    :pane(glass) => :pane(exchange(glass))
    :swatch(glass) => :swatch(exchange(glass))
    :words(_) | :covered => mark
  }
}

// Every lopsided character that the chart is drawn with has to be listed here.
table reflect_stroke(stroke: Char) -> Char {
  '<'  => '>'
  '>'  => '<'
  '('  => ')'
  ')'  => '('
  '╭'  => '╮'
  '╮'  => '╭'
  '╰'  => '╯'
  '╯'  => '╰'
  '▌'  => '▐'
  '▐'  => '▌'
  '▏'  => '▕'
  '▕'  => '▏'
  else => stroke
}

fn exchange_paint(paint: Paint) -> Paint {
  match paint {
    :scenery(_) => paint
    :tinted(glass, shade) => :tinted(exchange(glass), shade)
  }
}

table exchange(glass: Glass) -> Glass {
  :ruby   => :blue
  :violet => :violet
  :blue   => :ruby
}

pub proof fn twice_is_the_original() {
  claim every picture: Picture { reflect(reflect(picture)) == picture }
}
