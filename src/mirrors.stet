// A picture as it looks in a mirror that also exchanges ruby and blue.
import ./amounts { Glass }
import ./paints { Paint }
import ./pictures { Cell, Mark, Picture }

// A label moves to its mirrored place but still reads forward, because all of its text is in one
// cell and the others print nothing.
pub fn reflect(picture: Picture) -> Picture {
  claim result.width == picture.width and result.rows.size == picture.rows.size
  claim every at, row in picture.rows { is_row_mirrored(row, result.rows[at]) }
  claim result.panes(:ruby) == picture.panes(:blue)
    and result.panes(:violet) == picture.panes(:violet)
    and result.panes(:blue) == picture.panes(:ruby)

  Picture { width: picture.width, rows: picture.rows.map(reflect_row) }
}

spec fn is_row_mirrored(row: [Cell], image: [Cell]) -> Bool {
  image.size == row.size
    and every column, cell in row { is_cell_mirrored(cell, image[row.size - 1 - column]) }
}

// Which way a stroke faces is left to the tests.
spec fn is_cell_mirrored(cell: Cell, image: Cell) -> Bool {
  is_paint_exchanged(cell.ink, image.ink)
    and is_paint_exchanged(cell.paper, image.paper)
    and match cell.mark {
      :stroke(_) => image.mark is :stroke(_)
      :pane(glass) => image.mark is :pane(other) and are_opposite(glass, other)
      :swatch(glass) => image.mark is :swatch(other) and are_opposite(glass, other)
      :words(_) | :covered => image.mark == cell.mark
    }
}

spec fn is_paint_exchanged(paint: Paint, image: Paint) -> Bool {
  :tinted(glass, shade) = paint else return image == paint
  image is :tinted(other, other_shade) and are_opposite(glass, other) and other_shade == shade
}

spec fn are_opposite(a: Glass, b: Glass) -> Bool {
  (a == :ruby) == (b == :blue) and (a == :blue) == (b == :ruby)
}

fn reflect_row(cells: List<Cell>) -> List<Cell> { cells.reversed().map(reflect_cell) }

fn reflect_cell(cell: Cell) -> Cell {
  Cell {
    mark: reflect_mark(cell.mark),
    ink: exchange_paint(cell.ink),
    paper: exchange_paint(cell.paper),
  }
}

fn reflect_mark(mark: Mark) -> Mark {
  match mark {
    :stroke(stroke) => :stroke(reflect_stroke(stroke))
    :pane(glass) => :pane(exchange(glass))
    :swatch(glass) => :swatch(exchange(glass))
    :words(_) | :covered => mark
  }
}

// Every lopsided character that the chart is drawn with has to be listed here.
table reflect_stroke(stroke: Char) -> Char {
  '<'  => '>'
  '>'  => '<'
  '('  => ')'
  ')'  => '('
  '╭'  => '╮'
  '╮'  => '╭'
  '╰'  => '╯'
  '╯'  => '╰'
  '▌'  => '▐'
  '▐'  => '▌'
  '▏'  => '▕'
  '▕'  => '▏'
  else => stroke
}

fn exchange_paint(paint: Paint) -> Paint {
  match paint {
    :scenery(_) => paint
    :tinted(glass, shade) => :tinted(exchange(glass), shade)
  }
}

table exchange(glass: Glass) -> Glass {
  :ruby   => :blue
  :violet => :violet
  :blue   => :ruby
}

pub proof fn twice_is_the_original() {
  claim every picture: Picture { reflect(reflect(picture)) == picture }

  // These steps keep the search short.
  prove every cell: Cell { reflect_cell(reflect_cell(cell)) == cell }
  prove every row: List<Cell> { reflect_row(reflect_row(row)) == row }
}
