// A grid of character cells to draw on.
import unicode
import ./amounts { Glass }
import ./labels
import ./paints { Paint, Scenery, Shade }

// A label is one `words` cell, and a `covered` cell for each of its other columns. A swatch
// shows a kind of glass in the key, and isn't a pane because it stands for no amount.
pub type Mark = stroke(Char) | pane(Glass) | swatch(Glass) | words(Text) | covered

pub data Cell { mark: Mark, ink: Paint, paper: Paint }

pub data Picture { width: Size, rows: List<List<Cell>> = [] }

pub fn Picture.height(self) -> Int { @rows.size }

pub fn Picture.middle(self) -> Int { @width / 2 }

// How many panes of that glass are in the picture.
pub spec fn Picture.panes(self, glass: Glass) -> Int {
  @rows.sum(row => row.count(cell => cell.mark == :pane(glass)))
}

pub spec fn has_same_panes(a: Picture, b: Picture) -> Bool {
  every glass: Glass { a.panes(glass) == b.panes(glass) }
}

// Adds empty rows at the bottom, and returns the first of them.
pub fn Picture.add_rows(edit self, count: Size, paper: Scenery) -> Int {
  claim has_same_panes(self, old self)

  blank = Cell { mark: :stroke(' '), ink: :scenery(paper), paper: :scenery(paper) }
  @rows.grow_by(count, List.filled(@width, blank))
  @rows.size - count
}

// Scenery may be drawn over, but glass and lettering never are. With no `paper`, the background
// stays as it is.
fn Picture.put(edit self, column: Int, row: Int, mark: Mark, ink: Paint, paper: Paint? = none) {
  claim every glass: Glass {
    @panes(glass) == (old self).panes(glass) + Int(mark == :pane(glass))
  }

  edit cell = @rows[row][column]
  if cell.mark is not :stroke(_) { panic("a pane or a label would be drawn over") }
  cell = Cell { mark, ink, paper: paper else cell.paper }
}

// Draws characters that are one column wide each. With no `paper`, the background stays as it is.
pub fn Picture.draw(
  edit self,
  column: Int,
  row: Int,
  strokes: Str,
  ink: Paint,
  paper: Paint? = none,
) {
  claim has_same_panes(self, old self)

  for at, stroke in strokes.char_list() { @put(column + at, row, :stroke(stroke), ink, paper) }
}

pub fn Picture.set_pane(edit self, column: Int, row: Int, glass: Glass, shade: Shade) {
  // Panes are counted by their marks, but it's the paper that a terminal shows.
  claim @rows[row][column].mark == :pane(glass)
    and @rows[row][column].paper == :tinted(glass, shade)

  @put(column, row, :pane(glass), :scenery(:lead), :tinted(glass, shade))
}

pub fn Picture.set_swatch(edit self, column: Int, row: Int, glass: Glass) {
  @put(column, row, :swatch(glass), :tinted(glass, :bright))
}

// Writes a label, whose characters may be of any width.
pub fn Picture.write(edit self, column: Int, row: Int, text: Str, ink: Paint) {
  claim has_same_panes(self, old self)

  for at in 0..unicode.display_width(text) {
    @put(column + at, row, if at == 0 { :words(text) } else { :covered }, ink)
  }
}

pub fn Picture.write_centered(edit self, center: Int, row: Int, text: Str, ink: Paint) {
  claim has_same_panes(self, old self)

  @write(center - unicode.display_width(text) / 2, row, text, ink)
}

// Adds as many rows as the text needs, and centers it in them.
pub fn Picture.add_paragraph(edit self, text: Str, ink: Scenery, paper: Scenery) {
  claim has_same_panes(self, old self)

  for words in labels.wrap(text, @width - 2, @width - 2) {
    row = @add_rows(1, paper)
    @write_centered(@middle(), row, words, :scenery(ink))
  }
}
