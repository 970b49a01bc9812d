// Turns a picture's rows into lines for a terminal.
import ./amounts { Glass }
import ./pictures { Cell }

pub type Style = plain | colored

// Without color, each kind of glass has a texture of its own. Ruby and blue are opposite diagonals,
// and violet is the two of them crossed.
pub table texture(glass: Glass) -> Char {
  :ruby   => '\u{2571}'
  :violet => '\u{2573}'
  :blue   => '\u{2572}'
}

// In color, every pane has the same leading: this down one side, and an underline along the bottom.
const leading = '▕'

pub fn line(cells: [Cell], style: Style) -> Text {
  var text = "", current: Pen? = none
  for cell in cells {
    if cell.mark is :covered { continue }

    pen = Pen { ink: cell.ink.code(), paper: cell.paper.code(), is_leaded: cell.mark is :pane(_) }
    if style == :colored and current != pen {
      text.add(pen.escape())
      current = pen
    }

    match cell.mark {
      :stroke(stroke) => text.push_char(stroke)
      :pane(glass) => text.push_char(if style == :colored { leading } else { texture(glass) })
      :swatch(glass) => text.push_char(if style == :colored { '•' } else { texture(glass) })
      :words(words) => text.add(words)
      :covered => {}
    }
  }

  match style {
    :plain => text.trim_end()
    :colored => "{text}\u{1b}[0m"
  }
}

type Pen { ink: u8, paper: u8, is_leaded: Bool }

fn Pen.escape(self) -> Text {
  underline = if @is_leaded { 4 } else { 24 }
  "\u{1b}[{underline};38;5;{@ink};48;5;{@paper}m"
}
