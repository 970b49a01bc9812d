// Follows the escape codes that the real command prints, to see what colors reach the terminal.
import server/scenarios
import ./commands { output }

type Hue = ruby | violet | blue | other

// A cell of the terminal. Its ink and paper are codes in the 256-color palette.
type Shown { character: Char, ink: Int, paper: Int, is_underlined: Bool }

fn shown_cells(line: Str) -> List<Shown> {
  expect line.starts_with("\u{1b}[") and line.ends_with("\u{1b}[0m")
  var cells = List<Shown>()
  for piece in line.trim_prefix("\u{1b}[").trim_suffix("\u{1b}[0m").split_text("\u{1b}[") {
    (codes, some(text)) = piece.cut('m') else panic("an escape ends with m")
    [underline, 38, 5, ink, 48, 5, paper] = codes.split(';').map(code => code.to_int() else -1)
      else panic("an escape sets the underline, the ink and the paper")

    expect underline is 4 | 24
    for character in text.chars {
      cells.push(Shown { character, ink, paper, is_underlined: underline == 4 })
    }
  }

  cells
}

// Goes by the angle on the color wheel, where red is at 0, green at 120 and blue at 240.
fn hue(code: Int) -> Hue {
  expect code >= 16
  if code >= 232 { return :other }

  levels = [0, 95, 135, 175, 215, 255]
  (r, g, b) = (levels[(code - 16) / 36], levels[(code - 16) / 6 % 6], levels[(code - 16) % 6])
  top = max(r, max(g, b))
  spread = top - min(r, min(g, b))
  if spread == 0 { return :other }

  turn = if top == r { g - b } else if top == g { b - r + 2 * spread } else { r - g + 4 * spread }
  match (60 * turn / spread).floor_mod(360) {
    ..=15 | 320.. => :ruby
    185..=245 => :blue
    255..=305 => :violet
    else => :other
  }
}

expect [196, 201, 21, 46, 226, 231].map(hue) == [:ruby, :violet, :blue, :other, :other, :other]

table textured_as(character: Char) -> Hue {
  '\u{2571}' => :ruby
  '\u{2573}' => :violet
  '\u{2572}' => :blue
  else       => :other
}

fn expect_same_chart_in_color(input: Str) {
  plain = output("--plain", input).lines().map(row => row.char_list())
  colored = output("--color", input).lines().map(row => shown_cells(row))
  expect colored.size == plain.size and plain.size > 0
  for row, cells in colored {
    expect cells.size == 79
    is_key = plain[row].map(c => "{c}").join("").contains("shared")
    for column, cell in cells {
      character = plain[row].get(column) else ' '
      glass = textured_as(character)
      is_pane = glass != :other and not is_key
      expect hue(cell.paper) == if is_pane { glass } else { :other }
      expect cell.is_underlined == is_pane
      expect cell.character == if is_pane { '▕' } else if glass == :other { character } else { '•' }
      if glass != :other and is_key { expect hue(cell.ink) == glass }
      if character != ' ' { expect cell.ink != cell.paper }
    }
  }
}

type Figures = List<(u8, u8)> where 1 <= it.size <= 8

test "in color, every pane is the color that its texture stands for, and nothing else is" (
  figures: Figures,
  is_ann_first: Bool,
) with scenarios {
  heading = if is_ann_first { "Chores,Ann,Bob" } else { "Chores,Bob,Ann" }
  expect_same_chart_in_color(heading + figures.map(((a, b)) => "\nCat,{a},{b}").join(""))
}

test "a whole sheet of each glass keeps its color in every shade" with scenarios {
  expect_same_chart_in_color("Chores,Ann,Bob\nCat,100,0\nDog,100,100\nFern,0,100")
}

// Returns all that's written in ruby, in violet and in blue.
fn lettering(printed: Str) -> List<Text> {
  cells = printed.lines().flat_map(row => shown_cells(row))
  [Hue.ruby, :violet, :blue].map(wanted => {
    inked = cells.filter(cell => hue(cell.ink) == wanted and cell.character != '┊')
    inked.map(cell => "{cell.character}").join("")
  })
}

test "each neighbor's name and figures are lettered in their color" with scenarios {
  (first, second) = each(("Ann", "Bob"), ("Bob", "Ann"))
  printed = output("--color", "Chores,{first},{second}\nCat,70,25")
  expect lettering(printed)
    == ["{first}7045•only {first}•", "25•shared•", "{second}250•only {second}•"]
}

test "the figures in the basket are colored as they are on the line" with scenarios {
  swap = each("", "--swap")
  printed = output("--color --basket Dog {swap}", ",Ann,Bob\nCat,7,2\nDog,7,2")
  figures = printed.lines().filter_map(row => {
    cells = shown_cells(row)
    sign = try cells.find_where(cell => cell.character is '<' | '>')
    some([sign - 2, sign, sign + 2].map(at => (cells[at].character, cells[at].ink)))
  })

  expect figures.size == 2 and figures[0] == figures[1]
}

test "a unit has the color of its number" with scenarios {
  (first, second) = each(("Ann", "Bob"), ("Bob", "Ann"))
  (unit, ruby, violet, blue) =
    each(("£", "£70£45", "£25", "£25£0"), ("h", "70 h45 h", "25 h", "25 h0 h"))
  printed = output("--color --unit {unit}", ",{first},{second}\nCat,70,25")
  expect lettering(printed)
    == ["{first}{ruby}•only {first}•", "{violet}•shared•", "{second}{blue}•only {second}•"]
}
