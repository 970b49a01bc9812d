// Reads a plain chart back from its printed text, as a person would. This shares no code with the
// drawing, and expects every character to be one column wide.

const wall_width = 12

// How many panes there are of each color.
pub data Panes { ruby: Int, violet: Int, blue: Int }

pub fn Panes.total(self) -> Int { @ruby + @violet + @blue }

// One garment, and what's written under it.
pub data Hung {
  line: Int,
  offset: Int,        // in half columns, to the right of the middle
  rope: Text,         // the stretch above it, with a - wherever there's no peg
  shape: List<Text>,  // each row of panes
  panes: Panes,
  label: Text,
  figures: Text,
}

pub data Reading {
  width: Int,
  wash: List<Hung>,
  bar: Panes,
  bar_rows: Int,
  totals: Text,
  captions: Text,
  uncovered: List<Int>,  // for each row of each window, the half columns that no shutter covers
  basket: List<Text>,    // the rows above the verdict, after the empty one under the captions
  verdict: Text,
  hanging_verdict: Text,
  scale_note: Text,
  warning: Text,
}

pub fn read(printed: Str) -> Reading {
  rows = printed.lines()
  grid = rows.map(row => row.char_list())
  roof = rows.find_where(row => row.starts_with("▄")) else panic("there's a roof")
  ground = rows.find_last_where(row => row.starts_with("│")) else panic("there are walls")
  key = rows.find_last_where(row => row.contains("shared")) else panic("there's a key")
  verdict = rows.find_last_where(row => row.contains("They ")) else panic("there's a verdict")
  note = rows.find_last_where(row => row.contains("One pane")) else panic("there's a scale note")
  warning = rows.find_last_where(row => row.contains("too small")) else rows.size

  Reading {
    width: grid[roof].size,
    wash: read_wash(grid[roof + 4..ground + 1]),
    bar: count_panes(rows[ground + 1..key].join("")),
    bar_rows: rows[ground + 1..key].count(row => count_panes(row) != count_panes("")),
    totals: rows[key - 1],
    captions: rows[key].words().list().join(" "),
    uncovered: grid[roof + 2..roof + 6].flat_map(row => {
      [row[..wall_width], row.last_items(wall_width)].map(house => uncovered_halves(house))
    }),
    basket: rows[key + 2..verdict].map(row => Text(row.trim())),
    verdict: rows[verdict].trim(),
    hanging_verdict: unwrapped(rows[verdict + 1..note]),
    scale_note: unwrapped(rows[note..warning]),
    warning: unwrapped(rows[warning..]),
  }
}

fn unwrapped(rows: [Str]) -> Text { rows.flat_map(row => row.words().list()).join(" ") }

fn uncovered_halves(house: [Char]) -> Int {
  house[1..wall_width - 1].sum(c => match c {
    '≡' | '▕' | '▏' => 0
    '▌' | '▐' => 1
    else => 2
  })
}

fn count_panes(text: Str) -> Panes {
  Panes {
    ruby: text.count("\u{2571}"),
    violet: text.count("\u{2573}"),
    blue: text.count("\u{2572}"),
  }
}

// Takes the rows from the pulley line's lower strand down to the foot of the walls.
fn read_wash(rows: [List<Char>]) -> List<Hung> {
  air = rows.map(row => copy row[wall_width..row.size - wall_width])
  ropes = List.filled_by(air.size, at => at).filter(at => air[at].has('─'))
  var wash = List<Hung>()
  for line, rope in ropes {
    below = air[rope + 1..(ropes.get(line + 1) else air.size)]
    for (start, end) in clusters(below) {
      expect air[rope][start..end].has('╥')
      cut_out = below.map(row => row[start..end].map(c => "{c}").join(""))
      stretch = air[rope][start..end].map(c => "{c}").join("").replace("─", "-")
      offset = start + end - air[rope].size
      wash.push(read_hung(cut_out.map(row => Text(row.trim())), stretch, line, offset))
    }
  }

  wash
}

// Returns the ranges of columns that have something in them. It takes two empty columns to part
// one from the next.
fn clusters(rows: [List<Char>]) -> List<(Int, Int)> {
  var found = List<(Int, Int)>()
  for column in 0..rows[0].size {
    if rows.all(row => row[column] == ' ') { continue }

    if found.is_empty() or column - found[found.size - 1].1 >= 2 { found.push((column, column)) }
    found[found.size - 1].1 = column + 1
  }

  found
}

// From the rope down come the panes, the label and the figures, with no empty row between them.
fn read_hung(rows: [Text], rope: Str, line: Int, offset: Int) -> Hung {
  label = rows.find_where(row => count_panes(row) == count_panes("")) else panic("there's a label")
  end = rows.find_where(row => row.is_empty()) else panic("an empty row comes last")
  expect rows[end..].all(row => row.is_empty())

  Hung {
    line,
    offset,
    rope,
    shape: rows[..label],
    panes: count_panes(rows[..label].join("")),
    label: rows[label..end - 1].join(" "),
    figures: rows[end - 1],
  }
}
