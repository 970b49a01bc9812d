// Reads a plain chart back from its printed text, as a person would. This shares no code with the
// drawing, and expects every character to be one column wide.

const wall_width = 12

pub data Reading {
  uncovered: List<Int>,  // for each row of each window, the half columns that no shutter covers
  verdict: Text,
  scale_note: Text,
}

pub fn read(printed: Str) -> Reading {
  rows = printed.lines()
  grid = rows.map(row => row.char_list())
  roof = rows.find_where(row => row.starts_with("▄")) else panic("there's a roof")
  verdict = rows.find_last_where(row => row.contains("They ")) else panic("there's a verdict")

  Reading {
    uncovered: grid[roof + 2..roof + 6].flat_map(row => {
      [row[..wall_width], row.last_items(wall_width)].map(house => uncovered_halves(house))
    }),
    verdict: rows[verdict].trim(),
    scale_note: rows[verdict + 1..].flat_map(row => row.words().list()).join(" "),
  }
}

fn uncovered_halves(house: [Char]) -> Int {
  house[1..wall_width - 1].sum(c => match c {
    '≡' | '▕' | '▏' => 0
    '▌' | '▐' => 1
    else => 2
  })
}
