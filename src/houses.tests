import ./printing

// Returns what shows of both windows, at the height of the neighbors' eyes.
fn windows(opening: Opening) -> Text {
  var picture = Picture { width: 2 * wall_width + 1 }
  _ = picture.add_rows(8, :sky)
  draw(edit picture, 0, opening)
  printing.line(picture.rows[4], :plain)
}

expect windows(0) == "│≡≡≡≡▕▏≡≡≡≡│ │≡≡≡≡▕▏≡≡≡≡│"
expect windows(1) == "│≡≡≡≡▌▐≡≡≡≡│ │≡≡≡≡▌▐≡≡≡≡│"
expect windows(2) == "│≡≡≡≡••≡≡≡≡│ │≡≡≡≡••≡≡≡≡│"
expect windows(5) == "│≡≡▌(••)▐≡≡│ │≡≡▌(••)▐≡≡│"
expect windows(8) == "│≡  (••)  ≡│ │≡  (••)  ≡│"

test "each step uncovers more of the windows" {
  opening = each(0..agreement.wide_open)
  expect covered_halves(windows(opening + 1)) < covered_halves(windows(opening))
}

fn covered_halves(row: Str) -> Int {
  2 * (row.count("≡") + row.count("▕") + row.count("▏")) + row.count("▌") + row.count("▐")
}
