import ./pictures { Picture }

fn sample_row() -> List<Cell> {
  var picture = Picture { width: 8 }
  row = picture.add_rows(1, :sky)
  picture.draw(0, row, "──", :scenery(:rope))
  picture.set_pane(2, row, :ruby, :rich)
  picture.write(3, row, "洗濯", :scenery(:chalk))
  picture.rows[row]
}

expect line(sample_row(), :plain) == "──\u{2571}洗濯"

test "a colored line sets its pen only where it changes, and resets it at the end" {
  expect line(sample_row(), :colored).replace("\u{1b}", "")
    == "[24;38;5;180;48;5;234m──[4;38;5;16;48;5;160m▕[24;38;5;255;48;5;234m洗濯"
      + "[24;38;5;234;48;5;234m [0m"
}
