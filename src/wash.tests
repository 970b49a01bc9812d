// Returns the offset and the width of what hangs on each line, at one millionth a pane, between the
// walls of an 80-column chart.
fn spans(pairs: [(Int, Int)]) -> List<List<(Int, Int)>> {
  items = pairs.map(((left, right)) => Item { label: "Cat", left, right })
  Wash(items, 1, :unitless, Rope(55))
    .arrange()
    .map(line => line.map(hanging => (hanging.offset, hanging.width())))
}

test "a huge sheet takes the whole rope, but for what it needs to hang to one side" {
  expect spans([(2000, 2000)]) == [[(0, 51)]]
  expect spans([(2000, 1999)]) == [[(-3, 45)]]
  expect spans([(0, 2000)]) == [[(3, 45)]]
}

test "a large sheet doesn't crowd the small things into the middle" {
  expect spans([(2000, 0), (9, 0), (0, 9)]) == [[(-3, 45)], [(-13, 12), (13, 12)]]
}
