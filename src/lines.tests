fn items_of(figures: [(u8, u8)]) -> List<Item> {
  figures.map(((left, right)) => Item { label: "", left, right })
}

expect offsets(items_of([(9, 8), (5, 5), (0, 200), (1, 3), (8, 9)]), 20) == [-12, 0, 20, 16, 12]

test "a wider gap never starts nearer the middle" (figures: List<(u8, u8)>, spare: u8) {
  items = items_of(figures)
  placed = offsets(items, u16(spare) + min_distance)
  for i, narrow in items {
    for j, wide in items {
      if narrow.gap() <= wide.gap() { expect placed[i].abs() <= placed[j].abs() }
    }
  }
}

// The farther out a span is, the wider its gap.
fn wish_for(span: Span) -> Wish { Wish { span, gap: span.offset.abs() } }

// Returns the line and offset of each span, which are all 10 columns wide.
fn hung(wanted: [Int]) -> List<(Int, Int)> {
  places = hang(wanted.map(offset => wish_for(Span { offset, width: 10 })))
  places.map(place => (Int(place.line), place.span.offset))
}

expect hung([-20, 20, 0]) == [(0, -20), (0, 20), (0, 0)]
expect hung([20, 16]) == [(0, 20), (0, 8)]
expect hung([20, 18]) == [(0, 20), (1, 18)]
expect hung([24, 20, -18]) == [(0, 24), (0, 12), (0, -11)]
expect hung([24, 20, -20]) == [(0, 24), (0, 12), (0, -12)]
expect hung([0, 0]) == [(0, 0), (1, 0)]

test "along a line, items keep their order, and no line is left empty" (spans: List<(i8, u8)>) {
  wanted = spans
    .map(((offset, width)) => Span { offset, width: width % 20 + 5 })
    .sorted_by(span => -span.offset.abs())

  places = hang(wanted.map(wish_for))
  for i, a in places {
    expect a.line == 0 or places.any(above => above.line == a.line - 1)
    for j, b in places {
      if a.line == b.line and wanted[i].offset < wanted[j].offset {
        expect a.span.offset < b.span.offset
      }
    }
  }
}

// Searching every line for every item would take minutes, and run out of this test's time.
test "200,000 ties are hung without delay" {
  places = hang(List.filled(200_000, wish_for(Span { offset: 0, width: 10 })))
  expect places.last()?.line == 199_999
}
