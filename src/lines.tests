fn items_of(figures: [(u8, u8)]) -> List<Item> {
  figures.map(((left, right)) => Item { label: "", left, right })
}

expect offsets(items_of([(9, 8), (5, 5), (0, 200), (1, 3), (8, 9)]), 12) == [-6, 0, 12, 9, 6]

test "a wider gap never hangs nearer the middle" (figures: List<(u8, u8)>, spare: u8) {
  items = items_of(figures)
  placed = offsets(items, u16(spare) + min_distance)
  for i, narrow in items {
    for j, wide in items {
      if gap(narrow) <= gap(wide) { expect placed[i].abs() <= placed[j].abs() }
    }
  }
}

fn spans_of(ranges: [(u8, u8)]) -> List<Span> {
  ranges.sorted().map(((start, width)) => Span { start, end: Int(start) + width })
}

expect assign(spans_of([(0, 5), (6, 5), (7, 5), (13, 1)])) == [0, 1, 0, 1]

test "there are only as many lines as the most crowded column needs" (ranges: List<(u8, u8)>) {
  spans = spans_of(ranges)
  crowds = spans.map(span => spans.count(other => other.start <= span.start < other.end + 2))
  expect assign(spans).map(line => line + 1).max() == crowds.max()
}
