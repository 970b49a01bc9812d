fn items_of(figures: [(u8, u8)]) -> List<Item> {
  figures.map(((left, right)) => Item { label: "", left, right })
}

expect offsets(items_of([(9, 8), (5, 5), (0, 200), (1, 3), (8, 9)]), 20) == [-12, 0, 20, 16, 12]

test "a wider gap never starts nearer the middle" (figures: List<(u8, u8)>, spare: u8) {
  items = items_of(figures)
  placed = offsets(items, u16(spare) + min_distance)
  for i, narrow in items {
    for j, wide in items {
      if narrow.gap() <= wide.gap() { expect placed[i].abs() <= placed[j].abs() }
    }
  }
}

// The farther out a span is, the wider its gap.
fn wish_for(span: Span) -> Wish { Wish { span, gap: span.offset.abs() } }

// Returns the line and offset of each span, which are all 10 columns wide.
fn hung(wanted: [Int]) -> List<(Int, Int)> {
  places = hang(wanted.map(offset => wish_for(Span { offset, width: 10 })))
  places.map(place => (Int(place.line), place.span.offset))
}

expect hung([-20, 20, 0]) == [(0, -20), (0, 20), (0, 0)]
expect hung([20, 16]) == [(0, 20), (0, 8)]
expect hung([20, 18]) == [(0, 20), (1, 18)]
expect hung([24, 20, -18]) == [(0, 24), (0, 12), (0, -11)]
expect hung([24, 20, -20]) == [(0, 24), (0, 12), (0, -12)]
expect hung([0, 0]) == [(0, 0), (1, 0)]

test "along a line, items keep their order, and no line is left empty" (spans: List<(i8, u8)>) {
  wanted = spans
    .map(((offset, width)) => Span { offset, width: width % 20 + 5 })
    .sorted_by(span => -span.offset.abs())

  places = hang(wanted.map(wish_for))
  for i, a in places {
    expect a.line == 0 or places.any(above => above.line == a.line - 1)
    for j, b in places {
      if a.line == b.line and wanted[i].offset < wanted[j].offset {
        expect a.span.offset < b.span.offset
      }
    }
  }
}

// Searching every line for every item would take minutes, and run out of this test's time.
test "200,000 ties are hung without delay" {
  places = hang(List.filled(200_000, wish_for(Span { offset: 0, width: 10 })))
  expect places.last()?.line == 199_999
}

type Crowd = one_side | both_sides | all_alike

test "a crowd of any sort is hung without delay" {
  crowd = each(Crowd.all)
  items = List.filled_by(100_000, at => match crowd {
    :one_side => Item { label: "", left: 100_000 - at, right: 0 }
    :both_sides => Item { label: "", left: at % 2 * 2 * (100_000 - at), right: 100_000 - at }
    :all_alike => Item { label: "", left: 1, right: 2 }
  })

  placed = offsets(items, 20)
  wanted = List.filled_by(items.size, at => Wish {
    span: Span { offset: placed[at], width: 5 + at % 17 },
    gap: items[at].gap(),
  })

  expect hang(wanted).size == items.size
}

// Tries every column from the wish inward, against everything that hangs on the line.
fn free_offset(wish: Wish, line: [Wish]) -> Int? {
  wanted = wish.span.offset
  for distance in reverse 0..=wanted.abs() {
    if distance < wanted.abs() and (distance < 3 or 2 * distance < wanted.abs()) { break }

    start = distance * wanted.sign() - wish.span.width / 2
    is_free = line.all(other => {
      other_start = other.span.offset - other.span.width / 2
      is_inside = if other.span.offset > 0 {
        start + wish.span.width + 2 <= other_start
      } else {
        other_start + other.span.width + 2 <= start
      }

      is_inside and distance + Int(wish.gap != other.gap) <= other.span.offset.abs()
    })

    if is_free { return distance * wanted.sign() }
  }

  none
}

// With so few of each, items often want the same span, whether or not their gaps are the same.
type Difference = Int where -12 <= it <= 12
type Bulk = Int where 0 <= it <= 2

test "each item is on the first line with room, and as far out as it can be" (
  wash: List<(Difference, Bulk)>,
) {
  wanted = wash.sorted_by(((difference, _)) => -difference.abs()).map(((difference, bulk)) => Wish {
    span: Span { offset: 8 * difference.sign() + difference / 3 * 5, width: 5 + 5 * bulk },
    gap: difference.abs(),
  })

  var strung = List.filled(wanted.size, List<Wish>())
  for at, place in hang(wanted) {
    wish = wanted[at]
    expect strung.find_where(line => free_offset(wish, line) is not none) == place.line
    expect free_offset(wish, strung[place.line]) == place.span.offset
    strung[place.line].push(Wish { ..wish, span: place.span })
  }
}
