// Where each item hangs: on which line, and how far from the middle. An offset is a number of
// columns to the right of the middle, so a negative one is to the left.
import ./quarrels { Item }

// Any nearer the middle than this, and it would be hard to see which side an item is on.
pub const min_distance = 3

// Items start at least this far out, if there's room, so that the two sides can share a line.
const roomy_distance = 8

// Returns the offset that each item would have on an empty line. The gaps are spaced by rank and
// not by size, or one huge gap would crowd all the others into the middle.
pub fn offsets(items: [Item], reach: u16) -> List<Int> {
  require reach >= min_distance
  claim result.size == items.size
  claim every i, item in items { result[i].sign() == (item.right - item.left).sign() }
  claim every offset in result { offset.abs() <= reach }

  var gaps = items.map(item => item.gap()).filter(gap => gap > 0).sorted()
  gaps.dedup()
  items.map(item => offset_among(gaps, item, reach))
}

fn offset_among(sorted_gaps: [Int], item: Item, reach: u16) -> Int {
  require reach >= min_distance

  if item.left == item.right { return 0 }
  rank = sorted_gaps.partition_point(gap => gap <= item.gap())
  if rank == 0 { panic("the item's own gap is in the list") }

  nearest = min(Int(reach), roomy_distance)
  distance = nearest + rank * (reach - nearest) / sorted_gaps.size
  if item.left > item.right { -distance } else { distance }
}

// The columns that a garment and its label take up.
pub data Span { offset: Int, width: Size }

fn Span.start(self) -> Int { @offset - @width / 2 }

fn Span.end(self) -> Int { @start() + @width }

// Where an item would hang on an empty line, and the gap between its figures.
pub data Wish { span: Span, gap: Int }

pub data Place { line: Size, span: Span }

// Two labels that were only a space apart would read as one.
const clearance = 2

// The columns between what already hangs at the two ends of a line, and the item that's nearest
// the middle so far. An empty line has none of these.
type Room { start: Int? = none, end: Int? = none, innermost: Innermost? = none }
type Innermost { distance: Int, gap: Int }

fn Room.holds(self, span: Span) -> Bool {
  (@start else span.start()) <= span.start() and span.end() <= (@end else span.end())
}

// Slides the span toward the middle until it fits, but by no more than half of the way.
fn Room.fit(self, wish: Wish) -> Span? {
  claim if result is some(span) { @holds(span) and is_slid_from(span, wish.span) }

  wanted = wish.span
  var span = wanted
  if wanted.offset < 0 and @start is some(start) { span.offset += max(start - wanted.start(), 0) }
  if wanted.offset > 0 and @end is some(end) { span.offset -= max(wanted.end() - end, 0) }

  if not @holds(span) or is_slid_too_far(span, wanted) { return none }

  // A wider gap may have slid in on the other side, and this has to come farther in than that did.
  inner = @innermost else return span
  farthest = if wish.gap == inner.gap { inner.distance } else { inner.distance - 1 }
  if span.offset.abs() <= farthest { return span }

  span.offset = farthest * wanted.offset.sign()
  if farthest < 0 or not @holds(span) or is_slid_too_far(span, wanted) { none } else { span }
}

fn is_slid_too_far(span: Span, wanted: Span) -> Bool {
  distance = span.offset * wanted.offset.sign()
  span != wanted and distance < max(min_distance, wanted.offset.abs().ceil_div(2))
}

spec fn is_slid_from(span: Span, wanted: Span) -> Bool {
  span.width == wanted.width
    and span.offset.sign() == wanted.offset.sign()
    and span.offset.abs() <= wanted.offset.abs() <= 2 * span.offset.abs()
}

spec fn start_of(span: Span) -> Int { span.offset - span.width / 2 }

spec fn is_clear_before(span: Span, column: Int) -> Bool {
  start_of(span) + span.width + clearance <= column
}

spec fn are_apart(a: Place, b: Place) -> Bool {
  a.line != b.line
    or is_clear_before(a.span, start_of(b.span))
    or is_clear_before(b.span, start_of(a.span))
}

spec fn is_outside(span: Span, room: Room) -> Bool {
  (room.start is some(start) and is_clear_before(span, start))
    or (room.end is some(end) and end + clearance <= start_of(span))
}

spec fn is_beyond(span: Span, gap: Int, room: Room) -> Bool {
  room.innermost is some(inner) and span.offset.abs() >= inner.distance + Int(gap != inner.gap)
}

// Hangs each item on the first line that has room. A line fills from its ends to its middle, so
// pass the widest gaps first.
pub fn hang(wanted: [Wish]) -> List<Place> {
  claim result.size == wanted.size
  claim every i, place in result { is_slid_from(place.span, wanted[i].span) }
  claim every j in 0..result.size {
    every i in 0..j { are_apart(result[i], result[j]) }
  }

  // Along a line, a wider gap is farther from the middle, whichever sides the two are on.
  claim every j in 0..result.size {
    every i in 0..j {
      if result[i].line == result[j].line and wanted[i].gap > wanted[j].gap {
        result[i].span.offset.abs() > result[j].span.offset.abs()
      }
    }
  }

  var places = List<Place>(), rooms = List<Room>()

  // Lines only fill up, so the search for a span carries on from where it last ended.
  var last_lines = Map<Span, Size>()
  for wish in wanted {
    invariant every place in places {
      place.line < rooms.size and is_outside(place.span, rooms[place.line])
    }

    invariant every i, place in places { is_beyond(place.span, wanted[i].gap, rooms[place.line]) }

    edit line = last_lines.get_or_insert(wish.span, 0)
    while line < rooms.size and rooms[line].fit(wish) is none { line += 1 }
    if line == rooms.size { rooms.push(Room {}) }

    span = rooms[line].fit(wish) else panic("anything fits on an empty line")
    places.push(Place { line, span })
    rooms[line].innermost = Innermost { distance: span.offset.abs(), gap: wish.gap }
    if span.offset > 0 {
      rooms[line].end = span.start() - clearance
    } else {
      rooms[line].start = span.end() + clearance
    }
  }

  places
}
