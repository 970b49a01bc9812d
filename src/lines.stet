// Where each item hangs: how far from the middle, and on which line.
import ./amounts { Amount }
import ./quarrels { Item }

// Any nearer the middle than this, and it would be hard to see which side an item is on.
pub const min_distance = 3

fn gap(item: Item) -> Amount { (item.right - item.left).abs() }

// Returns how many columns each item hangs to the right of the middle, so a negative number is to
// the left. The gaps are spaced by rank and not by size, or one huge gap would crowd all the others
// into the middle.
pub fn offsets(items: [Item], reach: u16) -> List<Int> {
  require reach >= min_distance
  claim result.size == items.size
  claim every i, item in items { result[i].sign() == (item.right - item.left).sign() }
  claim every offset in result { offset.abs() <= reach }

  var gaps = items.map(gap).filter(size => size > 0).sorted()
  gaps.dedup()
  items.map(item => offset_among(gaps, item, reach))
}

fn offset_among(sorted_gaps: [Amount], item: Item, reach: u16) -> Int {
  require reach >= min_distance

  if item.left == item.right { return 0 }
  rank = sorted_gaps.partition_point(size => size <= gap(item))
  if rank == 0 { panic("the item's own gap is in the list") }

  distance = min_distance + rank * (reach - min_distance) / sorted_gaps.size
  if item.left > item.right { -distance } else { distance }
}

// The columns that a garment and its label take up, not including `end`.
pub data Span { start: Int, end: Int } where start <= end

// Two labels that were only a space apart would read as one.
const clearance = 2

// Returns the line for each span, counting from 0. If the spans are in order of their starts, no
// arrangement has fewer lines.
pub fn assign(spans: [Span]) -> List<Size> {
  claim result.size == spans.size
  claim every j in 0..spans.size {
    every i in 0..j {
      if result[i] == result[j] { spans[i].end + clearance <= spans[j].start }
    }
  }

  var lines = List<Size>(), free_from = List<Int>()
  for at, span in spans {
    invariant lines.size == at
    invariant every i in 0..at {
      lines[i] < free_from.size and spans[i].end + clearance <= free_from[lines[i]]
    }

    invariant every j in 0..at {
      every i in 0..j {
        if lines[i] == lines[j] { spans[i].end + clearance <= spans[j].start }
      }
    }

    if free_from.find_where(column => column <= span.start) is some(line) {
      lines.push(line)
      free_from[line] = span.end + clearance
    } else {
      lines.push(free_from.size)
      free_from.push(span.end + clearance)
    }
  }

  lines
}
