// The one scale that turns amounts into panes of glass.
import ./amounts { Amount, Split, max_amount }

// The largest figure comes to at most this many panes, before each of its two colors is rounded.
const largest_figure_panes = 100

pub const max_panes = largest_figure_panes + 1

// What one pane is worth.
pub type Scale = Int where 1 <= it <= max_amount

// How many panes there are of each color.
pub data Panes { ruby: Size = 0, violet: Size = 0, blue: Size = 0 }

pub fn Panes.total(self) -> Int { @ruby + @violet + @blue }

// Returns the finest round scale on which the largest figure fits in a garment.
pub fn choose(largest: Amount) -> Scale {
  claim largest <= result * largest_figure_panes

  needed = largest.ceil_div(largest_figure_panes)
  var power = 1
  while power * 10 < needed { power *= 10 }

  for scale in [power, power * 2, (power * 5).ceil_div(2), power * 5] {
    if scale >= needed { return scale }
  }

  power * 10
}

// True if that many panes are within half a pane of the amount.
spec fn is_nearest(panes: Int, amount: Int, scale: Int) -> Bool {
  2 * (panes * scale - amount).abs() <= scale
}

pub fn measure(split: Split, scale: Scale) -> Panes {
  claim is_nearest(result.ruby, split.ruby, scale)
  claim is_nearest(result.violet, split.violet, scale)
  claim is_nearest(result.blue, split.blue, scale)

  Panes {
    ruby: nearest_panes(split.ruby, scale),
    violet: nearest_panes(split.violet, scale),
    blue: nearest_panes(split.blue, scale),
  }
}

fn nearest_panes(amount: Amount, scale: Scale) -> Int { (amount + scale / 2) / scale }

// A larger amount never looks smaller.
pub proof fn more_is_never_smaller(less: Amount, more: Amount, scale: Scale) {
  require less <= more
  claim nearest_panes(less, scale) <= nearest_panes(more, scale)
}

const one = 1_000_000

expect choose(100 * one) == one
expect choose(100 * one + 1) == 2 * one
expect choose(240 * one) == 2_500_000
expect choose(10 * one) == one / 10
expect choose(201) == 3  // Two and a half millionths isn't an amount.
expect choose(0) == 1
expect measure(amounts.split(25, 14), 10) == Panes { ruby: 1, violet: 1 }
expect measure(amounts.split(4, 19), 10) == Panes { blue: 2 }

test "the largest garment is at least half the full size, and no more than the full size" (
  left: Amount,
  right: Amount,
) {
  largest = max(left, right)
  total = measure(amounts.split(left, right), choose(largest)).total()
  expect min(largest, 49) <= total <= max_panes
}
