// The one scale that turns amounts into panes of glass.
import ./amounts { Amount, Glass, Split, max_amount, one }

// On the scale that `choose` gives, the largest figure comes to at most this many panes.
const full_size_figure_panes = 100

// Its garment may have one more, since each of its two colors is rounded alone.
pub const full_size_garment_panes = full_size_figure_panes + 1

// On a scale that was asked for, a figure may come to this many. No scale allows more.
pub const max_figure_panes = 2000

// What one pane is worth.
pub type Scale = Int where 1 <= it <= max_amount

// How many panes there are of each color.
pub data Panes { ruby: Size = 0, violet: Size = 0, blue: Size = 0 }

pub fn Panes.total(self) -> Int { @ruby + @violet + @blue }

pub spec fn Panes.of_glass(self, glass: Glass) -> Int {
  match glass {
    :ruby => @ruby
    :violet => @violet
    :blue => @blue
  }
}

// True of 1, 2, 2.5 or 5 times a power of ten, as long as that's a whole number of millionths.
pub spec fn is_round(amount: Int) -> Bool {
  amount is 1 | 2 | 5 | 25 or (amount >= 10 and amount % 10 == 0 and is_round(amount / 10))
}

// True of the smallest round amount that fits `largest` in 100 panes.
pub spec fn is_scale_for(scale: Int, largest: Int) -> Bool {
  is_round(scale) and largest <= 100 * scale and every finer in 1..scale {
    if is_round(finer) { largest > 100 * finer }
  }
}

// Returns the finest round scale on which the largest figure fits in a garment.
pub fn choose(largest: Amount) -> Scale {
  claim is_scale_for(result, largest)

  round_up(largest.ceil_div(full_size_figure_panes))
}

// The least that a pane can be asked to be worth, if `largest` is to hang.
pub fn finest(largest: Amount) -> Amount { largest.ceil_div(max_figure_panes) }

// Returns the smallest round amount that's at least `needed`.
pub fn round_up(needed: Amount) -> Scale {
  claim is_round(result) and result >= needed
  claim every finer in 1..result {
    if is_round(finer) { finer < needed }
  }

  var power = 1
  while power * 10 < needed {
    invariant is_power_of_ten(power) and (power == 1 or power < needed)

    power *= 10
  }

  // From one power of ten to the next, the round amounts are just the ones that are tried below.
  prove every amount in power..=10 * power { is_round(amount) == is_step(amount, power) }

  // Two and a half millionths isn't an amount. It comes out as 2 here, and so is passed over.
  for scale in [power, power * 2, power * 5 / 2, power * 5] {
    if scale >= needed { return scale }
  }

  power * 10
}

// Returns the largest round amount that's at most `limit`.
pub fn round_down(limit: Scale) -> Scale {
  claim is_round(result) and result <= limit
  claim every coarser in result + 1..=limit { not is_round(coarser) }

  var scale: Scale = 1
  while scale < limit and round_up(scale + 1) <= limit { scale = round_up(scale + 1) }

  scale
}

spec fn is_power_of_ten(n: Int) -> Bool {
  n == 1 or (n >= 10 and n % 10 == 0 and is_power_of_ten(n / 10))
}

spec fn is_step(amount: Int, power: Int) -> Bool {
  amount == power
    or amount == 2 * power
    or 2 * amount == 5 * power
    or amount == 5 * power
    or amount == 10 * power
}

// True if that many panes are within half a pane of the amount.
spec fn is_nearest(panes: Int, amount: Int, scale: Int) -> Bool {
  2 * (panes * scale - amount).abs() <= scale
}

pub fn measure(split: Split, scale: Scale) -> Panes {
  claim is_nearest(result.ruby, split.ruby, scale)
  claim is_nearest(result.violet, split.violet, scale)
  claim is_nearest(result.blue, split.blue, scale)

  Panes {
    ruby: nearest_panes(split.ruby, scale),
    violet: nearest_panes(split.violet, scale),
    blue: nearest_panes(split.blue, scale),
  }
}

fn nearest_panes(amount: Amount, scale: Scale) -> Int { (amount + scale / 2) / scale }

// A larger amount never looks smaller.
pub proof fn more_is_never_smaller(less: Amount, more: Amount, scale: Scale) {
  require less <= more
  claim nearest_panes(less, scale) <= nearest_panes(more, scale)
}

expect choose(100 * one) == one
expect choose(100 * one + 1) == 2 * one
expect choose(240 * one) == 2_500_000
expect choose(10 * one) == one / 10
expect choose(201) == 5  // Two and a half millionths isn't an amount.
expect choose(0) == 1

expect [1, 4, 24, 25, 999, max_amount].map(limit => round_down(limit))
  == [1, 2, 20, 25, 500, max_amount]

expect measure(amounts.split(25, 14), 10) == Panes { ruby: 1, violet: 1 }
expect measure(amounts.split(4, 19), 10) == Panes { blue: 2 }

test "the largest garment is about half the full size or more, and no more than the full size" (
  left: Amount,
  right: Amount,
) {
  largest = max(left, right)
  total = measure(amounts.split(left, right), choose(largest)).total()

  // Just above 200 millionths the scale jumps from 2 to 5, and not to 2.5.
  least = if 200 < largest <= 250 { 40 } else { min(largest, 49) }
  expect least <= total <= full_size_garment_panes
}
