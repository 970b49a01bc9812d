// How much of a quarrel is violet, as the shutters and the verdict show it.
import ./amounts { Split }

pub const wide_open = 8

pub type Opening = Int where 0 <= it <= wide_open

// The two ends are kept for no agreement at all and for complete agreement.
pub fn opening(totals: Split) -> Opening {
  claim (result == wide_open) == (totals.ruby == 0 and totals.blue == 0)
  claim (result == 0) == (totals.violet == 0 and totals.total() > 0)

  // In between, each seventh that's shared is one more step.
  claim if 0 < result < wide_open {
    spec whole = totals.ruby + totals.violet + totals.blue
    (result - 1) * whole <= 7 * totals.violet < result * whole
  }

  if totals.violet == totals.total() { return wide_open }
  if totals.violet == 0 { return 0 }
  1 + share(totals, wide_open - 1)
}

pub proof fn more_violet_never_closes_the_shutters(less: Split, more: Split) {
  require less.total() > 0
  require i128(less.violet) * more.total() <= i128(more.violet) * less.total()
  claim opening(less) <= opening(more)

  if more.total() > 0 {
    share_is_in_order(
      less.violet,
      less.total(),
      more.violet,
      more.total(),
      share(less, wide_open - 1),
    )
  }
}

// A number of steps that the smaller fraction reaches, the larger one reaches too.
proof fn share_is_in_order(a: Int, a_total: Int, b: Int, b_total: Int, steps: Int) {
  require a_total > 0, b_total > 0, a * b_total <= b * a_total
  require steps * a_total <= a * (wide_open - 1)
  claim steps * b_total <= b * (wide_open - 1)
}

// Rounds down, so that 100 means complete agreement.
fn percent(totals: Split) -> Int {
  require totals.total() > 0
  claim result * totals.total() <= 100 * totals.violet < (result + 1) * totals.total()

  share(totals, 100)
}

pub fn verdict(totals: Split) -> Text {
  claim (result == "They already agree on all of it.")
    == (totals.violet > 0 and totals.ruby + totals.blue == 0)
  claim (result == "They agree on none of it, so far.")
    == (totals.violet == 0 and totals.ruby + totals.blue > 0)
  claim if totals.ruby + totals.blue > 0 and 100 * totals.violet >= totals.total() {
    result == "They already agree on {percent(totals)}% of it."
  }

  if totals.total() == 0 { return "They agree that none of it is worth anything." }
  if totals.violet == 0 { return "They agree on none of it, so far." }

  match percent(totals) {
    0 => "They agree on less than 1% of it, which is a start."
    100 => "They already agree on all of it."
    part => "They already agree on {part}% of it."
  }
}

// Takes the totals of the hanging items.
pub fn verdict_without_basket(totals: Split) -> Text {
  "Leaving out the basket, they{verdict(totals).trim_prefix("They")}"
}

// Returns the violet's share of `whole`, rounded down.
fn share(totals: Split, whole: u8) -> Int {
  require totals.total() > 0

  Int(i128(totals.violet) * whole / totals.total())
}

expect opening(Split { ruby: 1, violet: 1_000_000 }) == 7
expect opening(Split { ruby: 1, violet: 2, blue: 1 }) == 4
expect opening(Split { ruby: 1_000_000, violet: 1 }) == 1
expect opening(Split {}) == wide_open

expect verdict(Split { ruby: 1, violet: 1_000_000 }) == "They already agree on 99% of it."
expect verdict(Split { violet: 1 }) == "They already agree on all of it."
expect verdict(Split { violet: 1, blue: 100 }).contains("less than 1%")
expect verdict(Split { blue: 1 }) == "They agree on none of it, so far."
expect verdict(Split {}) == "They agree that none of it is worth anything."
