// How much of a quarrel is violet, as the shutters and the verdict show it.
import ./amounts { Split }

pub const wide_open = 8

pub type Opening = Int where 0 <= it <= wide_open

// The two ends are kept for no agreement at all and for complete agreement.
pub fn opening(totals: Split) -> Opening {
  claim (result == wide_open) == (totals.ruby == 0 and totals.blue == 0)
  claim (result == 0) == (totals.violet == 0 and totals.total() > 0)

  if totals.violet == totals.total() { return wide_open }
  if totals.violet == 0 { return 0 }
  1 + share(totals, wide_open - 1)
}

pub proof fn more_violet_never_closes_the_shutters(less: Split, more: Split) {
  require less.total() > 0
  require i128(less.violet) * more.total() <= i128(more.violet) * less.total()
  claim opening(less) <= opening(more)

  if more.total() > 0 {
    share_is_in_order(
      less.violet,
      less.total(),
      more.violet,
      more.total(),
      share(less, wide_open - 1),
    )
  }
}

// A number of steps that the smaller fraction reaches, the larger one reaches too.
proof fn share_is_in_order(a: Int, a_total: Int, b: Int, b_total: Int, steps: Int) {
  require a_total > 0, b_total > 0, a * b_total <= b * a_total
  require steps * a_total <= a * (wide_open - 1)
  claim steps * b_total <= b * (wide_open - 1)

  prove steps * a_total * b_total <= a * (wide_open - 1) * b_total
}

// Returns the violet's share of `whole`, rounded down.
fn share(totals: Split, whole: u8) -> Int {
  require totals.total() > 0

  Int(i128(totals.violet) * whole / totals.total())
}

expect opening(Split { ruby: 1, violet: 1_000_000 }) == 7
expect opening(Split { ruby: 1, violet: 2, blue: 1 }) == 4
expect opening(Split { ruby: 1_000_000, violet: 1 }) == 1
expect opening(Split {}) == wide_open
