// Exact amounts, and how much of them two neighbors share.

type Millionths = Decimal(6)

// A trillion, in millionths, which is about as much as an Int can count.
pub const max_amount = 1_000_000_000_000_000_000

// An amount of whatever the quarrel is about, in millionths, so that sums are exact.
pub type Amount = Int where 0 <= it <= max_amount

pub const one = 1_000_000

pub fn parse(text: Str) -> Amount? { Amount.of((try Millionths.read(text)).units) }

pub fn format(amount: Amount) -> Text { Millionths.units(amount).text().without_trailing_zeros() }

// The neighbor on the left is ruby, the one on the right is blue, and what they share is violet.
pub type Glass = ruby | violet | blue

// How much there is of each color.
pub data Split { ruby: Amount = 0, violet: Amount = 0, blue: Amount = 0 }

pub fn Split.total(self) -> Int { @ruby + @violet + @blue }

pub fn split(left: Amount, right: Amount) -> Split {
  // Each neighbor's figure is their own color plus the violet, and all that can be shared is.
  claim result.ruby + result.violet == left and result.blue + result.violet == right
  claim result.ruby == 0 or result.blue == 0

  shared_part = min(left, right)
  Split { ruby: left - shared_part, violet: shared_part, blue: right - shared_part }
}

// Adds up each color. Returns none if all three together come to more than an Amount.
pub fn add_up(splits: [Split]) -> Split? {
  claim (result is none) == (splits.sum(part => part.total()) > max_amount)
  claim if result is some(sum) {
    sum.ruby == splits.sum(part => part.ruby)
      and sum.violet == splits.sum(part => part.violet)
      and sum.blue == splits.sum(part => part.blue)
  }

  var sum = Split {}
  for at, part in splits {
    invariant sum.total() == splits[..at].sum(done => done.total()) and sum.total() <= max_amount

    if sum.total() + part.total() > max_amount { return none }
    sum.ruby += part.ruby
    sum.violet += part.violet
    sum.blue += part.blue
  }

  sum
}

expect parse("12.5") == 12_500_000
expect parse(each("", "-1", "$5", "1,000", "0.0000001", "1000000000000.1")) is none
expect split(5, 3) == Split { ruby: 2, violet: 3 }
expect add_up([split(5, 3), split(1, 4)]) == Split { ruby: 2, violet: 4, blue: 3 }
expect add_up([split(max_amount, 0), split(0, 1)]) is none

test "an amount reads back as it's printed" (amount: Amount) {
  expect parse(format(amount)) == amount
}
