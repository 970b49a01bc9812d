// What the figures are in, and how the chart writes an amount of it.
import unicode
import ./amounts { Amount, one }

const max_width = 20

// A currency's symbol goes before the number, and any other unit's name goes after it.
pub type Unit = unitless | currency(symbol: Text) | other(name: Text)

// Takes text that has been tidied. Returns none if it has no width, or too much.
pub fn parse(text: Str) -> Unit? {
  claim (result is not none) == (1 <= unicode.display_width(text) <= 20)

  if not 1 <= unicode.display_width(text) <= max_width { return none }

  if text is "$" | "£" | "€" | "¥" { :currency(text) } else { :other(text) }
}

pub fn Unit.format(self, amount: Amount) -> Text {
  claim match self {
    :unitless => result == amounts.format(amount)
    :currency(symbol) => result.starts_with(symbol) and spells(result.bytes[symbol.size..], amount)
    :other(name) =>
      result.ends_with(" {name}") and spells(result.bytes[..result.size - name.size - 1], amount)
  }

  match self {
    :unitless => amounts.format(amount)
    :currency(symbol) => "{symbol}{grouped(amount, min_places: 2)}"
    :other(name) => "{grouped(amount, min_places: 1)} {name}"
  }
}

// The columns that the amount takes when it's written.
pub fn Unit.width(self, amount: Amount) -> Int { unicode.display_width(@format(amount)) }

// True if, without its commas, the number is exactly that amount.
spec fn spells(number: [u8], amount: Int) -> Bool {
  plain = number.filter(c => c != ',')
  whole = signed_decimal(amount / 1_000_000)
  plain.starts_with(whole) and spells_fraction(plain[whole.size..], amount % 1_000_000)
}

// True if the text is a point and the six decimals, with nothing but zeros left off their end.
spec fn spells_fraction(text: [u8], millionths: Int) -> Bool {
  if text.size == 0 { return millionths == 0 }

  digits = zero_padded(millionths, 6)
  text[0] == '.'
    and digits.starts_with(text[1..])
    and every at in text.size - 1..digits.size { digits[at] == '0' }
}

// A number that isn't whole gets at least `min_places` decimals.
fn grouped(amount: Amount, min_places: Int) -> Text {
  claim spells(result.bytes, amount)

  proof decimal_without_commas(amount / one)
  (amount / one).with_commas() + decimals(amount % one, min_places)
}

fn decimals(millionths: Int, min_places: Int) -> Text {
  require 0 <= millionths < one
  claim spells_fraction(result.bytes, millionths) and every c in result.bytes { c != ',' }

  if millionths == 0 { return "" }

  var digits = millionths.zero_pad(6)
  while digits.size > min_places and digits.ends_with("0") { digits.truncate(digits.size - 1) }
  ".{digits}"
}
