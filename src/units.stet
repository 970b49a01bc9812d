// What the figures are in, and how the chart writes an amount of it.
import unicode
import ./amounts { Amount }

const max_width = 20

// A currency's symbol goes before the number, and any other unit's name goes after it.
pub type Unit = unitless | currency(symbol: Text) | other(name: Text)

// Takes text that has been tidied. Returns none if it has no width, or too much.
pub fn parse(text: Str) -> Unit? {
  claim (result is not none) == (1 <= unicode.display_width(text) <= 20)

  if not 1 <= unicode.display_width(text) <= max_width { return none }

  if text is "$" | "£" | "€" | "¥" { :currency(text) } else { :other(text) }
}

pub fn Unit.format(self, amount: Amount) -> Text {
  number = amounts.format(amount)
  match self {
    :unitless => number
    :currency(symbol) => {
      second_decimal = if number.cut('.').1?.size == 1 { "0" } else { "" }
      "{symbol}{number.with_commas()}{second_decimal}"
    }
    :other(name) => "{number.with_commas()} {name}"
  }
}

// The columns that the amount takes when it's written.
pub fn Unit.width(self, amount: Amount) -> Int { unicode.display_width(@format(amount)) }
