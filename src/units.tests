fn written(text: Str, figures: Str) -> Text {
  unit = parse(text) else panic("it's a unit")
  numbers = figures.words().map(figure => amounts.parse(figure) else panic("it's an amount"))
  numbers.map(number => unit.format(number)).join("; ")
}

test "a currency goes before the number, and a lone decimal gets a second" {
  symbol = each("$", "£", "€", "¥")
  expect written(symbol, "0 12 12.5 12.05 0.125 1000.1")
    == "£0; £12; £12.50; £12.05; £0.125; £1,000.10".replace("£", symbol)
}

test "anything else follows the number, just as it's given" {
  name = each("h", "hours", "sq ft", "US$", "$$", "₹", "￥", "1000.50")
  expect written(name, "1 12.5 1000") == "1 {name}; 12.5 {name}; 1,000 {name}"
}

test "only the digits before the point are grouped" {
  expect written("h", "999.999999 1234.5678 420000 1000000000000")
    == "999.999999 h; 1,234.5678 h; 420,000 h; 1,000,000,000,000 h"
}

test "a unit is 1 to 20 columns wide, however many bytes or characters that takes" {
  expect parse(each("h", "h".repeat(20), "円".repeat(10), "e\u{301}".repeat(20))) is not none
  expect parse(each("", "\u{200b}", "h".repeat(21), "円".repeat(10) + "h")) is none
}

type Zeros = Int where 0 <= it <= 6

test "without the unit and the commas, it's the same number" (digits: Amount, zeros: Zeros) {
  amount = digits - digits % 10.pow(zeros)
  money = Unit.currency("£").format(amount)
  hours = Unit.other("h").format(amount)
  expect amounts.parse(money.trim_prefix("£").replace(",", "")) == amount
  expect amounts.parse(hours.trim_suffix(" h").replace(",", "")) == amount
}
