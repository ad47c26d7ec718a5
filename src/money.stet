// Exact amounts of money, as people read and type them.

pub type Usd = Decimal(2)

pub const max_amount: Usd = 999_999_999.99

// A charge, a deductible or a limit. The bound leaves room to add up 90 million of them.
pub type Amount = Usd where 0 <= it <= max_amount

// A sum of amounts, such as what an invoice pays.
pub type Total = Usd where it >= 0

// As in 1,234.50, for a column.
pub fn figure(amount: Usd) -> Text { amount.text().with_commas() }

// As in $1,234.50 or -$72.00, for a sentence.
pub fn dollars(amount: Usd) -> Text {
  if amount < 0 { "-${figure(-amount)}" } else { "${figure(amount)}" }
}

// As in +$54.40 or -$72.00, for a difference.
pub fn signed_dollars(amount: Usd) -> Text {
  if amount > 0 { "+{dollars(amount)}" } else { dollars(amount) }
}

// Reads an amount such as 12, 12.5 or $1,234.50. A comma that's out of place is refused, since
// 12,50 could mean two very different amounts.
pub fn parse(typed: Str) -> Amount? {
  number = typed.trim().trim_prefix("$")
  plain = number.replace(",", "")
  if not plain.bytes.all(byte => byte.is_digit() or byte == '.') { return none }
  if number != plain and (number != plain.with_commas() or number.starts_with("0")) { return none }
  if plain.cut('.').1 is some(cents) and cents.size > 2 { return none }
  Amount.of(try Usd.read(plain))
}

expect figure(0) == "0.00"
expect figure(1234.5) == "1,234.50"
expect dollars(-123_456.5) == "-$123,456.50"
expect parse(" $1,234.5 ") == 1234.5 and parse("0") == 0 and parse(".99") == 0.99

expect parse(each("", ".", "$", "-5", "12,50", "1.000", "1.2.3", "1e3", ",100", "1000000000"))
  is none

expect parse("0,500") is none

test "an amount reads back as it's shown" (amount: Amount) {
  expect parse(dollars(amount)) == amount
}

test "commas are only accepted where the amount is shown with them" {
  var typings: List<Text> = [""]
  for _ in 0..9 {
    typings = typings.flat_map(start => ["0", "1", ","].map(key => start + key))
    for typed in typings {
      if typed.has(',') and parse(typed) is some(amount) { expect figure(amount) == "{typed}.00" }
    }
  }
}
