// Exact amounts of money, and how people read them.

pub type Usd = Decimal(2)

pub const max_amount: Usd = 999_999_999.99

// A charge, a deductible or a limit. The bound leaves room to add up 90 million of them.
pub type Amount = Usd where 0 <= it <= max_amount

// As in 1,234.50, for a column.
pub fn figure(amount: Usd) -> Text { amount.text().with_commas() }

// As in $1,234.50, for a sentence.
pub fn dollars(amount: Usd) -> Text { "${figure(amount)}" }

expect figure(0) == "0.00"
expect figure(1234.5) == "1,234.50"
