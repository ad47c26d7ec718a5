// Values that several modules' tests start from.
import time { Date }
import ./category { Category }
import ./invoice { Item }
import ./money { Amount }
import ./worksheet { Worksheet }

pub const biscuit_json: [u8] = embed "../examples/biscuit.json"

pub fn biscuit() -> Worksheet {
  Worksheet.decode(biscuit_json) catch e { panic("{e}") }
}

pub fn day(text: Str) -> Date { Date.parse(text) else panic("{text} isn't a date") }

pub fn item(treated: Str, category: Category?, charge: Amount) -> Item {
  Item { treated: day(treated), description: "Treatment", charge, category }
}
