// Values that several modules' tests start from.
import ./worksheet { Worksheet }

pub const biscuit_json: [u8] = embed "../examples/biscuit.json"

pub fn biscuit() -> Worksheet {
  Worksheet.decode(biscuit_json) catch e { panic("{e}") }
}
