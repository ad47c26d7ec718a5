// What a terminal sends for the keys that tests press.

pub const down = "\x1b[B"
pub const left = "\x1b[D"
pub const right = "\x1b[C"
pub const home = "\x1b[H"
pub const end = "\x1b[F"
pub const page_down = "\x1b[6~"
pub const shift_up = "\x1b[1;2A"
pub const shift_down = "\x1b[1;2B"
pub const delete = "\x1b[3~"
pub const escape = "\x1b"
pub const ctrl_c = "\x03"
pub const clear = "\x15"      // Ctrl-U
pub const save_form = "\x13"  // Ctrl-S
