// Shows the screen without a terminal or a file, for the tests of any module.
import ./reading { squeeze, words_of }
import ./samples
import ./worksheet { Worksheet }

pub type Desk { pub app: App, pub session: ui.Session }

pub fn Desk.new(take sheet: Worksheet, size: (Int, Int) = (80, 24)) -> Desk {
  Desk { app: App.new(sheet, :own), session: ui.Session.new(size) }
}

pub fn Desk.render(edit self) -> Text {
  @session.render((edit provider) => with ui.View = edit provider { show(edit @app) }).text()
}

// Returns the screen after these keys, with each row squeezed.
pub fn Desk.press(edit self, keys: Str) -> Text {
  @session.send_keys(keys)
  @render().lines().map(row => squeeze(row)).join("\n")
}

// The words inside the dialog that has this title, without those that show around it.
pub fn Desk.dialog_words(edit self, title: Str) -> Text {
  (screen, corner) = (@render(), "╭ {title} ")
  rows = screen.lines()
  top = rows.find_where(row => row.contains(corner)) else panic("there's no {title} in {screen}")
  left_side = rows[top].cut_text(corner).0.char_count()
  width = rows[top].char_list()[left_side..].find('╮') else panic("{title} has no right side")

  var inside = ""
  for row in rows[top + 1..] {
    chars = row.char_list()
    if chars[left_side] == '╰' { break }
    for char in chars[left_side..left_side + width] { inside.push_char(char) }
  }

  words_of(inside)
}

// The sample's screen after these keys.
pub fn screen_after(keys: Str, size: (Int, Int) = (80, 24)) -> Text {
  var desk = Desk.new(samples.biscuit(), size)
  desk.press(keys)
}

// The sizes of screen on which no amount may be cut short.
pub type Columns = Int where 40 <= it <= 120
pub type Rows = Int where 8 <= it <= 40
