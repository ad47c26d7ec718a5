import ./keys { down }
import ./view { screen_after }

test "? lists the keys, and j and k move the selection" {
  expect screen_after("?").contains("Move the line up or down")
  expect screen_after("??jjjjjk") == screen_after(down + down)
}
