import test_tabs { BrowserTab, css, wait }
import ./page_helpers { arrow_reading, arrow_tip, drag_arrow, numbers_in, open_game }
import ./point { Point }

with test_tabs

const dial = css("#dial")

test "the arrow follows a drag, and stays when it's let go" {
  tab = open_game()
  expect arrow_reading(tab) == "No arrow yet" and tab.count(css(".arrow")) == 0
  drag_arrow(tab, -30, 40)
  tab.point_at(dial, 70.0, 0.0)
  expect arrow_reading(tab) == "50 mm/s at 217°"
  expect arrow_tip(tab, ".arrow.player") == (-30.0, 40.0)
}

test "an arrow that's dragged off the dial stops at the rim" {
  tab = open_game()
  drag_arrow(tab, -200, 0)
  expect arrow_reading(tab) == "100 mm/s at 270°"
}

test "the right button draws nothing" {
  tab = open_game()
  tab.point_at(dial, 40.0, 40.0)
  tab.right_click(dial)
  expect arrow_reading(tab) == "No arrow yet"
}

test "the arrow keys move the tip by 5, or by 1 with Shift" {
  tab = open_game()
  for key in ["right", "right", "up", "shift+up", "shift+left", "down", "down", "ctrl+down"] {
    tab.press_in(dial, key)
  }

  expect arrow_tip(tab, ".arrow.player") == (9.0, 4.0)
}

test "a second finger is ignored, and an interrupted drag is undone" {
  tab = open_game()
  drag_arrow(tab, 30, 0)
  tab.finger_down(dial, 0.0, 20.0)
  tab.finger_down(dial, -50.0, 0.0, finger: 2)
  tab.finger_move(dial, 0.0, 60.0)
  tab.finger_move(dial, -70.0, 0.0, finger: 2)
  expect arrow_reading(tab) == "60 mm/s at 180°"

  tab.cancel_touch()
  expect arrow_reading(tab) == "30 mm/s at 90°"
  drag_arrow(tab, 0, -40)
  expect arrow_reading(tab) == "40 mm/s at 0°"
}

fn lights_shift(tab: BrowserTab) -> Point {
  numbers = numbers_in(tab, "#lights", "patternTransform")
  Point { x: numbers[0], y: numbers[1] }
}

test "the lights on the board drift as the arrow says" {
  tab = open_game()
  expect tab.count(css(".lights")) == 0
  drag_arrow(tab, 20, -10)
  wait(1s)
  before = lights_shift(tab)
  wait(2s)
  moved = (lights_shift(tab) - before).wrapped(60.0)
  expect (moved - Point { x: 40.0, y: 60.0 - 20.0 }).length() < 0.1
}
