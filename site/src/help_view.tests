import test_tabs { css }
import ./page_helpers { open_game, text_of }

with test_tabs

test "the demonstration's board comes away, and goes back" {
  tab = open_game()
  tab.click("How it works")
  tab.click("Take the board away")
  expect tab.count(css(".cover.gone")) == 1 and tab.is_visible("It only ever slides to the right.")
  tab.click("Put the board back")
  expect tab.count(css(".cover.gone")) == 0 and tab.is_visible("Three slots, one ribbon.")
}

test "reading the help keeps the arrow that's half drawn" {
  tab = open_game()
  tab.press_in(css("#dial"), "right")
  tab.click("How it works")
  expect tab.count(css("dialog")) == 1
  tab.press("escape")
  tab.click("How it works")
  tab.click("Back to the window")
  expect tab.count(css("dialog")) == 0 and text_of(tab, ".reading") == "Your arrow: 5 mm/s at 90°"
}
