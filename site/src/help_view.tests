import test_tabs { css }
import ./page_helpers { arrow_reading, open_game, text_of }

with test_tabs

test "the demonstration's board comes away, and goes back" {
  tab = open_game()
  tab.click("How it works")
  tab.click("Take the board away")
  expect tab.count(css(".cover.gone")) == 1 and tab.is_visible("It only ever slides to the right.")
  tab.click("Put the board back")
  expect tab.count(css(".cover.gone")) == 0 and tab.is_visible("Three slots, one ribbon.")
}

test "the help gives the rules' own figures" {
  tab = open_game()
  tab.click("How it works")
  for words in [
    "An arrow earns 10 points, less one for each full 5 mm/s",
    "slot then costs one point",
    "an eye that’s out by 15%",
    "the board to be 600 mm wide",
  ] {
    expect tab.has_text(css("dialog"), words)
  }
}

test "the help and the steps teach studying and chalk" {
  tab = open_game()
  for words in ["Press an open slot to study it", "chalk it", "aim at your chalk", "rubs out"] {
    expect tab.has_text(css(".steps"), words)
  }

  tab.click("How it works")
  for words in ["study it", "bars", "dashed line", "†"] + tab.texts(css(".tools button")) {
    expect tab.has_text(css("dialog"), words)
  }
}

test "the help mentions Undo and its keys" {
  tab = open_game()
  tab.click("How it works")
  for words in ["“Undo”", "Ctrl+Z", "⌘Z"] { expect tab.has_text(css("dialog"), words) }
}

test "reading the help keeps the arrow that's half drawn" {
  tab = open_game()
  tab.press_in(css("#dial"), "right")
  tab.click("How it works")
  expect tab.count(css("dialog")) == 1
  tab.press("escape")
  tab.click("How it works")
  tab.click("Back to the window")
  expect tab.count(css("dialog")) == 0 and arrow_reading(tab) == "5 mm/s at 90°"
}
