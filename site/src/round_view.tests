// In game 1, the first sheet slides at (32, -57), and the second at (-37, 51).
import test_tabs { css, wait }
import ./page_helpers {
  answer, arrow_reading, arrow_tip, buy, drag_arrow, open_game, set_arrow, study, text_of,
}

with test_tabs

test "the board can't be lifted without an arrow" {
  tab = open_game()
  tab.press_in(css("#dial"), "enter")
  expect tab.is_disabled("Lift the board")
  tab.press("up")
  expect tab.is_enabled("Lift the board")
  tab.press("enter")
  expect text_of(tab, "h2") == "Fleeced! 61 mm/s out." and tab.is_focused(css("h2"))
}

test "the verdict gives both motions, the miss and the sum" {
  tab = open_game()
  expect text_of(tab, ".stake") == "Worth up to 10 points"
  buy(tab, "A")
  buy(tab, "H")
  expect text_of(tab, ".stake") == "Worth up to 8 points"

  answer(tab, 20, -52)  // That's out by (12, 5).
  expect text_of(tab, "h2") == "A close shave. 13 mm/s out."
  expect text_of(tab, ".legend span") == "The sheet: 65 mm/s at 29° | You: 56 mm/s at 21°"
  expect arrow_tip(tab, ".arrow.truth") == (32.0, -57.0)
  expect arrow_tip(tab, ".arrow.player") == (20.0, -52.0)
  expect text_of(tab, ".stake") == "8 for aim − 2 slots = 6 points"
  expect text_of(tab, ".score") == "Score 6"
}

// Game 7's first sheet slides at (32, -36).
test "the verdict's words change just where the aim does" {
  (right, verdict, score) = each(
    (46, "A close shave. 14 mm/s out.", 8),
    (47, "Tidy enough. 15 mm/s out.", 7),
    (56, "Tidy enough. 24 mm/s out.", 6),
    (57, "A bit ragged. 25 mm/s out.", 5),
    (71, "A bit ragged. 39 mm/s out.", 3),
    (72, "Fleeced! 40 mm/s out.", 2),
  )
  tab = open_game(number: 7)
  answer(tab, right, -36)
  expect text_of(tab, "h2") == verdict and text_of(tab, ".score") == "Score {score}"
}

test "README.md's example plays as it's written" {
  tab = open_game(number: 7)
  expect text_of(tab, ".slot.open") == "B | C | F"
  for (letter, x, y, speed) in [("C", 20, -40, 45), ("B", 50, 0, 47)] {
    study(tab, letter)
    set_arrow(tab, x, y)
    expect text_of(tab, ".studying") == "Slot {letter} at {speed} mm/s"
    tab.click("Chalk it")
  }

  tab.click("Aim at my chalk")
  expect arrow_reading(tab) == "49 mm/s at 52°"
  tab.click("Lift the board")
  expect text_of(tab, ".score, h2, .legend .truth")
    == "Score 9 | A close shave. 9 mm/s out. | The sheet: 48 mm/s at 42°"
  expect text_of(tab, ".blame strong") == "Slot B misled you most."
}

test "the next window starts afresh, with its board down" {
  tab = open_game()
  buy(tab, "A")
  answer(tab, 32, -57)
  expect text_of(tab, "h2") == "Razor sharp! Dead on."
  tab.click("Next window")
  expect text_of(tab, ".eyebrow") == "Window 2 of 5" and text_of(tab, ".score") == "Score 9"
  expect text_of(tab, ".slot.open") == "C | I" and tab.count(css(".shutter.open")) == 2
  expect arrow_reading(tab) == "No arrow yet" and tab.count(css(".lights")) == 0
}

test "a double click buys one slot, and doesn't skip the verdict" {
  tab = open_game()
  tab.double_click("Open slot E for 1 point")
  expect text_of(tab, ".score") == "Score −1"
  drag_arrow(tab, 32, -57)
  tab.double_click("Lift the board")
  expect tab.is_disabled("Next window")
  wait(1.5s)
  expect tab.is_enabled("Next window") and text_of(tab, ".score") == "Score 9"
}

test "game 7's board lifts on the whole sheet, and comes down again with the same slots open" {
  tab = open_game(number: 7)
  buy(tab, "E")
  expect text_of(tab, ".score") == "Score −1"

  answer(tab, 30, -40)
  expect text_of(tab, "h2") == "Razor sharp! 4 mm/s out." and text_of(tab, ".score") == "Score 9"
  expect text_of(tab, ".legend span") == "The sheet: 48 mm/s at 42° | You: 50 mm/s at 37°"
  expect tab.name_of(css(".glass > svg")) == "The whole sheet slides at 48 mm/s at 42°"

  tab.click("Lower the board and look again")
  wait(1.5s)
  expect tab.name_of(css(".glass > svg")) == "Stripes slide behind slots B, C, E, F"
  lights = tab.attribute(css("#lights"), "patternTransform")
  wait(500ms)
  expect tab.attribute(css("#lights"), "patternTransform") != lights

  tab.click("Next window")
  expect text_of(tab, ".slot.open") == "E | H"
}
