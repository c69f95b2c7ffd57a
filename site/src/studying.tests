// Game 7's first window opens with C, B and F, whose stripes advance toward 30°, 70° and 340°.
import test_tabs { BrowserTab, css, wait }
import ./diary_helpers { save_moves }
import ./page_helpers { answer, buy, number_in, numbers_in, open_game, set_arrow, study, text_of }

with test_tabs

// The board, the buttons and the caption all have to agree.
fn studied(tab: BrowserTab) -> Text {
  letter = text_of(tab, ".slot.studied")
  expect tab.count(css(".study[aria-pressed=true]")) == letter.size
  expect text_of(tab, ".studying").starts_with("Slot {letter} ") == (letter != "")
  letter
}

test "pressing a slot studies it, until it's pressed again or another is" {
  tab = open_game(number: 7)
  expect studied(tab) == "" and tab.count(css(".study")) == 3
  for (pressed, expected) in [("C", "C"), ("B", "B"), ("B", ""), ("F", "F")] {
    study(tab, pressed)
    expect studied(tab) == expected
  }

  for (key, expected) in [("enter", "C"), ("enter", ""), ("space", "C")] {
    tab.press_in("Study slot C", key)
    expect studied(tab) == expected
  }

  expect tab.stored(:unsent, "diary") is none
}

test "buying a slot doesn't change which is studied" {
  tab = open_game(number: 7)
  buy(tab, "A")
  expect studied(tab) == ""
  study(tab, "A")
  buy(tab, "D")
  expect studied(tab) == "A"
}

test "a double click is one press, whether it studies, stops or buys" {
  tab = open_game(number: 7)
  for expected in ["C", ""] {
    tab.double_click("Study slot C")
    expect studied(tab) == expected
    wait(1s)
  }

  tab.double_click("Open slot A for 1 point")
  expect studied(tab) == "" and text_of(tab, ".score, .slot.open") == "Score −1 | A | B | C | F"
}

test "two taps are one press, unless they're half a second apart" {
  tab = open_game(number: 7)
  for (gap, expected) in [(0s, "C"), (300ms, "C"), (600ms, "")] {
    wait(gap)
    tab.tap("Study slot C")
    expect studied(tab) == expected
  }
}

test "with an arrow, the studied speed is shown, and a dashed line goes through its tip" {
  tab = open_game(number: 7)
  study(tab, "C")
  expect tab.count(css(".bars, .lights, .study-line")) == 0

  for (x, y, caption, distance) in [
    (-40, 80, "Slot C backward at 89 mm/s", -89.28),
    (20, -40, "Slot C at 45 mm/s", 44.64),
  ] {
    set_arrow(tab, x, y)
    expect text_of(tab, ".studying") == caption
    expect numbers_in(tab, "#dial .study-line.ink-2", "transform") == [30.0, 0.0, -distance]
  }

  expect tab.count(css(".bars")) == 1 and tab.count(css(".lights")) == 0
  study(tab, "C")
  expect tab.count(css(".bars, .study-line")) == 0 and tab.count(css(".lights")) == 1
}

test "the bars lie along the stripes, 60 apart, and cross at the speed that the arrow gives them" {
  (letter, across, speed) = each(("C", 30.0, 44.64), ("B", 70.0, 32.47), ("F", 340.0, 30.75))
  sign = each(1, -1)
  tab = open_game(number: 7)
  study(tab, letter)
  set_arrow(tab, 20 * sign, -40 * sign)
  wait(1s)
  before = numbers_in(tab, "#bars", "patternTransform")
  wait(1s)
  after = numbers_in(tab, "#bars", "patternTransform")

  // A pattern that's turned by `across` has that direction as its own straight up.
  expect after[..2] == [across, 0.0] and number_in(tab, "#bars", "height") == 60.0
  expect (before[2] - after[2]).floor_mod(60.0).is_near((F64(sign) * speed).floor_mod(60.0), 0.03)
  expect tab.attribute(css(".bars"), "d") == tab.attribute(css(".face"), "d")
}

test "the line under the dial says what studying needs" {
  tab = open_game(number: 7)
  expect text_of(tab, ".studying") == "Press an open slot to study it"
  study(tab, "C")
  expect text_of(tab, ".studying") == "Slot C needs an arrow"
}

fn stays_still(tab: BrowserTab, selector: Str, attribute: Str) -> Bool {
  before = numbers_in(tab, selector, attribute)
  wait(500ms)
  numbers_in(tab, selector, attribute) == before
}

test "Pause holds the bars and the lights as the arrow changes, but not the next window" {
  tab = open_game(number: 7)
  study(tab, "C")
  set_arrow(tab, 20, -40)
  expect not stays_still(tab, "#bars", "patternTransform")
  tab.click("Pause")
  set_arrow(tab, 50, 0)
  expect text_of(tab, ".studying") == "Slot C at 25 mm/s"
  expect stays_still(tab, "#bars", "patternTransform")
  study(tab, "C")
  expect stays_still(tab, "#lights", "patternTransform")

  tab.click("Lift the board")
  wait(1.5s)
  tab.click("Next window")
  expect tab.is_visible("Pause") and not stays_still(tab, ".sheet", "transform")
}

test "the answer ends the studying, and nothing can be studied with the board lowered again" {
  tab = open_game(number: 7)
  study(tab, "C")
  answer(tab, 65, -75)
  tab.click("Lower the board and look again")
  wait(1.5s)
  expect tab.count(css(".study, .studied, .bars")) == 0 and tab.count(css(".lights")) == 1
}

test "a slot that another tab's moves leave shut is no longer studied, even once it's bought" {
  tab = open_game(number: 7)
  buy(tab, "A")
  study(tab, "A")
  set_arrow(tab, 20, -40)
  save_moves(tab, 7, [:buy(3)])
  expect studied(tab) == "" and tab.count(css(".bars, .study-line")) == 0
  buy(tab, "A")
  expect studied(tab) == ""
}
