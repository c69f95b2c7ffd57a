// Game 1's first sheet slides at (32, -57). The figures here were worked out apart from the code:
//
//   slot  stripes advance toward  at mm/s  and suggest
//   F     80°                     41.4     (53, 63)
//   G     20°                     64.5     (-29, -79)
//   C     340°                    42.6     (-62, -23)
import test_tabs { css, wait }
import ./page_helpers { answer, buy, number_in, numbers_in, open_game, shift_of, text_of }
import ./point { Point }

with test_tabs

test "the list counts the arrows that each slot leaves, in the order that they were opened" {
  tab = open_game()
  buy(tab, "E")
  answer(tab, 5, 0)
  expect tab.texts(css(".step")) == [
    "At first 31,417", "After slot F 2,264", "After slot G 279", "After slot C 161",
    "After slot E 133",
  ]
}

test "each slot is drawn as a band along its stripes, with its suggestion" {
  tab = open_game()
  answer(tab, 5, 0)
  wait(2s)
  expect text_of(tab, "figure .tag") == "F | G | C"
  for (place, across, speed, x, y) in [
    (5, 80.0, 41.4, 53.0, 63.0), (6, 20.0, 64.5, -29.0, -79.0), (2, 340.0, 42.6, -62.0, -23.0),
  ] {
    placement = numbers_in(tab, ".band.ink-{place}", "transform")
    expect placement[0] == across and placement[2].is_near(-speed, 0.06)
    expect numbers_in(tab, ".suggestion.ink-{place}", "d") == [0.0, 0.0, x, y]
    expect shift_of(tab, "figure .tag.ink-{place}") == Point { x, y }
  }
}

test "a band reaches 15% of its slot's speed to either side, and all beyond it is ruled out" {
  tab = open_game()
  answer(tab, 5, 0)
  tab.click("After slot F 2,264")
  expect number_in(tab, ".band rect", "y").is_near(-6.21, 0.02)
  expect number_in(tab, ".band rect", "height").is_near(12.42, 0.02)

  edges = numbers_in(tab, ".edges", "d")
  expect edges[1].is_near(-6.21, 0.02) and edges[4].is_near(6.21, 0.02)
  expect number_in(tab, ".blackout :first-child", "y").is_near(-206.21, 0.02)
  expect number_in(tab, ".blackout :first-child", "height") == 200.0
  expect number_in(tab, ".blackout :last-child", "y").is_near(6.21, 0.02)
  for part in [".edges", ".blackout"] {
    expect numbers_in(tab, part, "transform") == numbers_in(tab, ".band", "transform")
  }
}

test "the slots appear one by one, until the player picks a step" {
  tab = open_game()
  answer(tab, 5, 0)
  expect text_of(tab, "figure .tag") == "F"
  tab.click("After slot G 279")
  wait(5s)
  expect text_of(tab, "figure .tag") == "F | G" and tab.count(css("#still-possible g")) == 2
  expect text_of(tab, "[aria-pressed=true]") == "After slot G 279"
  expect text_of(tab, "figcaption").starts_with("Slot G suggested 84 mm/s at 340°,")

  tab.click("At first 31,417")
  expect tab.count(css(".band")) == 0 and tab.count(css(".lure")) == 0
}

test "the slot that misled the player most is named, and marked on the diagram" {
  tab = open_game()
  answer(tab, 40, -10)
  wait(2s)
  expect text_of(tab, ".blame")
    == "Slot F misled you most. It suggested 82 mm/s at 140°, and drew you 40% of the way there."
  expect numbers_in(tab, ".lure.ink-5 path", "d") == [40.0, -10.0, 53.0, 63.0]
}

test "no slot is blamed for an exact answer, or for one that strays away from them all" {
  (x, y, excuse) = each(
    (32, -57, "You saw through every one of them."),
    (52, -72, "Your arrow is no nearer to any of their suggestions than the truth is."),
  )
  tab = open_game()
  answer(tab, x, y)
  wait(2s)
  expect text_of(tab, ".blame") == "No slot misled you. {excuse}" and tab.count(css(".lure")) == 0
}
