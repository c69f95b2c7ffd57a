// Game 1's first sheet slides at (32, -57). The figures here were worked out apart from the code:
//
//   slot  stripes advance toward  at mm/s  and suggest
//   F     80°                     41.4     (53, 63)
//   G     20°                     64.5     (-29, -79)
//   C     340°                    42.6     (-62, -23)
import test_tabs { BrowserTab, css, wait }
import ./dealer
import ./diary_helpers { save_moves }
import ./level { Level }
import ./page_helpers {
  answer, arrow_tip, buy, chalk, chalk_lines, chalk_two_lines, number_in, numbers_in, open_game,
  set_arrow, shift_of, study, text_of,
}
import ./point { Point }
import ./vector { Vector }

with test_tabs

test "the list counts the arrows that each slot leaves, in the order that they were opened" {
  tab = open_game()
  buy(tab, "E")
  answer(tab, 5, 0)
  expect tab.texts(css(".step")) == [
    "At first 31,417", "After slot F 2,264", "After slot G 279", "After slot C 161",
    "After slot E 133",
  ]
}

test "each slot is drawn as a band along its stripes, with its suggestion" {
  tab = open_game()
  answer(tab, 5, 0)
  wait(2s)
  expect text_of(tab, "figure .tag") == "F | G | C"
  for (place, across, speed, x, y) in [
    (5, 80.0, 41.4, 53.0, 63.0), (6, 20.0, 64.5, -29.0, -79.0), (2, 340.0, 42.6, -62.0, -23.0),
  ] {
    placement = numbers_in(tab, ".band.ink-{place}", "transform")
    expect placement[0] == across and placement[2].is_near(-speed, 0.06)
    expect numbers_in(tab, ".suggestion.ink-{place}", "d") == [0.0, 0.0, x, y]
    expect shift_of(tab, "figure .tag.ink-{place}") == Point { x, y }
  }
}

test "a band reaches 15% of its slot's speed to either side, and all beyond it is ruled out" {
  tab = open_game()
  answer(tab, 5, 0)
  tab.click("After slot F 2,264")
  expect number_in(tab, ".band rect", "y").is_near(-6.21, 0.02)
  expect number_in(tab, ".band rect", "height").is_near(12.42, 0.02)

  edges = numbers_in(tab, ".edges", "d")
  expect edges[1].is_near(-6.21, 0.02) and edges[4].is_near(6.21, 0.02)
  expect number_in(tab, ".blackout :first-child", "y").is_near(-206.21, 0.02)
  expect number_in(tab, ".blackout :first-child", "height") == 200.0
  expect number_in(tab, ".blackout :last-child", "y").is_near(6.21, 0.02)
  for part in [".edges", ".blackout"] {
    expect numbers_in(tab, part, "transform") == numbers_in(tab, ".band", "transform")
  }
}

test "the slots appear one by one, until the player picks a step" {
  tab = open_game()
  answer(tab, 5, 0)
  expect text_of(tab, "figure .tag") == "F"
  tab.click("After slot G 279")
  wait(5s)
  expect text_of(tab, "figure .tag") == "F | G" and tab.count(css("#still-possible g")) == 2
  expect text_of(tab, "[aria-pressed=true]") == "After slot G 279"
  expect text_of(tab, "figcaption").starts_with("Slot G suggested 84 mm/s at 340°,")

  tab.click("At first 31,417")
  expect tab.count(css(".band")) == 0 and tab.count(css(".lure")) == 0
  expect text_of(tab, "figcaption")
    == "Before you look through a slot, any arrow on the dial could be the true one."
}

test "the slot that misled the player most is named, and marked on the diagram" {
  tab = open_game()
  answer(tab, 40, -10)
  wait(2s)
  expect text_of(tab, ".blame")
    == "Slot F misled you most. It suggested 82 mm/s at 140°, and drew you 40% of the way there."
  expect numbers_in(tab, ".lure.ink-5 path", "d") == [40.0, -10.0, 53.0, 63.0]
}

test "no slot is blamed for an exact answer" {
  tab = open_game()
  answer(tab, 32, -57)
  wait(2s)
  expect text_of(tab, ".blame") == "No slot misled you. You saw through every one of them."
  expect tab.count(css(".lure, .gap")) == 0
}

// This would move F's stripes at 63.7, G's at 85.4 and C's at 49.9.
test "an answer that strays away from every suggestion still has a slot blamed" {
  tab = open_game()
  answer(tab, 52, -72)
  wait(2s)
  expect text_of(tab, ".blame")
    == "Slot F misled you most. Its stripes cross at 41 mm/s, "
      + "but your arrow would move them at 64 mm/s."
  expect tab.count(css(".gap.ink-5")) == 1 and tab.count(css(".lure")) == 0
}

// Game 7's first sheet slides at (32, -36). Its diagram lists C, B and F, whose stripes advance
// toward 30°, 70° and 340°, at 47.2, 42.4 and 22.9 mm/s.
fn blame_in_game_7(x: Int, y: Int, bought: [Str] = []) -> BrowserTab {
  tab = open_game(number: 7)
  for slot in bought { buy(tab, slot) }
  answer(tab, x, y)
  wait(2s)
  tab
}

test "an arrow that earns full marks has no slot blamed, though one drew it a little" {
  tab = blame_in_game_7(30, -40)
  expect text_of(tab, "h2") == "Razor sharp! 4 mm/s out."
  expect text_of(tab, ".blame") == "No slot misled you. You saw through every one of them."
  expect tab.count(css(".lure, .gap")) == 0
}

test "an arrow that loses one point to a slot's pull has that slot blamed" {
  tab = blame_in_game_7(27, -36)
  expect text_of(tab, "h2") == "A close shave. 5 mm/s out."
  expect text_of(tab, ".blame")
    == "Slot C misled you most. It suggested 62 mm/s at 350°, and drew you 9% of the way there."
  expect tab.count(css(".lure.ink-2")) == 1 and tab.count(css(".gap")) == 0
}

// C suggests (-11, -61).
test "an arrow that ends beyond the suggestion is said to have been drawn past it" {
  (x, y, how_far) = each(
    (-40, -78, "past it"),
    (-12, -61, "past it"),
    (-11, -61, "100% of the way there"),
    (-10, -61, "98% of the way there"),
    (10, -48, "51% of the way there"),
  )
  expect text_of(blame_in_game_7(x, y), ".blame")
    == "Slot C misled you most. It suggested 62 mm/s at 350°, and drew you {how_far}."
}

test "an arrow that was drawn past a suggestion has a thread back to it, and the bill agrees" {
  tab = blame_in_game_7(-40, -78)
  expect numbers_in(tab, ".lure.ink-2 path", "d") == [-40.0, -78.0, -11.0, -61.0]
  expect tab.count(css(".gap")) == 0

  for _ in 0..4 {
    tab.click("Next window")
    answer(tab, 30, -40)
  }

  tab.click("See your bill")
  expect tab.texts(css("tbody tr"))[0] == "A quick trim Slot C 83 0 0 0"
}

// Whether the triangle of the three tips has a blunt corner at the suggestion's, by Pythagoras.
fn is_blunt(truth: Arrow, suggestion: Vector, tip: Arrow) -> Bool {
  sides = [truth.minus(tip), truth.minus(suggestion), tip.minus(suggestion)]
  sides[0].dot(sides[0]) > sides[1].dot(sides[1]) + sides[2].dot(sides[2])
}

test "of the arrows that a slot draws, just those beyond its suggestion are said to be past it" {
  set_time_limit(120s)

  round = Round(dealer.deal(7, each(Level.all)))
  place: Place = each(round.open_places())
  for tip in arrow.all_arrows() {
    words = charge(round, Culprit { place, reason: blame.reason_for(round, place, tip) }, tip)
    pull = blame.pull_of(round, place, tip)
    if pull == 0 {
      expect words.starts_with("Its stripes cross ")
    } else if is_blunt(round.puzzle.motion, round.puzzle.suggestion(place), tip) {
      expect words.ends_with(", and drew you past it.")
    } else {
      expect words.ends_with(", and drew you {pull}% of the way there.")
    }
  }
}

test "if no slot drew the arrow, the one whose stripes it gets most wrong is blamed" {
  (x, y, miss, speed) = each(
    (65, -75, 51, "at 97"),
    (-40, 80, 137, "backward at 89"),
    (35, -40, 5, "at 52"),  // B is also 5 out, at 47 for 42, but C is listed first.
  )
  tab = blame_in_game_7(x, y)
  expect text_of(tab, "h2").ends_with(" {miss} mm/s out.")
  expect text_of(tab, ".blame")
    == "Slot C misled you most. Its stripes cross at 47 mm/s, "
      + "but your arrow would move them {speed} mm/s."
}

test "a slot that was bought can be blamed for its stripes" {
  tab = blame_in_game_7(65, -75, bought: ["A"])
  expect text_of(tab, ".blame")
    == "Slot A misled you most. Its stripes cross at 48 mm/s, "
      + "but your arrow would move them at 99 mm/s."
  expect text_of(tab, ".score") == "Score −1"
}

test "the diagram marks the gap from the arrow's tip to that slot's line, once it has the slot" {
  // The arrow is 50.3 too fast toward 30°, so the line is at (65 - 25.1, -75 + 43.5).
  tab = blame_in_game_7(65, -75)
  gap = numbers_in(tab, ".gap.ink-2 .span", "d")
  expect gap[..2] == [65.0, -75.0] and gap[2].is_near(39.86, 0.02) and gap[3].is_near(-31.46, 0.02)
  expect numbers_in(tab, ".gap .line", "transform") == numbers_in(tab, ".band.ink-2", "transform")
  expect tab.count(css(".lure")) == 0

  tab.click("At first 31,417")
  expect tab.count(css(".gap")) == 0
}

// The second sheet slides at (-55, 7), and round slot A suggests (-55, 10), which is 55.9 long.
test "a round slot's suggestion isn't printed as faster than the sheet, in game 36" {
  tab = open_game(number: 36)
  answer(tab, 5, 0)
  tab.click("Next window")
  buy(tab, "A")
  answer(tab, -55, 12)
  wait(2s)
  expect text_of(tab, ".legend .truth") == "The sheet: 55 mm/s at 263°"
  expect text_of(tab, "figcaption").starts_with("Slot A suggested 55 mm/s at 260°,")
  expect text_of(tab, ".blame").starts_with("Slot A misled you most. It suggested 55 mm/s at 260°,")
}

// Round slot H's stripes cross at 28.4 mm/s, and its suggestion's rounded tip is 28.7 long.
test "a round slot's suggestion is printed at its stripes' speed, in game 7's second window" {
  tab = blame_in_game_7(30, -40)
  tab.click("Next window")
  answer(tab, 14, 25)
  tab.click(css(".step", showing: "After slot H"))
  expect text_of(tab, "figcaption").starts_with("Slot H suggested 28 mm/s at 151°,")
  expect text_of(tab, ".blame").starts_with("Slot H misled you most. It suggested 28 mm/s at 151°,")
}

fn caption_after(tab: BrowserTab, letter: Str) -> Text {
  tab.click(css(".step", showing: "After slot {letter}"))
  text_of(tab, "figcaption")
}

test "a chalked slot's step draws its line and compares it with the truth, even after a reload" {
  tab = open_game(number: 7)
  chalk_two_lines(tab)
  answer(tab, 65, -75)
  if each(false, true) { tab.reload() }
  expect text_of(tab, ".score, .chalk-worth")
    == "Score 0 | Your chalk alone would have earned 9 for aim."
  expect text_of(tab, ".blame")
    == "Slot C misled you most. Its stripes cross at 47 mm/s, "
      + "but your arrow would move them at 97 mm/s."

  expect caption_after(tab, "C")
    .ends_with("its band. You chalked it at 45 mm/s. Its stripes cross at 47 mm/s.")
  expect chalk_lines(tab) == ["C 45 toward 30"]
  expect caption_after(tab, "F").ends_with("its band.")
  expect chalk_lines(tab) == ["B 47 toward 70", "C 45 toward 30"]
  tab.click("At first 31,417")
  expect chalk_lines(tab).is_empty()

  wait(1.5s)
  tab.click("Next window")
  expect chalk_lines(tab).is_empty() and tab.is_disabled("Aim at my chalk")
}

// Game 971's first sheet slides at (38, 14), which is 40.497 mm/s. A's stripes advance toward 110°,
// and the table of sines makes their speed 40.508.
test "stripes aren't said to outrun their sheet or the arrow, when they're studied or chalked" {
  tab = open_game(number: 971)
  study(tab, "A")
  set_arrow(tab, -38, -14)
  expect text_of(tab, ".studying") == "Slot A backward at 40 mm/s"
  set_arrow(tab, 38, 14)
  expect text_of(tab, ".studying") == "Slot A at 40 mm/s"
  tab.click("Chalk it")
  for letter in ["I", "C"] { chalk(tab, letter, 38, 14) }
  expect chalk_lines(tab) == ["A 40 toward 110", "C 20 toward 170", "I 14 toward 40"]

  tab.click("Aim at my chalk")
  expect arrow_tip(tab, "#dial .arrow.player") == (38.0, 14.0)
  tab.click("Lift the board")
  expect text_of(tab, ".score, .legend .truth") == "Score 10 | The sheet: 40 mm/s at 110°"
  expect caption_after(tab, "A")
    .ends_with("You chalked it at 40 mm/s. Its stripes cross at 40 mm/s.")
}

test "chalk that was saved as faster than its arrow comes back at the arrow's speed" {
  tab = open_game(number: 971)
  truth = Vector { x: 38, y: 14 }
  save_moves(tab, 971, [:chalk(0, truth), :answer(truth)])
  tab.reload()
  expect caption_after(tab, "A")
    .ends_with("You chalked it at 40 mm/s. Its stripes cross at 40 mm/s.")
  expect chalk_lines(tab) == ["A 40 toward 110"] and text_of(tab, ".score") == "Score 10"
}

test "the blame doesn't have stripes outrun their sheet or the arrow" {
  tab = open_game(number: 971)
  answer(tab, 85, 31)
  expect text_of(tab, ".legend .player") == "You: 90 mm/s at 110°"
  expect text_of(tab, ".blame")
    == "Slot A misled you most. Its stripes cross at 40 mm/s, "
      + "but your arrow would move them at 90 mm/s."
}

test "one line is compared with the truth, even if it's backward, but isn't given a worth" {
  tab = open_game(number: 7)
  chalk(tab, "C", -40, 80)
  answer(tab, 30, -40)
  expect caption_after(tab, "C")
    .ends_with("You chalked it backward at 89 mm/s. Its stripes cross at 47 mm/s.")
  expect tab.count(css(".chalk-worth")) == 0
}

test "what the chalk was worth is for aim, so the slots that were bought aren't taken off" {
  tab = open_game(number: 7)
  buy(tab, "A")
  for letter in ["C", "B", "F"] { chalk(tab, letter, 32, -36) }
  answer(tab, 5, 0)
  expect text_of(tab, ".chalk-worth") == "Your chalk alone would have earned 10 for aim."
}

// test/fitting_area_shows.mjs reads the area's own pixels.
test "a tag that would lie on the area that still fits goes on past it, and takes its ring along" {
  tab = open_game()
  for letter in ["A", "B", "D", "E", "H", "I"] { buy(tab, letter) }
  answer(tab, 32, -57)
  wait(2s)
  leader = numbers_in(tab, ".leader.ink-1", "d")
  (tip, tag) = (Point { x: leader[0], y: leader[1] }, Point { x: leader[2], y: leader[3] })
  expect numbers_in(tab, ".suggestion.ink-1", "d")[2..] == leader[..2]
  expect shift_of(tab, "figure .tag.ink-1") == tag and tag.bearing().is_near(tip.bearing(), 0.1)
  expect 10.0 < tag.length() - tip.length() < 25.0

  // With only C's band, its suggestion lies in the middle of the area.
  lured = blame_in_game_7(27, -36)
  lured.click(css(".step", showing: "After slot C"))
  ring = Point {
    x: number_in(lured, ".lure circle", "cx"),
    y: number_in(lured, ".lure circle", "cy"),
  }

  expect (ring - shift_of(lured, "figure .tag")).length() < 0.01 and ring.length() > 80.0
}
