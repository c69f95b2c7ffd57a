// These are about several tabs in one game. undoing.tests has the draft and Undo.
import test_tabs { css, open_tab, wait }
import ./diary_helpers { save_moves }
import ./game { Move }
import ./page_helpers { answer, buy, open_game, shift_of, text_of }
import ./sheet
import ./vector { Vector }

with test_tabs

test "two tabs play one game" {
  (left, right) = (open_game(), open_game())
  buy(left, "A")
  buy(right, "B")
  expect text_of(left, ".score") == "Score −2" and text_of(right, ".score") == "Score −2"
  answer(right, 32, -57)
  expect text_of(left, "h2") == "Razor sharp! Dead on."
}

test "a tab that has fallen behind doesn't spend a point on a window that it hasn't shown" {
  ahead = open_game()
  answer(ahead, 32, -57)
  ahead.click("Next window")

  behind = open_tab("/?game=1", browser: "other")
  behind.store(:unsent, "diary", ahead.stored(:unsent, "diary"), is_heard: false)
  buy(behind, "A")
  expect text_of(behind, ".eyebrow") == "Window 2 of 5" and text_of(behind, ".score") == "Score 10"
}

test "two tabs that buy the same slot pay for it once" {
  (left, right) = (open_game(), open_tab("/?game=1", browser: "other"))
  buy(left, "A")
  right.store(:unsent, "diary", left.stored(:unsent, "diary"), is_heard: false)
  buy(right, "A")
  expect text_of(right, ".slot.open") == "A | C | F | G" and text_of(right, ".score") == "Score −1"
}

test "a tab that has fallen behind doesn't erase what another has spent on a different game" {
  (ahead, behind) = (open_game(number: 7), open_tab("/?game=1", browser: "other"))
  buy(ahead, "A")
  behind.store(:unsent, "diary", ahead.stored(:unsent, "diary"), is_heard: false)
  buy(behind, "A")
  expect text_of(behind, ".score") == "Score −1"
  behind.visit("/?game=7")
  expect text_of(behind, ".score") == "Score −1"
}

// A frozen tab hears nothing, so it misses the site's data being cleared and the game played again.
test "a tab that slept on its diagram wakes to the same window with fewer slots" {
  tab = open_game()
  buy(tab, "A")
  answer(tab, 5, 0)
  wait(3s)

  save_moves(tab, 1, [:answer(Vector { x: 32, y: -57 })], is_heard: false)
  tab.click("Next window")
  wait(4s)
  expect text_of(tab, "h2") == "Razor sharp! Dead on."
    and text_of(tab, "figure .tag") == "F | G | C"
}

// Game 1's first window opens with F, G and C. These are ways that it may have been played.
data Past { bought: List<Int>, is_answered: Bool }

const pasts: List<Past> = [
  Past { bought: [], is_answered: false },
  Past { bought: [3, 0], is_answered: false },
  Past { bought: [], is_answered: true },
  Past { bought: [4], is_answered: true },
  Past { bought: [0, 1, 8], is_answered: true },
]

fn Past.moves(self) -> List<Move> {
  var made = @bought.map(place => Move.buy(place))
  if @is_answered { made.push(:answer(Vector { x: 5 })) }
  made
}

test "whatever a tab was showing, it plays on from any moves that take the place of its own" {
  set_time_limit(120s)

  (before, after) = (each(pasts), each(pasts))
  tab = open_game()
  tab.set_frame_rate(4)
  save_moves(tab, 1, before.moves())
  wait(4s)
  if before.is_answered { tab.click("Lower the board and look again") }

  save_moves(tab, 1, after.moves())
  if not after.is_answered {
    answer(tab, 5, 0)
    expect shift_of(tab, ".board").y == -584.0
  }

  wait(4s)
  letters = ([5, 6, 2] + after.bought).map(place => Text(sheet.letter(place)))
  expect tab.texts(css("figure .tag")) == letters
    and tab.texts(css(".slot.open")) == letters.sorted()
  expect text_of(tab, "h2") == "Fleeced! 63 mm/s out."
}
