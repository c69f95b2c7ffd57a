// Game 1's sheets slide at (32, -57), (-37, 51), (36, 67), (51, -4) and (40, -32).
import test_tabs { BrowserTab, css, open_blank_tab, wait }
import ./diary_helpers { diary_of, in_each_window, save_moves }
import ./game { Move }
import ./page_helpers { answer, arrow_tip, buy, chalk, open_game, rub_out, study, text_of }
import ./vector { Vector }

with test_tabs

fn play_through() -> BrowserTab {
  tab = open_game()
  buy(tab, "A")
  answer(tab, 32, -57)
  tab.click("Next window")
  answer(tab, -25, 56)  // This is out by (12, 5), toward slot I's (-21, 57).
  tab.click("Next window")
  buy(tab, "A")
  buy(tab, "B")
  answer(tab, 60, -20)  // This is out by (24, 87), toward slot C's (70, -25).
  tab.click("Next window")
  answer(tab, 45, 4)  // This is out by (6, 8), toward slot A's (44, 16).
  tab.click("Next window")
  answer(tab, 40, -35)
  tab.click("See your bill")
  tab
}

test "the bill itemises a whole game, and its total is the score" {
  tab = play_through()
  expect tab.texts(css("tbody tr")) == [
    "A quick trim None 0 10 −1 9",
    "Short back and sides Slot I 13 8 0 8",
    "The parting Slot C 90 0 −2 −2",
    "The comb-over Slot A 10 8 0 8",
    "The cut-throat None 3 10 0 10",
  ]
  expect text_of(tab, "h2") == "Journeyman" and text_of(tab, ".total") == "33 of 50 points"
  expect text_of(tab, ".score") == "Score 33" and not tab.has_text(css(".bill"), "†")
  expect arrow_tip(tab, ".cameos svg:nth-child(3) .truth") == (36.0, 67.0)
  expect arrow_tip(tab, ".cameos svg:nth-child(3) .player") == (60.0, -20.0)
}

test "the bill blames the slot that the diagram does, in a game that the first version saved" {
  (x, y, line) =
    each((30, -40, "None 4 10 0 10"), (65, -75, "Slot C 51 0 0 0"), (-40, 80, "Slot C 137 0 0 0"))
  tab = open_blank_tab()
  save_moves(tab, 7, in_each_window(5, [:answer(Vector { x, y })]), area: :local)
  tab.visit("/?game=7")
  expect tab.texts(css("tbody tr"))[0] == "A quick trim {line}"
}

test "a game that's dead on can pay for five slots and still make Master barber, but not for six" {
  (letters, rank, total) = each(("ADEGH", "Master barber", 45), ("ADEGHI", "First chair", 44))
  tab = open_game(number: 7)
  for letter in letters.chars { buy(tab, "{letter}") }
  for (x, y) in [(32, -36), (36, 12), (-48, -25), (58, 13), (55, -19)] {
    answer(tab, x, y)
    expect text_of(tab, "h2") == "Razor sharp! Dead on."
    tab.click(css("footer button"))
  }

  expect text_of(tab, "h2") == rank and text_of(tab, ".total") == "{total} of 50 points"
}

test "the result is copied with a link to the same game" {
  tab = play_through()
  tab.click("Copy result")
  lines = (tab.copied() else "").lines()
  expect lines[..2]
    == ["💈 Behind the Barber’s Window, game 1", "9 · 8 · −2 · 8 · 10 = 33 of 50, Journeyman"]
  expect lines[2].starts_with("http") and lines[2].ends_with("/?game=1")
  expect tab.is_visible("Copied, with a link to the same five windows.")
}

test "a window that ever had chalk is marked, on the bill and in the copied result" {
  tab = open_game(number: 7)
  chalk(tab, "C", 30, -40)
  answer(tab, 30, -40)
  tab.click("Next window")

  chalk(tab, "H", 30, -40)
  rub_out(tab, "H")
  answer(tab, 30, -40)
  wait(2s)
  expect tab.count(css(".band")) == 2 and tab.count(css(".chalk-line, .chalk-worth")) == 0
  tab.click(css(".step", showing: "After slot H"))
  expect text_of(tab, "figcaption")
    == "Slot H suggested 28 mm/s at 151°, but it fits any arrow that ends in its band."
  tab.click("Next window")

  study(tab, "H")
  for _ in 0..3 {
    answer(tab, 30, -40)
    tab.click(css("footer button"))
  }

  expect text_of(tab, "tbody tr > :last-child") == "10† | 0† | 0 | 0 | 4"
  expect tab.is_visible("† with chalk")
  tab.click("Copy result")
  expect (tab.copied() else "").lines()[1]
    == "10† · 0† · 0 · 0 · 4 = 14 of 50, Floor sweeper († with chalk)"
}

test "another game is one that hasn't been started, even if only one is left" {
  var games = List<(Int, List<Move>)>()
  for number in 2..=9999 {
    if number != 4321 { games.push((number, [:buy(0)])) }
  }

  games.push((1, in_each_window(5, [:answer(Vector { x: 5 })])))
  tab = open_game()
  tab.store(:unsent, "diary", diary_of(games))
  tab.click("Play another game")
  expect tab.address() == "/?game=4321"
}

test "another game starts from nothing, and Back returns to the bill" {
  tab = play_through()
  tab.click("Play another game")
  expect tab.address().starts_with("/?game=") and tab.address() != "/?game=1"
  expect text_of(tab, ".eyebrow") == "Window 1 of 5" and text_of(tab, ".score") == "Score 0"
  tab.back()
  expect text_of(tab, ".total") == "33 of 50 points"
}

test "Back on the next day returns to the daily game's bill, which offers the new day's" {
  tab = open_game(number: 60)
  tab.visit("/")
  for _ in 0..5 {
    answer(tab, 5, 0)
    tab.click(css("footer button"))
  }

  tab.click("Play another game")
  tab.hide()
  wait(24h)
  tab.show()
  tab.reload()
  tab.back()
  expect text_of(tab, ".eyebrow") == "Your bill for game 60"
  tab.click("Play today's game")
  expect text_of(tab, ".game-name, .eyebrow") == "Today’s game | Window 1 of 5"
}
