import test_tabs { BrowserTab, css, open_blank_tab, wait }
import ./diary_helpers { in_each_window, save_moves }
import ./game { Move }
import ./page_helpers { answer, open_game, set_arrow, small_screens, study, text_of }
import ./vector { Vector }

with test_tabs

const buy_all: List<Move> = List.filled_by(9, place => Move.buy(place))

fn is_in_sight(tab: BrowserTab, target: Str, height: Int) -> Bool {
  box = tab.bounding_box(target)
  box.y >= 0.0 and box.y + box.height <= F64(height)
}

const needed_to_aim: List<Text> = [
  css(".glass"), css("#dial"), css(".score"), css(".studying"), "Chalk it", "Rub out",
  "Aim at my chalk", "Undo", "Lift the board",
]

fn check_round_fits(tab: BrowserTab, width: Int, height: Int) {
  for target in needed_to_aim {
    expect (width, height, target, is_in_sight(tab, target, height))
      == (width, height, target, true)
  }

  expect not tab.overflows_horizontally(css("html, .studying, .tools, .sill"))
  expect tab.bounding_box(css(".glass")).width >= 200.0
  expect tab.bounding_box(css(".disc")).width >= 140.0
}

test "all that's needed to aim is in sight in every window, and so is the board as it lifts" {
  set_time_limit(120s)

  (number, (width, height)) =
    each(small_screens.map(screen => (7, screen)) + [(1, (390, 780)), (1, (1366, 680))])
  tab = open_game(number: number)
  tab.set_frame_rate(4)
  tab.resize(width, height)
  for _ in 0..4 {
    check_round_fits(tab, width, height)
    answer(tab, 5, 0)
    expect not tab.overflows_horizontally(css("html"))
    tab.click("Next window")
  }

  check_round_fits(tab, width, height)
  set_arrow(tab, 5, 0)
  tab.scroll_by(css("#dial"), 0.0, 5000.0)
  tab.press("enter")
  for _ in 0..5 {
    wait(250ms)
    expect is_in_sight(tab, css(".glass"), height)
  }

  expect not tab.overflows_horizontally(css("html"))
  tab.click("See your bill")
  expect tab.is_visible("Floor sweeper") and not tab.overflows_horizontally(css("html, .items"))
}

test "it's all still in sight while studying, with nine lines, and Undo stays beside Pause" {
  set_time_limit(120s)

  tab = open_blank_tab()
  if each(false, true) { tab.add_touch_screen() }
  tab.visit("/?game=7")
  tab.set_frame_rate(2)
  save_moves(tab, 7, buy_all + List.filled_by(9, place => Move.chalk(place, Vector { y: -5 })))
  study(tab, "C")
  set_arrow(tab, -40, 80)
  expect tab.count(css(".chalk-line")) == 9
  expect text_of(tab, ".studying") == "Slot C backward at 89 mm/s"

  for (width, height) in small_screens {
    tab.resize(width, height)
    tab.scroll_by(css("#dial"), 0.0, -5000.0)
    check_round_fits(tab, width, height)

    (pause, undo) = (tab.bounding_box("Pause"), tab.bounding_box("Undo"))
    expect undo.y == pause.y and 0.0 < undo.x - pause.x - pause.width < 10.0
    tab.click("Pause")
    expect tab.bounding_box("Undo") == undo
    tab.click("Play")
  }
}

test "nothing that a person presses makes the page panic" {
  set_time_limit(120s)

  tab = open_game()
  tab.set_frame_rate(4)
  tab.run_random_steps(25)
  tab.visit("/?game=2")
  answer(tab, 5, 0)
  tab.run_random_steps(25)
}

// Every slot is bought in every window, and one is chalked, which gives the longest lists and the
// widest figures.
fn open_spendthrift_game(windows: Int, is_answered: Bool = false) -> BrowserTab {
  arrow = Vector { x: -99, y: -10 }
  unanswered = buy_all + [:chalk(0, arrow)]
  answered = unanswered + [:answer(arrow)]
  latest = if is_answered { answered } else { unanswered }

  tab = open_game()
  tab.set_frame_rate(4)
  save_moves(tab, 1, in_each_window(windows, answered) + latest)
  tab
}

test "the bill's points are in sight on the narrowest phone" {
  tab = open_spendthrift_game(5)
  tab.resize(320, 560)
  expect not tab.overflows_horizontally(css(".items"))
}

// A layout is tightest at the width where it starts, so these are the styles' breakpoints, and the
// pixel before each.
const tight_widths = [320, 543, 544, 639, 640, 703, 704, 991, 992]

test "nothing spills out sideways, on any screen of the game, at any of the tightest widths" {
  set_time_limit(120s)

  (windows, is_answered) = each((1, false), (4, true), (5, false))
  tab = open_spendthrift_game(windows, is_answered: is_answered)
  for width in tight_widths {
    tab.resize(width, 800)
    for part in ["html", ".sign", "main :is(div, section, footer, figure, p, button)"] {
      expect (width, part, tab.overflows_horizontally(css(part))) == (width, part, false)
    }
  }
}
