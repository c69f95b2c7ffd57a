// Game 7's first sheet slides at (32, -36), and its window opens with C, B and F.
import test_tabs { BrowserTab, css, open_blank_tab, wait }
import ./diary_helpers { diary_of, save_moves }
import ./game { Move }
import ./page_helpers {
  answer, arrow_reading, arrow_tip, buy, chalk, chalk_lines, chalk_two_lines, drag_arrow, open_game,
  rub_out, study, text_of,
}
import ./vector { Vector }

with test_tabs

const dial = css("#dial")

// Presses Undo, and reads the arrow.
fn undo(tab: BrowserTab) -> Text {
  tab.click("Undo")
  arrow_reading(tab)
}

test "each drag is one step, however it wanders, and undoing the first leaves no arrow" {
  tab = open_game(number: 7)
  expect tab.is_disabled("Undo")
  tab.point_at(dial, 0.0, 0.0)
  tab.pointer_down()
  for (x, y) in [(-60.0, 10.0), (70.0, 30.0), (20.0, -40.0)] { tab.point_at(dial, x, y) }
  tab.pointer_up()
  drag_arrow(tab, 50, 0)

  expect undo(tab) == "45 mm/s at 27°" and tab.count(css(".lights")) == 1
  expect undo(tab) == "No arrow yet" and tab.count(css(".lights")) == 0
  expect tab.is_disabled("Undo") and tab.is_disabled("Lift the board")
  expect tab.stored(:unsent, "diary") is none
}

test "a double click undoes two steps, and leaves the studying and the pause as they are" {
  tab = open_game(number: 7)
  for (x, y) in [(20, -40), (0, -30), (50, 0)] { drag_arrow(tab, x, y) }
  study(tab, "C")
  expect text_of(tab, ".studying") == "Slot C at 25 mm/s"
  tab.click("Pause")
  tab.double_click("Undo")
  expect text_of(tab, ".studying") == "Slot C at 45 mm/s" and tab.is_visible("Play")
}

test "a stray tap is a step, an interrupted touch isn't, and two quick taps undo two" {
  tab = open_game(number: 7)
  drag_arrow(tab, 20, -40)
  for x in [50.0, -50.0] {
    tab.finger_down(dial, x, 0.0)
    tab.finger_up()
  }

  tab.finger_down(dial, 0.0, 60.0)
  tab.cancel_touch()
  for _ in 0..2 { tab.tap("Undo") }
  expect arrow_reading(tab) == "45 mm/s at 27°"
}

test "an undo while a thumb is on the dial takes that drag back for good" {
  tab = open_game(number: 7)
  drag_arrow(tab, 20, -40)
  tab.finger_down(dial, 50.0, 0.0)
  tab.press_in("Undo", "enter")
  tab.finger_move(dial, 0.0, 60.0)
  tab.finger_up()
  expect arrow_reading(tab) == "45 mm/s at 27°" and undo(tab) == "No arrow yet"
}

test "studying, pausing and buying don't end a run of keys, and no slot is refunded" {
  tab = open_game(number: 7)
  tab.press_in(dial, "right")
  study(tab, "C")
  tab.click("Pause")
  buy(tab, "A")
  tab.press_in(dial, "up")
  expect undo(tab) == "No arrow yet" and tab.is_disabled("Undo")
  expect text_of(tab, ".score, .slot.open") == "Score −1 | A | B | C | F"
}

test "there's no Undo after the answer, and nothing to undo in the next window" {
  tab = open_game(number: 7)
  drag_arrow(tab, 30, -40)
  expect tab.is_visible("Undo")
  tab.click("Lift the board")
  expect text_of(tab, ".score") == "Score 10" and not tab.is_visible("Undo")
  wait(1.5s)

  // The last window's arrow mustn't show even for a frame.
  always(() => tab.count(css("#dial .arrow")) == 0, () => tab.click("Next window"))
  expect tab.is_disabled("Undo")
}

test "there's nothing to undo in another game, or on coming back from it" {
  tab = open_game(number: 7)
  tab.press_in(dial, "up")
  tab.click("Play today's game")
  expect tab.is_disabled("Undo")
  tab.press_in(dial, "up")
  tab.back()
  expect tab.is_disabled("Undo")
}

const b_at_47 = "B 47 toward 70"
const c_at_45 = "C 45 toward 30"
const chalk_c = Move.chalk(2, Vector { x: 20, y: -40 })

// The drag and the chalking are a step each.
fn drag_and_chalk(tab: BrowserTab, letter: Str, x: Int, y: Int) {
  study(tab, letter)
  drag_arrow(tab, x, y)
  tab.click("Chalk it")
}

fn open_with_two_lines() -> BrowserTab {
  tab = open_game(number: 7)
  drag_and_chalk(tab, "C", 20, -40)
  drag_and_chalk(tab, "B", 50, 0)
  tab
}

test "aiming twice is one step, and the lines and the arrows are undone in turn" {
  tab = open_with_two_lines()
  for _ in 0..2 { tab.click("Aim at my chalk") }
  expect arrow_reading(tab) == "49 mm/s at 52°"
  expect undo(tab) == "50 mm/s at 90°" and chalk_lines(tab) == [b_at_47, c_at_45]
  expect undo(tab) == "50 mm/s at 90°" and chalk_lines(tab) == [c_at_45]
  expect tab.is_disabled("Aim at my chalk")
  expect undo(tab) == "45 mm/s at 27°" and chalk_lines(tab) == [c_at_45]
}

test "a line that was replaced or rubbed out comes back, and is still there after a reload" {
  tab = open_with_two_lines()
  drag_and_chalk(tab, "B", 40, 0)
  expect chalk_lines(tab) == ["B 38 toward 70", c_at_45]
  expect undo(tab) == "40 mm/s at 90°" and chalk_lines(tab) == [b_at_47, c_at_45]
  tab.reload()
  expect chalk_lines(tab) == [b_at_47, c_at_45] and tab.is_disabled("Undo")

  rub_out(tab, "C")
  expect chalk_lines(tab) == [b_at_47]
  expect undo(tab) == "No arrow yet" and chalk_lines(tab) == [b_at_47, c_at_45]
  tab.reload()
  expect chalk_lines(tab) == [b_at_47, c_at_45] and text_of(tab, ".score") == "Score 0"
  tab.click("Aim at my chalk")
  expect arrow_tip(tab, "#dial .arrow") == (39.0, -30.0)
}

test "chalking the same speed again isn't a step, even with another arrow" {
  tab = open_with_two_lines()
  drag_and_chalk(tab, "C", 90, 0)
  expect undo(tab) == "50 mm/s at 90°" and chalk_lines(tab) == [b_at_47, c_at_45]
}

test "a line that was chalked twice at one speed is put back with the later arrow" {
  tab = open_game(number: 7)
  for (x, y) in [(20, -40), (90, 0)] {
    drag_and_chalk(tab, "C", x, y)
    expect chalk_lines(tab) == [c_at_45]
  }

  rub_out(tab, "C")
  expect undo(tab) == "90 mm/s at 90°" and chalk_lines(tab) == [c_at_45]
  later = Move.chalk(2, Vector { x: 90 })
  expect tab.stored(:unsent, "diary") == diary_of([(7, [chalk_c, later, :rub_out(2), later])])
}

test "undoing a line leaves the studying, the focus and a slot bought since, and the † stays" {
  (letter, caption) = each(("C", "Slot C at 45 mm/s"), ("B", "Slot B at 32 mm/s"))
  tab = open_game(number: 7)
  chalk(tab, "C", 20, -40)
  buy(tab, "A")
  study(tab, letter)
  tab.click("Undo")
  expect text_of(tab, ".studying") == caption and tab.is_focused("Undo")
  expect chalk_lines(tab).is_empty() and text_of(tab, ".score") == "Score −1"
  tab.reload()
  expect chalk_lines(tab).is_empty() and text_of(tab, ".score") == "Score −1"

  tab.set_frame_rate(2)
  for _ in 0..5 {
    answer(tab, 5, 0)
    tab.click(css("footer button"))
  }

  expect tab.texts(css("tbody tr > :last-child")).map(points => points.ends_with("†"))
    == [true, false, false, false, false]
}

test "another tab's chalk leaves nothing to undo, but later steps can be undone" {
  tab = open_with_two_lines()
  other = open_game(number: 7)
  drag_and_chalk(other, "F", 0, -30)
  three_lines: List<Text> = [b_at_47, c_at_45, "F 28 toward 340"]
  expect chalk_lines(tab) == three_lines and tab.is_disabled("Undo")

  drag_arrow(tab, -30, 40)
  expect undo(tab) == "50 mm/s at 90°" and chalk_lines(tab) == three_lines
  expect tab.is_disabled("Undo") and other.is_enabled("Undo")
}

test "another tab's purchase or undo is a move too, but its arrow and its other games aren't" {
  (tab, other) = (open_game(number: 7), open_game(number: 1))
  chalk(tab, "C", 20, -40)
  buy(other, "A")
  other.visit("/?game=7")
  other.press_in(dial, "up")
  other.click("Undo")
  expect tab.is_enabled("Undo")

  other.press_in(dial, "up")
  tab.click("Undo")
  expect chalk_lines(other).is_empty() and other.is_disabled("Undo") and tab.is_enabled("Undo")
  buy(other, "A")
  expect tab.is_disabled("Undo") and arrow_reading(tab) == "45 mm/s at 27°"
}

const chalk_c_again = Move.chalk(2, Vector { y: -30 })

test "in a tab that has fallen behind, Undo only catches up, and a reload shows the same" {
  // In the second, the site's data was cleared, and there are as many moves as the tab has seen.
  (moves, score): (List<Move>, Str) =
    each(([chalk_c, chalk_c_again, :buy(0)], "Score −1"), ([chalk_c_again], "Score 0"))
  ends_with_arrow = each(false, true)
  tab = open_game(number: 7)
  chalk(tab, "C", 20, -40)
  if ends_with_arrow { tab.press_in(dial, "right") }
  arrow = arrow_reading(tab)

  save_moves(tab, 7, moves, is_heard: false)
  expect undo(tab) == arrow and tab.is_disabled("Undo")
  for _ in 0..2 {
    expect chalk_lines(tab) == ["C 26 toward 30"] and text_of(tab, ".score") == score
    tab.reload()
  }
}

test "a move that's dropped isn't a step, even if another tab had made the very same one" {
  tab = open_game(number: 7)
  save_moves(tab, 7, [chalk_c], is_heard: false)
  chalk(tab, "C", 20, -40)
  expect chalk_lines(tab) == [c_at_45] and tab.is_disabled("Undo")
}

test "steps can be undone when nothing can be saved" {
  tab = open_game(number: 7)
  tab.set_storage_full(true)
  buy(tab, "A")
  chalk_two_lines(tab)
  expect undo(tab) == "50 mm/s at 90°" and chalk_lines(tab) == [c_at_45]
  expect undo(tab) == "45 mm/s at 27°" and text_of(tab, ".score") == "Score −1"
}

test "a line from a game that an older version saved can be put back" {
  tab = open_blank_tab()
  save_moves(tab, 7, [chalk_c], area: :local)
  tab.visit("/?game=7")
  rub_out(tab, "C")
  tab.click("Undo")
  expect tab.stored(:unsent, "diary") == diary_of([(7, [chalk_c, :rub_out(2), chalk_c])])
}

test "Ctrl+Z or ⌘Z undoes a run of keys and then a drag, but not while the help is open" {
  tab = open_game(number: 7)
  drag_arrow(tab, 20, -40)
  for key in ["right", "right", "right", "up"] { tab.press(key) }
  expect arrow_reading(tab) == "57 mm/s at 38°"
  tab.click("How it works")
  tab.press("ctrl+z")
  tab.click("Back to the window")
  expect arrow_reading(tab) == "57 mm/s at 38°"

  tab.press_in("Pause", "ctrl+z")
  expect arrow_reading(tab) == "45 mm/s at 27°"
  tab.press("meta+z")
  expect arrow_reading(tab) == "No arrow yet"
}

test "Ctrl+Z works wherever the focus is" {
  tab = open_game(number: 7)
  for target in [
    dial,
    css("h2"),
    css(".glass"),
    "How it works",
    "Play today's game",
    "Study slot C",
    "Undo",
    "Lift the board",
  ] {
    tab.press_in(dial, "up")
    tab.press_in(target, "ctrl+z")
    expect (target, arrow_reading(tab)) == (target, "No arrow yet")
  }

  tab.press_in(dial, "up")
  tab.click(css("h1"))
  tab.press("ctrl+z")
  expect arrow_reading(tab) == "No arrow yet"
}

test "Ctrl+Z goes on working after it has disabled the button that had the focus" {
  tab = open_with_two_lines()
  tab.click("Aim at my chalk")
  for _ in 0..5 { tab.press("ctrl+z") }
  expect arrow_reading(tab) == "No arrow yet" and chalk_lines(tab).is_empty()
}

test "Z alone and the keys for redo do nothing, and holding Ctrl+Z is one press" {
  tab = open_game(number: 7)
  chalk_two_lines(tab)
  for key in ["z", "ctrl+shift+z", "meta+shift+z", "ctrl+y"] { tab.press(key) }
  expect chalk_lines(tab) == [b_at_47, c_at_45]

  for key in ["ctrl", "z"] { tab.key_down(key) }
  for _ in 0..3 { tab.key_repeat("z") }
  expect chalk_lines(tab) == [c_at_45] and arrow_reading(tab) == "50 mm/s at 90°"
}

test "after the answer, Ctrl+Z changes nothing and saves nothing" {
  tab = open_game(number: 7)
  chalk_two_lines(tab)
  tab.click("Lift the board")
  saved = tab.stored(:unsent, "diary")
  for _ in 0..4 { tab.press("ctrl+z") }
  expect tab.stored(:unsent, "diary") == saved
}
