// Game 7's first sheet slides at (32, -36). The stripes of C, B and F advance toward 30°, 70° and
// 340°, at 47, 42 and 23 mm/s.
import test_tabs { BrowserTab, css, open_tab, wait }
import ./diary_helpers { save_moves }
import ./page_helpers {
  arrow_reading, arrow_tip, buy, chalk, chalk_lines, chalk_two_lines, open_game, rub_out, set_arrow,
  study, text_of,
}
import ./vector { Vector }

with test_tabs

fn aim_at_chalk(tab: BrowserTab) -> (F64, F64) {
  tab.click("Aim at my chalk")
  arrow_tip(tab, "#dial .arrow")
}

test "Chalk it keeps the studied speed as a line, ends the studying, and is free" {
  tab = open_game(number: 7)
  study(tab, "C")
  expect tab.is_disabled("Chalk it") and tab.is_disabled("Rub out")
  set_arrow(tab, 20, -40)
  tab.click("Chalk it")
  expect chalk_lines(tab) == ["C 45 toward 30"] and arrow_tip(tab, ".arrow") == (20.0, -40.0)
  expect tab.count(css(".lights")) == 1 and tab.count(css(".bars, .study-line, .studied")) == 0
  expect text_of(tab, ".score, .stake") == "Score 0 | Worth up to 10 points"
  expect ["Chalk it", "Rub out", "Aim at my chalk"].all(button => tab.is_disabled(button))

  drawn = tab.attribute(css(".chalk-letter"), "x")
  set_arrow(tab, -70, 10)
  expect chalk_lines(tab) == ["C 45 toward 30"]
    and tab.attribute(css(".chalk-letter"), "x") == drawn
}

test "Aim at my chalk follows the lines as they're added and rubbed out, and after a reload" {
  tab = open_game(number: 7)
  chalk_two_lines(tab)
  expect chalk_lines(tab) == ["B 47 toward 70", "C 45 toward 30"]
  expect aim_at_chalk(tab) == (39.0, -30.0)
  wait(1s)
  expect arrow_reading(tab) == "49 mm/s at 52°"
  expect tab.count(css(".shutter.open")) == 3

  chalk(tab, "F", 0, -30)
  expect aim_at_chalk(tab) == (32.0, -39.0)
  rub_out(tab, "B")
  expect arrow_tip(tab, ".arrow") == (32.0, -39.0) and tab.count(css(".studied")) == 0
  expect aim_at_chalk(tab) == (24.0, -38.0)

  study(tab, "F")
  tab.reload()
  expect arrow_reading(tab) == "No arrow yet" and tab.count(css(".studied")) == 0
  expect chalk_lines(tab) == ["C 45 toward 30", "F 28 toward 340"]
  expect aim_at_chalk(tab) == (24.0, -38.0)
}

test "chalking a slot again replaces its line, even with one that crosses the other off the dial" {
  tab = open_game(number: 7)
  chalk_two_lines(tab)
  chalk(tab, "B", 40, 0)
  expect chalk_lines(tab) == ["B 38 toward 70", "C 45 toward 30"]
  expect aim_at_chalk(tab) == (27.0, -36.0)

  chalk(tab, "C", -40, 80)
  chalk(tab, "B", 100, 0)
  expect chalk_lines(tab) == ["B 94 toward 70", "C -89 toward 30"]
  expect aim_at_chalk(tab) == (66.0, 75.0)
}

test "a line that only touches the rim is still drawn" {
  tab = open_game(number: 7)
  buy(tab, "G")
  chalk(tab, "G", 100, 0)
  expect chalk_lines(tab) == ["G 100 toward 90"]
  expect tab.attribute(css(".chalk-line"), "d") == "M -28.57 0 H 28.57"
}

// All that studying and chalk have drawn or said, a second after the same steps.
fn after_same_steps(number: Int) -> List<Text?> {
  tab = open_game(number: number)
  chalk_two_lines(tab)
  tab.click("Aim at my chalk")
  study(tab, "C")
  wait(1s)
  [
    text_of(tab, ".reading, .studying, .stake, .score"),
    chalk_lines(tab).join(", "),
    tab.attribute(css(".chalk-letter.ink-2"), "x"),
    tab.attribute(css(".study-line"), "transform"),
    tab.attribute(css("#bars"), "patternTransform"),
    tab.attribute(css("#bars"), "height"),
  ]
}

// In games 107 and 3215, C's and B's stripes advance as they do in game 7, but the sheets slide at
// (0, -80) and (78, -3).
test "the bars, the lines and the aim are the same, whatever the sheet is really doing" {
  expect after_same_steps(each(107, 3215)) == after_same_steps(7)
}

// Goes to a control as someone with no pointer would.
fn tab_to(tab: BrowserTab, target: Str, key: Str = "tab") {
  for _ in 0..20 {
    if tab.is_focused(target) { return }
    tab.press(key)
  }

  panic("{key} doesn't reach {target}")
}

fn press_keys(tab: BrowserTab, keys: [(Str, Int)]) {
  for (key, times) in keys {
    for _ in 0..times { tab.press(key) }
  }
}

test "four true lines are dead on, by keyboard alone" {
  tab = open_game(number: 7)
  tab_to(tab, css("#dial"))
  press_keys(tab, [("right", 6), ("shift+right", 2), ("up", 7), ("shift+up", 1)])
  tab_to(tab, "Open slot A for 1 point", key: "shift+tab")
  tab.press("enter")
  expect text_of(tab, ".score") == "Score −1" and tab.count(css(".studied")) == 0

  for (letter, key) in [("C", "tab"), ("B", "shift+tab"), ("F", "tab"), ("A", "shift+tab")] {
    tab_to(tab, "Study slot {letter}", key: key)
    tab.press("enter")
    tab_to(tab, "Chalk it")
    tab.press("enter")
    expect tab.is_focused("Study slot {letter}") and tab.count(css(".studied")) == 0
  }

  expect chalk_lines(tab)
    == ["A 48 toward 40", "B 42 toward 70", "C 47 toward 30", "F 23 toward 340"]
  tab_to(tab, css("#dial"))
  press_keys(tab, [("down", 12)])
  for button in ["Aim at my chalk", "Lift the board"] {
    tab_to(tab, button)
    tab.press("enter")
  }

  expect text_of(tab, ".score, h2") == "Score 9 | Razor sharp! Dead on."
}

// A test's clock starts on 1 March 2027, which is day 60.
test "chalking numbers the address, where studying doesn't, and a second tab has the line" {
  tab = open_tab("/")
  set_arrow(tab, 20, -40)
  study(tab, "C")
  expect tab.address() == "/"
  tab.click("Chalk it")
  expect tab.address() == "/?game=60" and chalk_lines(tab).size == 1

  other = open_tab("/?game=60")
  expect chalk_lines(other) == chalk_lines(tab)
  rub_out(other, "C")
  expect chalk_lines(tab).is_empty()
}

test "a tab that has fallen behind doesn't chalk a window that it hasn't shown" {
  tab = open_game(number: 7)
  study(tab, "C")
  set_arrow(tab, 20, -40)
  save_moves(tab, 7, [:answer(Vector { x: 5 }), :go_on, :buy(2)], is_heard: false)
  tab.click("Chalk it")
  expect text_of(tab, ".eyebrow") == "Window 2 of 5" and chalk_lines(tab).is_empty()
}
