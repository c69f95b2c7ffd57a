// Ways for page tests to play the game, and to read its drawings back.
import test_tabs { BrowserTab, css, open_tab, wait }
import ./point { Point, polar }

// Game 1 unless another is given, at ten frames a second.
pub fn open_game(number: Int = 1) -> BrowserTab {
  tab = open_tab("/?game={number}")
  tab.set_frame_rate(10)
  tab
}

pub fn buy(tab: BrowserTab, letter: Str) { tab.click("Open slot {letter} for 1 point") }

pub fn study(tab: BrowserTab, letter: Str) { tab.click("Study slot {letter}") }

// All the numbers in an attribute, such as a path or a transform.
pub fn numbers_in(tab: BrowserTab, selector: Str, attribute: Str) -> List<F64> {
  text = tab.attribute(css(selector), attribute) else panic("{selector} has no {attribute}")
  text.replace("(", " ").replace(")", " ").split(' ').list().filter_map(word => word.to_float())
}

// How far an element's transform moves it.
pub fn shift_of(tab: BrowserTab, selector: Str) -> Point {
  numbers = numbers_in(tab, selector, "transform")
  Point { x: numbers[0], y: numbers[1] }
}

// Drags the arrow's tip from the middle of the dial to a point.
pub fn drag_arrow(tab: BrowserTab, x: Int, y: Int) {
  tab.point_at(css("#dial"), 0.0, 0.0)
  tab.pointer_down()
  tab.point_at(css("#dial"), F64(x), F64(y))
  tab.pointer_up()
}

// Where a drawn arrow ends, to the nearest millimetre a second.
pub fn arrow_tip(tab: BrowserTab, selector: Str) -> (F64, F64) {
  tip = polar(numbers_in(tab, selector, "transform")[0], -numbers_in(tab, selector, "d")[1])
  (tip.x.round(), tip.y.round())
}

// What the caption under the dial says of the arrow, such as "50 mm/s at 217°" or "No arrow yet".
pub fn arrow_reading(tab: BrowserTab) -> Text {
  caption = text_of(tab, "figcaption.reading")
  if caption == "No arrow yet" { return caption }
  caption.strip_prefix("Your arrow: ") else panic("the dial's caption is “{caption}”")
}

// Draws an arrow with the keys, which is quicker in a test than dragging. It goes by way of the
// middle, so that the rim doesn't turn it aside.
pub fn set_arrow(tab: BrowserTab, x: Int, y: Int) {
  tab.focus(css("#dial"))
  if tab.count(css(".arrow.player")) == 1 {
    (right, down) = arrow_tip(tab, ".arrow.player")
    move_tip(tab, -right.to_int_clamped(), -down.to_int_clamped())
  }

  move_tip(tab, x, y)
}

fn move_tip(tab: BrowserTab, right: Int, down: Int) {
  press_for(tab, right, if right < 0 { "left" } else { "right" })
  press_for(tab, down, if down < 0 { "up" } else { "down" })
}

pub fn chalk(tab: BrowserTab, letter: Str, x: Int, y: Int) {
  study(tab, letter)
  set_arrow(tab, x, y)
  tab.click("Chalk it")
}

// In game 7's first window, these are C at 45 mm/s and B at 47.
pub fn chalk_two_lines(tab: BrowserTab) {
  chalk(tab, "C", 20, -40)
  chalk(tab, "B", 50, 0)
}

pub fn rub_out(tab: BrowserTab, letter: Str) {
  study(tab, letter)
  tab.click("Rub out")
}

// The lines that are drawn, such as "C 45 toward 30". Each has to have its letter on it.
pub fn chalk_lines(tab: BrowserTab) -> List<Text> {
  var lines = List<Text>()
  for place in 0..9 {
    if tab.count(css(".chalk-line.ink-{place}")) == 0 { continue }
    placement = numbers_in(tab, ".chalk-line.ink-{place}", "transform")
    (across, speed, label) = (placement[0], -placement[2], ".chalk-letter.ink-{place}")
    spot = Point { x: number_in(tab, label, "x"), y: number_in(tab, label, "y") }
    expect spot.dot(polar(across, 1.0)).is_near(speed, 0.01)
    lines.push("{text_of(tab, label)} {speed.to_int_clamped()} toward {across.to_int_clamped()}")
  }

  lines
}

pub fn answer(tab: BrowserTab, x: Int, y: Int) {
  set_arrow(tab, x, y)
  tab.click("Lift the board")
  wait(1.5s)
}

fn press_for(tab: BrowserTab, distance: Int, key: Str) {
  for _ in 0..distance.abs() / 5 { tab.press(key) }
  for _ in 0..distance.abs() % 5 { tab.press("shift+{key}") }
}

pub fn text_of(tab: BrowserTab, selector: Str) -> Text { tab.texts(css(selector)).join(" | ") }

pub fn number_in(tab: BrowserTab, selector: Str, attribute: Str) -> F64 {
  numbers_in(tab, selector, attribute)[0]
}

// These go from the smallest phones to a short laptop.
pub const small_screens = [(320, 550), (375, 553), (375, 667), (568, 320), (844, 390), (1366, 650)]
