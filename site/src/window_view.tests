// These tests work from what's drawn, since no claim covers a view.
import test_tabs { BrowserTab, css, wait }
import ./dealer
import ./page_helpers { answer, buy, number_in, numbers_in, open_game, shift_of }
import ./point { Point, polar }

with test_tabs

// A slot's outline is two semicircles, joined by straight lines.
data Outline { front: Point, back: Point, radius: F64 }

fn read_outline(tab: BrowserTab, place: Place) -> Outline {
  n = numbers_in(tab, ".slot.ink-{place} .rim", "d")
  Outline {
    front: Point { x: n[0] + n[7], y: n[1] + n[8] } / 2.0,
    back: Point { x: n[9] + n[16], y: n[10] + n[17] } / 2.0,
    radius: n[2],
  }
}

// Seams are 8 wide, and come every 200 from wherever the sheet has slid to.
fn crosses_a_seam(from: F64, to: F64, radius: F64, shift: F64) -> Bool {
  first = ((min(from, to) - radius - 4.0 - shift) / 200.0).floor()
  first != ((max(from, to) + radius + 4.0 - shift) / 200.0).floor()
}

fn shows_a_seam(outline: Outline, shift: Point) -> Bool {
  crosses_a_seam(outline.front.x, outline.back.x, outline.radius, shift.x)
    or crosses_a_seam(outline.front.y, outline.back.y, outline.radius, shift.y)
}

// How far the sheet is from home, in the copy of the patchwork that's behind the board.
fn sheet_offset(tab: BrowserTab) -> Point {
  (shift_of(tab, ".sheet") + 300.0).wrapped(600.0) - 300.0
}

test "a slot opens for one point" {
  tab = open_game()
  expect tab.texts(css(".slot.open")) == ["C", "F", "G"] and tab.count(css(".shutter.open")) == 3
  expect tab.texts(css(".score")) == ["Score 0"]

  buy(tab, "B")
  expect tab.texts(css(".slot.open")) == ["B", "C", "F", "G"]
  expect tab.count(css(".shutter.open")) == 4 and tab.count(css(".price")) == 5
  expect tab.texts(css(".score")) == ["Score −1"]
}

test "each slot is cut along the direction that it suggests" {
  tab = open_game()
  for place, slot in dealer.deal(1, :trim).slots {
    outline = read_outline(tab, place)
    length = if slot.shape() == :round { 0.0 } else { 100.0 }
    error = outline.front - outline.back - polar(F64(slot.heading()), length)
    expect error.x.hypot(error.y) < 0.1
  }
}

test "each slot has its own patch behind it, striped from corner to corner" {
  tab = open_game()
  for place, slot in dealer.deal(1, :trim).slots {
    patch = ".sheet > :last-child .patch.ink-{place}"
    outline = read_outline(tab, place)
    middle = Point { x: number_in(tab, patch, "x"), y: number_in(tab, patch, "y") } + 100.0
    expect ((outline.front + outline.back) / 2.0 - middle).length() < 0.1
    expect numbers_in(tab, "{patch} .stripes", "transform") == [100.0, 100.0, F64(slot.across)]

    // A patch's corners are 142 from its middle.
    expect number_in(tab, "{patch} .stripes", "stroke-width") / 2.0 >= 142.0
    expect numbers_in(tab, "{patch} .stripes", "d")[1..].all(end => end.abs() >= 142.0)
  }
}

test "a price lies on its slot, and opens the shutter that's there" {
  tab = open_game()
  rim = tab.bounding_box(css(".slot.ink-7 .rim"))
  price = tab.bounding_box("Open slot H for 1 point")
  expect (price.x + price.width / 2.0).is_near(rim.x + rim.width / 2.0, 1.0)
  expect (price.y + price.height / 2.0).is_near(rim.y + rim.height / 2.0, 1.0)

  // Slot H's centre is at (300, 500), and a shutter is 150 wide.
  shutter = css(".shutter.open[x='225'][y='425']")
  expect tab.count(shutter) == 0
  buy(tab, "H")
  expect tab.count(shutter) == 1
}

test "no seam is drawn behind a slot" {
  set_time_limit(120s)

  tab = open_game()
  tab.set_frame_rate(60)
  outlines = List.filled_by(9, place => read_outline(tab, place))
  for _ in 0..150 {
    wait(17ms)
    shift = shift_of(tab, ".sheet")
    expect not outlines.any(outline => shows_a_seam(outline, shift))
  }
}

test "the stripes move just as the true motion would move them, even when the sheet snaps back" {
  tab = open_game()
  motion = Point.of(dealer.deal(1, :trim).motion)
  wait(1s)
  start = sheet_offset(tab)
  wait(3s)
  skipped = motion * 3.0 - (sheet_offset(tab) - start)
  expect skipped.x.hypot(skipped.y) > 100.0

  for place in 0..9 {
    stripes = ".sheet > :last-child .ink-{place} .stripes"
    across = polar(numbers_in(tab, stripes, "transform")[2], 1.0)
    period = 2.0 * numbers_in(tab, stripes, "stroke-dasharray")[0]
    periods = (skipped.x * across.x + skipped.y * across.y) / period
    expect periods.is_near(periods.round(), 0.01)
  }
}

test "the shutters are closed whenever the board is off its rest" {
  tab = open_game()
  always(
    () => shift_of(tab, ".board").y == 0.0 or tab.count(css(".shutter.open")) == 0,
    () => {
      answer(tab, 5, 0)
      expect shift_of(tab, ".board").y == -584.0 and tab.count(css(".price")) == 0
      wait(4s)
      tab.click("Lower the board and look again")
      wait(1.5s)
    },
  )

  expect tab.count(css(".shutter.open")) == 3 and tab.count(css(".price")) == 0
  for place in 0..9 {
    expect not shows_a_seam(read_outline(tab, place), shift_of(tab, ".sheet"))
  }
}

// The outlines that the sheet is cropped to, or none if all of it is drawn.
fn sheet_crop(tab: BrowserTab) -> List<Text>? {
  if tab.count(css("[clip-path='url(#openings)'] .sheet")) == 0 { return none }
  outlines_in(tab, "#openings path").sorted()
}

fn outlines_in(tab: BrowserTab, selector: Str) -> List<Text> {
  path = tab.attribute(css(selector), "d") else panic("{selector} has no path")
  path.split('Z').list().filter(part => not part.is_blank()).map(part => Text(part.trim()))
}

fn rims_of(tab: BrowserTab, places: [Place]) -> List<Text> {
  places.flat_map(place => outlines_in(tab, ".slot.ink-{place} .rim")).sorted()
}

test "the sheet is drawn only in the open slots while the board is down, and whole otherwise" {
  tab = open_game()
  expect sheet_crop(tab) == rims_of(tab, [2, 5, 6])
  buy(tab, "B")
  open_rims = rims_of(tab, [1, 2, 5, 6])
  always(
    () => sheet_crop(tab) == if shift_of(tab, ".board").y == 0.0 { some(open_rims) } else { none },
    () => {
      answer(tab, 5, 0)
      expect sheet_crop(tab) is none
      tab.click("Lower the board and look again")
      wait(1.5s)
      expect sheet_crop(tab) == open_rims
    },
  )
}

test "in the open, the sheet slides at its true velocity" {
  tab = open_game()
  answer(tab, 5, 0)
  before = shift_of(tab, ".sheet")
  wait(3s)
  moved = (shift_of(tab, ".sheet") - before).wrapped(600.0)
  expect (moved - Point { x: 3.0 * 32.0, y: 600.0 - 3.0 * 57.0 }).length() < 0.1
}

test "Pause stops the sheet, but the board still lifts" {
  tab = open_game()
  tab.click("Pause")
  before = shift_of(tab, ".sheet")
  answer(tab, 5, 0)
  expect shift_of(tab, ".sheet") == before and shift_of(tab, ".board").y == -584.0
  tab.click("Play")
  wait(300ms)
  expect shift_of(tab, ".sheet") != before
}
