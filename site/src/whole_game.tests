// Plays whole games on the page, and compares its figures with a plain tally at every step.
import random { Rng }
import test_tabs { BrowserTab, css, wait }
import ./arrow
import ./blame
import ./dealer { GameNumber }
import ./level { Level }
import ./page_helpers { answer, buy, open_game, shift_of, text_of }
import ./point { Point }
import ./puzzle { Puzzle }
import ./round { Round }
import ./sheet { Place, letter }
import ./vector { Vector }

with test_tabs

// The slots that the player would like in one window, and how far out their arrow is.
data Turn { wishes: List<Place>, right: Int, down: Int, reloads: Bool }

// What one window came to. Nothing here is worked out by the game's own scoring.
data Tally { miss: Int, aim: Int, slots: Int, blamed: Text }

fn Tally.points(self) -> Int { @aim - @slots }

fn shown(number: Int) -> Text { "{number}".replace("-", "−") }

fn in_points(number: Int) -> Text {
  "{shown(number)} {if number.abs() == 1 { "point" } else { "points" }}"
}

// The page takes no answer without an arrow.
fn arrow_for(turn: Turn, truth: Vector) -> Vector {
  tip = arrow.toward(Vector { x: truth.x + turn.right, y: truth.y + turn.down })
  if tip == Vector {} { Vector { x: 1 } } else { tip }
}

// The blame's rule is proved, so this only checks that the page asks it about the right slots.
fn blamed(puzzle: Puzzle, open: [Place], tip: Vector) -> Text {
  var round = Round(puzzle)
  for place in open { round.buy(place) }
  blame.culprit(round, arrow.toward(tip)).map(found => "Slot {letter(found.place)}") else "None"
}

fn check_board_is_down(tab: BrowserTab, open: [Place]) {
  letters = open.sorted().map(letter)
  expect text_of(tab, ".slot.open") == letters.join(" | ") and shift_of(tab, ".board").y == 0.0
  expect tab.texts(css(".price")) == List.filled(9 - open.size, Text("−1"))
  expect tab.attribute(css(".glass > svg"), "aria-label")
    == "Stripes slide behind slots {letters.join(", ")}"
}

fn check_sheet_slides_at(tab: BrowserTab, truth: Vector) {
  before = shift_of(tab, ".sheet")
  wait(2s)
  error = shift_of(tab, ".sheet") - before - Point.of(truth) * 2.0
  expect ((error + 300.0).wrapped(600.0) - 300.0).length() < 0.1
}

fn check_diagram_has(tab: BrowserTab, open: [Place]) {
  expect text_of(tab, "figure .tag") == open.map(letter).join(" | ")
  for part in [".band", ".edges", ".suggestion", "#still-possible .blackout"] {
    expect tab.count(css(part)) == open.size
  }

  expect tab.attribute(css(".possible"), "mask") == "url(#still-possible)"
}

fn play_window(tab: BrowserTab, puzzle: Puzzle, turn: Turn, score: Int) -> Tally {
  var open = copy puzzle.opening, slots = 0
  for place in turn.wishes {
    if open.has(place) { continue }
    buy(tab, letter(place))
    open.push(place)
    slots += 1
    expect text_of(tab, ".score") == "Score {shown(score - slots)}"
    expect text_of(tab, ".stake") == "Worth up to {in_points(10 - slots)}"
  }

  if turn.reloads { tab.reload() }
  wait(500ms)
  check_board_is_down(tab, open)

  tip = arrow_for(turn, puzzle.motion)
  answer(tab, tip.x, tip.y)
  if turn.reloads { tab.reload() }
  wait(1.5s)

  miss = (Point.of(tip) - Point.of(puzzle.motion)).length().round().to_int_clamped()
  tally = Tally { miss, aim: max(10 - miss / 5, 0), slots, blamed: blamed(puzzle, open, tip) }
  sum = if slots == 0 { "" } else { "{tally.aim} for aim − {slots.with_noun("slot")} = " }
  expect text_of(tab, ".stake") == sum + in_points(tally.points())
  expect text_of(tab, ".score") == "Score {shown(score + tally.points())}"
  expect text_of(tab, ".blame").starts_with(tally.blamed.replace("None", "No slot") + " misled you")
  expect tab.count(css(".lights")) == 1
  check_sheet_slides_at(tab, puzzle.motion)
  check_diagram_has(tab, open)
  tally
}

fn check_bill(tab: BrowserTab, number: GameNumber, tallies: [Tally]) {
  for i, tally in tallies {
    figures = [tally.miss, tally.aim, -tally.slots, tally.points()].map(shown).join(" ")
    expect tab.texts(css("tbody tr"))[i] == "{Level.all[i].title} {tally.blamed} {figures}"
  }

  total = shown(tallies.sum(tally => tally.points()))
  expect text_of(tab, ".total") == "{total} of 50 points"
  expect text_of(tab, ".score") == "Score {total}"

  tab.click("Copy result")
  lines = (tab.copied() else "").lines()
  points = tallies.map(tally => shown(tally.points())).join(" · ")
  expect lines[1].starts_with("{points} = {total} of 50, ")
    and lines[2].ends_with("/?game={number}")
}

// Returns the game's total.
fn play_game(number: GameNumber, turns: [Turn]) -> Int {
  tab = open_game(number: number)
  tab.set_frame_rate(4)
  var tallies = List<Tally>()
  for i, turn in turns {
    score = tallies.sum(tally => tally.points())
    tallies.push(play_window(tab, dealer.deal(number, Level.all[i]), turn, score))
    tab.click(css("footer button"))
  }

  check_bill(tab, number, tallies)
  tallies.sum(tally => tally.points())
}

fn random_turn(edit rng: Rng) -> Turn {
  var wishes = List<Place>()
  for _ in 0..rng.below(8) { wishes.push(rng.below(9)) }
  Turn { wishes, right: rng.between(-40, 40), down: rng.between(-40, 40), reloads: rng.chance(0.3) }
}

// A game takes several seconds, which is too long for the hundreds that a parameter would get.
test "the page agrees with a plain tally, in random games" {
  set_time_limit(120s)

  var rng = random.new(each(1..=4))
  var turns = List<Turn>()
  for _ in 0..5 { turns.push(random_turn(edit rng)) }
  _ = play_game(rng.between(1, dealer.game_count), turns)
}

test "the worst game buys all 34 slots, and earns nothing to pay for them" {
  set_time_limit(120s)

  turn = Turn { wishes: [8, 7, 6, 5, 4, 3, 2, 1, 0], right: -20, down: 60, reloads: true }
  expect play_game(9999, List.filled(5, turn)) == -34
}

test "the best game buys nothing, and scores 50" {
  set_time_limit(120s)

  turn = Turn { wishes: [], right: 0, down: 0, reloads: false }
  expect play_game(2001, List.filled(5, turn)) == 50
}
