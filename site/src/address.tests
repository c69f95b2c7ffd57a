import test_tabs { BrowserTab, css, open_blank_tab, open_tab, role, wait }
import ./diary_helpers { save_moves }
import ./page_helpers { answer, arrow_reading, buy, open_game, text_of }

with test_tabs

// A test's clock starts on 1 March 2027, which is day 60.
test "the address picks the game, and today's stands in for anything else" {
  tab = open_tab("/?game=60")
  todays = tab.attribute(css(".face"), "d")
  for address in ["/", "/?game=0", "/?game=10000", "/?game=soon"] {
    tab.visit(address)
    expect text_of(tab, ".game-name") == "Today’s game"
      and tab.attribute(css(".face"), "d") == todays
  }

  tab.visit("/?game=61")
  expect text_of(tab, ".game-name") == "Game 61" and tab.attribute(css(".face"), "d") != todays
}

test "today's game goes by the player's own date, and stays past midnight" {
  // It's just after 23:00 on 28 February in Honolulu, which is day 59.
  tab = open_blank_tab()
  tab.set_time_zone("Pacific/Honolulu")
  tab.visit("/?game=59")
  tab.set_frame_rate(1)
  expect text_of(tab, ".game-name") == "Today’s game"

  tab.visit("/")
  buy(tab, "A")
  tab.hide()
  wait(2h)
  tab.show()
  expect text_of(tab, ".score") == "Score −1"
  tab.reload()
  expect text_of(tab, ".score") == "Score −1" and tab.address() == "/?game=59"
}

const todays_link = "Play today's game"

fn pass_time(tab: BrowserTab, time: Duration) {
  tab.hide()
  wait(time)
  tab.show()
}

// Opens the page at 23:50 on day 60.
fn open_late(address: Str) -> BrowserTab {
  tab = open_blank_tab()
  wait(14h + 50m)
  tab.visit(address)
  tab.set_frame_rate(2)
  tab
}

fn standing(tab: BrowserTab) -> Text { text_of(tab, ".game-name, .score, .slot.open") }

test "a game with a move in it outlasts midnight and a reload, and offers today's" {
  tab = open_late("/")
  buy(tab, "A")
  expect tab.address() == "/?game=60" and tab.count(role(:link)) == 0
  open = text_of(tab, ".slot.open")

  pass_time(tab, 20m)
  expect standing(tab) == "Game 60 | Score −1 | {open}" and tab.is_visible(todays_link)
  tab.reload()
  expect standing(tab) == "Game 60 | Score −1 | {open}" and tab.address() == "/?game=60"

  tab.click(todays_link)
  expect standing(tab) == "Today’s game | Score 0 | A | B | D" and tab.address() == "/?game=61"
  expect not tab.is_visible(todays_link)
}

test "a game that has no move in it gives way to the new day's, at a reload" {
  tab = open_late("/")
  pass_time(tab, 20m)
  tab.reload()
  expect standing(tab) == "Today’s game | Score 0 | A | B | D" and tab.address() == "/"
}

test "today's game takes nothing with it from the one that was left, nor brings anything Back" {
  tab = open_game(number: 7)
  tab.resize(320, 550)
  tab.press_in(css("#dial"), "up")
  tab.click(todays_link)
  expect tab.address() == "/?game=60" and arrow_reading(tab) == "No arrow yet"
  tab.press_in(css("#dial"), "up")
  tab.back()
  expect tab.address() == "/?game=7" and arrow_reading(tab) == "No arrow yet"
}

test "putting the number in the address adds no step for Back" {
  tab = open_game(number: 7)
  tab.visit("/")
  buy(tab, "A")
  expect tab.address() == "/?game=60"
  tab.back()
  expect tab.address() == "/?game=7"
}

// The ways that the game on screen can come to have a move in it.
type Start = bought | answered | in_another_tab | before_opening

test "however a game came by a move, and whatever the address was, no reload takes it away" {
  set_time_limit(120s)

  (address, start) = (each("/", "/?game=0", "/?from=friend", "/?game=7"), each(Start.all))
  is_past_midnight = each(false, true)
  played = if address == "/?game=7" { 7 } else { 60 }

  tab = open_late(address)
  if start == :before_opening {
    save_moves(tab, played, [:buy(0)], is_heard: false)
    tab.reload()
  }

  if is_past_midnight { pass_time(tab, 20m) }
  match start {
    :bought => buy(tab, "A")
    :answered => answer(tab, 5, 0)
    :in_another_tab => save_moves(tab, played, [:buy(0)])
    :before_opening => {}
  }

  before = text_of(tab, ".score, .slot.open, h2")
  pass_time(tab, 20m)
  tab.reload()
  expect text_of(tab, ".score, .slot.open, h2") == before and tab.address() == "/?game={played}"
}

test "an open page keeps its game, and is never a minute out about whether that's today's" {
  (address, played) = each(("/", 60), ("/?game=60", 60), ("/?game=61", 61), ("/?game=7", 7))
  tab = open_late(address)
  board = tab.attribute(css(".face"), "d")

  // These are at 23:59 on day 60, and just before 00:01 on each of the next two.
  for (time, today) in [(9m, 60), (110s, 61), (24h, 62)] {
    pass_time(tab, time)
    name = if played == today { "Today’s game" } else { "Game {played}" }
    expect text_of(tab, ".game-name") == name and tab.is_visible(todays_link) == (played != today)
    expect played == today or tab.attribute(todays_link, "href") == "?game={today}"
    expect tab.attribute(css(".face"), "d") == board and tab.address() == address
  }
}
