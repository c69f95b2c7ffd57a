import test_tabs { BrowserTab, TabStorageArea, css, open_blank_tab, open_tab, role, wait }
import ./page_helpers { answer, buy, open_game, shift_of, text_of }
import ./sheet

with test_tabs

// A test's clock starts on 1 March 2027, which is day 60.
test "the address picks the game, and today's stands in for anything else" {
  tab = open_tab("/?game=60")
  todays = tab.attribute(css(".face"), "d")
  for address in ["/", "/?game=0", "/?game=10000", "/?game=soon"] {
    tab.visit(address)
    expect text_of(tab, ".game-name") == "Today’s game"
      and tab.attribute(css(".face"), "d") == todays
  }

  tab.visit("/?game=61")
  expect text_of(tab, ".game-name") == "Game 61" and tab.attribute(css(".face"), "d") != todays
}

test "today's game goes by the player's own date, and stays past midnight" {
  // It's just after 23:00 on 28 February in Honolulu, which is day 59.
  tab = open_blank_tab()
  tab.set_time_zone("Pacific/Honolulu")
  tab.visit("/?game=59")
  tab.set_frame_rate(1)
  expect text_of(tab, ".game-name") == "Today’s game"

  tab.visit("/")
  buy(tab, "A")
  tab.hide()
  wait(2h)
  tab.show()
  expect text_of(tab, ".score") == "Score −1"
  tab.reload()
  expect text_of(tab, ".score") == "Score −1" and tab.address() == "/?game=59"
}

const todays_link = "Play today's game"

fn pass_time(tab: BrowserTab, time: Duration) {
  tab.hide()
  wait(time)
  tab.show()
}

// Opens the page at 23:50 on day 60.
fn open_late(address: Str) -> BrowserTab {
  tab = open_blank_tab()
  wait(14h + 50m)
  tab.visit(address)
  tab.set_frame_rate(2)
  tab
}

fn standing(tab: BrowserTab) -> Text { text_of(tab, ".game-name, .score, .slot.open") }

test "a game with a move in it outlasts midnight and a reload, and offers today's" {
  tab = open_late("/")
  buy(tab, "A")
  expect tab.address() == "/?game=60" and tab.count(role(:link)) == 0
  open = text_of(tab, ".slot.open")

  pass_time(tab, 20m)
  expect standing(tab) == "Game 60 | Score −1 | {open}" and tab.is_visible(todays_link)
  tab.reload()
  expect standing(tab) == "Game 60 | Score −1 | {open}" and tab.address() == "/?game=60"

  tab.click(todays_link)
  expect standing(tab) == "Today’s game | Score 0 | A | B | D" and tab.address() == "/?game=61"
  expect not tab.is_visible(todays_link)
}

test "a game that has no move in it gives way to the new day's, at a reload" {
  tab = open_late("/")
  pass_time(tab, 20m)
  tab.reload()
  expect standing(tab) == "Today’s game | Score 0 | A | B | D" and tab.address() == "/"
}

test "today's game takes nothing with it from the one that was left, nor brings anything Back" {
  tab = open_game(number: 7)
  tab.resize(320, 550)
  tab.press_in(css("#dial"), "up")
  tab.click(todays_link)
  expect tab.address() == "/?game=60" and text_of(tab, ".reading") == "No arrow yet"
  tab.press_in(css("#dial"), "up")
  tab.back()
  expect tab.address() == "/?game=7" and text_of(tab, ".reading") == "No arrow yet"
}

test "putting the number in the address adds no step for Back" {
  tab = open_game(number: 7)
  tab.visit("/")
  buy(tab, "A")
  expect tab.address() == "/?game=60"
  tab.back()
  expect tab.address() == "/?game=7"
}

// The ways that the game on screen can come to have a move in it.
type Start = bought | answered | in_another_tab | before_opening

test "however a game came by a move, and whatever the address was, no reload takes it away" {
  set_time_limit(120s)

  (address, start) = (each("/", "/?game=0", "/?from=friend", "/?game=7"), each(Start.all))
  is_past_midnight = each(false, true)
  played = if address == "/?game=7" { 7 } else { 60 }
  diary = "\{\"games\":[[{played},[\{\"buy\":0\}]]]\}"

  tab = open_late(address)
  if start == :before_opening {
    tab.store(:unsent, "diary", diary, is_heard: false)
    tab.reload()
  }

  if is_past_midnight { pass_time(tab, 20m) }
  match start {
    :bought => buy(tab, "A")
    :answered => answer(tab, 5, 0)
    :in_another_tab => tab.store(:unsent, "diary", diary)
    :before_opening => {}
  }

  before = text_of(tab, ".score, .slot.open, h2")
  pass_time(tab, 20m)
  tab.reload()
  expect text_of(tab, ".score, .slot.open, h2") == before and tab.address() == "/?game={played}"
}

test "an open page keeps its game, and is never a minute out about whether that's today's" {
  (address, played) = each(("/", 60), ("/?game=60", 60), ("/?game=61", 61), ("/?game=7", 7))
  tab = open_late(address)
  board = tab.attribute(css(".face"), "d")

  // These are at 23:59 on day 60, and just before 00:01 on each of the next two.
  for (time, today) in [(9m, 60), (110s, 61), (24h, 62)] {
    pass_time(tab, time)
    name = if played == today { "Today’s game" } else { "Game {played}" }
    expect text_of(tab, ".game-name") == name and tab.is_visible(todays_link) == (played != today)
    expect played == today or tab.attribute(todays_link, "href") == "?game={today}"
    expect tab.attribute(css(".face"), "d") == board and tab.address() == address
  }
}

test "a reload doesn't refund a slot, or take back an answer" {
  tab = open_game()
  buy(tab, "A")
  tab.reload()
  expect text_of(tab, ".slot.open") == "A | C | F | G" and text_of(tab, ".score") == "Score −1"

  answer(tab, 20, -52)
  tab.reload()
  expect text_of(tab, "h2") == "A close shave. 13 mm/s out." and text_of(tab, ".score") == "Score 7"
}

test "each game keeps its own moves" {
  tab = open_game()
  buy(tab, "A")
  tab.visit("/?game=2")
  expect text_of(tab, ".score") == "Score 0"
  tab.back()
  expect text_of(tab, ".score") == "Score −1"
}

// This is as the first version of the page wrote it. Game 2001's first sheet slides at (51, 29),
// and game 9999's at (17, -43), (-38, 0), (34, -64), (-63, -41) and (35, -57).
const old_diary = `{"games":[[2001,[{"buy":1},{"answer":{"x":45,"y":21}}]],[9999,[`
  + `{"buy":0},{"answer":{"x":20,"y":-47}},"go_on",{"answer":{"x":-38,"y":0}},"go_on",`
  + `{"buy":8},{"buy":4},{"answer":{"x":34,"y":-44}},"go_on",{"answer":{"x":-51,"y":-46}},"go_on",`
  + `{"answer":{"x":35,"y":-27}},"go_on"]]]}`

test "games that were saved long ago come back as they were left" {
  tab = open_blank_tab()
  tab.store(:local, "diary", old_diary)
  tab.visit("/?game=2001")
  expect text_of(tab, ".slot.open") == "B | F | G | H" and text_of(tab, ".score") == "Score 7"
  expect text_of(tab, "h2") == "A close shave. 10 mm/s out."

  tab.visit("/?game=9999")
  expect text_of(tab, "tbody tr > :nth-child(3)") == "5 | 0 | 20 | 13 | 30"
  expect text_of(tab, "tbody tr > :last-child") == "8 | 10 | 4 | 8 | 4"
  expect text_of(tab, ".total") == "34 of 50 points"
}

test "a game from long ago can be played on, which loses none of the others" {
  tab = open_blank_tab()
  tab.store(:local, "diary", old_diary)
  tab.visit("/?game=2001")
  wait(1.5s)
  tab.click("Next window")
  tab.reload()
  expect text_of(tab, ".eyebrow") == "Window 2 of 5" and text_of(tab, ".score") == "Score 7"

  tab.visit("/?game=9999")
  expect text_of(tab, ".total") == "34 of 50 points" and tab.stored(:local, "diary") == old_diary
}

test "two tabs play one game" {
  (left, right) = (open_game(), open_game())
  buy(left, "A")
  buy(right, "B")
  expect text_of(left, ".score") == "Score −2" and text_of(right, ".score") == "Score −2"
  answer(right, 32, -57)
  expect text_of(left, "h2") == "Razor sharp! Dead on."
}

test "a tab that has fallen behind doesn't spend a point on a window that it hasn't shown" {
  ahead = open_game()
  answer(ahead, 32, -57)
  ahead.click("Next window")

  behind = open_tab("/?game=1", browser: "other")
  behind.store(:unsent, "diary", ahead.stored(:unsent, "diary"), is_heard: false)
  buy(behind, "A")
  expect text_of(behind, ".eyebrow") == "Window 2 of 5" and text_of(behind, ".score") == "Score 10"
}

test "two tabs that buy the same slot pay for it once" {
  (left, right) = (open_game(), open_tab("/?game=1", browser: "other"))
  buy(left, "A")
  right.store(:unsent, "diary", left.stored(:unsent, "diary"), is_heard: false)
  buy(right, "A")
  expect text_of(right, ".slot.open") == "A | C | F | G" and text_of(right, ".score") == "Score −1"
}

test "a tab that has fallen behind doesn't erase what another has spent on a different game" {
  (ahead, behind) = (open_game(number: 7), open_tab("/?game=1", browser: "other"))
  buy(ahead, "A")
  behind.store(:unsent, "diary", ahead.stored(:unsent, "diary"), is_heard: false)
  buy(behind, "A")
  expect text_of(behind, ".score") == "Score −1"
  behind.visit("/?game=7")
  expect text_of(behind, ".score") == "Score −1"
}

test "a game can be played when what's saved is damaged" {
  tab = open_game()
  tab.store(each(TabStorageArea.local, TabStorageArea.unsent), "diary", "\{\"games\": 7")
  tab.reload()
  buy(tab, "A")
  expect text_of(tab, ".score") == "Score −1"
}

test "a game can be played when nothing can be saved" {
  tab = open_game()
  tab.set_storage_full(true)
  buy(tab, "A")
  buy(tab, "B")
  answer(tab, 32, -57)
  expect text_of(tab, ".score") == "Score 8"
}

// A frozen tab hears nothing, so it misses the site's data being cleared and the game played again.
test "a tab that slept on its diagram wakes to the same window with fewer slots" {
  tab = open_game()
  buy(tab, "A")
  answer(tab, 5, 0)
  wait(3s)

  tab.store(:unsent, "diary", `{"games":[[1,[{"answer":{"x":32,"y":-57}}]]]}`, is_heard: false)
  tab.click("Next window")
  wait(4s)
  expect text_of(tab, "h2") == "Razor sharp! Dead on."
    and text_of(tab, "figure .tag") == "F | G | C"
}

// Game 1's first window opens with F, G and C. These are ways that it may have been played.
data Past { bought: List<Int>, is_answered: Bool }

const pasts: List<Past> = [
  Past { bought: [], is_answered: false },
  Past { bought: [3, 0], is_answered: false },
  Past { bought: [], is_answered: true },
  Past { bought: [4], is_answered: true },
  Past { bought: [0, 1, 8], is_answered: true },
]

fn save_elsewhere(tab: BrowserTab, past: Past) {
  var made = past.bought.map(place => "\{\"buy\":{place}\}")
  if past.is_answered { made.push(`{"answer":{"x":5,"y":0}}`) }
  tab.store(:unsent, "diary", "\{\"games\":[[1,[{made.join(",")}]]]\}")
}

test "whatever a tab was showing, it plays on from any moves that take the place of its own" {
  set_time_limit(120s)

  (before, after) = (each(pasts), each(pasts))
  tab = open_game()
  tab.set_frame_rate(4)
  save_elsewhere(tab, before)
  wait(4s)
  if before.is_answered { tab.click("Lower the board and look again") }

  save_elsewhere(tab, after)
  if not after.is_answered {
    answer(tab, 5, 0)
    expect shift_of(tab, ".board").y == -584.0
  }

  wait(4s)
  letters = ([5, 6, 2] + after.bought).map(place => Text(sheet.letter(place)))
  expect tab.texts(css("figure .tag")) == letters
    and tab.texts(css(".slot.open")) == letters.sorted()
  expect text_of(tab, "h2") == "Fleeced! 63 mm/s out."
}
