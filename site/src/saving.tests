import test_tabs { TabStorageArea, open_blank_tab, wait }
import ./page_helpers { answer, buy, open_game, text_of }

with test_tabs

test "a reload doesn't refund a slot, or take back an answer" {
  tab = open_game()
  buy(tab, "A")
  tab.reload()
  expect text_of(tab, ".slot.open") == "A | C | F | G" and text_of(tab, ".score") == "Score −1"

  answer(tab, 20, -52)
  tab.reload()
  expect text_of(tab, "h2") == "A close shave. 13 mm/s out." and text_of(tab, ".score") == "Score 7"
}

test "each game keeps its own moves" {
  tab = open_game()
  buy(tab, "A")
  tab.visit("/?game=2")
  expect text_of(tab, ".score") == "Score 0"
  tab.back()
  expect text_of(tab, ".score") == "Score −1"
}

// This is as the first version of the page wrote it. Game 2001's first sheet slides at (51, 29),
// and game 9999's at (17, -43), (-38, 0), (34, -64), (-63, -41) and (35, -57).
const old_diary = `{"games":[[2001,[{"buy":1},{"answer":{"x":45,"y":21}}]],[9999,[`
  + `{"buy":0},{"answer":{"x":20,"y":-47}},"go_on",{"answer":{"x":-38,"y":0}},"go_on",`
  + `{"buy":8},{"buy":4},{"answer":{"x":34,"y":-44}},"go_on",{"answer":{"x":-51,"y":-46}},"go_on",`
  + `{"answer":{"x":35,"y":-27}},"go_on"]]]}`

test "games that were saved long ago come back as they were left" {
  tab = open_blank_tab()
  tab.store(:local, "diary", old_diary)
  tab.visit("/?game=2001")
  expect text_of(tab, ".slot.open") == "B | F | G | H" and text_of(tab, ".score") == "Score 7"
  expect text_of(tab, "h2") == "A close shave. 10 mm/s out."

  tab.visit("/?game=9999")
  expect text_of(tab, "tbody tr > :nth-child(3)") == "5 | 0 | 20 | 13 | 30"
  expect text_of(tab, "tbody tr > :last-child") == "8 | 10 | 4 | 8 | 4"
  expect text_of(tab, ".total") == "34 of 50 points"
}

test "a game from long ago can be played on, which loses none of the others" {
  tab = open_blank_tab()
  tab.store(:local, "diary", old_diary)
  tab.visit("/?game=2001")
  wait(1.5s)
  tab.click("Next window")
  tab.reload()
  expect text_of(tab, ".eyebrow") == "Window 2 of 5" and text_of(tab, ".score") == "Score 7"

  tab.visit("/?game=9999")
  expect text_of(tab, ".total") == "34 of 50 points" and tab.stored(:local, "diary") == old_diary
}

test "a game can be played when what's saved is damaged" {
  tab = open_game()
  tab.store(each(TabStorageArea.local, TabStorageArea.unsent), "diary", "\{\"games\": 7")
  tab.reload()
  buy(tab, "A")
  expect text_of(tab, ".score") == "Score −1"
}

test "a game can be played when nothing can be saved" {
  tab = open_game()
  tab.set_storage_full(true)
  buy(tab, "A")
  buy(tab, "B")
  answer(tab, 32, -57)
  expect text_of(tab, ".score") == "Score 8"
}
