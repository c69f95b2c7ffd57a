import test_tabs { css, wait }
import ./page_helpers { open_game, save_game_7, small_screens, text_of }

with test_tabs

const good_answer = `{"answer":{"x":30,"y":-40}}`

test "a double click on Next window does nothing in the next window" {
  set_time_limit(120s)

  tab = open_game(number: 7)
  tab.set_frame_rate(2)
  for (width, height) in small_screens {
    tab.resize(width, height)
    save_game_7(tab, [good_answer])
    wait(1.5s)
    tab.double_click("Next window")
    expect text_of(tab, ".eyebrow, .reading") == "Window 2 of 5 | No arrow yet"
    expect text_of(tab, ".slot.open") == "E | H" and text_of(tab, ".score") == "Score 10"
  }
}
