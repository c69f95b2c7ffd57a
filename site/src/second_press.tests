import test_tabs { css, wait }
import ./diary_helpers { save_moves }
import ./page_helpers { drag_arrow, open_game, small_screens, text_of }
import ./vector { Vector }

with test_tabs

test "a double click on Next window does nothing in the next window" {
  set_time_limit(120s)

  tab = open_game(number: 7)
  tab.set_frame_rate(2)
  for (width, height) in small_screens {
    tab.resize(width, height)
    save_moves(tab, 7, [:answer(Vector { x: 30, y: -40 })])
    wait(1.5s)
    tab.double_click("Next window")
    expect text_of(tab, ".eyebrow, .reading") == "Window 2 of 5 | No arrow yet"
    expect text_of(tab, ".slot.open") == "E | H" and text_of(tab, ".score") == "Score 10"
  }
}

test "the dial takes a press half a second after a click, or at once if it's elsewhere" {
  is_elsewhere = each(false, true)
  tab = open_game(number: 7)
  tab.click("How it works")
  wait(1s)

  // The dial's right side shows beside the help, and a click there closes it.
  (disc, help) = (tab.bounding_box(css(".disc")), tab.bounding_box(css("dialog")))
  tab.point_at(
    css("dialog"),
    disc.x + disc.width - 10.0 - help.x,
    disc.y + disc.height / 2.0 - help.y,
  )
  tab.pointer_down()
  tab.pointer_up()
  if is_elsewhere {
    drag_arrow(tab, 0, -40)
  } else {
    wait(500ms)
    tab.pointer_down()
    tab.pointer_up()
  }

  expect text_of(tab, ".reading").starts_with("Your arrow: ")
}
