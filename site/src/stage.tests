const motion = Vector { x: 60, y: 0 }

fn slide_for(edit stage: Stage, tenths_of_a_second: Int) {
  for _ in 0..tenths_of_a_second { stage.slide(100) }
}

test "behind the board, the sheet snaps back after each stroke" {
  var stage = Stage(motion)
  slide_for(edit stage, 7)
  expect stage.offset().x == 18_000
  slide_for(edit stage, 2)
  expect stage.offset().x == -18_000
}

test "in the open the sheet slides on, and it's back in its stroke when the board lands" {
  var stage = Stage(motion)
  stage.raise_board(200)
  slide_for(edit stage, 50)
  expect not stage.is_board_down() and stage.offset().x == 276_000

  stage.lower_board(150)
  expect not stage.is_board_down() and stage.offset().x == 276_000
  stage.lower_board(150)
  expect stage.is_board_down() and stage.offset().x == -12_000
}

test "the board stops at the top" {
  var stage = Stage(motion)
  for _ in 0..10 { stage.raise_board(250) }
  expect stage.lifted_ms == lift_ms
}
