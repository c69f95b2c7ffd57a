const rightward = Vector { x: 60 }

test "a round slot suggests a motion that's square to its stripes" {
  expect Slot { across: 30 }.suggestion(rightward) == Vector { x: 15, y: -26 }
  expect Slot { across: 90 }.suggestion(rightward) == rightward
}

test "an upright slot turns a sideways slide into a climb, as a barber's pole does" {
  pole = Slot { across: 40, lean: -40 }
  expect pole.shape() == :long and pole.heading() == 0
  expect pole.suggestion(rightward) == Vector { x: 0, y: -50 }
}

test "a slot can't tell its suggestion from the truth" (slot: Slot, x: i8, y: i8) {
  motion = Vector { x, y }

  // A suggestion is rounded to whole millimetres a second, which moves it by under 0.71.
  expect (slot.reading(slot.suggestion(motion)) - slot.reading(motion)).abs() < 710
}

test "the stripes' speed is rounded with halves away from zero" {
  expect [5, 1, -1, -5].map(x => Slot { across: 30 }.stripe_speed(Vector { x })) == [3, 1, -1, -3]
}

test "stripes that face opposite ways aren't different" {
  expect are_clearly_different(Slot { across: 350 }, Slot { across: 30 })
  expect not are_clearly_different(Slot { across: 350 }, Slot { across: 20 })
  expect not are_clearly_different(Slot { across: 10 }, Slot { across: 190 })
  expect not are_clearly_different(Slot { across: 10 }, Slot { across: 160 })
}

// The sheet does 36.497 mm/s, and the table of sines makes the stripes' speed 36.504.
test "stripes and their round slot have the sheet's speed, if theirs would round to more" {
  (slot, motion) = (Slot { across: 10 }, Vector { x: 6, y: -36 })
  expect slot.stripe_speed(motion) == 36 and slot.suggested_speed(motion) == 36
}
