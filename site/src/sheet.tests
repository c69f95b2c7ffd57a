test "places run in reading order" {
  expect letter(0) == "A" and slot_centre(0) == Vector { x: 100, y: 100 }
  expect letter(5) == "F" and slot_centre(5) == Vector { x: 500, y: 300 }
  expect letter(8) == "I" and patch_corner(8) == Vector { x: 400, y: 400 }
}

test "a stroke is 48 mm along the faster axis, and is centred on the slots" {
  motion = Vector { x: 30, y: -60 }
  expect stroke_ms(motion) == 800
  expect offset(motion, 0) == Vector { x: -12_000, y: 24_000 }
  expect offset(motion, 800) == Vector { x: 12_000, y: -24_000 }
}

test "a stroke moves the stripes by a whole number of periods" {
  motion = Vector { x: 30, y: -60 }
  expect stripe_period(Slot { across: 0 }, motion) == 24.0   // 48 mm is two periods.
  expect stripe_period(Slot { across: 90 }, motion) == 24.0  // 24 mm is one.
  expect stripe_period(Slot { across: 30 }, motion).is_near(26.784, 0.001)
}
