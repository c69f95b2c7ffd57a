// How many degrees a heading is clockwise of the motion, worked out without the dealer's help.
fn degrees_off(heading: Int, motion: Vector) -> F64 {
  bearing = F64(motion.x).atan2(F64(-motion.y)).to_degrees()
  (F64(heading) - bearing + 180.0).floor_mod(360.0) - 180.0
}

fn check_opening(puzzle: Puzzle, level: Level) {
  expect Set.of(puzzle.opening).size == level.opening_size
  expect puzzle.opening.all(place => puzzle.slots[place].shape() == level.shape)

  errors = puzzle.opening.map(place => degrees_off(puzzle.slots[place].heading(), puzzle.motion))
  expect errors.all(error => error.abs() > 14.0)
  expect level.is_lopsided == (errors.all(error => error > 0.0) or errors.all(error => error < 0.0))
}

fn check_legible(puzzle: Puzzle) {
  for slot in puzzle.slots {
    expect arrow.is_on_dial(slot.suggestion(puzzle.motion))
    expect 15.0 < sheet.stripe_period(slot, puzzle.motion) <= 33.0
  }
}

// A snap takes the sheet back by one stroke. With real sines, which are what the page draws by,
// that has to be a whole number of periods, to within a twentieth of a millimetre.
fn check_snap(puzzle: Puzzle) {
  seconds = F64(sheet.stroke_ms(puzzle.motion)) / 1000.0
  for slot in puzzle.slots {
    across = F64(slot.across).to_radians()
    jump = (F64(puzzle.motion.x) * across.sin() - F64(puzzle.motion.y) * across.cos()) * seconds
    period = sheet.stripe_period(slot, puzzle.motion)
    expect jump.is_near((jump / period).round() * period, 0.05)
  }
}

test "every game deals five legible windows that suit their levels, and hide their snaps" {
  set_time_limit(120s)

  level = each(Level.all)
  for number in 1..=game_count {
    puzzle = deal(number, level)
    check_opening(puzzle, level)
    check_legible(puzzle)
    check_snap(puzzle)
  }
}

test "a number always deals the same, and the next deals something else" {
  expect deal(7, :trim) == deal(7, :trim)
  expect deal(7, :trim).motion != deal(8, :trim).motion
  expect deal(7, :trim).motion != deal(7, :sides).motion
}

test "the days count up from the start of 2027, and wrap round" {
  expect number_for(Date { year: 2027, month: 1, day: 1 }) == 1
  expect number_for(Date { year: 2027, month: 2, day: 1 }) == 32
  expect number_for(Date { year: 2026, month: 12, day: 31 }) == game_count
}
