import random
import ./dealer
import ./level { Level }
import ./round { Round }

// Each line is the direction that its stripes advance toward, and its speed.
fn aim_at(lines: [(Angle, Int)]) -> (Int, Int)? {
  best = try best_fit(lines.map(((across, speed)) => ChalkLine { place: 0, across, speed }))
  (best.x, best.y)
}

test "it takes two lines to aim" {
  expect aim_at([]) is none and aim_at([(30, 45)]) is none
  expect aim_at([(30, 45), (70, 47)]) == some((39, -30))
}

test "three lines that don't meet are each missed a little" {
  expect aim_at([(30, 45), (70, 47), (340, 28)]) == some((32, -39))
}

test "lines that cross off the dial give the best arrow that's on it" {
  expect aim_at([(30, -89), (70, 94)]) == some((66, 75))
}

test "lines that cross in the middle give an arrow that can be submitted" {
  // All four arrows of length 1 tie, and the highest wins.
  expect aim_at([(0, 0), (90, 0)]) == some((0, -1))

  // Left and right tie, and fit better than up or down.
  expect aim_at([(10, 0), (350, 0)]) == some((-1, 0))
}

test "the shortest arrow wins a tie, even if another is higher or further left" {
  // These are 10 and 11 up, so every arrow in those two rows fits as well as any other.
  expect aim_at([(0, 10), (0, 11)]) == some((0, -10))
  expect aim_at([(270, 10), (270, 11)]) == some((-10, 0))
}

// A slow model, from the ticket's words. It tries the arrows from the top down and from the left,
// so that the first of the shortest is the one to keep.
fn plain_aim(lines: [(Angle, Int)]) -> (Int, Int) {
  var best = (0, 0), least = (Int.max_value(), 0)
  for y in -100..=100 {
    for x in -100..=100 {
      if not (0 < x * x + y * y <= 10_000) { continue }
      var sum = 0
      for (across, speed) in lines {
        sum += (angle.unit(across).x * x + angle.unit(across).y * y - 1000 * speed).pow(2)
      }

      if (sum, x * x + y * y) < least {
        best = (x, y)
        least = (sum, x * x + y * y)
      }
    }
  }

  best
}

test "the aim agrees with a plain search, for two to nine random lines" {
  set_time_limit(120s)

  count = each(2..=9)
  var rng = random.new(count), lines = List<(Angle, Int)>()
  for _ in 0..count { lines.push((10 * rng.below(36), rng.between(-100, 100))) }
  expect aim_at(lines) == plain_aim(lines)
}

test "true lines earn 10 in each of a game's windows, however many slots are bought" {
  set_time_limit(120s)

  var round = Round(dealer.deal(7, each(Level.all)))
  for place in 0..each(0, 4, 9) { round.buy(place) }
  for place in round.open_places() { round.chalk(place, round.puzzle.motion) }
  expect round.chalk_points() == 10
}
