import ./samples { rightward, sample_puzzle }
import ./vector { Vector }

test "aim loses a point for each full 5 mm/s, down to none" {
  expect [0, 4, 5, 9, 10, 49, 50, 180].map(aim_points) == [10, 10, 9, 9, 8, 1, 0, 0]
}

test "slots are paid for once each, and the opening ones are free" {
  var round = Round(sample_puzzle())
  for place in [5, 0, 5, 2] { round.buy(place) }
  expect round.open_places() == [0, 1, 5, 2]
  expect round.points() == -2
  round.give_answer(Vector { x: 48, y: 5 })  // That's 13 mm/s out.
  expect round.points() == 6
}

test "a slot still costs a point when the arrow earns none" {
  var round = Round(sample_puzzle())
  round.buy(4)
  round.give_answer(Vector { x: -60 })
  expect round.points() == -1
}

test "nothing changes once the answer is given" {
  var round = Round(sample_puzzle())
  round.give_answer(Vector { y: 10 })
  round.give_answer(rightward)
  round.buy(4)
  expect round.answer == Vector { y: 10 } and round.bought.is_empty()
}

fn first_three_speeds(round: Round) -> List<Int?> {
  List.filled_by(3, place => round.chalked_speed(place))
}

// A's stripes advance toward 30°, and B's toward 120°.
test "chalking a slot again replaces its line, and rubbing it out leaves the others" {
  var round = Round(sample_puzzle())
  round.chalk(0, rightward)
  round.chalk(1, rightward)
  expect first_three_speeds(round) == [some(30), some(52), none]
  round.chalk(0, Vector { x: -5 })
  round.rub_out(1)
  expect first_three_speeds(round) == [some(-3), none, none] and round.points() == 0
}

test "a shut slot can't be chalked, and a window remembers chalk that was rubbed out" {
  var round = Round(sample_puzzle())
  round.chalk(3, rightward)
  round.rub_out(0)
  expect round == Round(sample_puzzle())

  round.buy(3)
  round.chalk(3, rightward)
  expect round.chalked_speed(3) == 60
  round.rub_out(3)
  expect round.chalked_speed(3) is none and round.used_chalk
}

test "chalk can't change once the answer is given" {
  var round = Round(sample_puzzle())
  round.chalk(0, rightward)
  round.give_answer(rightward)
  answered = round
  round.chalk(0, Vector { y: 10 })
  round.chalk(1, rightward)
  round.rub_out(0)
  expect round == answered
}
