// The reckoning at the end of a game.
import fields
import ./blame
import ./dealer { GameNumber }
import ./game { Game, best_total }
import ./level { Level }
import ./round { Round, aim_points }
import ./sheet
import ./wording

pub const chalk_note = "† with chalk"

pub data Line {
  window: Text,
  misled_by: Text,
  miss: Int,
  aim: Int,
  slots: Int,
  points: Int,
  used_chalk: Bool,
}

pub Line is fields.Fields

// There's a line for each window that has been answered.
pub fn lines(game: Game) -> List<Line> {
  // A finished game's bill has all five windows, in order, and adds up to its score.
  claim if game.current == 5 {
    result.size == 5 and every i, line in result { itemises(line, game.rounds[i], Level.all[i]) }
  }

  claim if game.current == 5 { result.sum(line => line.points) == game.total() }

  items = Level.all.filter_map(level => line(game.rounds[Int(level)], level))
  if game.current == 5 {
    proof adds_up(items, game.rounds)
  }

  items
}

fn line(round: Round, level: Level) -> Line? {
  claim (result is none) == (round.answer is none)
  claim if result is some(line) { itemises(line, round, level) }

  answer = try round.answer
  miss = round.miss(answer)
  Line {
    window: level.title,
    misled_by: blame.culprit(round, answer).map(blamed => "Slot {sheet.letter(blamed.place)}")
      else "None",
    miss,
    aim: aim_points(miss),
    slots: -round.bought.size,
    points: round.points(),
    used_chalk: round.used_chalk,
  }
}

spec fn itemises(line: Line, round: Round, level: Level) -> Bool {
  answer = round.answer else return false
  line.window == level.title
    and (line.misled_by == "None") == (line.aim == 10)
    and line.miss == round.miss(answer)
    and line.aim == round.earned()
    and line.slots == -round.bought.size
    and line.points == line.aim + line.slots
    and line.used_chalk == round.used_chalk
}

proof fn adds_up(items: [Line], rounds: [Round]) {
  require items.size == rounds.size
  require every i, line in items { line.points == rounds[i].earned() - rounds[i].bought.size }
  claim items.sum(line => line.points) == rounds.sum(round => round.earned() - round.bought.size)

  if items.size > 0 { adds_up(items[1..], rounds[1..]) }
}

pub table rank(total: Int) -> Str {
  45..=50 => "Master barber"
  38..=44 => "First chair"
  30..=37 => "Journeyman"
  20..=29 => "Apprentice"
  else    => "Floor sweeper"
}

pub fn marked_points(points: Int, used_chalk: Bool) -> Text {
  wording.signed(points) + if used_chalk { "†" } else { "" }
}

pub fn needs_chalk_note(game: Game) -> Bool { game.rounds.any(round => round.used_chalk) }

// This is for a friend, so it gives away no directions.
pub fn summary(number: GameNumber, game: Game, link: Str) -> Text {
  points = game.rounds.map(round => marked_points(round.points(), round.used_chalk)).join(" · ")
  note = if needs_chalk_note(game) { " ({chalk_note})" } else { "" }
  "💈 Behind the Barber’s Window, game {number}\n"
    + "{points} = {wording.signed(game.total())} of {best_total}, {rank(game.total())}{note}\n{link}"
}

expect [50, 45, 44, 30, 29, -34].map(rank)
  == ["Master barber", "Master barber", "First chair", "Journeyman", "Apprentice", "Floor sweeper"]

expect [38, 37, 20, 19].map(rank) == ["First chair", "Journeyman", "Apprentice", "Floor sweeper"]
