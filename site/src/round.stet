// One window: the slots that have been bought and chalked, the answer, and what that scores.
import ./arrow { Arrow }
import ./chalk { ChalkLine, best_fit }
import ./puzzle { Puzzle }
import ./sheet { Place, place_count }
import ./vector

pub const best_aim = 10

// The arrow loses a point for each full step of this many millimetres a second that it's out by.
pub const miss_per_point = 5

// `chalked_with` has the arrow that gave each place its line, if it has one. The line follows from
// that, and Undo needs the arrow to chalk it again. `used_chalk` outlasts a rubbing out.
pub type Round {
  pub readonly puzzle: Puzzle,
  pub readonly bought: List<Place> = [],
  pub readonly chalked_with: List<Arrow?> = List.filled(place_count, none),
  pub readonly used_chalk: Bool = false,
  pub readonly answer: Arrow? = none,
}
  // Nobody pays for a slot twice, or for one that was open from the start.
  claim every later in 0..@bought.size {
    every earlier in 0..later { @bought[earlier] != @bought[later] }
  }
  claim every place in @bought { not @puzzle.opening.has(place) }
  // Only an open slot has a line, and no line goes unmarked on the bill.
  claim @chalked_with.size == place_count
  claim every place: Place {
    @chalked_with[place] is none
      or (@used_chalk and (@puzzle.opening.has(place) or @bought.has(place)))
  }

pub fn Round.new(take puzzle: Puzzle) -> Round { Round { puzzle } }

// In the order that they were opened.
pub fn Round.open_places(self) -> List<Place> { @puzzle.opening + @bought }

pub fn Round.is_open(self, place: Place) -> Bool {
  claim result == @open_places().has(place)

  @puzzle.opening.has(place) or @bought.has(place)
}

pub fn Round.is_over(self) -> Bool { @answer is not none }

pub spec fn Round.is_untouched(self) -> Bool {
  @bought.is_empty() and not @used_chalk and @answer is none
}

// Opens one more slot, unless it's open already or the answer has been given.
pub fn Round.buy(edit self, place: Place) {
  spec is_for_sale = not old @is_over() and not old @is_open(place)
  claim if is_for_sale { @bought == old @bought + [place] } else { identical(self, old self) }
  claim identical(@puzzle, old @puzzle) and @answer == old @answer

  if not @is_over() and not @is_open(place) { @bought.push(place) }
}

pub fn Round.can_chalk(self, place: Place) -> Bool { not @is_over() and @is_open(place) }

// Gives a slot the line that this arrow would, in place of any that it had.
pub fn Round.chalk(edit self, place: Place, arrow: Arrow) {
  if not @can_chalk(place) { return }
  @chalked_with[place] = arrow
  @used_chalk = true
}

pub fn Round.rub_out(edit self, place: Place) {
  if @is_over() { return }
  @chalked_with[place] = none
}

// A line's speed is the whole speed that its arrow would give the slot's stripes.
pub fn Round.chalked_speed(self, place: Place) -> Int? {
  claim match @chalked_with[place] {
    some(arrow) => result == @puzzle.slots[place].stripe_speed(arrow)
    none => result is none
  }

  @puzzle.slots[place].stripe_speed(try @chalked_with[place])
}

// In the order of their letters.
pub fn Round.chalk_lines(self) -> List<ChalkLine> {
  claim result == lines_before(self, place_count)

  // Each chalked slot has one line, and there are no others.
  claim result.size <= place_count
  claim every line in result {
    @chalked_speed(line.place) == line.speed and line.across == @puzzle.slots[line.place].across
  }

  claim every place: Place {
    @chalked_speed(place) is none or any line in result { line.place == place }
  }

  claim every i in 1..result.size { result[i - 1].place < result[i].place }

  var lines = List<ChalkLine>()
  for place in 0..place_count {
    speed = @chalked_speed(place) else continue
    lines.push(ChalkLine { place, across: @puzzle.slots[place].across, speed })
  }

  lines
}

// What aiming at the chalk would earn, if there's enough of it to aim at.
pub fn Round.chalk_points(self) -> Int? { aim_points(@miss(try best_fit(@chalk_lines()))) }

// The first answer stands.
pub fn Round.give_answer(edit self, arrow: Arrow) {
  claim @answer == (old @answer else arrow)
  claim identical(@puzzle, old @puzzle) and @bought == old @bought

  if not @is_over() { @answer = arrow }
}

pub fn Round.miss(self, arrow: Arrow) -> Int {
  claim vector.is_rounded_length(result, arrow.x - @puzzle.motion.x, arrow.y - @puzzle.motion.y)
  claim (result == 0) == (arrow == @puzzle.motion)

  arrow.distance_to(@puzzle.motion)
}

pub fn aim_points(miss: Int) -> Int {
  require miss >= 0
  claim 0 <= result <= best_aim
  claim (result == best_aim) == (miss < miss_per_point)
  claim if miss >= 50 { result == 0 } else { 5 * (10 - result) <= miss < 5 * (11 - result) }

  max(best_aim - miss / miss_per_point, 0)
}

// What the arrow has earned, before the slots are paid for.
pub spec fn Round.earned(self) -> Int {
  if @answer is some(arrow) { aim_points(@miss(arrow)) } else { 0 }
}

// This can fall below zero. If it stopped there, some slots would be free.
pub fn Round.points(self) -> Int {
  earned = if @answer is some(arrow) { aim_points(@miss(arrow)) } else { 0 }
  earned - @bought.size
}

// Opening a slot takes exactly one point, both at once and after any answer. Asking for a slot that
// doesn't open takes none.
pub proof fn a_slot_costs_one_point(round: Round, place: Place, arrow: Arrow) {
  buyer = after_buying(round, place)
  price = if buyer.is_open(place) and not round.is_open(place) { 1 } else { 0 }
  claim buyer.points() == round.points() - price
  claim after_answering(buyer, arrow).points() == after_answering(round, arrow).points() - price
}

fn after_buying(round: Round, place: Place) -> Round {
  var after = round
  after.buy(place)
  after
}

fn after_answering(round: Round, arrow: Arrow) -> Round {
  var after = round
  after.give_answer(arrow)
  after
}

// Whoever comes closer never scores less for it.
pub proof fn closer_is_never_worse(near: Int, far: Int) {
  require 0 <= near <= far
  claim aim_points(near) >= aim_points(far)
}

// Two rounds with the same chalk have the same lines, and so the same aim, if their open slots'
// stripes advance the same ways. Their sheets, their slots' shapes and their shut slots may differ.
pub proof fn chalk_gives_nothing_away(a: Round, b: Round) {
  require every place: Place { a.chalked_speed(place) == b.chalked_speed(place) }
  require every place in a.open_places() {
    a.puzzle.slots[place].across == b.puzzle.slots[place].across
  }

  claim a.chalk_lines() == b.chalk_lines()
  claim best_fit(a.chalk_lines()) == best_fit(b.chalk_lines())

  lines_agree(a, b, place_count)
}

// The lines of the places before `end`.
spec fn lines_before(round: Round, end: Int) -> [ChalkLine] {
  decreases max(end, 0)

  place = Place.of(end - 1) else return []
  speed = round.chalked_speed(place) else return lines_before(round, place)
  lines_before(round, place)
    + [ChalkLine { place, across: round.puzzle.slots[place].across, speed }]
}

proof fn lines_agree(a: Round, b: Round, end: Int) {
  require every place: Place { a.chalked_speed(place) == b.chalked_speed(place) }
  require every place in a.open_places() {
    a.puzzle.slots[place].across == b.puzzle.slots[place].across
  }

  claim lines_before(a, end) == lines_before(b, end)

  if end > 0 { lines_agree(a, b, end - 1) }
}
