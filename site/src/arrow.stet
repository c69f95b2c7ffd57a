// The player's answer is an arrow on a dial, whose rim is the top speed.
import ./vector { Vector }

pub const top_speed = 100

pub type Arrow = Vector where is_on_dial(it)

// The first two tests keep the third from overflowing, since a saved arrow could be anything.
pub fn is_on_dial(tip: Vector) -> Bool {
  -top_speed <= tip.x <= top_speed
    and -top_speed <= tip.y <= top_speed
    and tip.dot(tip) <= top_speed * top_speed
}

// The arrow that ends at a point, or at the rim on the way there.
pub fn toward(tip: Vector) -> Arrow {
  claim if is_on_dial(tip) { result == tip }

  if is_on_dial(tip) { return tip }
  length_rounded_up = (tip.dot(tip) - 1).isqrt() + 1
  Vector { x: tip.x * top_speed / length_rounded_up, y: tip.y * top_speed / length_rounded_up }
}

pub fn all_arrows() -> List<Arrow> {
  claim every arrow: Arrow { result.has(arrow) }

  var arrows = List<Arrow>()
  for x in -top_speed..=top_speed {
    for y in -top_speed..=top_speed {
      invariant every arrow: Arrow {
        arrow.x > x or (arrow.x == x and arrow.y >= y) or arrows.has(arrow)
      }

      if Arrow.of(Vector { x, y }) is some(arrow) { arrows.push(arrow) }
    }
  }

  arrows
}

expect toward(Vector { x: 300, y: -400 }) == Vector { x: 60, y: -80 }

test "a point beyond the rim gives an arrow at the rim, in that direction" (x: i16, y: i16) {
  tip = Vector { x, y }
  if is_on_dial(tip) { return }
  expect toward(tip).length() >= 98 and toward(tip).dot(tip) > 0
  expect toward(tip).cross(tip).abs() <= 2 * tip.length()
}
