// The player's answer is an arrow on a dial, whose rim is the top speed.
import ./vector { Vector }

pub const top_speed = 100

pub type Arrow = Vector where is_on_dial(it)

// The first two tests keep the third from overflowing, since a saved arrow could be anything.
pub fn is_on_dial(tip: Vector) -> Bool {
  -top_speed <= tip.x <= top_speed
    and -top_speed <= tip.y <= top_speed
    and tip.dot(tip) <= top_speed * top_speed
}
