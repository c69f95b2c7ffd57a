// How the page words its numbers.
import ./point { Point }
import ./vector { Vector }

// With a true minus sign, which is wider than a hyphen.
pub fn signed(number: Int) -> Text {
  if number < 0 { "−{-number}" } else { "{number}" }
}

pub fn velocity(motion: Vector) -> Text {
  "{motion.length()} mm/s at {Point.of(motion).bearing().round().to_int_clamped() % 360}°"
}

expect velocity(Vector { x: -30, y: 40 }) == "50 mm/s at 217°"
expect velocity(Vector { y: -7 }) == "7 mm/s at 0°"
