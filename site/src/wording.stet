// How the page words its numbers.
import ./level { Level }
import ./point { Point }
import ./slot { Slot }
import ./vector { Vector }

// With a true minus sign, which is wider than a hyphen.
pub fn signed(number: Int) -> Text {
  if number < 0 { "−{-number}" } else { "{number}" }
}

pub fn points(count: Int) -> Text {
  if count.abs() == 1 { "{signed(count)} point" } else { "{signed(count)} points" }
}

pub fn miss(distance: Int) -> Text {
  if distance == 0 { "Dead on" } else { "{distance} mm/s out" }
}

pub fn window_count(level: Level) -> Text { "Window {Int(level) + 1} of {Level.all.size}" }

pub fn velocity(motion: Vector) -> Text { speed_toward(motion.length(), motion) }

pub fn suggestion(slot: Slot, motion: Vector) -> Text {
  speed_toward(slot.suggested_speed(motion), slot.suggestion(motion))
}

fn speed_toward(speed: Int, direction: Vector) -> Text {
  "{speed} mm/s at {Point.of(direction).bearing().round().to_int_clamped() % 360}°"
}

pub fn stripe_speed(speed: Int) -> Text {
  if speed < 0 { "backward at {-speed} mm/s" } else { "at {speed} mm/s" }
}

expect [-1, 0, 1].map(stripe_speed) == ["backward at 1 mm/s", "at 0 mm/s", "at 1 mm/s"]
expect velocity(Vector { x: -30, y: 40 }) == "50 mm/s at 217°"
expect velocity(Vector { y: -7 }) == "7 mm/s at 0°"
expect [-2, -1, 0, 1].map(points) == ["−2 points", "−1 point", "0 points", "1 point"]
