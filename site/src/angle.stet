import ./vector { Vector }

// Degrees clockwise from straight up, in steps of ten.
pub type Angle = Int where 0 <= it < 360 and it % 10 == 0

// The length of what `unit` returns.
pub const unit_length = 1000

// Rounding the sines makes some of those vectors a little too long. The longest is (342, 940),
// whose squared length is 1,000,564, so they're all under this.
pub const squared_unit_limit = 1_000_600

pub fn turn(angle: Angle, degrees: Int) -> Angle {
  require degrees % 10 == 0

  (angle + degrees).floor_mod(360)
}

// The vector that points along an angle.
pub fn unit(angle: Angle) -> Vector {
  claim result.x.abs() <= unit_length and result.y.abs() <= unit_length
  claim 999 * 999 < result.x * result.x + result.y * result.y < squared_unit_limit
  claim result.x.abs() + result.y.abs() <= 1415

  Vector { x: sine(angle), y: -sine(turn(angle, 90)) }
}

// The angle between two directions, from 0 to 180 degrees.
pub fn between_directions(a: Angle, b: Angle) -> Int { min((a - b).abs(), 360 - (a - b).abs()) }

// The angle between two lines, from 0 to 90 degrees. A line at 10 is also one at 190.
pub fn between_lines(a: Angle, b: Angle) -> Int {
  min(between_directions(a, b), 180 - between_directions(a, b))
}

fn sine(angle: Angle) -> Int {
  size = acute_sine(between_lines(angle, 0))
  if angle < 180 { size } else { -size }
}

table acute_sine(degrees: Int) -> Int {
  0    => 0
  10   => 174
  20   => 342
  30   => 500
  40   => 643
  50   => 766
  60   => 866
  70   => 940
  80   => 985
  else => 1000
}

expect turn(20, -50) == 330 and turn(330, 30) == 0
expect between_directions(350, 20) == 30 and between_directions(10, 190) == 180
expect between_lines(10, 190) == 0 and between_lines(170, 20) == 30

test "unit vectors agree with trigonometry" {
  for angle in 0..360 by 10 {
    radians = F64(angle).to_radians()
    expect F64(unit(angle).x) == (1000.0 * radians.sin()).round()
    expect F64(unit(angle).y) == (-1000.0 * radians.cos()).round()
  }
}
