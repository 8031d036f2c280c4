// The piece of a large circle that the beam traces in one tick, as a row of short sides. The center
// may be so far away that a float couldn't place the outline from there. So everything is measured
// from the outline's nearest point to the middle of the screen.
import math { tau }
import ./beam { Phase, turn_ticks }
import ./fixed { fraction_bits, one }
import ./patch { Point }

// These two are in the game's units. If the radius is beyond 100, a side is within 0.08 of the
// outline, and nothing further along it than `reach` can light the screen.
const side_length = 8.0
const reach = 400.0

// Visits the ends of each side that may be on the screen. The radius has to be beyond ±100.
pub fn each_side(
  center: Point<i128>,
  radius: i128,
  phase: Phase,
  visit: fn(Point<Int>, Point<Int>),
) {
  size = to_units(radius.abs())
  bearing = to_units(-center.y).atan2(to_units(-center.x))  // of the nearest point
  (start, end) = ticks_from(bearing, if radius < 0 { phase + turn_ticks / 2 } else { phase })
  tick_length = size * tau / F64(turn_ticks)
  (from, to) =
    ((start * tick_length).clamp(-reach, reach), (end * tick_length).clamp(-reach, reach))
  if from == to { return }

  gap = clearance(center, radius)
  if gap.abs() > reach { return }

  outline = Outline { size, gap, outward: Point { x: bearing.cos(), y: bearing.sin() } }
  var along = from, corner = outline.at(from)
  while along < to {
    along = (((along / side_length).floor() + 1.0) * side_length).clamp(from, to)
    next = outline.at(along)
    visit(corner, next)
    corner = next
  }
}

// How far around from a bearing the beam is as a tick begins and ends, in ticks, by the shorter
// way. One tick ends at exactly the float where the next begins, so even a huge circle has no gap.
fn ticks_from(bearing: F64, phase: Int) -> (F64, F64) {
  ticks = bearing / tau * F64(turn_ticks)
  opposite = (ticks.floor().to_int() else panic("a bearing is at most π")) - turn_ticks / 2
  nearer = opposite + (phase - opposite).floor_mod(turn_ticks)
  (F64(nearer) - ticks, F64(nearer + 1) - ticks)
}

// How far the middle of the screen is outside the circle, in the game's units. Subtracting the
// radius from a float's distance could lose all of that, so this subtracts their squares as
// integers.
fn clearance(center: Point<i128>, radius: i128) -> F64 {
  divisor = center.x.abs() + center.y.abs() + radius.abs()
  excess = square(center.x, divisor) + square(center.y, divisor) - square(radius, divisor)
  distance = F64(center.x).hypot(F64(center.y))
  to_units(excess) / F64(one) * F64(divisor) / (distance + F64(radius.abs()))
}

// A square may not fit an i128 until it's divided. The result has twice the bits of fraction.
fn square(value: i128, divisor: i128) -> i128 {
  value.mul_div(value << fraction_bits, divisor, :floor) else panic("the divisor is the larger")
}

// `outward` points from the center to the middle of the screen, which is `gap` beyond the outline.
data Outline { size: F64, gap: F64, outward: Point<F64> }

// The point that's some way counterclockwise from the nearest.
fn Outline.at(self, along: F64) -> Point<Int> {
  angle = along / @size
  (back, aside) = (@gap + 2.0 * @size * (angle / 2.0).sin().powi(2), @size * angle.sin())
  Point {
    x: from_units(-back * @outward.x - aside * @outward.y),
    y: from_units(-back * @outward.y + aside * @outward.x),
  }
}

fn to_units(value: i128) -> F64 { F64(value) / F64(one) }

fn from_units(value: F64) -> Int {
  (value * F64(one)).round().to_int() else panic("the point is near the screen")
}
