// The plain beam and phosphor, which take each tick's stroke from a whole machine, and light each
// of its pixels in turn. They share nothing with the tool's own but the beam's falloff.
import math { tau }
import ./fixed
import ./machine { Machine }
import ./patch { Point }
import ./phosphor { falloff }
import ./wiring { Junction }

// What the beam does during one tick, in the game's units.
pub type Stroke =
  | blank
  | dwell(Point<Int>)
  | sweep(from: Point<Int>, to: Point<Int>)
  | arc(center: Point<i128>, radius: i128, phase: Int)

pub fn stroke(settled: Machine, tick: Size) -> Stroke {
  objects = settled.wiring.objects
  if objects.is_empty() { return :blank }
  (object, phase) = (objects[tick / 32 % objects.size], tick % 32)
  if not settled.is_gate_on(object.gate) { return :blank }

  match object.shape {
    :spot(at) => :dwell(position(settled, at))
    :line(from, to) => {
      (start, end) = (position(settled, from), position(settled, to))
      :sweep(along_line(start, end, phase), along_line(start, end, phase + 1))
    }
    :circle(center, radius) => {
      (middle, reach) = (position(settled, center), deflection(settled, radius))
      if reach.abs() > 100 * fixed.one {
        far = Point { x: value(settled, center.x), y: value(settled, center.y) }
        return :arc(far, value(settled, radius), phase)
      }

      :sweep(along_circle(middle, reach, phase), along_circle(middle, reach, phase + 1))
    }
  }
}

fn value(settled: Machine, junction: Junction) -> i128 {
  machine.rounded(settled.total(junction), 34)
}

fn deflection(settled: Machine, junction: Junction) -> Int {
  Int(value(settled, junction).clamp(-fixed.max_value, fixed.max_value))
}

fn position(settled: Machine, point: Point<Junction>) -> Point<Int> {
  Point { x: deflection(settled, point.x), y: deflection(settled, point.y) }
}

fn along_line(start: Point<Int>, end: Point<Int>, ticks: Int) -> Point<Int> {
  Point { x: start.x + (end.x - start.x) * ticks / 32, y: start.y + (end.y - start.y) * ticks / 32 }
}

fn along_circle(center: Point<Int>, radius: Int, ticks: Int) -> Point<Int> {
  angle = tau * F64(ticks) / 32.0
  Point { x: center.x + times(radius, angle.cos()), y: center.y + times(radius, angle.sin()) }
}

fn times(radius: Int, ratio: F64) -> Int {
  (radius * ((ratio * 65_536.0).round().to_int() else panic("a sine is at most 1"))) >> 16
}

pub data Screen { glow: List<u8> = List.filled(480 * 480, u8(0)) }

pub fn Screen.expose(edit self, made: Stroke, strength: Int) {
  match made {
    :blank => {}
    :dwell(at) => @stamp(to_subpixels(at), 3, strength)
    :sweep(from, to) => @sweep(to_subpixels(from), to_subpixels(to), strength)
    :arc(center, radius, phase) => @arc(center, radius, phase, strength)
  }
}

// A large circle has a corner at every 8 units, both ways from its nearest point to the middle of
// the screen, and one where each tick ends. This works out every corner from the center.
fn Screen.arc(edit self, center: Point<i128>, radius: i128, phase: Int, strength: Int) {
  nearest = F64(-center.y).atan2(F64(-center.x))
  var ticks = F64(phase + if radius < 0 { 16 } else { 0 }) - nearest / tau * 32.0
  while ticks > 15.0 { ticks -= 32.0 }
  (size, side) = (F64(radius.abs()), F64(8 * fixed.one))
  (start, end) = (ticks * size * tau / 32.0, (ticks + 1.0) * size * tau / 32.0)
  var last: Point<Int>? = none
  for index in (start / side).floor().to_int_clamped()..=(end / side).ceil().to_int_clamped() {
    angle = nearest + (F64(index) * side).clamp(start, end) / size
    (x, y) = (F64(center.x) + size * angle.cos(), F64(center.y) + size * angle.sin())
    if x.abs() + y.abs() > F64(2 * fixed.rail) {
      last = none
      continue
    }

    corner = to_subpixels(Point { x: x.round().to_int_clamped(), y: y.round().to_int_clamped() })
    if last is some(before) { @sweep(before, corner, strength) }
    last = corner
  }
}

pub fn Screen.fade(edit self) {
  for edit level in @glow { level = u8(Int(level) * 3 / 4) }
}

pub fn to_subpixels(point: Point<Int>) -> Point<Int> {
  Point { x: 3840 + point.x * 3520 / fixed.rail, y: 3840 - point.y * 3520 / fixed.rail }
}

// This stamps every step, even those far from the screen.
fn Screen.sweep(edit self, from: Point<Int>, to: Point<Int>, strength: Int) {
  (across, down) = (to.x - from.x, to.y - from.y)
  steps = max(across.abs(), down.abs()) / 16 + 1
  for step in 0..=steps {
    @stamp(
      Point { x: from.x + across * step / steps, y: from.y + down * step / steps },
      2,
      strength,
    )
  }
}

fn Screen.stamp(edit self, at: Point<Int>, reach_bits: Int, strength: Int) {
  reach = 1 << reach_bits
  (center_column, center_row) = (at.x >> 4, at.y >> 4)
  for row in max(center_row - reach, 0)..min(center_row + reach + 1, 480) {
    down = row * 16 + 8 - at.y
    for column in max(center_column - reach, 0)..min(center_column + reach + 1, 480) {
      across = column * 16 + 8 - at.x
      share = falloff.get((across * across + down * down) >> (2 * reach_bits)) else continue
      if (2 * column - 479).pow(2) + (2 * row - 479).pow(2) > 440 * 440 { continue }
      edit level = @glow[row * 480 + column]
      level = max(level, u8(Int(share) * strength / 256))
    }
  }
}
