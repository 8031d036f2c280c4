// These compare pictures with true circles, so they would catch a slip that the plain beam shared.
import math { tau }
import random
import ./beam
import ./camera
import ./helpers { filmed, trial_of }
import ./patch { Point }
import ./phosphor { falloff }
import ./plate { Plate }
import ./projector
import ./survey { Survey }
import ./taps { Input }
import ./tube

// In whole units of the game.
data Circle { x: i128, y: i128, radius: i128 }

// One whose radius has up to this many bits, and that crosses the screen or passes close by.
fn near_circle(seed: u64, bits: Int) -> Circle {
  var rng = random.new(seed)
  angle = tau * if rng.below(4) == 0 { F64(rng.below(32)) / 32.0 } else { rng.float() }
  distance = rng.float().ldexp(6 + rng.below(bits - 5))
  (x, y) = ((distance * angle.cos()).to_int_clamped(), (distance * angle.sin()).to_int_clamped())

  // A float's square root can be far off, so a step of Newton's method follows it.
  rough = i128(F64(x).hypot(F64(y)).to_int_clamped()) + 1
  radius = (rough + (i128(x) * x + i128(y) * y) / rough) / 2 + rng.below(261) - 130
  Circle { x, y, radius: if rng.below(4) == 0 { -radius } else { radius } }
}

// How many pixels a pixel's center is from the outline. This works in tenths of a pixel.
fn Circle.distance(self, column: Int, row: Int) -> F64 {
  (across, up) = (10 * column - 2395 - 22 * @x, 2395 - 10 * row - 22 * @y)
  (square, reach) = (across * across + up * up, 22 * @radius.abs())
  F64(square - reach * reach).abs() / (F64(square).sqrt() + F64(reach)) / 10.0
}

// The glow at some pixels from a moving beam.
fn glow_at(distance: F64, strength: Int) -> Int {
  if distance >= 4.0 { return 0 }
  Int(falloff[(16.0 * distance * distance).to_int_clamped()]) * strength / 256
}

// Expects each pixel on the glass to be as bright as a beam within half a unit of the outline could
// leave it. The beam is at least as strong as `weakest`, and lights the screen once in each pixel.
fn Circle.expect_in(self, picture: [u8], weakest: Int) {
  leeway = 1.1 + 0.125  // half a unit, and rounding to sixteenths of a pixel
  for at, color in picture {
    (column, row) = (at % 480, at / 480)
    if not phosphor.is_within(column, row, 220) { continue }
    distance = @distance(column, row)
    brightest = glow_at((distance - leeway).max_ignoring_nan(0.0), 127)
    dimmest = glow_at((distance + leeway).hypot(0.71), weakest)
    expect dimmest <= color <= max(brightest, tube.unlit[at])
  }
}

// A file's numbers stop at 100,000, but its sums don't.
fn sum_for(value: i128) -> Text {
  sign = if value < 0 { "-" } else { "+" }
  "0 {sign} {value.abs() / 100_000} k {sign} {value.abs() % 100_000}"
}

test "any circle is drawn within half a unit of its outline, and nowhere else" (seed: u64) {
  circle = near_circle(seed, each(9, 17, 33))
  shape = "circle {sum_for(circle.x)}, {sum_for(circle.y)} radius {sum_for(circle.radius)}"
  run = trial_of("knob k = 100000\nscale k 1/1024\n{shape}", 31)
  circle.expect_in(camera.long_exposure(Survey(run)).glow, 44)
  circle.expect_in(projector.play(filmed(run))[0].pixels, 127)
}

fn constant(value: i128) -> Input { Input { constant: value << 58, cords: [], is_whole: false } }

// A patch would need millions of terms for these.
test "a circle that's too large for a float to place is still drawn on its outline" (seed: u64) {
  circle = near_circle(seed, each(48, 58))
  center = Point { x: constant(circle.x), y: constant(circle.y) }
  var exposed = Plate(), picture = List.filled(480 * 480, u8(0))
  beam.trace(:circle(center, constant(circle.radius)), [], u32.max_value(), edit exposed)
  exposed.develop((index, span) => {
    for at, held in span { picture[index * 32 + at] = plate.glow(held, 127) }
  })

  circle.expect_in(picture, 127)
}
