// The round screen's phosphor, which glows where the beam has been.
import ./beam { Stroke }
import ./fixed
import ./patch { Point }

pub const side = 480          // of the square picture, in pixels
pub const glass_radius = 220  // in pixels, and 100 in the game's units

pub const brightest = 127
pub type Glow = u8 where it <= brightest

// The beam is placed to a sixteenth of a pixel, so that slow motion is smooth.
pub const subpixel_bits = 4
pub const pixel = 1 << subpixel_bits

// How the glow falls off from the beam's center, out of 256, by the square of the distance.
pub const falloff: List<u16> = List.filled_by(256, step => {
  square = F64(step) / 256.0
  core_and_halo = (-14.0 * square).exp() + 0.3 * (1.0 - square).powi(3)
  u16((256.0 * core_and_halo).to_int_clamped(0, 256))
})

// A beam that stands still blooms. Its glow reaches 2^reach_bits pixels.
table Focus | reach_bits: Int {
  sharp     | 2
  bloomed   | 3
}

// The pixels go row by row, from the top.
pub type Phosphor { pub readonly glow: List<Glow> } where glow.size == side * side
  // Nothing shows outside the round screen.
  claim every at, level in @glow { level == 0 or is_within(at % side, at / side, glass_radius) }

pub fn Phosphor.new() -> Phosphor { Phosphor { glow: List.filled(side * side, Glow(0)) } }

// The phosphor that's lit by a picture of the beam's glow. The bezel hides the rest of it.
pub simd fn Phosphor.lit_by(take levels: List<Glow>) -> Phosphor {
  require levels.size == side * side

  var glow = levels
  for row in 0..side {
    for column in 0..side {
      if not is_within(column, row, glass_radius) { glow[row * side + column] = 0 }
    }
  }

  Phosphor { glow }
}

// Whether a pixel's center is within some number of pixels of the picture's.
pub fn is_within(column: Int, row: Int, radius: Int) -> Bool {
  (across, down) = (2 * column + 1 - side, 2 * row + 1 - side)
  across * across + down * down <= 4 * radius * radius
}

pub fn Phosphor.expose(edit self, stroke: Stroke, strength: Glow) {
  claim never allocates

  match stroke {
    :blank => {}
    :dwell(at) => @stamp(to_subpixels(at), :bloomed, strength)
    :sweep(from, to) => @sweep(to_subpixels(from), to_subpixels(to), strength)
  }
}

// Takes away a quarter of the glow.
pub fn Phosphor.fade(edit self) {
  for edit level in @glow { level = Glow(Int(level) * 3 / 4) }
}

fn to_subpixels(point: Point<Int>) -> Point<Int> {
  middle = side * pixel / 2
  Point {
    x: middle + point.x * (glass_radius * pixel) / fixed.rail,
    y: middle - point.y * (glass_radius * pixel) / fixed.rail,
  }
}

// Stamps the beam at least once in each pixel of the way. A runaway can swing the beam a thousand
// screens wide, so the steps that are outside the picture are never visited.
fn Phosphor.sweep(edit self, from: Point<Int>, to: Point<Int>, strength: Glow) {
  (across, down) = (to.x - from.x, to.y - from.y)
  steps = max(across.abs(), down.abs()) / pixel + 1
  (first_across, last_across) = steps_in_picture(from.x, across, steps)
  (first_down, last_down) = steps_in_picture(from.y, down, steps)
  for step in max(first_across, first_down)..=min(last_across, last_down) {
    at = Point { x: from.x + across * step / steps, y: from.y + down * step / steps }
    @stamp(at, :sharp, strength)
  }
}

// Returns the first and last steps at which one coordinate of a sweep may be inside the picture.
// The bezel is wider than the beam's glow, so the others can't light the glass.
fn steps_in_picture(start: Int, distance: Int, steps: Int) -> (Int, Int) {
  if distance == 0 { return (0, steps) }
  (at_zero, at_side) = (-start * steps / distance, (side * pixel - start) * steps / distance)
  (max(min(at_zero, at_side), 0), min(max(at_zero, at_side), steps))
}

// The phosphor saturates, so going over a place again doesn't make it brighter.
inline fn Phosphor.stamp(edit self, at: Point<Int>, focus: Focus, strength: Glow) {
  reach = 1 << focus.reach_bits
  (center_column, center_row) = (at.x >> subpixel_bits, at.y >> subpixel_bits)
  for row in max(center_row - reach, 0)..min(center_row + reach + 1, side) {
    down = row * pixel + pixel / 2 - at.y
    for column in max(center_column - reach, 0)..min(center_column + reach + 1, side) {
      across = column * pixel + pixel / 2 - at.x
      share = falloff.get((across * across + down * down) >> (2 * focus.reach_bits)) else continue
      if not is_within(column, row, glass_radius) { continue }
      edit level = @glow[row * side + column]
      level = max(level, Glow(Int(share) * strength / 256))
    }
  }
}
