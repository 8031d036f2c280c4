// The round screen's phosphor, which glows where the beam has been.

pub const side = 480          // of the square picture, in pixels
pub const glass_radius = 220  // in pixels, and 100 in the game's units

pub const brightest = 127
pub type Glow = u8 where it <= brightest

// The beam is placed to a sixteenth of a pixel, so that slow motion is smooth.
pub const subpixel_bits = 4
pub const pixel = 1 << subpixel_bits

// How the glow falls off from the beam's center, out of 256, by the square of the distance.
pub const falloff: List<u16> = List.filled_by(256, step => {
  square = F64(step) / 256.0
  core_and_halo = (-14.0 * square).exp() + 0.3 * (1.0 - square).powi(3)
  u16((256.0 * core_and_halo).to_int_clamped(0, 256))
})

// The pixels go row by row, from the top.
pub type Phosphor { pub readonly glow: List<Glow> } where glow.size == side * side
  // Nothing shows outside the round screen.
  claim every at, level in @glow { level == 0 or is_within(at % side, at / side, glass_radius) }

pub fn Phosphor.new() -> Phosphor { Phosphor { glow: List.filled(side * side, Glow(0)) } }

// The phosphor that's lit by a picture of the beam's glow. The bezel hides the rest of it.
pub simd fn Phosphor.lit_by(take levels: List<Glow>) -> Phosphor {
  require levels.size == side * side

  var glow = levels
  for row in 0..side {
    for column in 0..side {
      if not is_within(column, row, glass_radius) { glow[row * side + column] = 0 }
    }
  }

  Phosphor { glow }
}

// Whether a pixel's center is within some number of pixels of the picture's.
pub fn is_within(column: Int, row: Int, radius: Int) -> Bool {
  (across, down) = (2 * column + 1 - side, 2 * row + 1 - side)
  across * across + down * down <= 4 * radius * radius
}
