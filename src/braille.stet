// Draws the screen for a terminal, in Braille characters of two dots by four.
import ./phosphor { Phosphor, glass_radius, is_within, side }

const dot_pixels = 5
const dots = side / dot_pixels
const least_visible_glow = 40
const blank_character = 0x2800

// Each dot's bit in its character, by row and column.
const dot_bits = [[0x01, 0x08], [0x02, 0x10], [0x04, 0x20], [0x40, 0x80]]

pub fn draw(screen: Phosphor) -> Text {
  var text = ""
  for top in 0..dots by 4 {
    var line = ""
    for left in 0..dots by 2 { line.push_char(character(screen, left, top)) }
    text.add("{line.trim_end()}\n")
  }

  text
}

fn character(screen: Phosphor, left: Int, top: Int) -> Char {
  var pattern = 0
  for down, bits in dot_bits {
    for across, bit in bits {
      (column, row) = ((left + across) * dot_pixels, (top + down) * dot_pixels)
      if is_rim(column, row) or is_glowing(screen, column, row) { pattern += bit }
    }
  }

  if pattern == 0 { return ' ' }
  Char.of(u32(blank_character + pattern)) else panic("every pattern has a character")
}

// These two take the pixel at a dot's top left corner.
fn is_rim(column: Int, row: Int) -> Bool {
  (x, y) = (column + dot_pixels / 2, row + dot_pixels / 2)
  is_within(x, y, glass_radius + 2 * dot_pixels) and not is_within(x, y, glass_radius + dot_pixels)
}

fn is_glowing(screen: Phosphor, column: Int, top: Int) -> Bool {
  for row in top..top + dot_pixels {
    start = row * side + column
    if screen.glow[start..start + dot_pixels].any(level => level >= least_visible_glow) {
      return true
    }
  }

  false
}
