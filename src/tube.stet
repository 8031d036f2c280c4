// How the screen looks in a picture: green phosphor behind a graticule, in a metal bezel.
import ./gif { Color }
import ./phosphor { Phosphor, brightest, glass_radius, is_within, side }

const bezel_width = 14
const graticule_spacing = glass_radius / 5  // 20 in the game's units

// The palette has a green for each level of glow, and then some grays.
const first_gray = brightest + 1
const gray_count = 64

pub const palette: List<Color> =
  List.filled_by(first_gray, green) + List.filled_by(gray_count, gray)

// The brightest greens wash out toward white.
fn green(level: Int) -> Color {
  share = F64(level) / F64(brightest)
  Color {
    red: channel(4.0 + 211.0 * share.powi(3)),
    green: channel(16.0 + 239.0 * share.pow(0.85)),
    blue: channel(12.0 + 50.0 * share + 160.0 * share.powi(4)),
  }
}

fn channel(value: F64) -> u8 { u8(value.to_int_clamped(0, 255)) }

fn gray(level: Int) -> Color {
  Color { red: u8(3 * level), green: u8(3 * level + 2), blue: u8(3 * level + 5) }
}

// Off the glass, this is gray. Each gray comes after every glow in the palette, and so hides it.
type Backdrop = List<u8>
  where it.size == side * side and every at, color in it {
    color > brightest or is_within(at % side, at / side, glass_radius)
  }

// The picture when nothing is glowing.
pub const unlit: Backdrop = List.filled_by(side * side, at => u8(unlit_pixel(at % side, at / side)))

// Whether a pixel of a picture is on the glass, or else shows just the bezel.
pub spec fn is_glass_or_bezel(at: Int, color: u8) -> Bool {
  0 <= at < side * side and (is_within(at % side, at / side, glass_radius) or color == unlit[at])
}

fn unlit_pixel(column: Int, row: Int) -> Int {
  (across, down) = (column - side / 2, row - side / 2)
  if is_within(column, row, glass_radius) {
    if across == 0 or down == 0 { return 11 }
    return if across % graticule_spacing == 0 or down % graticule_spacing == 0 { 5 } else { 0 }
  }

  // Light from the top left catches the bezel's face there, and its inner lip on the far side.
  light = -(across + down) / 24
  if is_within(column, row, glass_radius + 4) { return first_gray + 16 - light }
  if is_within(column, row, glass_radius + bezel_width) { return first_gray + 32 + light }
  first_gray + 9
}

pub fn lit(screen: Phosphor) -> List<u8> {
  claim result.size == side * side and every at, color in result { is_glass_or_bezel(at, color) }

  List.filled_by(unlit.size, at => max(unlit[at], screen.glow[at]))
}
