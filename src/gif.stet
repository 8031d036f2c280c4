// Writes square GIF pictures and animations, with up to 255 colors.
import masks
import ./blocks { Blocks }
import ./lzw

pub data Color { red: u8, green: u8, blue: u8 }

// In a frame, this leaves the pixel as the frame before had it.
pub const transparent: u8 = 255

pub const trailer: [u8] = [0x3b]

pub fn header(side: u16, palette: [Color]) -> List<u8> {
  require palette.size <= transparent

  var out = copy "GIF89a".bytes
  out.put_le16(side)
  out.put_le16(side)
  out.extend([0xf7, 0, 0])  // A table of 256 colors follows.
  for color in palette { out.extend([color.red, color.green, color.blue]) }
  out.grow_by(3 * (256 - palette.size), 0)
  out
}

// After the header, this makes an animation repeat forever.
pub fn repeat_forever() -> List<u8> { concat([[0x21, 0xff, 11], "NETSCAPE2.0", [3, 1, 0, 0, 0]]) }

// Some of the 32 pixels from `start` on. Those whose bits aren't set in `changed` are transparent,
// and the others mustn't be.
pub data SpanUpdate { start: u32, changed: u32, pixels: [u8; 32] }

pub fn every_pixel(pixels: [u8]) -> List<SpanUpdate> {
  claim result.size == pixels.size.ceil_div(32)
  claim every index, update in result {
    update.start == 32 * index and every at in 0..32 {
      if 32 * index + at < pixels.size { update.pixels[at] == pixels[32 * index + at] }
    }
  }

  List.filled_by(pixels.size.ceil_div(32), index => {
    given = pixels[32 * index..].first_items(32)
    var span = [transparent; 32]
    span[..given.size].copy_from(given)
    changed = masks.bitmask_x32(at => span[at] != transparent)
    SpanUpdate { start: u32(32 * index), changed, pixels: span }
  })
}

// The updates have to be in order.
pub fn add_frame(edit out: Blocks, side: u16, updates: [SpanUpdate], centiseconds: u16) {
  require side > 0

  compressed = lzw.compress(Int(side) * side, updates)
  out.add([0x21, 0xf9, 4, 0b101])  // Draw over the last frame, with a transparent color.
  out.add(centiseconds.le_bytes())
  out.add([transparent, 0])

  out.add([0x2c, 0, 0, 0, 0])  // The image starts at the top left.
  out.add(side.le_bytes())
  out.add(side.le_bytes())
  out.add([0, 8])  // It has no colors of its own, and 8 bits to a pixel.

  for block in compressed.chunks(255) {
    out.add([u8(block.size)])
    out.add(block)
  }

  out.add([0])
}
