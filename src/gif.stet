// Writes square GIF pictures and animations, with up to 255 colors.
import cursor/low_bits

pub data Color { red: u8, green: u8, blue: u8 }

// In a frame, this leaves the pixel as the frame before had it.
pub const transparent: u8 = 255

pub const trailer: [u8] = [0x3b]

const clear_code = 256
const end_code = 257
const code_limit = 4096

pub fn header(side: u16, palette: [Color]) -> List<u8> {
  require palette.size <= transparent

  var out = copy "GIF89a".bytes
  out.put_le16(side)
  out.put_le16(side)
  out.extend([0xf7, 0, 0])  // A table of 256 colors follows.
  for color in palette { out.extend([color.red, color.green, color.blue]) }
  out.grow_by(3 * (256 - palette.size), 0)
  out
}

// After the header, this makes an animation repeat forever.
pub fn repeat_forever() -> List<u8> { concat([[0x21, 0xff, 11], "NETSCAPE2.0", [3, 1, 0, 0, 0]]) }

// Returns the frame that turns one picture into another.
pub fn changes(before: [u8], after: [u8]) -> List<u8> {
  require before.size == after.size

  List.filled_by(after.size, at => if after[at] == before[at] { transparent } else { after[at] })
}

pub fn frame(side: u16, pixels: [u8], centiseconds: u16) -> List<u8> {
  require side > 0, pixels.size == Int(side) * side

  var out: List<u8> = [0x21, 0xf9, 4, 0b101]  // Draw over the last frame, with a transparent color.
  out.put_le16(centiseconds)
  out.extend([transparent, 0])

  out.extend([0x2c, 0, 0, 0, 0])  // The image starts at the top left.
  out.put_le16(side)
  out.put_le16(side)
  out.extend([0, 8])  // It has no colors of its own, and 8 bits to a pixel.

  compressed = compress(pixels)
  for block in compressed.chunks(255) {
    out.push(u8(block.size))
    out.extend(block)
  }

  out.push(0)
  out
}

// A hash table from a string of pixels to its code. A string's key is the code of all but its last
// pixel, and then that pixel. A slot holds the key above a 12-bit code, or is zero if it's empty.
const slot_bits = 14
type Dictionary { slots: [u32; 1 << slot_bits], next_code: Int }

fn Dictionary.new() -> Dictionary {
  Dictionary { slots: [u32(0); 1 << slot_bits], next_code: end_code + 1 }
}

// Returns the slot that has this key, or else the empty one where it would go.
fn Dictionary.find(self, key: u32) -> Int {
  var at = Int((key *% 0x9e37_79b1) >> (32 - slot_bits))
  while @slots[at] != 0 and @slots[at] / code_limit != key { at = (at + 1) % (1 << slot_bits) }
  at
}

fn Dictionary.code_width(self) -> Int { u64(@next_code - 1).bit_width() }

// LZW, as GIF has it.
fn compress(pixels: [u8]) -> List<u8> {
  require not pixels.is_empty()

  var out = low_bits.Writer(), known = Dictionary(), prefix = u32(pixels[0])
  out.put(clear_code, known.code_width())
  for pixel in pixels[1..] {
    key = (prefix << 8) | u32(pixel)
    at = known.find(key)
    if known.slots[at] != 0 {
      prefix = known.slots[at] % code_limit
      continue
    }

    out.put(prefix, known.code_width())
    known.slots[at] = key * code_limit + u32(known.next_code)
    known.next_code += 1
    prefix = pixel
    if known.next_code == code_limit {
      out.put(clear_code, known.code_width())
      known = Dictionary()
    }
  }

  out.put(prefix, known.code_width())
  known.next_code += 1  // A reader counts a code for the last string too, which may widen the next.
  out.put(end_code, known.code_width())
  out.finish()
}
