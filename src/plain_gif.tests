// The plain way to write a GIF's frame, which looks up every pixel.
import cursor/low_bits

const clear_code = 256
const end_code = 257
const code_limit = 4096

pub fn frame(side: u16, pixels: [u8], centiseconds: u16) -> List<u8> {
  var out = concat([[0x21, 0xf9, 4, 0b101], centiseconds.le_bytes(), [255, 0, 0x2c, 0, 0, 0, 0]])
  out.append(concat([side.le_bytes(), side.le_bytes(), [0, 8]]))
  compressed = compress(pixels)
  for block in compressed.chunks(255) {
    out.push(u8(block.size))
    out.extend(block)
  }

  out.push(0)
  out
}

// A hash table from a string of pixels to its code. A string's key is the code of all but its last
// pixel, and then that pixel. A slot holds the key above a 12-bit code, or is zero if it's empty.
const slot_bits = 14
type Dictionary { slots: [u32; 1 << slot_bits], next_code: Int }

fn Dictionary.new() -> Dictionary {
  Dictionary { slots: [u32(0); 1 << slot_bits], next_code: end_code + 1 }
}

// Returns the slot that has this key, or else the empty one where it would go.
fn Dictionary.find(self, key: u32) -> Int {
  var at = Int((key *% 0x9e37_79b1) >> (32 - slot_bits))
  while @slots[at] != 0 and @slots[at] / code_limit != key { at = (at + 1) % (1 << slot_bits) }
  at
}

fn Dictionary.code_width(self) -> Int { u64(@next_code - 1).bit_width() }

// LZW, as GIF has it.
pub fn compress(pixels: [u8]) -> List<u8> {
  require not pixels.is_empty()

  var out = low_bits.Writer(), known = Dictionary(), prefix = u32(pixels[0])
  out.put(clear_code, known.code_width())
  for pixel in pixels[1..] {
    key = (prefix << 8) | u32(pixel)
    at = known.find(key)
    if known.slots[at] != 0 {
      prefix = known.slots[at] % code_limit
      continue
    }

    out.put(prefix, known.code_width())
    known.slots[at] = key * code_limit + u32(known.next_code)
    known.next_code += 1
    prefix = pixel
    if known.next_code == code_limit {
      out.put(clear_code, known.code_width())
      known = Dictionary()
    }
  }

  out.put(prefix, known.code_width())
  known.next_code += 1  // A reader counts a code for the last string too, which may widen the next.
  out.put(end_code, known.code_width())
  out.finish()
}
