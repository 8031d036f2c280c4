// LZW, as GIF has it. A film's frames are nearly all transparent, so this never looks at those
// pixels one by one. It still makes just the codes that doing so would.
import masks
import cursor/low_bits
import ./gif { SpanUpdate, transparent }

const clear_code = 256
const end_code = 257
const code_limit = 4096

// A string of pixels that the dictionary has. Its code is 256 more, modulo the limit, which puts
// the single pixels last.
type Word = Int where 0 <= it < code_limit
const first_free = end_code + 1 - clear_code
const first_single = code_limit - clear_code

inline fn single(pixel: u8) -> Word { first_single + Int(pixel) }

// A word and its next pixel are looked up at the word's position in that pixel's row of slots. The
// rows overlap, and a search goes on past the slots that are taken.
const row_starts = 8192
const slot_count = row_starts + code_limit

// A row's words come in clusters, so the next slot is likely to be taken.
const probe_stride = 5557

inline fn row_start(pixel: u8) -> Size { Int(pixel) * 5063 % row_starts }

// The words that one word makes with more and more transparent pixels.
data Tail { length: u16 = 0, last: u16 = 0 }

type Dictionary {
  // The words that end in a color. A slot has that color, the word before it and then the word
  // itself, in 8, 12 and 12 bits. It's zero if it's empty.
  slots: [u32; slot_count] = [u32(0); slot_count],

  // The tail of each word that ends in a color, and the next word after each in its tail. Words
  // that are wholly transparent are in `runs` instead, by their length.
  tails: [Tail; code_limit] = [Tail {}; code_limit],
  longer: [u16; code_limit] = [u16(0); code_limit],
  runs: [u16; code_limit] = [u16(0); code_limit],
  longest_run: Word = 1,

  // A word is added each time that one is sent. This has the sent one, at the added one's position.
  sent: [u16; code_limit] = [u16(0); code_limit],
}

// The word that's been read and not yet sent, and the next that's free.
data Cursor { word: Word, free: Word }

// Bytes, and the bits that don't yet make one.
type Packer { bytes: List<u8>, bits: u64 = clear_code, bit_count: Int = 9 }

// Compresses `count` pixels, which are transparent except for the updates. Those have to be in
// order.
pub simd fn compress(count: Size, updates: [SpanUpdate]) -> List<u8> {
  require count > 0

  var known = Dictionary {}, out = Packer { bytes: [] }
  known.runs[1] = u16(single(transparent))
  is_first_changed = updates.first() is some(first) and first.start == 0 and first.changed & 1 != 0
  first_pixel = if is_first_changed { updates[0].pixels[0] } else { transparent }
  var at = Cursor { word: single(first_pixel), free: first_free }, position = 1
  for update in updates {
    var left = u64(update.changed) & ~u64(update.start == 0)
    while left != 0 {
      from = masks.first_set_bit(left)
      carried = left + (u64(1) << from)
      to = masks.first_set_bit(carried)
      left &= carried
      gap = update.start + from - position
      if gap > 0 { known.read_transparent(edit at, gap, edit out) }
      for pixel in update.pixels[from..to] { known.read_color(edit at, pixel, edit out) }
      position = update.start + to
    }
  }

  if position < count { known.read_transparent(edit at, count - position, edit out) }
  known.sent[at.free] = u16(at.word)
  known.sent[at.free + 1] = end_code - clear_code
  out.pack(known.sent[..at.free + 2])
  if out.bit_count > 0 { out.bytes.push(u8(out.bits)) }
  out.bytes
}

// Whether the dictionary has the longer word is anyone's guess, so this doesn't branch on it.
inline fn Dictionary.read_color(edit self, edit at: Cursor, pixel: u8, edit out: Packer) {
  key = (u32(pixel) << 24) | (u32(at.word) << 12)
  var slot = row_start(pixel) + at.word, held = @slots[slot]

  // Go on until the slot is empty or has this key.
  while min(held, held ^ key) >= code_limit {
    slot = (slot + probe_stride) % slot_count
    held = @slots[slot]
  }

  @slots[slot] = key | u32(min(Int(held ^ key), at.free))
  @sent[at.free] = u16(at.word)
  at = Cursor { word: min(Int(held ^ key), single(pixel)), free: at.free + Int(held == 0) }
  @clear_if_full(edit at, edit out)
}

// The word that's been read ends in a color, unless it's the picture's first pixel.
inline fn Dictionary.read_transparent(edit self, edit at: Cursor, count: Int, edit out: Packer) {
  var left = count
  if at.word != single(transparent) {
    edit tail = @tails[at.word]
    if left <= tail.length {
      for _ in 0..left { at.word = @longer[at.word] }
      return
    }

    last = if tail.length == 0 { u16(at.word) } else { tail.last }
    left -= tail.length
    tail = Tail { length: tail.length + 1, last: u16(at.free) }
    @longer[last] = u16(at.free)
    @sent[at.free] = last
    at.free += 1
    @clear_if_full(edit at, edit out)
  } else {
    left += 1
  }

  // A run that's longer than any so far sends the longest, and adds one that's a pixel longer.
  while left > @longest_run {
    var longest = @longest_run, word = @runs[longest]
    while left > longest and at.free < first_single {
      left -= longest
      longest += 1
      @sent[at.free] = word
      word = u16(at.free)
      @runs[longest] = word
      at.free += 1
    }

    @longest_run = longest
    @clear_if_full(edit at, edit out)
  }

  at.word = @runs[left]
}

inline fn Dictionary.clear_if_full(edit self, edit at: Cursor, edit out: Packer) {
  if at.free < first_single { return }
  @clear(edit out)
  at.free = first_free
}

fn Dictionary.clear(edit self, edit out: Packer) {
  @sent[first_single] = 0  // which is the clear code
  out.pack(@sent[..=first_single])
  @slots.fill(0)
  @tails.fill(Tail {})
  @longest_run = 1
}

// Adds the codes of all that a dictionary has sent. Each is as wide as the largest that it then
// had.
fn Packer.pack(edit self, sent: [u16]) {
  var end = @bytes.size, bits = @bits, bit_count = @bit_count, from = first_free
  @bytes.grow_by(2 * sent.size + 8, 0)
  for width in 9..=12 {
    to = min((1 << width) + 1 - clear_code, sent.size)
    while from + 4 <= to {
      var four: u64 = 0
      for at in 0..4 { four |= code_of(sent[from + at]) << (at * width) }
      low_bits.add_bits(edit bits, edit bit_count, four, 4 * width)
      low_bits.flush_bytes(edit @bytes, edit end, edit bits, edit bit_count)
      from += 4
    }

    while from < to {
      low_bits.add_bits(edit bits, edit bit_count, code_of(sent[from]), width)
      low_bits.flush_bytes(edit @bytes, edit end, edit bits, edit bit_count)
      from += 1
    }
  }

  @bytes.truncate(end)
  (@bits, @bit_count) = (bits, bit_count)
}

inline fn code_of(word: u16) -> u64 { (u64(word) + clear_code) % code_limit }
