import random
import ./plain_gif
import ./projector { decompress }

fn compress(pixels: [u8]) -> List<u8> { lzw.compress(pixels.size, every_pixel(pixels)) }

fn noise(seed: u64, count: Size, colors: Int) -> List<u8> {
  var rng = random.new(seed)
  List.filled_by(count, _ => u8(rng.below(colors)))
}

test "a plain reader gets the pixels back" (seed: u64, extra: u16, colors: u8) {
  pixels = noise(seed, 1 + Int(extra) / 4, 1 + Int(colors))
  expect decompress(compress(pixels)) == pixels
}

test "the pixels can end just as the codes widen, or as the dictionary fills" {
  pixels = noise(1, 4000, 256)
  for count in 250..262 {
    expect decompress(compress(pixels[..count])) == pixels[..count]
  }

  for count in 3900..4000 {
    expect decompress(compress(pixels[..count])) == pixels[..count]
  }
}

// Runs of color between transparent gaps.
fn patchy(seed: u64) -> List<u8> {
  var rng = random.new(seed), pixels = List<u8>()
  (longest_gap, colors) = (1 << rng.below(8), 1 << rng.below(8))
  for _ in 0..1 << rng.below(12) {
    pixels.grow_by(rng.below(longest_gap + 1), transparent)
    for _ in 0..rng.below(6) { pixels.push(u8(rng.below(colors))) }
  }

  pixels.grow_by(1 + rng.below(1 << rng.below(17)), transparent)
  pixels
}

test "skipping the transparent pixels changes no code" (seed: u64) {
  pixels = patchy(seed)
  expect compress(pixels) == plain_gif.compress(pixels)
}

test "a gap can begin or end just as the dictionary fills" {
  colors = noise(1, 4000, 255)
  for count in 3920..3970 {
    pixels = concat([colors[..count], List.filled(30, transparent), [7, 255, 7, 255, 255]])
    expect compress(pixels) == plain_gif.compress(pixels)
  }
}

test "a picture of one pixel, worked by hand" {
  start = header(1, [Color { red: 7, green: 8, blue: 9 }])
  expect start.size == 13 + 768 and start[6..17] == [1, 0, 1, 0, 0xf7, 0, 0, 7, 8, 9, 0]

  // The codes are 256, 0 and 257, in nine bits each.
  var out = Blocks()
  add_frame(edit out, 1, every_pixel([0]), 4)
  made = out.all.flatten()
  expect made[..8] == [0x21, 0xf9, 4, 5, 4, 0, 255, 0]
  expect made[8..18] == [0x2c, 0, 0, 0, 0, 1, 0, 1, 0, 0]
  expect made[18..] == [8, 4, 0x00, 0x01, 0x04, 0x04, 0]
}
