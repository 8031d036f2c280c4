import random
import ./projector { decompress }

fn noise(seed: u64, count: Size, colors: Int) -> List<u8> {
  var rng = random.new(seed)
  List.filled_by(count, _ => u8(rng.below(colors)))
}

test "a plain reader gets the pixels back" (seed: u64, extra: u16, colors: u8) {
  pixels = noise(seed, 1 + Int(extra) / 4, 1 + Int(colors))
  expect decompress(compress(pixels)) == pixels
}

test "the pixels can end just as the codes widen, or as the dictionary fills" {
  pixels = noise(1, 4000, 256)
  for count in 250..262 {
    expect decompress(compress(pixels[..count])) == pixels[..count]
  }

  for count in 3900..4000 {
    expect decompress(compress(pixels[..count])) == pixels[..count]
  }
}

test "a picture of one pixel, worked by hand" {
  start = header(1, [Color { red: 7, green: 8, blue: 9 }])
  expect start.size == 13 + 768 and start[6..17] == [1, 0, 1, 0, 0xf7, 0, 0, 7, 8, 9, 0]

  // The codes are 256, 0 and 257, in nine bits each.
  made = frame(1, [0], 4)
  expect made[..8] == [0x21, 0xf9, 4, 5, 4, 0, 255, 0]
  expect made[8..18] == [0x2c, 0, 0, 0, 0, 1, 0, 1, 0, 0]
  expect made[18..] == [8, 4, 0x00, 0x01, 0x04, 0x04, 0]
}
