// A plain GIF reader for the tests, from the GIF specification.
import cursor/low_bits

pub fn decompress(data: [u8]) -> List<u8> {
  var reader = low_bits.reader(data), width = 9
  var strings = List<List<u8>>(), previous = List<u8>(), out = List<u8>()
  loop {
    code = reader.unsigned(width)
    if code == 257 { break }
    if code == 256 {
      strings = List.filled_by(258, at => List.filled(1, u8.wrap(at)))
      previous.clear()
      width = 9
      continue
    }

    if not previous.is_empty() {
      next = if code == strings.size { previous[0] } else { strings[code][0] }
      strings.push(previous + [next])
    }

    if strings.size == 1 << width and width < 12 { width += 1 }
    previous = strings[code]
    out.extend(previous)
  }

  if reader.remaining() >= 8 { panic("there's more after the end code") }
  out
}

// What a viewer shows for one frame, and for how long.
pub data Picture { pixels: List<u8>, centiseconds: Int }

// Reads a run of blocks, each of which begins with its size, up to an empty one.
fn read_blocks(file: [u8], edit at: Int) -> List<u8> {
  var joined = List<u8>()
  while file[at] != 0 {
    joined.extend(file[at + 1..at + 1 + file[at]])
    at += 1 + Int(file[at])
  }

  at += 1
  joined
}

// Plays a file that has one table of 256 colors, and whose frames all cover the whole picture.
pub fn play(file: [u8]) -> List<Picture> {
  var pictures = List<Picture>(), control = List<u8>(), at = 13 + 768
  var pixels = List.filled(Int(file.load_le16(6)) * file.load_le16(8), u8(0))
  while file[at..] != ";" {
    if file[at] == '!' {
      label = file[at + 1]
      at += 2
      body = read_blocks(file, edit at)
      if label == 0xf9 { control = body }
      continue
    }

    at += 11
    for place, color in decompress(read_blocks(file, edit at)) {
      if color != control[3] { pixels[place] = color }
    }

    pictures.push(Picture { pixels, centiseconds: control.load_le16(1) })
  }

  pictures
}
