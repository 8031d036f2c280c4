test "blocks keep every byte, in order" (sizes: [u16; 4]) {
  var kept = Blocks(), wanted = List<u8>()
  for size in sizes {
    bytes = List.filled_by(size, at => u8(at % 251))
    kept.add(bytes)
    wanted.extend(bytes)
  }

  expect kept.all.flatten() == wanted and kept.all.size == wanted.size.ceil_div(block_bytes)
}
