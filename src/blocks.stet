// Bytes that wait their turn to be written. They're kept in blocks of one size, so that nothing is
// copied as they grow, and the memory of one stretch's output fits the next's.
const block_bytes = 32_768

pub type Blocks { pub readonly all: List<List<u8>> = [] }

pub fn Blocks.new() -> Blocks { Blocks {} }

pub fn Blocks.add(edit self, bytes: [u8]) {
  var at: Size = 0
  while at < bytes.size {
    if (@all.last()?.size else block_bytes) == block_bytes {
      var fresh = List<u8>()
      fresh.reserve_exact(block_bytes)
      @all.push(fresh)
    }

    edit last = @all[@all.size - 1]
    taken = bytes[at..].first_items(block_bytes - last.size)
    last.extend(taken)
    at += taken.size
  }
}
