// Writes every part's value as CSV, with a row for each so many ticks. Names and numbers never need
// quotes.
import parallel
import ./fixed { Scale, fraction_bits, tick_bits }
import ./recorder { Reel }
import ./trial { Trial }

// Where a part's voltage is in its island's rows, which are `width` long.
data Column { island: u32, part: u32, width: u32, scale: Scale }

pub type Trace { columns: List<Column>, interval: Size } where interval >= 1

pub fn Trace.new(run: Trial, interval: Size) -> Trace {
  require interval >= 1

  columns = List.filled_by(run.written.parts.size, at => {
    home = run.split.homes[at]
    width = u32(run.split.all[home.island].parts.size)
    Column { island: home.island, part: home.part, width, scale: run.written.parts[at].scale }
  })

  Trace { columns, interval }
}

pub fn heading(run: Trial) -> Text {
  "tick,seconds{run.written.parts.map(part => ",{part.name}").join("")}\n"
}

// One core writes about this many values at a time.
const piece_values = 4096

// Returns a reel's rows, in pieces.
pub fn Trace.rows(self, reel: Reel) -> List<List<u8>> {
  first = reel.start.ceil_div(@interval)
  count = reel.end.ceil_div(@interval) - first
  piece_rows = piece_values.ceil_div(@columns.size + 1)
  parallel.filled_by(count.ceil_div(piece_rows), piece => {
    @piece(reel, first, piece * piece_rows, min((piece + 1) * piece_rows, count))
  })
}

// More than any value takes, with its comma, and more than a tick or a time does.
const value_room = 16

fn Trace.piece(self, reel: Reel, rows_before: Size, from: Size, to: Size) -> List<u8> {
  var out = List.filled((to - from) * (@columns.size + 2) * value_room, u8(0)), at: Size = 0
  for row in from..to {
    tick = (rows_before + row) * @interval
    at = put_whole(edit out, at, tick)
    at = put_value(edit out, at, tick << (fraction_bits - tick_bits))
    for column in @columns {
      volts = reel.tapes[column.island].rows[row * column.width + column.part]
      at = put_value(edit out, at, Int(volts) * (1 << column.scale))
    }

    out[at] = '\n'
    at += 1
  }

  out.truncate(at)
  out
}

// Each number below 10,000 as four digits, with the first in the lowest byte.
const four_digits: List<u32> =
  List.filled_by(10_000, number => { number.zero_pad(4).bytes.load_le32(0) })

// These write at a position, and return the one after. They may scribble on the bytes beyond that.
inline fn put_value(edit out: [u8], at: Size, value: Int) -> Size {
  units = (u64(value.abs()) * 10_000 + (1 << (fraction_bits - 1))) >> fraction_bits
  out.store_le16(at, u16(',') | (u16('-') << 8))
  point = put_whole(edit out, at + 1 + Int((value < 0) & (units > 0)), Int(units / 10_000))
  out.store_le64(point, u64('.') | (u64(four_digits[Int(units % 10_000)]) << 8))
  point + 5
}

inline fn put_whole(edit out: [u8], at: Size, number: Size) -> Size {
  if number >= 10_000 { return put_long(edit out, at, number) }
  digits = four_digits[number]
  zeros = ((digits & 0x0f0f_0f0f) | 0x0100_0000).trailing_zeros() / 8
  out.store_le32(at, digits >> (8 * zeros))
  at + 4 - zeros
}

fn put_long(edit out: [u8], at: Size, number: Size) -> Size {
  end = put_whole(edit out, at, number / 10_000)
  out.store_le32(end, four_digits[number % 10_000])
  end + 4
}
