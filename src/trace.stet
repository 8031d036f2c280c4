// Writes every part's value as CSV, with a row for each so many ticks. Names and numbers never need
// quotes.
import ./blocks { Blocks }
import ./fixed { Scale, fraction_bits, tick_bits }
import ./recorder { Reel, Rows }
import ./trial { Trial }

// More than any value takes, with its comma, and more than a tick or a time does.
const value_room = 16

data Column {
  // Where the part's voltage is in its island's rows, which are `width` long.
  island: u32,
  part: u32,
  width: u32,
  scale: Scale,

  // Most parts seldom change, so the last value's text is kept.
  volts: i32 = i32.min_value(),  // which is beyond the rails
  text: [u8; value_room] = [u8(0); value_room],
  text_size: u8 = 0,
}

pub type Trace { columns: List<Column>, rows: Rows, row_text: List<u8> }

pub fn Trace.new(run: Trial, rows: Rows) -> Trace {
  columns = List.filled_by(run.written.parts.size, at => {
    home = run.split.homes[at]
    width = u32(run.split.all[home.island].parts.size)
    Column { island: home.island, part: home.part, width, scale: run.written.parts[at].scale }
  })

  row_text = List.filled((columns.size + 2) * value_room, u8(0))
  Trace { columns, rows, row_text }
}

pub fn heading(run: Trial) -> Text {
  "tick,seconds{run.written.parts.map(part => ",{part.name}").join("")}\n"
}

// Adds a reel's rows to `out`.
pub simd fn Trace.write(edit self, reel: Reel, edit out: Blocks) {
  first = max(reel.start, @rows.first_tick).ceil_div(@rows.interval)
  for row in 0..reel.end.ceil_div(@rows.interval) - first {
    @read_row(reel, row)
    size = put_row(edit @row_text, (first + row) * @rows.interval, @columns)
    out.add(@row_text[..size])
  }
}

inline fn Trace.read_row(edit self, reel: Reel, row: Size) {
  for edit column in @columns {
    volts = reel.tapes[column.island].rows[row * column.width + column.part]
    if volts == column.volts { continue }
    column.volts = volts
    column.text_size = u8(put_value(edit column.text, 0, Int(volts) * (1 << column.scale)))
  }
}

inline fn put_row(edit out: [u8], tick: Size, columns: [Column]) -> Size {
  var at = put_whole(edit out, 0, tick)
  at = put_value(edit out, at, tick << (fraction_bits - tick_bits))
  for column in columns {
    out[at..at + value_room].copy_from(column.text)
    at += column.text_size
  }

  out[at] = '\n'
  at + 1
}

// Each number below 10,000 as four digits, with the first in the lowest byte.
const four_digits: List<u32> =
  List.filled_by(10_000, number => { number.zero_pad(4).bytes.load_le32(0) })

// These write at a position, and return the one after. They may scribble on the bytes beyond that.
inline fn put_value(edit out: [u8], at: Size, value: Int) -> Size {
  units = (u64(value.abs()) * 10_000 + (1 << (fraction_bits - 1))) >> fraction_bits
  out.store_le16(at, u16(',') | (u16('-') << 8))
  point = put_whole(edit out, at + 1 + Int((value < 0) & (units > 0)), Int(units / 10_000))
  out.store_le64(point, u64('.') | (u64(four_digits[Int(units % 10_000)]) << 8))
  point + 5
}

inline fn put_whole(edit out: [u8], at: Size, number: Size) -> Size {
  if number >= 10_000 { return put_long(edit out, at, number) }
  digits = four_digits[number]
  zeros = ((digits & 0x0f0f_0f0f) | 0x0100_0000).trailing_zeros() / 8
  out.store_le32(at, digits >> (8 * zeros))
  at + 4 - zeros
}

fn put_long(edit out: [u8], at: Size, number: Size) -> Size {
  end = put_whole(edit out, at, number / 10_000)
  out.store_le32(end, four_digits[number % 10_000])
  end + 4
}
