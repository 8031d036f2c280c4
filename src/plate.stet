// Where the beam has been during one exposure, and how squarely it hit each pixel. The phosphor
// saturates, so going over a place again doesn't make it brighter, and the order doesn't matter.
import masks
import ./beam { turn_ticks }
import ./patch { Point }
import ./phosphor { Glow, falloff, pixel, side, subpixel_bits }

// Pictures are handled in spans of this many pixels, so that most of one is never looked at.
pub const span_pixels = 32
pub const row_spans = side / span_pixels
pub type Span = [u8; span_pixels]
pub type SpanIndex = Int where 0 <= it < side * row_spans

pub inline fn span_at(picture: [u8], index: SpanIndex) -> Span {
  held = picture[index * span_pixels..(index + 1) * span_pixels]
  var span = [u8(0); span_pixels]
  for at in 0..span_pixels { span[at] = held[at] }
  span
}

pub inline fn set_span(edit picture: [u8], index: SpanIndex, span: Span) {
  edit held = picture[index * span_pixels..(index + 1) * span_pixels]
  for at in 0..span_pixels { held[at] = span[at] }
}

// A set of spans, with a bit for each in its row's mask.
pub type Spans = [u16; side]

// A pixel holds one less than its share of the beam, out of 256. A share of 1 gives no glow anyway.
pub type Plate { pixels: Picture, touched: Spans }
pub type Picture = List<u8> where it.size == side * side

pub fn Plate.new() -> Plate {
  Plate { pixels: List.filled(side * side, u8(0)), touched: [u16(0); side] }
}

// The glow that a pixel of a plate gives, with a beam of some strength.
pub inline fn glow(held: u8, strength: Glow) -> Glow { Glow(((u16(held) + 1) * strength) >> 8) }

// What the beam leaves around one place. A beam that stands still blooms.
const stamp_width = 16
const bloomed_rows = 16
const sharp_rows = 8

// There's a stamp for each place within a pixel that the beam can be.
const bloomed: List<[u8; stamp_width * bloomed_rows]> = stamps(3)
const sharp: List<[u8; stamp_width * sharp_rows]> = stamps(2)

// The glow reaches less than 2^reach_bits pixels from the beam's center.
fn stamps<size>(reach_bits: Int) -> List<[u8; size]> {
  List.filled_by(pixel * pixel, place => {
    var stamp = [u8(0); size]
    inset = ((1 << reach_bits) - 1) * pixel
    for at in 0..size {
      across = at % stamp_width * pixel - inset - place % pixel
      down = at / stamp_width * pixel - inset - place / pixel
      share = falloff.get((across * across + down * down) >> (2 * reach_bits)) else continue
      stamp[at] = u8(max(share, 1) - 1)
    }

    stamp
  })
}

// A stamp that isn't wholly inside the picture has this corner. The bezel is wider than a stamp, so
// that one couldn't light the glass.
const nowhere: i32 = -1

// Returns the pixel at a stamp's top left corner, and which stamp it is. `at` is in subpixels.
inline fn locate(at: Point<i32>, rows: Int) -> (i32, u8) {
  margin = i32(rows * pixel / 2 - pixel / 2)
  (left, top) = (at.x - margin, at.y - margin)
  (column, row) = (left >> subpixel_bits, top >> subpixel_bits)
  is_inside = (0 <= column) & (column <= side - stamp_width) & (0 <= row) & (row <= side - rows)
  place = u8((top & (pixel - 1)) * pixel + (left & (pixel - 1)))
  (if is_inside { row * side + column } else { nowhere }, place)
}

// The beam seldom gets to another pixel within a tick. So stamps that have the same corner are put
// together in registers, and go onto the plate as one.
data Pen<size> { corner: i32 = nowhere, ink: [u8; size] = [u8(0); size] }

inline fn Plate.stamp<size>(edit self, edit pen: Pen<size>, corner: i32, stamp: [u8; size]) {
  if corner != pen.corner {
    @lift(pen)
    pen = Pen { corner }
  }

  for at in 0..size { pen.ink[at] = max(pen.ink[at], stamp[at]) }
}

inline fn Plate.lift<size>(edit self, pen: Pen<size>) {
  if pen.corner < 0 { return }
  rows = size / stamp_width
  edit area = @pixels[pen.corner..Int(pen.corner) + (rows - 1) * side + stamp_width]
  for row in 0..rows {
    for column in 0..stamp_width {
      at = row * side + column
      area[at] = max(area[at], pen.ink[row * stamp_width + column])
    }
  }

  (top, left) = (Int(pen.corner) / side, Int(pen.corner) % side)
  spans = u16((1 << (left / span_pixels)) | (1 << ((left + stamp_width - 1) / span_pixels)))
  edit marks = @touched[top..top + rows]
  for row in 0..rows { marks[row] |= spans }
}

// A turn's places for the beam, in subpixels. A mask has a bit for each of them.
pub type Subpixels = i32 where -(1 << 24) <= it <= 1 << 24
pub type Places = Point<[Subpixels; turn_ticks]>

// Rests the beam on each place whose bit is set.
pub simd fn Plate.dwell(edit self, places: Places, lit: u32) {
  var corners = [nowhere; turn_ticks], kinds = [u8(0); turn_ticks]
  for phase in 0..turn_ticks {
    (corners[phase], kinds[phase]) =
      locate(Point { x: places.x[phase], y: places.y[phase] }, bloomed_rows)
  }

  var pen = Pen<stamp_width * bloomed_rows> {}, left = u64(lit)
  while left != 0 {
    phase = masks.first_set_bit(left)
    left = masks.clear_first_set_bit(left)
    @stamp(edit pen, corners[phase], bloomed[kinds[phase]])
  }

  @lift(pen)
}

// Sweeps the beam between each pair of places whose bit is set.
pub simd fn Plate.sweep(edit self, from: Places, to: Places, lit: u32) {
  var pen = Pen<stamp_width * sharp_rows> {}, left = u64(lit)
  while left != 0 {
    phase = masks.first_set_bit(left)
    left = masks.clear_first_set_bit(left)
    start = Point { x: from.x[phase], y: from.y[phase] }
    @stroke(edit pen, start, Point { x: to.x[phase], y: to.y[phase] })
  }

  @lift(pen)
}

pub simd fn Plate.sweep_once(edit self, from: Point<Subpixels>, to: Point<Subpixels>) {
  var pen = Pen<stamp_width * sharp_rows> {}
  @stroke(edit pen, from, to)
  @lift(pen)
}

// Stamps the beam at least once in each pixel of the way. A runaway can swing the beam a thousand
// screens wide, so the steps that are outside the picture are never visited.
inline fn Plate.stroke(
  edit self,
  edit pen: Pen<stamp_width * sharp_rows>,
  from: Point<Subpixels>,
  to: Point<Subpixels>,
) {
  (x, y) = (Int(from.x), Int(from.y))
  (across, down) = (to.x - x, to.y - y)
  steps = max(across.abs(), down.abs()) / pixel + 1
  (first_across, last_across) = steps_in_picture(x, across, steps)
  (first_down, last_down) = steps_in_picture(y, down, steps)
  for step in max(first_across, first_down)..=min(last_across, last_down) {
    at = Point { x: i32(x + across * step / steps), y: i32(y + down * step / steps) }
    (corner, kind) = locate(at, sharp_rows)
    @stamp(edit pen, corner, sharp[kind])
  }
}

// Returns the first and last steps at which one coordinate of a sweep may be inside the picture.
inline fn steps_in_picture(start: Int, distance: Int, steps: Int) -> (Int, Int) {
  is_inside = 0 <= start < side * pixel and 0 <= start + distance < side * pixel
  if distance == 0 or is_inside { return (0, steps) }
  (at_zero, at_side) = (-start * steps / distance, (side * pixel - start) * steps / distance)
  (max(min(at_zero, at_side), 0), min(max(at_zero, at_side), steps))
}

// Visits the members of a set of spans, from the top left.
inline fn each_span(spans: Spans, visit: fn(SpanIndex)) {
  for top in 0..side by 32 {
    var rows = u64(masks.bitmask_x32(row => spans[top + row] != 0))
    while rows != 0 {
      row = top + masks.first_set_bit(rows)
      rows = masks.clear_first_set_bit(rows)
      var columns = u64(spans[row])
      while columns != 0 {
        visit(row * row_spans + masks.first_set_bit(columns))
        columns = masks.clear_first_set_bit(columns)
      }
    }
  }
}

// Has some more spans developed next time, whether or not the beam touches them.
pub inline fn Plate.touch(edit self, spans: Spans) {
  for row in 0..side { @touched[row] |= spans[row] }
}

// Shows `visit` each span that the beam has touched, and leaves the plate blank.
pub inline fn Plate.develop(edit self, visit: fn(SpanIndex, Span)) {
  touched = replace(edit @touched, [u16(0); side])
  each_span(touched, index => {
    visit(index, span_at(@pixels, index))
    set_span(edit @pixels, index, [u8(0); span_pixels])
  })
}

// All that was on a plate, kept so that it can be put back without drawing it again.
pub type Print { spans: List<Span> = [], indexes: List<u16> = [], touched: Spans }

// Leaves the plate blank.
pub fn Plate.print(edit self) -> Print {
  var made = Print { touched: [u16(0); side] }
  @develop((index, span) => {
    if span.all(held => held == 0) { return }
    made.spans.push(span)
    made.indexes.push(u16(index))
    made.touched[index / row_spans] |= u16(1) << (index % row_spans)
  })

  made
}

pub simd fn Plate.reprint(edit self, made: Print) {
  for at, index in made.indexes {
    var span = span_at(@pixels, index)
    for column in 0..span_pixels { span[column] = max(span[column], made.spans[at][column]) }
    set_span(edit @pixels, index, span)
  }

  @touch(made.touched)
}
