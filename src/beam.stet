// The one beam. A switch gives it to each object in turn, and it traces that object's outline from
// the voltages of the moment. So a fast ball leaves a row of dots, and a crowded screen flickers.
import masks
import math { tau }
import ./arc
import ./fixed { fraction_bits, max_value, one, rail }
import ./machine { threshold }
import ./mover { Wave }
import ./patch { Point, Shape }
import ./phosphor { glass_radius, pixel, side }
import ./plate { Places, Plate, Subpixels }
import ./taps { Input }
import ./wiring { gain_bits }

pub const turn_ticks = 32
pub type Phase = Int where 0 <= it < turn_ticks

// A circle has one side for each tick, as long as that keeps it within half a unit of its outline.
const largest_small_radius = 100 * one

const circle_bits = 16

const unit_circle: List<Point<Int>> = List.filled_by(turn_ticks + 1, corner => {
  angle = tau * F64(corner) / F64(turn_ticks)
  Point { x: to_circle_bits(angle.cos()), y: to_circle_bits(angle.sin()) }
})

fn to_circle_bits(ratio: F64) -> Int {
  (ratio * F64(1 << circle_bits)).round().to_int() else panic("a sine is at most 1")
}

// Which object has the beam at a tick, and how far through its turn it is.
pub fn switch_at(tick: Size, count: Size) -> (Size, Phase) {
  require count > 0

  (tick / turn_ticks % count, tick % turn_ticks)
}

// In every round of the switch, each object gets each tick of a whole turn.
pub proof fn turns_are_equal(count: Size, round: Size, object: Size, phase: Size, tick: Size) {
  require object < count, phase < 32, tick == (round * count + object) * 32 + phase

  claim switch_at(tick, count).0 == object and switch_at(tick, count).1 == phase
}

// A value at each tick of a turn, in the game's units. Deflection stops far beyond the screen's
// edge.
type Deflection = Int where -max_value <= it <= max_value
type Deflections = [Deflection; turn_ticks]

// Returns a bit for each tick of a turn at which a gate is on. `waves` are its object's taps.
pub inline fn lit(gate: Input, waves: [Wave]) -> u32 {
  if gate.cords.is_empty() {
    return if gate.constant > threshold { u32.max_value() } else { 0 }
  }

  if not gate.is_whole { return fractional_lit(gate, waves) }
  sums = whole_sums(gate, waves)
  level = Int((threshold - gate.constant) >> gain_bits)
  masks.bitmask_x32(phase => sums[phase] > level)
}

fn fractional_lit(gate: Input, waves: [Wave]) -> u32 {
  var bits: u32 = 0
  for phase, sum in exact_sums(gate, waves) { bits |= u32(sum > threshold) << phase }
  bits
}

simd fn deflections(input: Input, waves: [Wave]) -> Deflections {
  if not input.is_whole { return fractional_deflections(input, waves) }
  (constant, sums) = (Int(machine.rounded(input.constant, gain_bits)), whole_sums(input, waves))
  var values = [Deflection(0); turn_ticks]
  for phase in 0..turn_ticks {
    values[phase] = (constant + sums[phase]).clamp(-max_value, max_value)
  }

  values
}

fn fractional_deflections(input: Input, waves: [Wave]) -> Deflections {
  var values = [Deflection(0); turn_ticks]
  for phase, sum in exact_sums(input, waves) {
    values[phase] = Deflection(machine.rounded(sum, gain_bits).clamp(-max_value, max_value))
  }

  values
}

inline fn exact_sums(input: Input, waves: [Wave]) -> [i128; turn_ticks] {
  var sums = [input.constant; turn_ticks]
  for cord in input.cords {
    for phase, volts in waves[cord.source] { sums[phase] += i128(cord.gain) * volts }
  }

  sums
}

// What the cords add at each tick, if their gains are whole.
inline fn whole_sums(input: Input, waves: [Wave]) -> [Int; turn_ticks] {
  var sums = [0; turn_ticks]
  for cord in input.cords {
    (gain, wave) = (i32(cord.gain >> gain_bits), waves[cord.source])
    for phase in 0..turn_ticks { sums[phase] += Int(gain) * wave[phase] }
  }

  sums
}

// Traces a shape on a plate, at the ticks of a turn whose bits are set.
pub simd fn trace(shape: Shape<Input>, waves: [Wave], lit_ticks: u32, edit exposed: Plate) {
  claim never allocates

  match shape {
    :spot(at) => {
      (x, y) = (deflections(at.x, waves), deflections(at.y, waves))
      exposed.dwell(places(phase => x[phase], phase => y[phase]), lit_ticks)
    }
    :line(from, to) => {
      (start, end) = (deflected(from, waves), deflected(to, waves))
      exposed.sweep(line_places(start, end, 0), line_places(start, end, 1), lit_ticks)
    }
    :circle(center, radius) => {
      (middle, reach) = (deflected(center, waves), deflections(radius, waves))
      large = masks.bitmask_x32(phase => reach[phase].abs() > largest_small_radius) & lit_ticks
      small = lit_ticks & ~large
      exposed.sweep(circle_places(middle, reach, 0), circle_places(middle, reach, 1), small)
      if large != 0 { trace_arcs(center, radius, waves, large, edit exposed) }
    }
  }
}

// A large circle's center and radius aren't stopped as a deflection is, since its outline can cross
// the screen however large they are.
fn trace_arcs(center: Point<Input>, radius: Input, waves: [Wave], ticks: u32, edit exposed: Plate) {
  (xs, ys) = (exact_sums(center.x, waves), exact_sums(center.y, waves))
  for phase, sum in exact_sums(radius, waves) {
    if (ticks >> phase) & 1 == 0 { continue }
    middle = Point {
      x: machine.rounded(xs[phase], gain_bits),
      y: machine.rounded(ys[phase], gain_bits),
    }

    arc.each_side(middle, machine.rounded(sum, gain_bits), phase, (from, to) => {
      exposed.sweep_once(place(from), place(to))
    })
  }
}

inline fn deflected(point: Point<Input>, waves: [Wave]) -> Point<Deflections> {
  Point { x: deflections(point.x, waves), y: deflections(point.y, waves) }
}

// These two say where the beam is as each tick begins, or with `ahead` at 1, as it ends.
inline fn line_places(start: Point<Deflections>, end: Point<Deflections>, ahead: Int) -> Places {
  places(
    phase => start.x[phase] + (end.x[phase] - start.x[phase]) * (phase + ahead) / turn_ticks,
    phase => start.y[phase] + (end.y[phase] - start.y[phase]) * (phase + ahead) / turn_ticks,
  )
}

inline fn circle_places(center: Point<Deflections>, radius: Deflections, ahead: Int) -> Places {
  places(
    phase => center.x[phase] + ((radius[phase] * unit_circle[phase + ahead].x) >> circle_bits),
    phase => center.y[phase] + ((radius[phase] * unit_circle[phase + ahead].y) >> circle_bits),
  )
}

inline fn places(x: fn(Phase) -> Int, y: fn(Phase) -> Int) -> Places {
  var across = [Subpixels(0); turn_ticks], down = [Subpixels(0); turn_ticks]
  for phase in 0..turn_ticks { across[phase] = from_left(x(phase)) }
  for phase in 0..turn_ticks { down[phase] = from_top(y(phase)) }
  Point { x: across, y: down }
}

fn place(at: Point<Int>) -> Point<Subpixels> { Point { x: from_left(at.x), y: from_top(at.y) } }

inline fn from_left(x: Int) -> Subpixels { Subpixels(side * pixel / 2 + to_subpixels(x)) }
inline fn from_top(y: Int) -> Subpixels { Subpixels(side * pixel / 2 - to_subpixels(y)) }

// This is `value * glass_radius * pixel / rail`, in a form that vector lanes can work out.
inline fn to_subpixels(value: Int) -> Int {
  distance = Int(u32((value.abs() * (glass_radius * pixel)) >> fraction_bits) / u32(rail / one))
  if value < 0 { -distance } else { distance }
}
