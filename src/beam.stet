// The one beam. A switch gives it to each object in turn, and it traces that object's outline from
// the voltages of the moment. So a fast ball leaves a row of dots, and a crowded screen flickers.
import math { tau }
import ./machine { Machine }
import ./patch { Point }
import ./wiring { Junction }

const turn_ticks = 32
type Phase = Int where 0 <= it < turn_ticks

const circle_bits = 16

const unit_circle: List<Point<Int>> = List.filled_by(turn_ticks + 1, corner => {
  angle = tau * F64(corner) / F64(turn_ticks)
  Point { x: to_circle_bits(angle.cos()), y: to_circle_bits(angle.sin()) }
})

fn to_circle_bits(ratio: F64) -> Int {
  (ratio * F64(1 << circle_bits)).round().to_int() else panic("a sine is at most 1")
}

// What the beam does during one tick, in the game's units.
pub type Stroke = blank | dwell(Point<Int>) | sweep(from: Point<Int>, to: Point<Int>)

// Which object has the beam at a tick, and how far through its turn it is.
fn switch_at(tick: Size, count: Size) -> (Size, Phase) {
  require count > 0

  (tick / turn_ticks % count, tick % turn_ticks)
}

// In every round of the switch, each object gets each tick of a whole turn.
pub proof fn turns_are_equal(count: Size, round: Size, object: Size, phase: Size, tick: Size) {
  require object < count, phase < 32, tick == (round * count + object) * 32 + phase

  claim switch_at(tick, count).0 == object and switch_at(tick, count).1 == phase
}

pub fn stroke(settled: Machine, tick: Size) -> Stroke {
  claim never allocates

  objects = settled.wiring.objects
  if objects.is_empty() { return :blank }
  (chosen, phase) = switch_at(tick, objects.size)
  if not settled.is_gate_on(objects[chosen].gate) { return :blank }

  match objects[chosen].shape {
    :spot(at) => :dwell(position(settled, at))
    :line(from, to) => {
      (start, end) = (position(settled, from), position(settled, to))
      :sweep(along_line(start, end, phase), along_line(start, end, phase + 1))
    }
    :circle(center, radius) => {
      (middle, reach) = (position(settled, center), settled.deflection(radius))
      :sweep(along_circle(middle, reach, phase), along_circle(middle, reach, phase + 1))
    }
  }
}

fn position(settled: Machine, point: Point<Junction>) -> Point<Int> {
  Point { x: settled.deflection(point.x), y: settled.deflection(point.y) }
}

fn along_line(start: Point<Int>, end: Point<Int>, ticks: Int) -> Point<Int> {
  Point {
    x: start.x + (end.x - start.x) * ticks / turn_ticks,
    y: start.y + (end.y - start.y) * ticks / turn_ticks,
  }
}

fn along_circle(center: Point<Int>, radius: Int, ticks: Int) -> Point<Int> {
  Point {
    x: center.x + ((radius * unit_circle[ticks].x) >> circle_bits),
    y: center.y + ((radius * unit_circle[ticks].y) >> circle_bits),
  }
}
