// A slow and plain analog computer, to check the machine against. It works in the game's units,
// straight from the patch, with no evaluation list, no scaled gains and no shifts.
import ./patch { Part, Sum }

const unit: i128 = 16_777_216
const rate: i128 = 8192

// A player's move, with its times in ticks.
pub type Hand =
  | set(knob: Size, start: Size, target: Int)
  | turn(knob: Size, start: Size, length: Size, target: Int)
  | press(knob: Size, start: Size, length: Size)

pub type Model {
  parts: List<Part>,
  hands: List<Hand>,  // each knob's are in order
  tick: Size = 0,
  areas: List<i128>,        // under each integrator's input, in 1 / (unit * unit * rate)
  coils: List<List<Bool>>,  // each relay's history, as far back as its delay
  pulled: List<Bool>,
}

pub fn Model.new(parts: [Part], hands: [Hand]) -> Model {
  count = parts.size
  Model {
    parts,
    hands,
    areas: List.filled(count, i128(0)),
    coils: List.filled(count, List<Bool>()),
    pulled: List.filled(count, false),
  }
}

fn nearest(numerator: i128, denominator: i128) -> i128 {
  (top, bottom) = (2 * numerator + denominator, 2 * denominator)
  if top % bottom < 0 { top / bottom - 1 } else { top / bottom }
}

fn Model.divisor(self, at: Int) -> i128 { 2.pow(@parts[at].scale) }

fn Model.total(self, sum: Sum) -> i128 {
  var total: i128 = 0
  for term in sum.terms {
    total += term.gain * if term.part is some(at) { @volts(at) * @divisor(at) } else { unit }
  }

  total
}

fn Model.is_on(self, sum: Sum) -> Bool { 2 * @total(sum) > unit * unit }

fn Model.setting(self, at: Int, first: Int) -> i128 {
  var setting: i128 = first
  for hand in @hands {
    match hand {
      :set(knob, start, target) => if knob == at and start <= @tick { setting = target }
      :turn(knob, start, length, target) => if knob == at and start <= @tick {
        setting += (target - setting) * min(@tick - start, length) / length
      }
      :press(knob, start, length) => if knob == at and start <= @tick {
        setting = if @tick < start + length { unit } else { 0 }
      }
    }
  }

  setting
}

// At tick 0, an integrator has the value that its `from` has then.
fn Model.area(self, at: Int, start: Sum) -> i128 {
  if @tick == 0 { @total(start) * rate } else { @areas[at] }
}

// The volts that a part would give if it had no rails.
fn Model.wanted(self, at: Int) -> i128 {
  divisor = @divisor(at)
  match @parts[at].kind {
    :knob(start) => nearest(@setting(at, start), divisor)
    :summer(sum) => nearest(@total(sum), unit * divisor)
    :integrator(_, start, _) => nearest(@area(at, start), unit * rate * divisor)
    :comparator(greater, lesser) => if @total(greater) > @total(lesser) {
      unit / divisor
    } else {
      0
    }
    :relay(on, off, _, _) => nearest(@total(if @pulled[at] { on } else { off }), unit * divisor)
  }
}

pub fn Model.volts(self, at: Int) -> i128 { max(-100 * unit, min(@wanted(at), 100 * unit)) }

pub fn Model.is_overloaded(self, at: Int) -> Bool { not -100 * unit <= @wanted(at) <= 100 * unit }

// The next tick is a new value, so nothing that's worked out for it can affect this one.
pub fn Model.next(self) -> Model {
  var next = Model { ..self, tick: @tick + 1 }
  for at, part in @parts {
    if part.kind is :integrator(input, start, reset) {
      kept = if @is_overloaded(at) {
        @volts(at) * @divisor(at) * unit * rate
      } else {
        @area(at, start)
      }

      next.areas[at] = if @is_on(reset) { @total(start) * rate } else { kept + @total(input) }
    }

    if part.kind is :relay(_, _, coil, delay) {
      is_on = @is_on(coil)
      next.coils[at] = @coils[at].last_items(delay - 1) + [is_on]
      if next.coils[at].count(was_on => was_on == is_on) == delay { next.pulled[at] = is_on }
    }
  }

  next
}
