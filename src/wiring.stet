// Turns a patch, which is in the game's units, into flat lists that the machine runs in volts.
part cutting, equations, proofs/cutting, proofs/wiring

import ./fixed { Number, Scale, fraction_bits, max_scale, tick_bits }
import ./order
import ./output { Swing }
import ./patch { Delay, Object, Part, Patch, Point, Shape, Sum, Term }

// A gain has more fraction bits than a number does, so that no choice of scales has to round it.
pub const gain_bits = fraction_bits + max_scale

// An integrator adds up its input without rounding, so even the smallest one moves it in the end.
pub const charge_bits = gain_bits + tick_bits

const max_gain = (fixed.max_number * fixed.one) << (2 * max_scale)
pub type Gain = Int where -max_gain <= it <= max_gain

// A patch cord from an output. Constants come from a 1 V reference, whose output follows the
// parts'.
pub data Cord { gain: Gain, source: u32 }

// A run of cords whose signals are added together.
pub data Junction { start: u32, end: u32 }

pub type Action =
  | knob(index: u32, scale: Scale)
  | summer(Junction)
  | integrator(index: u32)
  | comparator(difference: Junction, high: u32)
  | relay(index: u32, pulled: Junction, released: Junction)

pub data Step { part: u32, action: Action }
pub data Dial { part: Size, start: Number }  // `part` is its position in the whole patch

// What an integrator's `from` gives. A plain number could be a cord from the reference, like any
// other constant, but that made patches that keep switching 9% to 28% slower. So its charge is
// worked out once.
pub type Start = preset(charge: i128) | sum(Junction)

// The cords that a start reads. A preset has none.
pub fn Start.junction(self) -> Junction {
  match self {
    :preset(_) => Junction { start: 0, end: 0 }
    :sum(junction) => junction
  }
}

pub data Integrator { input: Junction, start: Start, reset: Junction }

pub data Relay { coil: Junction, delay: Delay }

pub type Wiring {
  pub readonly steps: List<Step> = [],    // one for each part, in the order of evaluation
  pub readonly scales: List<Scale> = [],  // each part's, by its position
  pub readonly cords: List<Cord> = [],
  pub readonly dials: List<Dial> = [],
  pub readonly integrators: List<Integrator> = [],
  pub readonly relays: List<Relay> = [],
  pub readonly objects: List<Object<Junction>> = [],
}

// A part's rail in volts, when the machine's are at `rail`. However far those are lifted, a part
// stops at the largest value that any scale could hold.
pub fn Wiring.rail_of(self, part: Int, rail: Swing) -> Swing {
  // The real rails are the same for every part.
  claim if rail <= fixed.rail { result == rail }

  min(rail, fixed.max_value >> (@scales.get(part) else 0))
}

pub spec fn Wiring.cords_in(self, junction: Junction) -> [Cord] {
  if junction.start <= junction.end <= @cords.size {
    @cords[junction.start..junction.end]
  } else {
    []
  }
}

pub spec fn Wiring.reads(self, junction: Junction, source: Int) -> Bool {
  @cords_in(junction).any(cord => cord.source == source)
}

pub spec fn Wiring.reads_at_once(self, action: Action, source: Int) -> Bool {
  match action {
    :knob(_, _) => false
    :integrator(index) =>
      @integrators.get(index) is some(its) and @reads(its.start.junction(), source)
    :summer(input) | :comparator(input, _) => @reads(input, source)
    :relay(_, pulled, released) => @reads(pulled, source) or @reads(released, source)
  }
}

// Whether each part has just one step, which comes after those of all that it reads at once.
pub spec fn Wiring.is_sound(self) -> Bool {
  (every step in @steps { step.part < @steps.size })
    and numbers_each_once(@steps.map(step => step.part), @steps.size)
    and @has_numbered_stores()
    and every late, step in @steps {
      every early, other in @steps {
        if @reads_at_once(step.action, other.part) { early < late }
      }
    }
}

pub spec fn Wiring.step_of(self, part: Int) -> Int {
  opaque

  claim if @is_sound() and 0 <= part < @steps.size {
    0 <= result < @steps.size and @steps[result].part == part
  }

  @steps.map(step => Int(step.part)).find(part) else 0
}

// Whether each dial, integrator and relay belongs to just one step.
pub spec fn Wiring.has_numbered_stores(self) -> Bool {
  numbers_each_once(@steps.map(step => step.action.dial()), @dials.size)
    and numbers_each_once(@steps.map(step => step.action.integrator_index()), @integrators.size)
    and numbers_each_once(@steps.map(step => step.action.relay_index()), @relays.size)
}

// An action that has no such index has -1.
pub spec fn Action.dial(self) -> Int {
  if self is :knob(index, _) { Int(index) } else { -1 }
}

pub spec fn Action.integrator_index(self) -> Int {
  if self is :integrator(index) { Int(index) } else { -1 }
}

pub spec fn Action.relay_index(self) -> Int {
  if self is :relay(index, _, _) { Int(index) } else { -1 }
}

pub spec fn numbers_each_once(indexes: [Int], count: Int) -> Bool {
  (every index in 0..count { indexes.has(index) }) and every at, index in indexes {
    index < count
      and every other in 0..indexes.size { index < 0 or other == at or indexes[other] != index }
  }
}

// Fails if the patch has a loop with no delay in it.
pub fn Wiring.new(written: Patch) -> Wiring {
  claim if succeeds {
    result.is_sound() and result.steps.size == written.parts.size
  }

  claim if succeeds { result.has_equations_of(written.parts) }

  var wiring = Wiring { scales: written.parts.map(part => part.scale) }
  list = order.evaluation_list(written.parts)
  for at, part in list {
    invariant wiring.steps.size == at and wiring.has_numbered_stores()
    invariant wiring.has_equations_of(written.parts)
    invariant every done, step in wiring.steps {
      step.part == list[done] and wiring.reads_only_feeds(step.action, written.parts, step.part)
    }

    spec before = wiring
    action = wiring.add_part(written.parts, part)
    wiring.steps.push(Step { part, action })
    proof stores_one_more(before, Step { part, action }, wiring)
    prove every step in before.steps { wiring.wires(step.action, written.parts, step.part) } by {
      equation_stays(before, wiring, step.action, written.parts, step.part)
    }

    prove every step in before.steps {
      wiring.reads_only_feeds(step.action, written.parts, step.part)
    } by {
      inputs_stay(before, wiring, step.action)
    }
  }

  spec parts_only = wiring
  for object in written.objects {
    invariant parts_only.grows_to(wiring) and parts_only.has_same_stores(wiring)

    wiring.add_object(written.parts, object)
  }

  prove every step in wiring.steps {
    wiring.reads_only_feeds(step.action, written.parts, step.part)
  } by {
    inputs_stay(parts_only, wiring, step.action)
  }

  prove wiring.has_equations_of(written.parts) by {
    prove every step in wiring.steps { wiring.wires(step.action, written.parts, step.part) } by {
      equation_stays(parts_only, wiring, step.action, written.parts, step.part)
    }
  }

  prove wiring.steps.map(step => step.part) == list
  wiring
}

// A junction that only decides something, such as a coil's, has scale 0, which is the game's units.
fn Wiring.add_part(edit self, parts: [Part], at: Size) -> Action {
  claim (old self).grows_to(self) and (old self).stores(result, self)
  claim @wires(result, parts, at) and @reads_only_feeds(result, parts, at)

  part = parts[at]
  match part.kind {
    :knob(start) => {
      @dials.push(Dial { part: at, start })
      :knob(u32(@dials.size - 1), part.scale)
    }
    :summer(sum) => :summer(@join(parts, sum.terms, part.scale))
    :integrator(input, start, reset) => {
      integrator = Integrator {
        input: @join(parts, input.terms, part.scale),
        start: @join_start(parts, start, part.scale),
        reset: @join(parts, reset.terms, 0),
      }

      @integrators.push(integrator)
      :integrator(u32(@integrators.size - 1))
    }
    :comparator(greater, lesser) => {
      difference = greater.terms + lesser.terms.map(term => term.negated())
      :comparator(@join(parts, difference, 0), u32(fixed.one >> part.scale))
    }
    :relay(pulled, released, coil, delay) => {
      relay = Relay { coil: @join(parts, coil.terms, 0), delay }
      @relays.push(relay)
      index = u32(@relays.size - 1)
      :relay(
        index,
        @join(parts, pulled.terms, part.scale),
        @join(parts, released.terms, part.scale),
      )
    }
  }
}

fn Wiring.join_start(edit self, parts: [Part], start: Sum, scale: Scale) -> Start {
  if start.number() is some(number) { return :preset(i128(number) * (1 << (charge_bits - scale))) }
  :sum(@join(parts, start.terms, scale))
}

// The screen is marked in the game's units, so scaling a part doesn't move the picture.
fn Wiring.add_object(edit self, parts: [Part], object: Object<Sum>) {
  claim (old self).grows_to(self) and (old self).has_same_stores(self)

  shape: Shape<Junction> = match object.shape {
    :spot(at) => :spot(@join_point(parts, at))
    :line(from, to) => :line(@join_point(parts, from), @join_point(parts, to))
    :circle(center, radius) => :circle(@join_point(parts, center), @join(parts, radius.terms, 0))
  }

  gate = @join(parts, object.gate.terms, 0)
  @objects.push(Object { shape, gate })
}

fn Wiring.join_point(edit self, parts: [Part], point: Point<Sum>) -> Point<Junction> {
  Point { x: @join(parts, point.x.terms, 0), y: @join(parts, point.y.terms, 0) }
}

fn Wiring.join(edit self, parts: [Part], terms: [Term], scale: Scale) -> Junction {
  claim (old self).grows_to(self) and (old self).has_same_stores(self)
  claim @carries(result, parts, terms, scale)

  start = u32(@cords.size)
  for term in terms {
    its_scale: Scale = if term.part is some(part) { parts[part].scale } else { 0 }
    gain = scaled_gain(term.gain, its_scale, scale)
    @cords.push(Cord { gain, source: u32(term.part else parts.size) })
  }

  Junction { start, end: u32(@cords.size) }
}

// The gain in volts, between two scaled parts, that has the effect of `gain` in the game's units.
fn scaled_gain(gain: Number, source: Scale, target: Scale) -> Gain {
  // Undoing the two scales gives exactly the gain that was written.
  claim result * (1 << target) == gain * (1 << source) * (1 << (gain_bits - fraction_bits))

  gain * (1 << (max_scale + source - target))
}

// Visits the source of each cord that goes into a part, whether it acts at once or later.
pub fn Wiring.each_source(self, step: Step, visit: fn(u32)) {
  junctions: List<Junction> = match step.action {
    :knob(_, _) => []
    :summer(input) | :comparator(input, _) => [input]
    :integrator(index) => {
      integrator = @integrators[index]
      [integrator.input, integrator.start.junction(), integrator.reset]
    }
    :relay(index, pulled, released) => [@relays[index].coil, pulled, released]
  }

  for junction in junctions {
    for cord in @cords[junction.start..junction.end] { visit(cord.source) }
  }
}
