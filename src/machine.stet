// The inner loop. A tick has two halves. First the outputs settle, in the order of the evaluation
// list. Then the integrators and relays advance, which changes no output, so they all see the same
// instant.
part ticks, promises, proofs/machine

import ./armature { Armature }
import ./controls { Controls, Knob }
import ./fixed
import ./output { Output, Swing, Volts }
import ./patch { Part, Sum }
import ./wiring {
  Action, Cord, Integrator, Junction, Relay, Start, Step, Wiring, charge_bits, gain_bits,
}

// A coil, a reset or an object's gate is on when its junction's exact sum is above this.
pub const threshold = fixed.on_threshold << gain_bits

// This sum is beyond even the lifted rails. A start that's further still would overload just the
// same, and its charge might not fit an i128.
const far_start: i128 = (2 * fixed.max_value) << gain_bits

pub type Machine {
  pub readonly wiring: Wiring,
  pub readonly outputs: List<Output>,  // each part's, in the patch's order, and then the reference
  pub readonly knobs: List<Knob>,
  pub readonly charges: List<i128>,
  pub readonly armatures: List<Armature>,
}
  claim @outputs.size == @wiring.steps.size + 1 and @knobs.size == @wiring.dials.size
  claim @charges.size == @wiring.integrators.size and @armatures.size == @wiring.relays.size

pub spec fn Machine.state(self) -> State {
  State { outputs: @outputs, knobs: @knobs, charges: @charges, armatures: @armatures }
}

pub fn Machine.new(take wired: Wiring, script: Controls, rail: Swing = fixed.rail) -> Machine {
  claim result.wiring == wired and result.state() == new_state(wired, script, rail)

  var outputs = List.filled_by(wired.steps.size, part => Output(wired.rail_of(part, rail)))
  outputs.push(Output(rail))
  outputs[wired.steps.size].drive(fixed.one, 0)
  knobs = wired.dials.map(dial => script.knob(dial.part, dial.start))
  charges = List.filled(wired.integrators.size, i128(0))
  armatures = List.filled(wired.relays.size, Armature {})
  Machine { wiring: wired, outputs, knobs, charges, armatures }
}

// All that a machine remembers. Its outputs follow from this and the tick.
pub data Mark { charges: List<i128>, armatures: List<Armature> }

pub fn Machine.mark(self) -> Mark { Mark { charges: @charges, armatures: @armatures } }

// Sets a new machine to where one had got at a tick. It still has to settle.
pub fn Machine.restore(edit self, mark: Mark, tick: Size) {
  require mark.charges.size == @charges.size, mark.armatures.size == @armatures.size
  claim @wiring == old @wiring

  (@charges, @armatures) = (mark.charges, mark.armatures)
  for edit knob in @knobs { knob.skip_to(tick) }

  // Nobody reads a replay's peaks, and it's quicker if none is ever set.
  for edit output in @outputs[..@wiring.steps.size] { output.drive(output.rail, tick) }
}

// Runs a new machine from tick 0 through `last_tick`, and shows it to `watch` as each tick settles.
pub fn Machine.run<E>(edit self, last_tick: Size, watch: fn(Machine, Size) fails E) {
  for tick in 0..=last_tick {
    @settle(tick)
    watch(self, tick)
    @advance()
  }
}

pub fn Machine.is_gate_on(self, gate: Junction) -> Bool { is_on(gate, @wiring.cords, @outputs) }

pub fn Machine.total(self, junction: Junction) -> i128 { total(junction, @wiring.cords, @outputs) }

// What a summer or a relay is passing on to its output.
pub fn Machine.instant_input(self, action: Action) -> Junction? {
  match action {
    :summer(input) => input
    :relay(index, pulled, released) => if @armatures[index].is_pulled { pulled } else { released }
    :knob(_, _) | :integrator(_) | :comparator(_, _) => none
  }
}

// A machine that has coasted catches up by these three. First its armatures travel, with their
// coils as they are. Then each part that has moved is put in its place.
pub fn Machine.wait(edit self, ticks: Size) {
  claim self == Machine { ..old self, armatures: @armatures }
  claim every index, relay in @wiring.relays {
    (was, now) = ((old @armatures)[index], @armatures[index])
    now.is_pulled == was.is_pulled
      and now.travel
        == if is_on_at(@wiring, relay.coil, @outputs) == was.is_pulled {
          0
        } else {
          was.travel + ticks
        }
  }

  for index, relay in @wiring.relays {
    @armatures[index] = @armatures[index].after_waiting(@is_gate_on(relay.coil), ticks)
  }
}

pub fn Machine.place(edit self, part: Size, volts: Volts, peak: Swing, tick: Size) {
  @outputs[part].drive(peak, tick)
  @outputs[part].drive(volts, tick)
}

pub fn Machine.set_charge(edit self, integrator: Size, charge: i128) {
  @charges[integrator] = charge
}

pub fn Machine.settle(edit self, tick: Size) {
  claim never allocates
  claim @wiring == old @wiring and @state() == (old self).state().settled(@wiring, tick)

  for at, step in @wiring.steps {
    invariant @state() == (old self).state().after_steps(@wiring, tick, at)

    demand: i128 = match step.action {
      :knob(index, scale) => rounded(@knobs[index].setting_at(tick), scale)
      :summer(input) => rounded(total(input, @wiring.cords, @outputs), gain_bits)
      :integrator(index) => {
        edit charge = @charges[index]
        if tick == 0 {
          charge = starting_charge(@wiring.integrators[index].start, @wiring.cords, @outputs)
        }

        rounded(charge, charge_bits)
      }
      :comparator(difference, high) => if total(difference, @wiring.cords, @outputs) > 0 {
        high
      } else {
        0
      }
      :relay(index, pulled, released) => {
        contact = if @armatures[index].is_pulled { pulled } else { released }
        rounded(total(contact, @wiring.cords, @outputs), gain_bits)
      }
    }

    edit driven = @outputs[step.part]
    driven.drive(demand, tick)

    // An overloaded integrator loses the excess, so it leaves the rail as soon as its input turns.
    if driven.volts != demand and step.action is :integrator(index) {
      @charges[index] = i128(driven.volts) * (1 << charge_bits)
    }
  }
}

pub fn Machine.advance(edit self) {
  claim never allocates

  // Every integrator and relay advances from the voltages as they were before any of them moved.
  claim @wiring == old @wiring and @state() == (old self).state().advanced(@wiring)

  for index, integrator in @wiring.integrators {
    invariant every other, charge in @charges {
      charge
        == if other < index {
          (old self).state().next_charge(@wiring, other)
        } else {
          (old @charges)[other]
        }
    }

    @charges[index] = next_charge(integrator, @charges[index], @wiring.cords, @outputs)
  }

  for index, relay in @wiring.relays {
    invariant every other, armature in @armatures {
      armature
        == if other < index {
          (old self).state().next_armature(@wiring, other)
        } else {
          (old @armatures)[other]
        }
    }

    is_coil_on = is_on(relay.coil, @wiring.cords, @outputs)
    @armatures[index] = @armatures[index].after_tick(is_coil_on, relay.delay)
  }
}

inline fn next_charge(
  integrator: Integrator,
  charge: i128,
  cords: [Cord],
  outputs: [Output],
) -> i128 {
  if is_on(integrator.reset, cords, outputs) {
    return starting_charge(integrator.start, cords, outputs)
  }

  charge + total(integrator.input, cords, outputs)
}

inline fn starting_charge(start: Start, cords: [Cord], outputs: [Output]) -> i128 {
  match start {
    :sum(junction) => charge_of(total(junction, cords, outputs))
    :preset(charge) => charge
  }
}

// The charge at which an integrator gives a junction's sum.
pub inline fn charge_of(sum: i128) -> i128 {
  claim result == charge_for(sum)

  sum.clamp(-far_start, far_start) * fixed.ticks_per_second
}

inline fn is_on(junction: Junction, cords: [Cord], outputs: [Output]) -> Bool {
  total(junction, cords, outputs) > threshold
}

// The exact sum at a junction, in volts with `gain_bits` more bits of fraction.
inline fn total(junction: Junction, cords: [Cord], outputs: [Output]) -> i128 {
  claim junction.start <= junction.end <= cords.size
  claim result == signal(cords[junction.start..junction.end], outputs)

  var sum: i128 = 0
  for cord in cords[junction.start..junction.end] {
    sum += i128(cord.gain) * outputs[cord.source].volts
  }

  sum
}

// Drops some bits of fraction, rounding to the nearest, and upward at a tie.
pub inline fn rounded(exact: i128, bits: Size) -> i128 {
  claim result == nearest(exact, bits)

  (exact + ((1 << bits) >> 1)) >> bits
}
