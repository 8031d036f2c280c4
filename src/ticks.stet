// What a run has to be, a whole tick at a time and with exact arithmetic. Nothing here runs. The
// machine, its coasting and its islands are all proved to give this.
part of machine

// A machine's outputs and all that it remembers.
pub spec data State {
  outputs: List<Output>,
  knobs: List<Knob>,
  charges: List<Int>,
  armatures: List<Armature>,
}

pub spec fn State.fits(self, wired: Wiring) -> Bool {
  @outputs.size == wired.steps.size + 1
    and @knobs.size == wired.dials.size
    and @charges.size == wired.integrators.size
    and @armatures.size == wired.relays.size
}

// Before tick 0, each part is at zero with its lamp out, and the reference is at 1 V.
pub spec fn new_state(wired: Wiring, script: Controls, rail: Swing) -> State {
  opaque

  claim result.fits(wired)
  claim every part in 0..wired.steps.size {
    result.outputs[part] == Output(wired.rail_of(part, rail))
  }

  claim result.outputs[wired.steps.size] == Output(rail).driven(fixed.one, 0)
  claim every at, dial in wired.dials { result.knobs[at] == script.knob(dial.part, dial.start) }
  claim every charge in result.charges { charge == 0 }
  claim every armature in result.armatures { armature == Armature {} }

  State {
    outputs: range_list(0, wired.steps.size).map(part => Output(wired.rail_of(part, rail)))
      + [Output(rail).driven(fixed.one, 0)],
    knobs: wired.dials.map(dial => script.knob(dial.part, dial.start)),
    charges: wired.integrators.map(_ => 0),
    armatures: wired.relays.map(_ => Armature {}),
  }
}

pub spec fn volts_at(outputs: [Output], part: Int) -> Int { outputs.get(part)?.volts else 0 }

pub spec fn signal(cords: [Cord], outputs: [Output]) -> Int {
  cords.sum(cord => cord.gain * volts_at(outputs, cord.source))
}

pub spec fn nearest(exact: Int, bits: Size) -> Int { (exact + ((1 << bits) >> 1)) >> bits }

pub spec fn charge_for(sum: Int) -> Int {
  max(-far_start, min(sum, far_start)) * (1 << (charge_bits - gain_bits))
}

// The charge that an integrator's `from` asks for.
pub spec fn start_charge(wired: Wiring, index: Int, outputs: [Output]) -> Int {
  integrator = wired.integrators.get(index) else return 0
  match integrator.start {
    :preset(charge) => charge
    :sum(junction) => charge_for(signal(wired.cords_in(junction), outputs))
  }
}

// An integrator's charge as a tick settles. At tick 0, it comes from that very tick's outputs.
pub spec fn State.charge(self, wired: Wiring, index: Int, outputs: [Output], tick: Size) -> Int {
  if tick == 0 { start_charge(wired, index, outputs) } else { @charges.get(index) else 0 }
}

// The voltage that's asked of a part, given what the machine remembers and the other outputs.
pub spec fn State.demand(
  self,
  wired: Wiring,
  action: Action,
  outputs: [Output],
  tick: Size,
) -> Int {
  match action {
    :knob(index, scale) => if @knobs.get(index) is some(knob) {
      nearest(knob.at(tick).setting(tick), scale)
    } else {
      0
    }
    :summer(input) => nearest(signal(wired.cords_in(input), outputs), gain_bits)
    :integrator(index) => nearest(@charge(wired, index, outputs, tick), charge_bits)
    :comparator(difference, high) => if signal(wired.cords_in(difference), outputs) > 0 {
      Int(high)
    } else {
      0
    }
    :relay(index, pulled, released) => {
      contact = if @armatures.get(index)?.is_pulled == true { pulled } else { released }
      nearest(signal(wired.cords_in(contact), outputs), gain_bits)
    }
  }
}

// Whether every part has been driven once, with this tick, to what the others' new voltages ask of
// it. That says nothing of their order.
pub spec fn State.settles_to(self, wired: Wiring, tick: Size, after: State) -> Bool {
  @fits(wired)
    and after.fits(wired)
    and after.armatures == @armatures
    and after.outputs[wired.steps.size] == @outputs[wired.steps.size]
    and every step in wired.steps { @drives(wired, step, tick, after) }
}

pub spec fn State.drives(self, wired: Wiring, step: Step, tick: Size, after: State) -> Bool {
  demand = @demand(wired, step.action, after.outputs, tick)
  output = @outputs.get(step.part) else return false
  driven = output.driven(demand, tick)
  after.outputs.get(step.part) == driven and match step.action {
    :knob(index, _) => @knobs.get(index) is some(knob) and after.knobs.get(index) == knob.at(tick)
    :integrator(index) => index < @charges.size
      and index < after.charges.size
      and after.charges[index]
        == if driven.volts == demand {
          @charge(wired, index, after.outputs, tick)
        } else {
          driven.volts * (1 << charge_bits)
        }
    :summer(_) | :comparator(_, _) | :relay(_, _, _) => true
  }
}

pub spec fn State.settled(self, wired: Wiring, tick: Size) -> State {
  opaque

  claim if wired.is_sound() and @fits(wired) { @settles_to(wired, tick, result) }

  proof if wired.is_sound() and @fits(wired) { steps_settle(self, wired, tick, wired.steps.size) }

  @after_steps(wired, tick, wired.steps.size)
}

// Whether settling again would change nothing.
pub spec fn State.is_settled(self, wired: Wiring, tick: Size) -> Bool {
  every step in wired.steps { @rests(wired, step, tick) }
}

pub spec fn State.rests(self, wired: Wiring, step: Step, tick: Size) -> Bool {
  demand = @demand(wired, step.action, @outputs, tick)
  @outputs.get(step.part) is some(output) and output.rests_at(demand) and match step.action {
    :knob(index, _) => @knobs.get(index) is some(knob) and knob.at(tick) == knob
    :integrator(index) => output.volts == nearest(@charges.get(index) else 0, charge_bits)
    :summer(_) | :comparator(_, _) | :relay(_, _, _) => true
  }
}

pub spec fn Machine.is_settled(self, tick: Size) -> Bool {
  @wiring.is_sound() and @state().is_settled(@wiring, tick)
}

pub spec fn is_on_at(wired: Wiring, gate: Junction, outputs: [Output]) -> Bool {
  signal(wired.cords_in(gate), outputs) > threshold
}

pub spec fn State.next_charge(self, wired: Wiring, index: Int) -> Int {
  integrator = wired.integrators.get(index) else return 0
  if is_on_at(wired, integrator.reset, @outputs) { return start_charge(wired, index, @outputs) }
  (@charges.get(index) else 0) + signal(wired.cords_in(integrator.input), @outputs)
}

pub spec fn State.next_armature(self, wired: Wiring, index: Int) -> Armature {
  relay = wired.relays.get(index) else return Armature {}
  armature = @armatures.get(index) else return Armature {}
  armature.after_tick(is_on_at(wired, relay.coil, @outputs), relay.delay)
}

// Every integrator and relay advances from the same voltages, which none of them changes.
pub spec fn State.advanced(self, wired: Wiring) -> State {
  opaque

  claim result.outputs == @outputs and result.knobs == @knobs
  claim result.charges.size == wired.integrators.size and result.armatures.size == wired.relays.size
  claim every index, charge in result.charges { charge == @next_charge(wired, index) }
  claim every index, armature in result.armatures { armature == @next_armature(wired, index) }

  State {
    ..self,
    charges: range_list(0, wired.integrators.size).map(index => @next_charge(wired, index)),
    armatures: range_list(0, wired.relays.size).map(index => @next_armature(wired, index)),
  }
}

// Where a machine that has settled at the tick `from` has got to at a later one.
pub spec fn State.later(self, wired: Wiring, from: Size, tick: Size) -> State {
  if tick <= from {
    self
  } else {
    @later(wired, from, tick - 1).advanced(wired).settled(wired, tick)
  }
}

// A whole run, as one of its ticks settles.
pub spec fn state_at(wired: Wiring, script: Controls, rail: Swing, tick: Size) -> State {
  new_state(wired, script, rail).settled(wired, 0).later(wired, 0, tick)
}
