part of machine

spec fn State.after_step(self, wired: Wiring, step: Step, tick: Size) -> State {
  demand = @demand(wired, step.action, @outputs, tick)
  output = @outputs.get(step.part) else return self
  driven = output.driven(demand, tick)
  var next = self
  next.outputs[step.part] = driven
  if step.action is :knob(index, _) and index < @knobs.size {
    next.knobs[index] = @knobs[index].at(tick)
  }

  if step.action is :integrator(index) and index < @charges.size {
    next.charges[index] = if driven.volts == demand {
      @charge(wired, index, @outputs, tick)
    } else {
      driven.volts * (1 << charge_bits)
    }
  }

  next
}

spec fn State.after_steps(self, wired: Wiring, tick: Size, count: Int) -> State {
  if count <= 0 or count > wired.steps.size { return self }
  @after_steps(wired, tick, count - 1).after_step(wired, wired.steps[count - 1], tick)
}

// Whether two states have the same of all that belongs to a step.
spec fn State.agrees_on(self, step: Step, other: State) -> Bool {
  @outputs.get(step.part) == other.outputs.get(step.part) and match step.action {
    :knob(index, _) => @knobs.get(index) == other.knobs.get(index)
    :integrator(index) => @charges.get(index) == other.charges.get(index)
    :summer(_) | :comparator(_, _) | :relay(_, _, _) => true
  }
}

pub proof fn signals_agree(cords: [Cord], one: [Output], other: [Output]) {
  require every cord in cords { volts_at(one, cord.source) == volts_at(other, cord.source) }
  claim signal(cords, one) == signal(cords, other)
}

// A part's demand only depends on the outputs that it reads at once.
pub proof fn demands_agree(
  state: State,
  wired: Wiring,
  action: Action,
  one: [Output],
  other: [Output],
  tick: Size,
) {
  require every source: u32 {
    if wired.reads_at_once(action, source) { volts_at(one, source) == volts_at(other, source) }
  }

  claim state.demand(wired, action, one, tick) == state.demand(wired, action, other, tick)
  claim if action is :integrator(index) {
    start_charge(wired, index, one) == start_charge(wired, index, other)
  }

  if action is :integrator(index) and wired.integrators.get(index) is some(integrator) {
    signals_agree(wired.cords_in(integrator.start.junction()), one, other)
  }

  if action is :summer(input) | :comparator(input, _) {
    signals_agree(wired.cords_in(input), one, other)
  }

  if action is :relay(_, pulled, released) {
    signals_agree(wired.cords_in(pulled), one, other)
    signals_agree(wired.cords_in(released), one, other)
  }
}

// No step changes what an earlier one read, or what belongs to any other.
proof fn steps_settle(ready: State, wired: Wiring, tick: Size, count: Int) {
  require wired.is_sound(), ready.fits(wired), 0 <= count <= wired.steps.size
  decreases count

  spec after = ready.after_steps(wired, tick, count)
  claim after.fits(wired) and after.armatures == ready.armatures
  claim after.outputs[wired.steps.size] == ready.outputs[wired.steps.size]
  claim every at in 0..count { ready.drives(wired, wired.steps[at], tick, after) }
  claim every at in count..wired.steps.size { ready.agrees_on(wired.steps[at], after) }

  if count > 0 {
    steps_settle(ready, wired, tick, count - 1)
    (before, step) = (ready.after_steps(wired, tick, count - 1), wired.steps[count - 1])
    prove after == before.after_step(wired, step, tick)
    prove every at, other in wired.steps { at == count - 1 or before.agrees_on(other, after) }
    prove every at in 0..count {
      ready.demand(wired, wired.steps[at].action, before.outputs, tick)
        == ready.demand(wired, wired.steps[at].action, after.outputs, tick)
    } by {
      prove not wired.reads_at_once(wired.steps[at].action, step.part)
      demands_agree(ready, wired, wired.steps[at].action, before.outputs, after.outputs, tick)
    }

    demands_agree(ready, wired, step.action, before.outputs, after.outputs, tick)
    prove ready.agrees_on(step, before)
    prove before.demand(wired, step.action, before.outputs, tick)
      == ready.demand(wired, step.action, before.outputs, tick)
    prove ready.drives(wired, step, tick, after)
  }
}

pub proof fn settling_lasts(ready: State, wired: Wiring, tick: Size) {
  require wired.is_sound(), ready.fits(wired)

  spec after = ready.settled(wired, tick)
  claim after.is_settled(wired, tick)
}

pub proof fn later_is_settled(state: State, wired: Wiring, from: Size, tick: Size) {
  require wired.is_sound(), state.fits(wired), from <= tick
  decreases tick
  claim state.later(wired, from, tick).fits(wired)
  claim if state.is_settled(wired, from) { state.later(wired, from, tick).is_settled(wired, tick) }

  if from < tick { later_is_settled(state, wired, from, tick - 1) }
}

pub proof fn runs_join(state: State, wired: Wiring, from: Size, middle: Size, tick: Size) {
  require from <= middle <= tick
  decreases tick
  claim state.later(wired, from, middle).later(wired, middle, tick)
    == state.later(wired, from, tick)

  if middle < tick { runs_join(state, wired, from, middle, tick - 1) }
}

proof fn reference_stays(run: Run, tick: Size) {
  require run.wired.is_sound()
  decreases tick
  claim run.at(tick).fits(run.wired)
  claim run.at(tick).outputs[run.wired.steps.size] == Output(run.rail).driven(fixed.one, 0)

  if tick > 0 { reference_stays(run, tick - 1) }
}

// Undoing its scale makes a junction's sum the value of the one that was written.
proof fn signal_is_value(
  run: Run,
  parts: [Part],
  cords: [Cord],
  sum: Sum,
  scale: fixed.Scale,
  tick: Size,
) {
  require run.wired.is_sound(), run.wired.steps.size == parts.size, run.rail >= fixed.one
  require wiring.are_cords_of(cords, parts, sum.terms, scale)
  claim signal(cords, run.at(tick).outputs) * (1 << scale)
    == run.value(parts, sum, tick) * (1 << fixed.max_scale)

  volts = run.at(tick).outputs.map(output => Int(output.volts))
  reference_stays(run, tick)
  wiring.sum_is_as_written(cords, parts, sum.terms, scale, volts)
  prove signal(cords, run.at(tick).outputs)
    == cords.sum(cord => cord.gain * (volts.get(cord.source) else 0))
  prove run.value(parts, sum, tick) == sum.terms.sum(term => wiring.term_value(term, parts, volts))
}

proof fn volts_are_wanted(run: Run, step: Step, tick: Size) {
  require run.wired.is_sound(), run.wired.steps.has(step)
  claim volts_at(run.at(tick).outputs, step.part)
    == max(-run.rail_of(step), min(run.wanted(step, tick), run.rail_of(step)))

  if tick > 0 { lamps_are_true(run, step, tick - 1) }
  prove run.before(tick).drives(run.wired, step, tick, run.at(tick))
}

proof fn start_is_asked(run: Run, step: Step, index: u32, tick: Size) {
  spec outputs = run.at(max(tick - 1, 0)).outputs

  require step.action == :integrator(index), index < run.wired.integrators.size
  require tick == 0 or is_on_at(run.wired, run.wired.integrators[index].reset, outputs)

  claim run.wanted(step, tick) == nearest(start_charge(run.wired, index, outputs), charge_bits)
}

proof fn preset_is_charge(preset: Int, number: fixed.Number, scale: fixed.Scale) {
  require preset * (1 << scale) == number * (1 << charge_bits)

  spec sum = number * (1 << (gain_bits - scale))
  claim preset == charge_for(sum) and sum * (1 << scale) == number * (1 << gain_bits)
}

proof fn start_is_rounded(sum: Int, from: Int, scale: fixed.Scale, rail: Swing) {
  require sum * (1 << scale) == from * (1 << fixed.max_scale)

  spec wanted = nearest(charge_for(sum), charge_bits)
  spec unit = fixed.one * (1 << scale)
  spec limit = rail * unit
  claim 2 * (max(-rail, min(wanted, rail)) * unit - max(-limit, min(from, limit))).abs() <= unit

  claim if from.abs() <= limit { wanted.abs() <= rail }
  claim if from.abs() >= limit + unit { wanted.abs() > rail }
}
