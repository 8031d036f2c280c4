// What a student can count on in any run. These don't restate a tick's rule, so they would catch a
// slip that the machine and ticks.stet shared.
part of machine

pub spec data Run { wired: Wiring, script: Controls, rail: Swing }

pub spec fn Run.at(self, tick: Size) -> State { state_at(@wired, @script, @rail, tick) }

// What the machine remembers as a tick begins.
pub spec fn Run.before(self, tick: Size) -> State {
  if tick == 0 { new_state(@wired, @script, @rail) } else { @at(tick - 1).advanced(@wired) }
}

pub spec fn Run.rail_of(self, step: Step) -> Swing { @wired.rail_of(step.part, @rail) }

// The voltage that a part would give at a tick, if it had no rails.
pub spec fn Run.wanted(self, step: Step, tick: Size) -> Int {
  @before(tick).demand(@wired, step.action, @at(tick).outputs, tick)
}

pub spec fn Run.is_overloaded(self, step: Step, tick: Size) -> Bool {
  @wanted(step, tick).abs() > @rail_of(step)
}

// No voltage leaves the rails or is cut short within them, and a lamp has the first tick at which
// its part was asked for more.
pub proof fn lamps_are_true(run: Run, step: Step, tick: Size) {
  require run.wired.is_sound(), run.wired.steps.has(step)
  decreases tick
  claim run.at(tick).fits(run.wired)

  spec output = run.at(tick).outputs[step.part]
  claim output.rail == run.rail_of(step) and output.volts.abs() <= run.rail
  claim run.is_overloaded(step, tick) or output.volts == run.wanted(step, tick)
  claim if output.first_overload is some(first) { first <= tick and run.is_overloaded(step, first) }
  claim every earlier: Size {
    if earlier <= tick and run.is_overloaded(step, earlier) {
      output.first_overload is some(first) and first <= earlier
    }
  }

  if tick > 0 { lamps_are_true(run, step, tick - 1) }
  prove run.before(tick).drives(run.wired, step, tick, run.at(tick))
}

// A written sum's value at a tick, in the game's units, with twice a number's bits of fraction.
pub spec fn Run.value(self, parts: [Part], sum: Sum, tick: Size) -> Int {
  sum.terms.sum(
    term => term.gain
      * if term.part is some(source) {
        volts_at(@at(tick).outputs, source) * (1 << (parts.get(source)?.scale else 0))
      } else {
        fixed.one
      }
  )
}

// At tick 0, and at the tick after its reset was on, an integrator is within half a step of what
// its `from` was, whatever the scales. If that's beyond a rail, it's overloaded at that rail.
pub proof fn serves_are_true(
  run: Run,
  parts: [Part],
  step: Step,
  start: Sum,
  reset: Sum,
  tick: Size,
) {
  require run.wired.is_sound(), run.wired.steps.has(step)
  require run.wired.has_equations_of(parts), run.wired.steps.size == parts.size
  require run.rail >= fixed.one
  require parts[step.part].kind is :integrator(_, its_start, its_reset)
    and its_start == start
    and its_reset == reset
  require tick == 0 or 2 * run.value(parts, reset, tick - 1) > fixed.one * fixed.one

  spec from = run.value(parts, start, max(tick - 1, 0))
  spec unit = fixed.one * (1 << parts[step.part].scale)  // the value of one step of its voltage
  spec volts = volts_at(run.at(tick).outputs, step.part)
  spec limit = run.rail_of(step) * unit
  claim 2 * (volts * unit - max(-limit, min(from, limit))).abs() <= unit
  claim if from.abs() <= limit { not run.is_overloaded(step, tick) }
  claim if from.abs() >= limit + unit { run.is_overloaded(step, tick) }

  (asked, scale) = (max(tick - 1, 0), parts[step.part].scale)
  prove run.wired.wires(step.action, parts, step.part)
  if step.action is :integrator(index) {
    integrator = run.wired.integrators[index]
    signal_is_value(run, parts, run.wired.cords_in(integrator.reset), reset, 0, asked)
    start_is_asked(run, step, index, tick)
    volts_are_wanted(run, step, tick)
    if integrator.start is :preset(charge) and start.number() is some(number) {
      prove from == number * fixed.one
      sum = number * (1 << (gain_bits - scale))
      preset_is_charge(charge, number, scale)
      start_is_rounded(sum, from, scale, run.rail_of(step))
    }

    if integrator.start is :sum(junction) {
      cords = run.wired.cords_in(junction)
      signal_is_value(run, parts, cords, start, scale, asked)
      start_is_rounded(signal(cords, run.at(asked).outputs), from, scale, run.rail_of(step))
    }
  }
}

pub spec fn Run.is_pulled(self, relay: Int, tick: Size) -> Bool {
  @at(tick).armatures.get(relay)?.is_pulled == true
}

// Whether a relay's coil was on, at each tick before this one.
pub spec fn Run.coil_history(self, relay: Relay, tick: Size) -> [Bool] {
  claim result.size == tick
  claim every earlier: Size {
    if earlier < tick {
      result[earlier] == is_on_at(@wired, relay.coil, @at(earlier).outputs)
    }
  }

  if tick == 0 { return [] }
  @coil_history(relay, tick - 1) + [is_on_at(@wired, relay.coil, @at(tick - 1).outputs)]
}

// A relay moves when, and only when, its coil has asked for that throughout its delay.
pub proof fn relays_are_slow(run: Run, index: Int, tick: Size) {
  require run.wired.is_sound(), 0 <= index < run.wired.relays.size, tick > 0

  spec relay = run.wired.relays[index]
  spec was_pulled = run.is_pulled(index, tick - 1)
  claim (run.is_pulled(index, tick) != was_pulled)
    == (tick >= relay.delay and every earlier in tick - relay.delay..tick {
      run.coil_history(relay, tick)[earlier] != was_pulled
    })

  armature_follows_coil(run, index, tick - 1)
  armature_follows_coil(run, index, tick)
}

proof fn armature_follows_coil(run: Run, index: Int, tick: Size) {
  require run.wired.is_sound(), 0 <= index < run.wired.relays.size

  spec relay = run.wired.relays[index]

  decreases tick

  claim run.at(tick).fits(run.wired)
  claim run.at(tick).armatures[index]
    == armature.after_history(run.coil_history(relay, tick), relay.delay)

  if tick > 0 { armature_follows_coil(run, index, tick - 1) }
}
