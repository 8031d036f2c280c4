// What a student can count on in any run. These don't restate a tick's rule, so they would catch a
// slip that the machine and ticks.stet shared.
part of machine

pub spec data Run { wired: Wiring, script: Controls, rail: Swing }

pub spec fn Run.at(self, tick: Size) -> State { state_at(@wired, @script, @rail, tick) }

// What the machine remembers as a tick begins.
pub spec fn Run.before(self, tick: Size) -> State {
  if tick == 0 { new_state(@wired, @script, @rail) } else { @at(tick - 1).advanced(@wired) }
}

// The voltage that a part would give at a tick, if it had no rails.
pub spec fn Run.wanted(self, step: Step, tick: Size) -> Int {
  @before(tick).demand(@wired, step.action, @at(tick).outputs, tick)
}

pub spec fn Run.is_overloaded(self, step: Step, tick: Size) -> Bool {
  @wanted(step, tick).abs() > @rail
}

// No voltage leaves the rails or is cut short within them, and a lamp has the first tick at which
// its part was asked for more.
pub proof fn lamps_are_true(run: Run, step: Step, tick: Size) {
  require run.wired.is_sound(), run.wired.steps.has(step)
  decreases tick
  claim run.at(tick).fits(run.wired)

  spec output = run.at(tick).outputs[step.part]
  claim output.rail == run.rail and output.volts.abs() <= run.rail
  claim run.is_overloaded(step, tick) or output.volts == run.wanted(step, tick)
  claim if output.first_overload is some(first) { first <= tick and run.is_overloaded(step, first) }
  claim every earlier: Size {
    if earlier <= tick and run.is_overloaded(step, earlier) {
      output.first_overload is some(first) and first <= earlier
    }
  }

  if tick > 0 { lamps_are_true(run, step, tick - 1) }
  prove run.before(tick).drives(run.wired, step, tick, run.at(tick))
}

pub spec fn Run.is_pulled(self, relay: Int, tick: Size) -> Bool {
  @at(tick).armatures.get(relay)?.is_pulled == true
}

// Whether a relay's coil was on, at each tick before this one.
pub spec fn Run.coil_history(self, relay: Relay, tick: Size) -> [Bool] {
  claim result.size == tick
  claim every earlier: Size {
    if earlier < tick {
      result[earlier] == is_on_at(@wired, relay.coil, @at(earlier).outputs)
    }
  }

  if tick == 0 { return [] }
  @coil_history(relay, tick - 1) + [is_on_at(@wired, relay.coil, @at(tick - 1).outputs)]
}

// A relay moves when, and only when, its coil has asked for that throughout its delay.
pub proof fn relays_are_slow(run: Run, index: Int, tick: Size) {
  require run.wired.is_sound(), 0 <= index < run.wired.relays.size, tick > 0

  spec relay = run.wired.relays[index]
  spec was_pulled = run.is_pulled(index, tick - 1)
  claim (run.is_pulled(index, tick) != was_pulled)
    == (tick >= relay.delay and every earlier in tick - relay.delay..tick {
      run.coil_history(relay, tick)[earlier] != was_pulled
    })

  armature_follows_coil(run, index, tick - 1)
  armature_follows_coil(run, index, tick)
}

proof fn armature_follows_coil(run: Run, index: Int, tick: Size) {
  require run.wired.is_sound(), 0 <= index < run.wired.relays.size

  spec relay = run.wired.relays[index]

  decreases tick

  claim run.at(tick).fits(run.wired)
  claim run.at(tick).armatures[index]
    == armature.after_history(run.coil_history(relay, tick), relay.delay)

  if tick > 0 { armature_follows_coil(run, index, tick - 1) }
}
