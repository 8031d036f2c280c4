// A plan that suits a machine gives its whole ticks, for as long as the movers keep in their
// windows.
part of course

// Whether an output is where a plan has it, when the movers are at these levels.
spec fn Plan.shows(self, settled: Machine, levels: [Exact], outputs: [Output], part: Int) -> Bool {
  was = settled.outputs.get(part) else return outputs.get(part) is none
  now = outputs.get(part) else return false
  if @is_steady(part) { return now == was }
  level = levels.get(slot_in(@slots, part)) else return false
  level.is_in_window(@mover_of(part))
    and now.volts == level.volts
    and now.peak == level.peak
    and now.peak >= was.peak
    and now.rail == was.rail
    and now.first_overload == was.first_overload
}

// The same, of what a step remembers.
spec fn Plan.shows_memory(
  self,
  settled: Machine,
  levels: [Exact],
  state: State,
  step: Step,
) -> Bool {
  match step.action {
    :knob(index, _) => state.knobs.get(index) == settled.knobs.get(index)
    :integrator(index) => index < state.charges.size
      and index < settled.charges.size
      and if @is_steady(step.part) {
        state.charges[index] == settled.charges[index]
      } else {
        levels.get(slot_in(@slots, step.part)) is some(level)
          and level.charge == (state.charges[index] + half_charge) * (1 << charge_lift)
      }
    :summer(_) | :comparator(_, _) | :relay(_, _, _) => true
  }
}

spec fn have_waited(settled: Machine, ticks: Int, armatures: [Armature]) -> Bool {
  armatures.size == settled.armatures.size and every index, relay in settled.wiring.relays {
    (was, now) = (settled.armatures[index], armatures[index])
    is_travelling = ticks == 0 or (sum_at(settled, relay.coil) > threshold) != was.is_pulled
    now.is_pulled == was.is_pulled
      and now.travel == if is_travelling { was.travel + ticks } else { 0 }
  }
}

spec fn Plan.is_along(self, settled: Machine, ticks: Int, state: State) -> Bool {
  levels = @rig().after(ticks)
  state.fits(settled.wiring)
    and have_waited(settled, ticks, state.armatures)
    and (every part in 0..settled.outputs.size { @shows(settled, levels, state.outputs, part) })
    and every step in settled.wiring.steps { @shows_memory(settled, levels, state, step) }
}

spec fn Plan.shows_sources(
  self,
  settled: Machine,
  levels: [Exact],
  outputs: [Output],
  cords: [Cord],
) -> Bool {
  every cord in cords { @shows(settled, levels, outputs, cord.source) }
}

proof fn signal_is_bounded(
  plan: Plan,
  settled: Machine,
  levels: [Exact],
  outputs: [Output],
  cords: [Cord],
  way: Direction,
) {
  require plan.is_tidy(settled.outputs), plan.shows_sources(settled, levels, outputs, cords)
  decreases cords.size
  claim signed(signal(cords, outputs), way) <= plan.furthest(settled.outputs, cords, way)

  if cords.last() is some(cord) {
    earlier = cords[..cords.size - 1]
    signal_is_bounded(plan, settled, levels, outputs, earlier, way)
    prove signed(cord.gain, way) * volts_at(outputs, cord.source)
      <= plan.furthest_of(settled.outputs, cord, way)
  }
}

proof fn sum_is_bounded(
  plan: Plan,
  settled: Machine,
  levels: [Exact],
  outputs: [Output],
  junction: Junction,
) {
  spec cords = settled.wiring.cords_in(junction)

  require plan.is_tidy(settled.outputs), plan.shows_sources(settled, levels, outputs, cords)

  claim plan.lowest(settled, junction) <= signal(cords, outputs) <= plan.highest(settled, junction)

  signal_is_bounded(plan, settled, levels, outputs, cords, :rising)
  signal_is_bounded(plan, settled, levels, outputs, cords, :falling)
}

proof fn feeds_add_up(
  plan: Plan,
  settled: Machine,
  levels: [Exact],
  outputs: [Output],
  feeds: [Feed],
  cords: [Cord],
  inlet: Inlet,
) {
  require plan.is_tidy(settled.outputs),
    plan.shows_sources(settled, levels, outputs, cords),
    are_feeds(feeds, cords, plan.slots, inlet)
  decreases cords.size
  claim mover.fed(feeds, levels)
    == lifted(signal(cords, outputs) - steady_signal(plan.slots, cords, settled.outputs), inlet)

  if cords.last() is some(cord) {
    earlier = cords[..cords.size - 1]
    if plan.is_steady(cord.source) {
      feeds_add_up(plan, settled, levels, outputs, feeds, earlier, inlet)
    } else {
      (feed, others) = (feeds[feeds.size - 1], feeds[..feeds.size - 1])
      feeds_add_up(plan, settled, levels, outputs, others, earlier, inlet)
    }
  }
}

// One tick of a course, and the whole tick that it stands for, which goes from `now` to `next`.
spec data Stride {
  plan: Plan,
  settled: Machine,
  start: Size,
  ticks: Size,
  tick: Size,
  now: State,
  ready: State,
  next: State,
}

spec fn Stride.levels(self) -> [Exact] { @plan.rig().after(@ticks) }

spec fn Stride.next_levels(self) -> [Exact] { @plan.rig().after(@ticks + 1) }

spec fn Stride.is_safe(self) -> Bool {
  wired = @settled.wiring
  @plan.suits(@settled, @start)
    and @plan.is_tidy(@settled.outputs)
    and @ticks < @plan.length
    and @tick == @start + @ticks + 1
    and @plan.is_along(@settled, @ticks, @now)
    and @ready == @now.advanced(wired)
    and @ready.settles_to(wired, @tick, @next)
    and every slot, moving in @plan.movers { @next_levels()[slot].is_in_window(moving) }
}

spec fn Stride.has_done(self, step: Step) -> Bool {
  @plan.shows(@settled, @next_levels(), @next.outputs, step.part)
    and @plan.shows_memory(@settled, @next_levels(), @next, step)
}

// What's known of each step before it settles.
proof fn step_is_planned(stride: Stride, at: Int) {
  spec plan = stride.plan
  spec settled = stride.settled
  spec count = settled.wiring.steps.size

  require stride.is_safe(), 0 <= at < count

  spec step = settled.wiring.steps[at]
  spec slot = slot_in(plan.slots, step.part)
  claim step.part < count and plan.has_done(settled, stride.start, at, Progress {
    placed: count,
    summed: count,
    connected: count,
  })

  claim settled.state().rests(settled.wiring, step, stride.start)
  claim plan.shows(settled, stride.levels(), stride.now.outputs, step.part)
  claim plan.shows_memory(settled, stride.levels(), stride.now, step)
  claim stride.ready.drives(settled.wiring, step, stride.tick, stride.next)
  claim stride.ready.outputs == stride.now.outputs and stride.ready.knobs == stride.now.knobs
  claim 0 <= slot < plan.movers.size
    and if slot != steady {
      (moving, rail) = (plan.mover_of(step.part), settled.outputs[step.part].rail)
      -rail <= moving.low <= stride.next_levels()[slot].volts <= moving.high <= rail
        and stride.next_levels()[slot] == mover.next_level(
          moving,
          plan.feeds,
          stride.levels()[slot],
          stride.levels(),
          stride.next_levels(),
        )
    }

  mover.all_take_a_tick(plan.rig(), stride.ticks)
}

proof fn armatures_wait(stride: Stride) {
  require stride.is_safe()
  claim have_waited(stride.settled, stride.ticks + 1, stride.ready.armatures)

  (plan, settled) = (stride.plan, stride.settled)
  prove every index, relay in settled.wiring.relays {
    plan.follows_relay(settled, index)
      and is_on_at(settled.wiring, relay.coil, stride.now.outputs)
        == (sum_at(settled, relay.coil) > threshold)
  } by {
    sum_is_bounded(plan, settled, stride.levels(), stride.now.outputs, relay.coil)
  }
}

proof fn knob_is_followed(stride: Stride, at: Int) {
  require stride.is_safe(), 0 <= at < stride.settled.wiring.steps.size

  spec step = stride.settled.wiring.steps[at]

  require step.action is :knob(_, _)

  claim stride.has_done(step)

  plan = stride.plan
  step_is_planned(stride, at)
  if step.action is :knob(index, scale) {
    knob = stride.settled.knobs[index]
    demand = nearest(knob.setting(stride.tick), scale)
    prove plan.follows_knob(step.part, stride.settled.outputs[step.part], knob, scale, stride.start)
    if not plan.is_steady(step.part) {
      slot = slot_in(plan.slots, step.part)
      mover.lone_charge_is_straight(plan.rig(), slot, stride.ticks + 1)
      prove stride.next_levels()[slot].volts == demand
    }
  }
}

proof fn integrator_is_followed(stride: Stride, at: Int) {
  require stride.is_safe(), 0 <= at < stride.settled.wiring.steps.size

  spec step = stride.settled.wiring.steps[at]

  require step.action is :integrator(_)

  claim stride.has_done(step)

  (plan, settled, outputs) = (stride.plan, stride.settled, stride.now.outputs)
  step_is_planned(stride, at)
  if step.action is :integrator(index) {
    integrator = settled.wiring.integrators[index]
    (cords, wanted) = (settled.wiring.cords_in(integrator.input), stride.ready.charges[index])
    prove plan.places_integrator(settled, step.part, index)
      and plan.follows_integrator(settled, step.part, index)
    sum_is_bounded(plan, settled, stride.levels(), outputs, integrator.reset)
    prove wanted
      == if sum_at(settled, integrator.reset) > threshold {
        start_charge(settled.wiring, index, outputs)
      } else {
        stride.now.charges[index] + signal(cords, outputs)
      }

    if plan.is_steady(step.part) {
      sum_is_bounded(plan, settled, stride.levels(), outputs, integrator.start.junction())
      sum_is_bounded(plan, settled, stride.levels(), outputs, integrator.input)
    } else {
      feeds_add_up(
        plan,
        settled,
        stride.levels(),
        outputs,
        feeds_of(plan.mover_of(step.part), plan.feeds),
        cords,
        :charge,
      )
      level = stride.next_levels()[slot_in(plan.slots, step.part)]
      prove level.volts == nearest(wanted, charge_bits)
    }
  }
}

// A part that follows its input at once, when the parts that it reads have been followed.
proof fn instant_part_is_followed(stride: Stride, at: Int, input: Junction) {
  spec settled = stride.settled

  require stride.is_safe(), 0 <= at < settled.wiring.steps.size

  spec step = settled.wiring.steps[at]
  spec cords = settled.wiring.cords_in(input)

  require input == contact_of(settled, step.action)
    or (step.action is :comparator(difference, _) and input == difference)
  require stride.plan.shows_sources(settled, stride.next_levels(), stride.next.outputs, cords)

  claim stride.has_done(step)

  (plan, outputs) = (stride.plan, stride.next.outputs)
  step_is_planned(stride, at)
  sum_is_bounded(plan, settled, stride.next_levels(), outputs, input)
  demand = stride.ready.demand(settled.wiring, step.action, outputs, stride.tick)
  if step.action is not :comparator(_, _) {
    armatures_wait(stride)
    prove demand == nearest(signal(cords, outputs), gain_bits)
      and plan.follows_sum(settled, step.part, input)
    if not plan.is_steady(step.part) {
      feeds_add_up(
        plan,
        settled,
        stride.next_levels(),
        outputs,
        feeds_of(plan.mover_of(step.part), plan.feeds),
        cords,
        :sum,
      )
      prove stride.next_levels()[slot_in(plan.slots, step.part)].volts == demand
    }
  }
}

proof fn steps_are_followed(stride: Stride, count: Int) {
  spec wired = stride.settled.wiring

  require stride.is_safe(), wired.is_sound(), 0 <= count <= wired.steps.size
  decreases count

  claim every at in 0..count { stride.has_done(wired.steps[at]) }

  if count > 0 {
    (at, step) = (count - 1, wired.steps[count - 1])
    steps_are_followed(stride, at)
    prove every source: u32 {
      if wired.reads_at_once(step.action, source) {
        stride.plan.shows(stride.settled, stride.next_levels(), stride.next.outputs, source)
      }
    } by {
      if source < wired.steps.size {
        prove wired.steps[wired.step_of(source)].part == source and wired.step_of(source) < at
      }
    }

    if step.action is :knob(_, _) { knob_is_followed(stride, at) }
    if step.action is :integrator(_) { integrator_is_followed(stride, at) }
    if step.action is :comparator(difference, _) {
      instant_part_is_followed(stride, at, difference)
    }

    if contact_of(stride.settled, step.action) is some(input) {
      instant_part_is_followed(stride, at, input)
    }
  }
}

proof fn stride_is_a_tick(stride: Stride) {
  spec wired = stride.settled.wiring

  require stride.is_safe(), wired.is_sound()

  claim stride.plan.is_along(stride.settled, stride.ticks + 1, stride.next)

  armatures_wait(stride)
  steps_are_followed(stride, wired.steps.size)
  prove every part in 0..wired.steps.size {
    stride.plan.shows(stride.settled, stride.next_levels(), stride.next.outputs, part)
  } by {
    prove stride.has_done(wired.steps[wired.step_of(part)])
  }
}

proof fn course_gives_ticks(plan: Plan, settled: Machine, start: Size, tick: Size) {
  spec ticks = tick - start

  require plan.suits(settled, start), 0 <= ticks <= plan.length
  require every slot, moving in plan.movers {
    every taken in 1..=ticks { plan.rig().after(taken)[slot].is_in_window(moving) }
  }

  decreases tick

  claim plan.is_along(settled, ticks, settled.state().later(settled.wiring, start, tick))

  wired = settled.wiring
  if ticks == 0 {
    mover.sets_out(plan.rig())
  } else {
    course_gives_ticks(plan, settled, start, tick - 1)
    now = settled.state().later(wired, start, tick - 1)
    ready = now.advanced(wired)
    stride_is_a_tick(Stride {
      plan,
      settled,
      start,
      ticks: ticks - 1,
      tick,
      now,
      ready,
      next: ready.settled(wired, tick),
    })
  }
}

// What landing needs to know of the state that it has to leave.
spec fn Plan.lands_at(self, settled: Machine, levels: [Exact], state: State) -> Bool {
  state.knobs == settled.knobs
    and state.charges.size == settled.charges.size
    and (every slot in 1..@movers.size {
      if @movers[slot].integrator is some(index) {
        index < state.charges.size
          and levels.get(slot) is some(level)
          and level.charge == (state.charges[index] + half_charge) * (1 << charge_lift)
      }
    })
    and every index, charge in state.charges {
      charge == settled.charges[index]
        or any slot in 1..@movers.size { @movers[slot].integrator is some(its) and its == index }
    }
}

proof fn can_land(plan: Plan, settled: Machine, start: Size, ticks: Int, state: State) {
  require plan.suits(settled, start), plan.is_along(settled, ticks, state)

  spec levels = plan.rig().after(ticks)
  claim plan.is_tidy(settled.outputs) and plan.lands_at(settled, levels, state)

  unfold plan.suits(settled, start)
  wired = settled.wiring
  done = Progress {
    placed: wired.steps.size,
    summed: wired.steps.size,
    connected: wired.steps.size,
  }

  prove every index, knob in state.knobs { knob == settled.knobs[index] } by {
    at = wired.steps.map(step => step.action.dial()).find(index) else 0
    prove plan.shows_memory(settled, levels, state, wired.steps[at])
  }

  prove every slot in 1..plan.movers.size {
    if plan.movers[slot].integrator is some(index) {
      index < state.charges.size
        and levels[slot].charge == (state.charges[index] + half_charge) * (1 << charge_lift)
    }
  } by {
    at = wired.step_of(plan.movers[slot].part)
    prove plan.has_done(settled, start, at, done)
      and plan.shows_memory(settled, levels, state, wired.steps[at])
  }

  prove every index, charge in state.charges {
    charge == settled.charges[index] or any slot in 1..plan.movers.size {
      plan.movers[slot].integrator is some(its) and its == index
    }
  } by {
    at = wired.steps.map(step => step.action.integrator_index()).find(index) else 0
    prove plan.has_done(settled, start, at, done)
      and plan.shows_memory(settled, levels, state, wired.steps[at])
  }
}

pub proof fn volts_are_true(course: Course, settled: Machine, tick: Size, part: Int) {
  require course.leads(settled, tick), 0 <= part < settled.outputs.size

  spec state = settled.state().later(settled.wiring, tick - course.travelled, tick)
  claim volts_at(state.outputs, part) == (course.volts_of(part) else settled.outputs[part].volts)

  if not course.is_idle(settled.wiring) {
    course_gives_ticks(course.planned, settled, tick - course.travelled, tick)
  }
}
