// Each stage of planning keeps what the earlier ones did.
part of course

// Whether the windows and the length have only shrunk, and no mover has changed otherwise, apart
// from that of `part`, which may be new.
spec fn Plan.leads_to(self, after: Plan, part: Int) -> Bool {
  after.length <= @length
    and after.slots.size == @slots.size
    and @movers.size <= after.movers.size
    and @levels.is_prefix_of(after.levels)
    and @feeds.is_prefix_of(after.feeds)
    and (every other, slot in @slots {
      after.slots[other] == slot or (other == part and slot == steady)
    })
    and every slot, was in @movers {
      now = after.movers[slot]
      was.low <= now.low
        and now.high <= was.high
        and now.integrator == was.integrator
        and now.is_instant == was.is_instant
        and (was.part == part or (now.bias == was.bias and now.feeds == was.feeds))
    }
}

const no_part = -1

spec fn Plan.narrows_to(self, after: Plan) -> Bool {
  @leads_to(after, no_part) and after.slots == @slots and after.movers.size == @movers.size
}

spec fn Plan.is_narrower(self, before: Plan, settled: Machine, junction: Junction) -> Bool {
  @highest(settled, junction) <= before.highest(settled, junction)
    and @lowest(settled, junction) >= before.lowest(settled, junction)
}

proof fn furthest_shrinks(
  before: Plan,
  after: Plan,
  part: Int,
  outputs: [Output],
  cords: [Cord],
  way: Direction,
) {
  require before.leads_to(after, part), before.is_tidy(outputs)
  require every cord in cords {
    slot_in(after.slots, cord.source) == slot_in(before.slots, cord.source)
  }

  claim after.furthest(outputs, cords, way) <= before.furthest(outputs, cords, way)
}

proof fn feeds_stay(feeds: [Feed], cords: [Cord], before: [u32], after: [u32], inlet: Inlet) {
  require every cord in cords { slot_in(after, cord.source) == slot_in(before, cord.source) }
  require are_feeds(feeds, cords, before, inlet)
  decreases cords.size
  claim are_feeds(feeds, cords, after, inlet)

  if cords.last() is some(cord) {
    rest = if slot_in(before, cord.source) == steady { feeds } else { feeds[..feeds.size - 1] }
    feeds_stay(rest, cords[..cords.size - 1], before, after, inlet)
  }
}

proof fn junction_stays(
  before: Plan,
  after: Plan,
  part: Int,
  settled: Machine,
  junction: Junction,
) {
  require before.leads_to(after, part), before.is_tidy(settled.outputs)
  require after.slots == before.slots or not settled.wiring.reads(junction, part)
  claim after.is_narrower(before, settled, junction)

  furthest_shrinks(before, after, part, settled.outputs, settled.wiring.cords_in(junction), :rising)
  furthest_shrinks(
    before,
    after,
    part,
    settled.outputs,
    settled.wiring.cords_in(junction),
    :falling,
  )
}

proof fn mover_stays(before: Plan, after: Plan, part: Int, outputs: [Output], other: Int) {
  require before.leads_to(after, part), before.is_tidy(outputs), other != part

  spec was = before.mover_of(other)
  spec now = after.mover_of(other)
  claim after.is_steady(other) == before.is_steady(other)
  claim if not before.is_steady(other) {
    now.integrator == was.integrator
      and now.is_instant == was.is_instant
      and now.bias == was.bias
      and now.feeds == was.feeds
      and after.level_of(other) == before.level_of(other)
      and feeds_of(now, after.feeds) == feeds_of(was, before.feeds)
  }
}

proof fn connection_stays(
  before: Plan,
  after: Plan,
  part: Int,
  settled: Machine,
  other: Int,
  junction: Junction,
  inlet: Inlet,
) {
  require before.leads_to(after, part), before.is_tidy(settled.outputs), other != part
  require after.slots == before.slots or not settled.wiring.reads(junction, part)
  claim if not before.is_steady(other) and before.connects(settled, other, junction, inlet) {
    after.connects(settled, other, junction, inlet)
  }

  if not before.is_steady(other) and before.connects(settled, other, junction, inlet) {
    cords = settled.wiring.cords_in(junction)

    feeds_stay(
      feeds_of(before.mover_of(other), before.feeds),
      cords,
      before.slots,
      after.slots,
      inlet,
    )
  }
}

proof fn step_stays_done(
  before: Plan,
  after: Plan,
  part: Int,
  settled: Machine,
  tick: Size,
  at: Int,
  done: Progress,
) {
  require before.leads_to(after, part),
    before.is_tidy(settled.outputs),
    before.has_done(settled, tick, at, done)
  require 0 <= at < settled.wiring.steps.size

  spec step = settled.wiring.steps[at]

  require step.part != part
  require after.slots == before.slots
    or (done.connected <= 0
      and (at >= done.summed or not settled.wiring.reads_at_once(step.action, part)))

  claim after.has_done(settled, tick, at, done)

  mover_stays(before, after, part, settled.outputs, step.part)
  if step.action is :integrator(index)
      and at < done.connected
      and settled.wiring.integrators.get(index) is some(integrator) {
    junction_stays(before, after, part, settled, integrator.reset)
    junction_stays(before, after, part, settled, integrator.start.junction())
    junction_stays(before, after, part, settled, integrator.input)
  }

  if step.action is :comparator(difference, _) and at < done.summed {
    junction_stays(before, after, part, settled, difference)
  }

  if contact_of(settled, step.action) is some(input) and at < done.summed {
    junction_stays(before, after, part, settled, input)
    connection_stays(before, after, part, settled, step.part, input, :sum)
  }
}

// Planning one step, in one of the three passes, leaves the others as they were.
proof fn progresses(
  before: Plan,
  after: Plan,
  settled: Machine,
  tick: Size,
  at: Int,
  done: Progress,
  next: Progress,
) {
  require settled.wiring.is_sound(), 0 <= at < settled.wiring.steps.size

  spec part = settled.wiring.steps[at].part

  require before.has_got_to(settled, tick, done), before.leads_to(after, part)
  require after.is_tidy(settled.outputs), after.has_done(settled, tick, at, next)
  require after.slots == before.slots or (done.connected <= 0 and done.summed <= at)
  require (next == Progress { ..done, placed: at + 1 } and done.placed == at)
    or (next == Progress { ..done, summed: at + 1 } and done.summed == at)
    or (next == Progress { ..done, connected: at + 1 } and done.connected == at)

  claim after.has_got_to(settled, tick, next)

  prove every other in 0..settled.wiring.steps.size {
    if other != at { after.has_done(settled, tick, other, next) }
  } by {
    step_stays_done(before, after, part, settled, tick, other, done)
  }
}

proof fn narrowing_keeps_all(
  before: Plan,
  after: Plan,
  settled: Machine,
  tick: Size,
  done: Progress,
  relays: Int,
) {
  require before.has_got_to(settled, tick, done),
    before.narrows_to(after),
    after.is_tidy(settled.outputs)
  require every index in 0..relays { before.follows_relay(settled, index) }
  claim after.has_got_to(settled, tick, done)
  claim every index in 0..relays { after.follows_relay(settled, index) }

  prove every at in 0..settled.wiring.steps.size { after.has_done(settled, tick, at, done) } by {
    step_stays_done(before, after, no_part, settled, tick, at, done)
  }

  prove every index in 0..relays { after.follows_relay(settled, index) } by {
    if settled.wiring.relays.get(index) is some(relay) {
      junction_stays(before, after, no_part, settled, relay.coil)
    }
  }
}

spec fn moving_gain(slots: [u32], cords: [Cord]) -> Int {
  cords.sum(cord => if slot_in(slots, cord.source) == steady { 0 } else { Int(cord.gain).abs() })
}

spec fn Reading.is_of(self, slots: [u32], settled: Machine) -> Bool {
  @total == sum_at(settled, @junction)
    and @moving_gain == moving_gain(slots, settled.wiring.cords_in(@junction))
}

// Whether a cord's source can go no more than `reach` in the way that takes the sum that way.
spec fn Plan.holds_back(self, cord: Cord, way: Direction, reach: Int) -> Bool {
  (moving, volts) = (@mover_of(cord.source), @level_of(cord.source).volts)
  @is_steady(cord.source)
    or cord.gain == 0
    or if signed(cord.gain, way) > 0 {
      moving.high <= volts + reach
    } else {
      moving.low >= volts - reach
    }
}

proof fn shares_add_up(plan: Plan, outputs: [Output], cords: [Cord], way: Direction, reach: Int) {
  require plan.is_tidy(outputs), every cord in cords { plan.holds_back(cord, way, reach) }
  decreases cords.size
  claim moving_gain(plan.slots, cords) >= 0
  claim plan.furthest(outputs, cords, way)
    <= signed(signal(cords, outputs), way) + reach * moving_gain(plan.slots, cords)

  if cords.last() is some(cord) {
    earlier = cords[..cords.size - 1]
    shares_add_up(plan, outputs, earlier, way, reach)
    prove cords == earlier + [cord]
    (gain, volts) = (signed(cord.gain, way), volts_at(outputs, cord.source))
    if not plan.is_steady(cord.source) {
      prove plan.furthest_of(outputs, cord, way) <= gain * volts + reach * gain.abs()
    }
  }
}

// A knob that's being turned is at `top / bottom`, rounded down.
spec data Turn { top: Int, sweep: Int, bottom: Int }

spec fn turn_of(knob: Knob, move: Move, scale: Scale, tick: Size) -> Turn {
  (sweep, span) = (move.target - knob.resting, move.end - move.start)
  toward_zero = if sweep < 0 { span - 1 } else { 0 }
  top = (knob.resting + ((1 << scale) >> 1)) * span + sweep * (tick - move.start) + toward_zero
  Turn { top, sweep, bottom: span * (1 << scale) }
}

spec fn Turn.gives(self, ticks: Int, demand: Int) -> Bool {
  demand * @bottom <= @top + ticks * @sweep < (demand + 1) * @bottom
}

proof fn turn_gives_setting(knob: Knob, move: Move, scale: Scale, tick: Size, later: Size) {
  require knob.next_move() == move, move.start <= tick <= later < move.end
  claim turn_of(knob, move, scale, tick).gives(later - tick, nearest(knob.setting(later), scale))
  claim knob.at(later) == knob

  (sweep, span, gone) = (move.target - knob.resting, move.end - move.start, later - move.start)
  (turned, unit) = (sweep * gone / span, 1 << scale)
  shifted = knob.resting + (unit >> 1) + turned
  demand = nearest(knob.setting(later), scale)

  prove demand * unit * span <= shifted * span
    and (shifted + 1) * span <= (demand + 1) * unit * span
}

proof fn quotients_are_ordered(low: Int, high: Int, divisor: Int) {
  require divisor > 0, low * divisor < (high + 1) * divisor
  claim low <= high
}

// Whether `charge` is `top / bottom` in a mover's units, rounded up to the machine's.
spec fn is_ratio(charge: Int, top: Int, bottom: Int) -> Bool {
  charge % (1 << charge_lift) == 0
    and top * mover.step <= charge * bottom < top * mover.step + (bottom << charge_lift)
}

proof fn ramp_gives_turn(turn: Turn, charge: Int, bias: Int, ticks: Int, demand: Int) {
  require turn.bottom > 0,
    is_ratio(charge, turn.top, turn.bottom),
    is_ratio(bias, turn.sweep, turn.bottom)
  require ticks >= 0, (ticks + 1) * turn.bottom <= 1 << charge_bits, turn.gives(ticks, demand)
  claim whole(charge + ticks * bias) == demand

  (end, bottom) = (charge + ticks * bias, turn.bottom)
  quotients_are_ordered(demand * mover.step, end, bottom)
  quotients_are_ordered(end, (demand + 1) * mover.step - 1, bottom)
}

proof fn stays_at_rail(turn: Turn, output: Output, demand: Int, ticks: Int, later_demand: Int) {
  require turn.bottom > 0, ticks >= 0, turn.gives(0, demand), turn.gives(ticks, later_demand)
  require output.rests_at(demand), demand != output.volts
  require turn.sweep == 0
    or (turn.sweep < 0) != (demand > 0)
    or ticks * turn.sweep.abs() <= (demand - output.volts).abs() * turn.bottom
  claim output.rests_at(later_demand)
}
