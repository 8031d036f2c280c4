// What a course's plan has to say of a machine, for following it to be the same as taking whole
// ticks. Nothing here runs.
part of course

// A course as it sets out.
pub data Plan {
  slots: List<u32>,
  movers: List<Mover>,
  feeds: List<Feed>,
  levels: List<Level>,
  length: Size,
}

spec fn Course.so_far(self) -> Plan {
  Plan {
    slots: @slots,
    movers: @movers[..@slot_count],
    feeds: @feeds[..@feed_count],
    levels: @levels[..@slot_count],
    length: @length,
  }
}

spec fn Plan.rig(self) -> Movers { Movers { all: @movers, feeds: @feeds, levels: @levels } }

spec fn slot_in(slots: [u32], part: Int) -> Int { slots.get(part) else steady }

spec fn Plan.mover_of(self, part: Int) -> Mover { @movers.get(slot_in(@slots, part)) else Mover {} }

spec fn Plan.level_of(self, part: Int) -> Level { @levels.get(slot_in(@slots, part)) else Level {} }

spec fn Plan.is_steady(self, part: Int) -> Bool { slot_in(@slots, part) == steady }

// Whether each mover stands for one part, sets out from its output, and has a window within its
// rails.
spec fn Plan.is_tidy(self, outputs: [Output]) -> Bool {
  @slots.size == outputs.size
    and @is_steady(outputs.size - 1)
    and @rig().can_set_out()
    and (every part, slot in @slots {
      slot == steady or (slot < @movers.size and @movers[slot].part == part)
    })
    and every slot in 1..@movers.size {
      (moving, level) = (@movers[slot], @levels[slot])
      slot_in(@slots, moving.part) == slot
        and outputs.get(moving.part) is some(output)
        and -output.rail <= moving.low
        and moving.high <= output.rail
        and level.volts == output.volts
        and level.peak == output.peak
    }
}

// The furthest that some cords' sum can go while the movers are in their windows. Going down, it's
// negated.
spec fn Plan.furthest(self, outputs: [Output], cords: [Cord], way: Direction) -> Int {
  cords.sum(cord => @furthest_of(outputs, cord, way))
}

spec fn Plan.furthest_of(self, outputs: [Output], cord: Cord, way: Direction) -> Int {
  gain = signed(cord.gain, way)
  if @is_steady(cord.source) { return gain * volts_at(outputs, cord.source) }
  moving = @mover_of(cord.source)
  gain * if gain > 0 { moving.high } else { moving.low }
}

spec fn signed(value: Int, way: Direction) -> Int {
  if way is :rising { value } else { -value }
}

spec fn Plan.highest(self, settled: Machine, junction: Junction) -> Int {
  @furthest(settled.outputs, settled.wiring.cords_in(junction), :rising)
}

spec fn Plan.lowest(self, settled: Machine, junction: Junction) -> Int {
  -@furthest(settled.outputs, settled.wiring.cords_in(junction), :falling)
}

spec fn sum_at(settled: Machine, junction: Junction) -> Int {
  signal(settled.wiring.cords_in(junction), settled.outputs)
}

spec fn Plan.keeps_side(self, settled: Machine, junction: Junction, level: Int) -> Bool {
  if sum_at(settled, junction) > level {
    @lowest(settled, junction) > level
  } else {
    @highest(settled, junction) <= level
  }
}

spec fn Plan.keeps_sum(self, settled: Machine, junction: Junction) -> Bool {
  @lowest(settled, junction) >= sum_at(settled, junction) >= @highest(settled, junction)
}

// Whether a mover's bias and feeds add up to a junction.
spec fn Plan.connects(self, settled: Machine, part: Int, junction: Junction, inlet: Inlet) -> Bool {
  (moving, cords) = (@mover_of(part), settled.wiring.cords_in(junction))
  steady_part = steady_signal(@slots, cords, settled.outputs)
  are_feeds(feeds_of(moving, @feeds), cords, @slots, inlet)
    and moving.bias == match inlet {
      :charge => steady_part * (1 << charge_lift)
      :sum => (half_sum + steady_part) * (1 << sum_lift)
    }
}

spec fn steady_signal(slots: [u32], cords: [Cord], outputs: [Output]) -> Int {
  cords.sum(cord => if slot_in(slots, cord.source) == steady {
    cord.gain * volts_at(outputs, cord.source)
  } else {
    0
  })
}

spec fn lifted(gain: Int, inlet: Inlet) -> Int {
  if inlet is :sum { gain * (1 << gain_lift) } else { gain }
}

// Whether there's a feed for each of the cords that come from movers.
spec fn are_feeds(feeds: [Feed], cords: [Cord], slots: [u32], inlet: Inlet) -> Bool {
  decreases cords.size

  cord = cords.last() else return feeds.size == 0
  (source, earlier) = (slot_in(slots, cord.source), cords[..cords.size - 1])
  if source == steady { return are_feeds(feeds, earlier, slots, inlet) }
  feed = feeds.last() else return false
  feed.source == source
    and feed.gain == lifted(cord.gain, inlet)
    and are_feeds(feeds[..feeds.size - 1], earlier, slots, inlet)
}

// No move of the knob begins or ends. It either rests, or its mover gives its setting at each tick.
spec fn Plan.follows_knob(
  self,
  part: Int,
  output: Output,
  knob: Knob,
  scale: Scale,
  tick: Size,
) -> Bool {
  moving = @mover_of(part)
  (@is_steady(part)
      or (moving.integrator is none
        and not moving.is_instant
        and moving.feeds.start == moving.feeds.end))
    and every later: Size {
      if tick < later <= tick + @length {
        demand = nearest(knob.setting(later), scale)
        knob.at(later) == knob
          and if @is_steady(part) {
            output.rests_at(demand)
          } else {
            whole(@level_of(part).charge + (later - tick) * moving.bias) == demand
          }
      }
    }
}

spec fn will_stay(output: Output, charge: Int, wanted: Int) -> Bool {
  demand = nearest(wanted, charge_bits)
  if -output.rail <= demand <= output.rail { return wanted == charge }
  output.first_overload is not none
    and charge == signed(output.rail << charge_bits, if demand > 0 { :rising } else { :falling })
}

// An integrator has a mover unless it's being reset, or will settle just as it is.
spec fn Plan.places_integrator(self, settled: Machine, part: Int, index: u32) -> Bool {
  integrator = settled.wiring.integrators.get(index) else return false
  output = settled.outputs.get(part) else return false
  (charge, moving) = (settled.charges[index], @mover_of(part))
  is_reset = sum_at(settled, integrator.reset) > threshold
  if @is_steady(part) {
    return is_reset or will_stay(output, charge, charge + sum_at(settled, integrator.input))
  }

  not is_reset
    and moving.integrator == index
    and not moving.is_instant
    and @level_of(part).charge == (charge + half_charge) * (1 << charge_lift)
}

spec fn Plan.follows_integrator(self, settled: Machine, part: Int, index: u32) -> Bool {
  integrator = settled.wiring.integrators.get(index) else return false
  output = settled.outputs.get(part) else return false
  @keeps_side(settled, integrator.reset, threshold)
    and if not @is_steady(part) {
      @length == 0 or @connects(settled, part, integrator.input, :charge)
    } else if sum_at(settled, integrator.reset) > threshold {
      start = start_charge(settled.wiring, index, settled.outputs)
      @keeps_sum(settled, integrator.start.junction())
        and (@length == 0 or will_stay(output, settled.charges[index], start))
    } else if sum_at(settled, integrator.input) > 0 {
      @lowest(settled, integrator.input) >= half_charge
    } else if sum_at(settled, integrator.input) < 0 {
      @highest(settled, integrator.input) < -half_charge
    } else {
      @keeps_sum(settled, integrator.input)
    }
}

// What a summer or a relay is passing on to its output.
spec fn contact_of(settled: Machine, action: Action) -> Junction? {
  match action {
    :summer(input) => input
    :relay(index, pulled, released) => if settled.armatures.get(index)?.is_pulled == true {
      pulled
    } else {
      released
    }
    :knob(_, _) | :integrator(_) | :comparator(_, _) => none
  }
}

// A summer or a relay has a mover unless its sum is steady, or stays beyond a rail.
spec fn Plan.follows_sum(self, settled: Machine, part: Int, input: Junction) -> Bool {
  output = settled.outputs.get(part) else return false
  if not @is_steady(part) {
    moving = @mover_of(part)
    return moving.is_instant
      and moving.integrator is none
      and (@length == 0 or @connects(settled, part, input, :sum))
  }

  demand = nearest(sum_at(settled, input), gain_bits)
  @keeps_sum(settled, input)
    or (demand > output.rail and nearest(@lowest(settled, input), gain_bits) >= output.rail)
    or (demand < -output.rail and nearest(@highest(settled, input), gain_bits) <= -output.rail)
}

// Its coil stays as it is, and the course ends before it would move.
spec fn Plan.follows_relay(self, settled: Machine, index: Int) -> Bool {
  relay = settled.wiring.relays.get(index) else return false
  armature = settled.armatures[index]
  @keeps_side(settled, relay.coil, threshold)
    and ((sum_at(settled, relay.coil) > threshold) == armature.is_pulled
      or armature.travel + @length < relay.delay)
}

// Planning goes through the steps three times. This says how far it has got in each.
spec data Progress { placed: Int, summed: Int, connected: Int }

spec fn Plan.has_done(self, settled: Machine, tick: Size, at: Int, done: Progress) -> Bool {
  step = settled.wiring.steps.get(at) else return false
  match step.action {
    :knob(index, scale) => if at >= done.placed {
      @is_steady(step.part)
    } else {
      settled.outputs.get(step.part) is some(output)
        and settled.knobs.get(index) is some(knob)
        and @follows_knob(step.part, output, knob, scale, tick)
    }
    :integrator(index) => if at >= done.placed {
      @is_steady(step.part)
    } else {
      @places_integrator(settled, step.part, index)
        and (at >= done.connected or @follows_integrator(settled, step.part, index))
    }
    :comparator(difference, _) =>
      @is_steady(step.part) and (at >= done.summed or @keeps_side(settled, difference, 0))
    :summer(_) | :relay(_, _, _) => if at >= done.summed {
      @is_steady(step.part)
    } else {
      contact_of(settled, step.action) is some(input) and @follows_sum(settled, step.part, input)
    }
  }
}

spec fn Plan.has_got_to(self, settled: Machine, tick: Size, done: Progress) -> Bool {
  @is_tidy(settled.outputs)
    and every at in 0..settled.wiring.steps.size { @has_done(settled, tick, at, done) }
}

pub spec fn Plan.suits(self, settled: Machine, tick: Size) -> Bool {
  opaque

  count = settled.wiring.steps.size
  settled.is_settled(tick)
    and @has_got_to(settled, tick, Progress { placed: count, summed: count, connected: count })
    and every index in 0..settled.wiring.relays.size { @follows_relay(settled, index) }
}
