// What a machine will do until something next switches. For most of a game no comparator flips, no
// relay moves and no part meets its rail, so only a few voltages change. A course leaves out the
// other parts, and gives each mover a window in which all of that is sure to stay true.
part plans, proofs/planning, proofs/coasting

import ./armature { Armature }
import ./beam { turn_ticks }
import ./controls { Knob, Move }
import ./fixed { Scale, max_value }
import ./groups { Groups }
import ./machine {
  Machine, State, is_on_at, nearest, rounded, signal, start_charge, threshold, volts_at,
}
import ./mover {
  Exact, Feed, Level, Mover, Movers, Wave, charge_lift, exact, feeds_of, gain_lift, max_bias,
  sum_lift, whole,
}
import ./output { Output, Volts }
import ./wiring { Action, Cord, Junction, Relay, Step, Wiring, charge_bits, gain_bits }

const half_charge: i128 = 1 << (charge_bits - 1)
const half_sum: i128 = 1 << (gain_bits - 1)

// A mover's gains add up to no more than this, once they're lifted, so its sums can't overflow.
const max_total_gain = 1 << 62

// The slot of a part that isn't moving.
const steady = groups.absent

// A stride that's cut short has to be taken again, so strides begin short and then grow.
const first_stride = 32
const longest_stride = 256

// The lists have room for every part and cord, so that planning allocates nothing.
pub type Course {
  pub readonly length: Size = 0,  // for how many ticks it can hold at most
  pub readonly travelled: Size = 0,
  slots: List<u32>,  // each part's place among the movers
  movers: List<Mover>,
  slot_count: Size = 1,
  feeds: List<Feed>,
  feed_count: Size = 0,
  sorted: Groups,
  levels: List<Level>,
  next_levels: List<Level>,
  waves: List<Wave>,
  pub readonly planned: ProofOnly<Plan> =
    proof_only(Plan { slots: [], movers: [], feeds: [], levels: [], length: 0 }),
}
  claim 1 <= @slot_count <= @movers.size and @feed_count <= @feeds.size
  claim @levels.size == @movers.size and @next_levels.size == @movers.size
  claim @movers[steady] == Mover {}
    and @levels[steady] == Level {}
    and @next_levels[steady] == Level {}

// Whether it has no plan, and has room for one.
pub spec fn Course.is_idle(self, wired: Wiring) -> Bool {
  @slots.size == wired.steps.size + 1
    and (every slot in @slots { slot == steady })
    and (@slot_count, @feed_count, @length, @travelled) == (1, 0, 0, 0)
}

// Whether its movers have followed its plan so far, and kept in their windows.
pub spec fn Course.is_under_way(self) -> Bool {
  now = @so_far()
  now == Plan { ..@planned, levels: now.levels, length: now.length }
    and @travelled <= @length <= @planned.length
    and @sorted.cover(@planned.movers, @planned.feeds)
    and @planned.rig().can_set_out()
    and @planned.rig().reach(@travelled, now.levels)
}

// Whether it's idle, or else was planned for this machine and has got to this tick.
pub spec fn Course.leads(self, settled: Machine, tick: Size) -> Bool {
  @is_idle(settled.wiring)
    or (@is_under_way() and @travelled <= tick and @planned.suits(settled, tick - @travelled))
}

pub fn Course.new(wired: Wiring) -> Course {
  claim result.is_idle(wired)

  room = wired.steps.size + 1
  Course {
    slots: List.filled(room, u32(steady)),
    movers: List.filled(room, Mover {}),
    feeds: List.filled(wired.cords.size, Feed {}),
    sorted: Groups(wired, room),
    levels: List.filled(room, Level {}),
    next_levels: List.filled(room, Level {}),
    waves: List.filled(room, [i32(0); turn_ticks]),
  }
}

// Plans up to `length` ticks, from a machine that has just settled at `tick`.
pub fn Course.plan(edit self, settled: Machine, tick: Size, length: Size) {
  proved require @is_idle(settled.wiring) and settled.is_settled(tick)
  claim @is_under_way() and @planned.suits(settled, tick) and @travelled == 0
  claim never allocates

  @length = length
  spec count = settled.wiring.steps.size
  for at, step in settled.wiring.steps {
    spec done = Progress { placed: at, summed: 0, connected: 0 }

    invariant @so_far().has_got_to(settled, tick, done)
    invariant every moving in @so_far().movers { not moving.is_instant }

    spec before = @so_far()
    if step.action is :knob(index, scale) {
      @plan_knob(settled, step.part, settled.knobs[index], scale, tick)
    } else if step.action is :integrator(index) and is_moving(settled, step.part, index) {
      charge = (settled.charges[index] + half_charge) * (1 << charge_lift)
      _ = @add(settled, Mover { part: step.part, integrator: index }, charge)
    }

    proof progresses(before, @so_far(), settled, tick, at, done, Progress {
      ..done,
      placed: at + 1,
    })
  }

  for at, step in settled.wiring.steps {
    spec done = Progress { placed: count, summed: at, connected: 0 }

    invariant @so_far().has_got_to(settled, tick, done)

    spec before = @so_far()
    prove before.has_done(settled, tick, at, done)
      and not settled.wiring.reads_at_once(step.action, step.part)
    if settled.instant_input(step.action) is some(input) { @plan_sum(settled, step.part, input) }
    if step.action is :comparator(difference, _) { _ = @keep_side(settled, difference, 0) }
    proof progresses(before, @so_far(), settled, tick, at, done, Progress {
      ..done,
      summed: at + 1,
    })
  }

  for at, step in settled.wiring.steps {
    spec done = Progress { placed: count, summed: count, connected: at }

    invariant @so_far().has_got_to(settled, tick, done)

    spec before = @so_far()
    if step.action is :integrator(index) { @plan_integrator(settled, step.part, index) }
    proof progresses(before, @so_far(), settled, tick, at, done, Progress {
      ..done,
      connected: at + 1,
    })
  }

  spec all_done = Progress { placed: count, summed: count, connected: count }
  for index, relay in settled.wiring.relays {
    invariant @so_far().has_got_to(settled, tick, all_done)
    invariant every earlier in 0..index { @so_far().follows_relay(settled, earlier) }

    spec before = @so_far()
    @plan_relay(settled, index, relay)
    proof narrowing_keeps_all(before, @so_far(), settled, tick, all_done, index)
  }

  spec unsorted = @so_far()
  @sorted.sort(edit @movers[..@slot_count], @feeds[..@feed_count])
  proof narrowing_keeps_all(
    unsorted,
    @so_far(),
    settled,
    tick,
    all_done,
    settled.wiring.relays.size,
  )
  @planned = proof_only(@so_far())
  proof mover.sets_out(@planned.rig())
}

fn Course.end_within(edit self, ticks: i128) {
  claim @so_far() == Plan { ..(old self).so_far(), length: @length }
    and @length == min(old @length, ticks)

  if ticks < @length { @length = Size(ticks) }
}

// Gives a part a mover, whose window is all that its rails allow.
inline fn Course.add(edit self, settled: Machine, moving: Mover, charge: i128) -> Size {
  spec before = (old self).so_far()
  proved require before.is_tidy(settled.outputs) and before.is_steady(moving.part)
  proved require moving.part < settled.wiring.steps.size and moving.feeds == Mover {}.feeds
  proved require if moving.is_instant {
    charge == 0
  } else {
    whole(charge) == settled.outputs[moving.part].volts
      and charge % (1 << charge_lift) == 0
      and moving.bias % (1 << charge_lift) == 0
      and every other in before.movers { not other.is_instant }
  }

  claim @so_far().is_tidy(settled.outputs) and before.leads_to(@so_far(), moving.part)
  claim result == old @slot_count and @slot_count == result + 1 and @slots[moving.part] == result
  claim @movers[result] == Mover { ..moving, low: @movers[result].low, high: @movers[result].high }
  claim @levels[result].charge == charge and @length == old @length

  (slot, output) = (@slot_count, settled.outputs[moving.part])
  @slots[moving.part] = u32(slot)
  @movers[slot] = Mover { ..moving, low: -output.rail, high: output.rail }
  @levels[slot] = Level { charge, volts: output.volts, peak: output.peak }
  @slot_count += 1
  slot
}

// A knob that's being turned moves as an integrator with a steady input would.
fn Course.plan_knob(edit self, settled: Machine, part: u32, knob: Knob, scale: Scale, tick: Size) {
  spec before = (old self).so_far()
  proved require before.is_tidy(settled.outputs) and before.is_steady(part)
  proved require part < settled.wiring.steps.size
    and every other in before.movers { not other.is_instant }
  proved require knob.at(tick) == knob
    and settled.outputs[part].rests_at(nearest(knob.setting(tick), scale))
  claim @so_far().is_tidy(settled.outputs) and before.leads_to(@so_far(), part)
  claim @so_far().follows_knob(part, settled.outputs[part], knob, scale, tick)
  claim every moving in @so_far().movers { not moving.is_instant }

  move = knob.next_move() else return
  if move.start > tick {
    @end_within(move.start - 1 - tick)
    return
  }

  @end_within(move.end - 1 - tick)

  // The voltage is `top / bottom`, rounded down, and `top` changes by `sweep` at each tick.
  (sweep, span) = (move.target - knob.resting, move.end - move.start)
  toward_zero = if sweep < 0 { span - 1 } else { 0 }
  top = i128(knob.resting + ((1 << scale) >> 1)) * span
    + i128(sweep) * (tick - move.start)
    + toward_zero
  bottom = span << scale
  (demand, output) = (top.floor_div(bottom), settled.outputs[part])
  spec turn = turn_of(knob, move, scale, tick)
  prove turn == Turn { top, sweep, bottom } and bottom > 0 and turn.gives(0, demand)
  proof {
    turn_gives_setting(knob, move, scale, tick, tick)
    quotients_are_ordered(demand, nearest(knob.setting(tick), scale), bottom)
  }

  if demand != output.volts {
    // It's stuck at a rail until it's turned back.
    excess = (demand - output.volts).abs()
    is_turning_back = sweep != 0 and (sweep < 0) == (demand > 0)
    if is_turning_back { @end_within(excess * bottom / sweep.abs()) }
    prove if is_turning_back { @length * sweep.abs() <= excess * bottom }
    prove every later: Size {
      if tick < later <= tick + @length {
        knob.at(later) == knob and output.rests_at(nearest(knob.setting(later), scale))
      }
    } by {
      turn_gives_setting(knob, move, scale, tick, later)
      prove (later - tick) * sweep.abs() <= @length * sweep.abs()
      stays_at_rail(turn, output, demand, later - tick, nearest(knob.setting(later), scale))
    }

    return
  }

  // These two are rounded up, by less than would show before the course ends.
  @end_within((1 << charge_bits) / bottom - 1)
  (charge, bias) = (ratio_charge(top, bottom), ratio_charge(sweep, bottom))
  prove (@length + 1) * bottom <= 1 << charge_bits
  proof ramp_gives_turn(turn, charge, bias, 0, demand)
  prove every later: Size {
    if tick < later <= tick + @length {
      knob.at(later) == knob
        and whole(charge + (later - tick) * bias) == nearest(knob.setting(later), scale)
    }
  } by {
    turn_gives_setting(knob, move, scale, tick, later)
    ramp_gives_turn(turn, charge, bias, later - tick, nearest(knob.setting(later), scale))
  }

  _ = @add(settled, Mover { part, bias }, charge)
}

fn ratio_charge(top: i128, bottom: Int) -> i128 {
  claim if bottom > 0 { is_ratio(result, top, bottom) }

  -(-top * (1 << charge_bits)).floor_div(bottom) * (1 << charge_lift)
}

// Whether an integrator is free to follow its input, and the input isn't zero.
fn is_moving(settled: Machine, part: u32, index: u32) -> Bool {
  integrator = settled.wiring.integrators[index]
  if settled.is_gate_on(integrator.reset) { return false }
  charge = settled.charges[index]
  not stays(settled.outputs[part], charge, charge + settled.total(integrator.input))
}

// Whether an integrator that's asked for the charge `wanted` will settle just as it is now.
fn stays(output: Output, charge: i128, wanted: i128) -> Bool {
  claim result == will_stay(output, charge, wanted)

  demand = rounded(wanted, charge_bits)
  if -output.rail <= demand <= output.rail { return wanted == charge }
  output.first_overload is not none and charge == demand.sign() * output.rail * (1 << charge_bits)
}

fn Course.plan_integrator(edit self, settled: Machine, part: u32, index: u32) {
  spec before = (old self).so_far()
  proved require before.is_tidy(settled.outputs) and before.places_integrator(settled, part, index)
  proved require settled.outputs[part].volts == nearest(settled.charges[index], charge_bits)
  claim @so_far().is_tidy(settled.outputs)
    and before.leads_to(@so_far(), part)
    and @slots == old @slots
  claim @so_far().places_integrator(settled, part, index)
  claim @so_far().follows_integrator(settled, part, index)

  integrator = settled.wiring.integrators[index]
  is_reset = @keep_side(settled, integrator.reset, threshold)
  spec gated = @so_far()
  if @slots[part] != steady {
    @connect(settled, @slots[part], integrator.input, :charge)
  } else if is_reset {
    // One that rides on a moving start takes whole ticks.
    start = match integrator.start {
      :preset(charge) => charge
      :sum(junction) => machine.charge_of(@keep_sum(settled, junction))
    }

    is_held = stays(settled.outputs[part], settled.charges[index], start)
    if not is_held { @end_within(0) }
  } else {
    @keep_pressed(settled, integrator.input)
  }

  proof junction_stays(gated, @so_far(), part, settled, integrator.reset)
}

// A steady integrator's input has to stay at zero, or else go on pressing it against its rail.
inline fn Course.keep_pressed(edit self, settled: Machine, junction: Junction) {
  spec sum = sum_at(settled, junction)
  proved require @so_far().is_tidy(settled.outputs)
  proved require sum == 0 or sum >= half_charge or sum < -half_charge
  claim @so_far().is_tidy(settled.outputs) and (old self).so_far().narrows_to(@so_far())
  claim if sum >= 0 { @so_far().lowest(settled, junction) >= min(sum, half_charge) }
  claim if sum <= 0 {
    @so_far().highest(settled, junction) <= max(sum, -half_charge - 1)
  }

  input = @read(settled, junction)
  (least, most) = if input.total == 0 {
    (i128(0), i128(0))
  } else {
    (half_charge, -half_charge - 1)
  }

  if input.total >= 0 { @limit(settled, input, :falling, input.total - least) }
  spec floored = @so_far()
  if input.total <= 0 { @limit(settled, input, :rising, most - input.total) }
  proof junction_stays(floored, @so_far(), no_part, settled, junction)
}

// Plans for a summer or a relay.
inline fn Course.plan_sum(edit self, settled: Machine, part: u32, junction: Junction) {
  spec before = (old self).so_far()
  proved require before.is_tidy(settled.outputs) and before.is_steady(part)
  proved require part < settled.wiring.steps.size and not settled.wiring.reads(junction, part)
  claim @so_far().is_tidy(settled.outputs) and before.leads_to(@so_far(), part)
  claim @so_far().follows_sum(settled, part, junction)

  input = @read(settled, junction)
  if input.moving_gain == 0 {
    proof shares_add_up(
      before,
      settled.outputs,
      settled.wiring.cords_in(junction),
      :rising,
      2 * max_value,
    )
    proof shares_add_up(
      before,
      settled.outputs,
      settled.wiring.cords_in(junction),
      :falling,
      2 * max_value,
    )
    return
  }

  output = settled.outputs[part]
  sum = input.total + half_sum
  demand = sum >> gain_bits
  if demand > output.rail {
    @limit(settled, input, :falling, sum - (i128(output.rail) << gain_bits))
  } else if demand < -output.rail {
    @limit(settled, input, :rising, i128(1 - output.rail) * (1 << gain_bits) - 1 - sum)
  } else {
    @connect(settled, @add(settled, Mover { part, is_instant: true }, 0), junction, :sum)
  }
}

// The course ends before a relay would move.
inline fn Course.plan_relay(edit self, settled: Machine, index: Size, relay: Relay) {
  proved require @so_far().is_tidy(settled.outputs) and settled.wiring.relays.get(index) == relay
  claim @so_far().is_tidy(settled.outputs) and (old self).so_far().narrows_to(@so_far())
  claim @so_far().follows_relay(settled, index)

  armature = settled.armatures[index]
  if @keep_side(settled, relay.coil, threshold) != armature.is_pulled {
    @end_within(relay.delay - 1 - armature.travel)
  }
}

// What a mover's input goes into.
table Inlet | offset: i128 | bias_lift: Size | gain_lift: Size {
  charge    | 0            | charge_lift     | 0
  sum       | half_sum     | sum_lift        | gain_lift
}

// Gives a mover the cords that come from movers, and adds up the others once. If its input is too
// enormous for that, the course is empty, and the machine takes whole ticks.
inline fn Course.connect(edit self, settled: Machine, slot: Size, input: Junction, inlet: Inlet) {
  spec before = (old self).so_far()
  spec part = before.movers[slot].part
  proved require before.is_tidy(settled.outputs) and 0 < slot < before.movers.size
  proved require before.movers[slot].is_instant == (inlet is :sum)
  proved require if inlet is :sum {
    slot == before.movers.size - 1 and not settled.wiring.reads(input, part)
  }

  claim @so_far().is_tidy(settled.outputs)
    and before.leads_to(@so_far(), part)
    and @slots == old @slots
  claim @length == 0 or @so_far().connects(settled, part, input, inlet)

  var bias = inlet.offset, room = max_total_gain >> inlet.gain_lift, end = @feed_count
  cords = settled.wiring.cords[input.start..input.end]
  for at, cord in cords {
    invariant @feed_count <= end <= @feeds.size and @so_far() == before
    invariant bias == inlet.offset + steady_signal(@slots, cords[..at], settled.outputs)
    invariant are_feeds(@feeds[@feed_count..end], cords[..at], @slots, inlet)
    invariant every feed in @feeds[@feed_count..end] {
      0 < feed.source < if inlet is :sum { slot } else { @slot_count }
    }

    spec earlier = @feeds[@feed_count..end]
    prove cords[..at + 1][..at] == cords[..at]
    source = @slots[cord.source]
    if source == steady {
      bias += i128(cord.gain) * settled.outputs[cord.source].volts
      continue
    }

    room -= cord.gain.abs()
    if room < 0 { return @end_within(0) }
    @feeds[end] = Feed { gain: cord.gain * (1 << inlet.gain_lift), source }
    end += 1
    prove @feeds[@feed_count..end][..earlier.size] == earlier
        and @feeds[end - 1].gain == lifted(cord.gain, inlet) by {
      cases inlet
    }
  }

  if bias.abs() > max_bias >> inlet.bias_lift { return @end_within(0) }
  spec added = @feeds[@feed_count..end]
  @movers[slot].bias = bias * (1 << inlet.bias_lift)
  @movers[slot].feeds = Junction { start: u32(@feed_count), end: u32(end) }
  @feed_count = end
  prove feeds_of(@movers[slot], @so_far().feeds) == added
  prove every other, moving in before.movers {
    other == slot or feeds_of(moving, @so_far().feeds) == feeds_of(moving, before.feeds)
  }

  prove @movers[slot].bias
      == if inlet is :sum { bias * (1 << sum_lift) } else { bias * (1 << charge_lift) } by {
    cases inlet
  }
}

// A junction's sum, and the most that it changes if each mover changes by one step.
data Reading { junction: Junction, total: i128, moving_gain: i128 }

inline fn Course.read(self, settled: Machine, junction: Junction) -> Reading {
  claim result.junction == junction and result.is_of(@slots, settled)
  claim junction.start <= junction.end <= settled.wiring.cords.size

  var total: i128 = 0, gain: i128 = 0
  cords = settled.wiring.cords[junction.start..junction.end]
  for at, cord in cords {
    invariant total == signal(cords[..at], settled.outputs)
      and gain == moving_gain(@slots, cords[..at])

    total += i128(cord.gain) * settled.outputs[cord.source].volts
    if @slots[cord.source] != steady { gain += cord.gain.abs() }
  }

  Reading { junction, total, moving_gain: gain }
}

// Returns whether a junction's sum is above a level, and narrows the windows to keep it that way.
inline fn Course.keep_side(edit self, settled: Machine, junction: Junction, level: Int) -> Bool {
  proved require @so_far().is_tidy(settled.outputs)
  claim @so_far().is_tidy(settled.outputs) and (old self).so_far().narrows_to(@so_far())
  claim result == (sum_at(settled, junction) > level)
    and @so_far().keeps_side(settled, junction, level)

  input = @read(settled, junction)
  above = input.total - level
  if above > 0 {
    @limit(settled, input, :falling, above - 1)
  } else {
    @limit(settled, input, :rising, -above)
  }

  above > 0
}

// Returns a junction's sum, and narrows the windows to keep it just as it is.
inline fn Course.keep_sum(edit self, settled: Machine, junction: Junction) -> i128 {
  proved require @so_far().is_tidy(settled.outputs)
  claim @so_far().is_tidy(settled.outputs) and (old self).so_far().narrows_to(@so_far())
  claim result == sum_at(settled, junction) and @so_far().keeps_sum(settled, junction)
  claim junction.start <= junction.end <= settled.wiring.cords.size

  input = @read(settled, junction)
  @limit(settled, input, :falling, 0)
  spec floored = @so_far()
  @limit(settled, input, :rising, 0)
  proof junction_stays(floored, @so_far(), no_part, settled, junction)
  input.total
}

type Direction = rising | falling

// Narrows the windows so that a junction's sum goes no further than `slack` in one direction. If it
// has several movers, each may go as far as the others. The course may then end before anything has
// switched, which only costs a new plan.
inline fn Course.limit(edit self, settled: Machine, input: Reading, way: Direction, slack: i128) {
  spec cords = settled.wiring.cords_in(input.junction)
  proved require @so_far().is_tidy(settled.outputs) and input.is_of(@slots, settled) and slack >= 0
  claim @so_far().is_tidy(settled.outputs) and (old self).so_far().narrows_to(@so_far())
  claim @so_far().furthest(settled.outputs, cords, way) <= signed(input.total, way) + slack

  // No window is wider than this to begin with.
  widest = 2 * max_value
  proof shares_add_up(@so_far(), settled.outputs, cords, way, widest)
  if input.moving_gain == 0 { return }

  share = divided(slack, input.moving_gain)
  if share >= widest { return }

  @narrow(settled, input.junction, way, Int(share))
  proof shares_add_up(@so_far(), settled.outputs, cords, way, share)
}

inline fn divided(slack: i128, gain: i128) -> i128 {
  proved require slack >= 0 and gain > 0
  claim result >= 0 and result * gain <= slack

  if u64.of(gain) is some(small) and small.is_power_of_two() {
    slack >> small.trailing_zeros()
  } else {
    slack / gain
  }
}

fn Course.narrow(edit self, settled: Machine, junction: Junction, way: Direction, reach: Int) {
  proved require @so_far().is_tidy(settled.outputs) and reach >= 0
  claim @so_far().is_tidy(settled.outputs) and (old self).so_far().narrows_to(@so_far())
  claim every cord in settled.wiring.cords_in(junction) { @so_far().holds_back(cord, way, reach) }

  cords = settled.wiring.cords[junction.start..junction.end]
  for at, cord in cords {
    invariant @movers.size == (old @movers).size and @movers[steady] == Mover {}
    invariant every slot in 0..@slot_count {
      (was, now) = ((old @movers)[slot], @movers[slot])
      now == Mover { ..was, low: now.low, high: now.high }
        and was.low <= now.low <= @levels[slot].volts <= now.high <= was.high
    }

    invariant every earlier in cords[..at] { @so_far().holds_back(earlier, way, reach) }

    slot = @slots[cord.source]
    if slot == steady or cord.gain == 0 { continue }
    volts = @levels[slot].volts
    edit limited = @movers[slot]
    if (cord.gain > 0) == (way is :rising) {
      limited.high = min(limited.high, volts + reach)
    } else {
      limited.low = max(limited.low, volts - reach)
    }
  }
}

// How far to follow the course at one go.
pub inline fn Course.stride(self) -> Size {
  if @sorted.is_simple() { @length } else { @travelled.clamp(first_stride, longest_stride) }
}

// Goes on by up to `ticks`, and returns how far it got. If that's less, the course has ended.
pub fn Course.follow(edit self, ticks: Size) -> Size {
  proved require @is_under_way()
  claim @is_under_way() and @planned == old @planned
  claim result <= ticks and @travelled == old @travelled + result
  claim never allocates

  count = @slot_count
  movers = Movers { all: @movers[..count], feeds: @feeds[..@feed_count], levels: @levels[..count] }
  proof mover.can_set_out_again(@planned.rig(), @travelled, movers)
  reached = @sorted.move(movers, edit @next_levels[..count], min(ticks, @length - @travelled))
  proof mover.strides_join(@planned.rig(), @travelled, movers, reached, @next_levels[..count])
  @arrive(reached, ticks)
}

// This does the same within one turn of the beam, and records some parts from `phase` on.
pub fn Course.follow_watched(
  edit self,
  ticks: Size,
  parts: [u32],
  edit waves: [Wave],
  phase: Size,
) -> Size {
  proved require @is_under_way()
  claim @is_under_way() and @planned == old @planned
  claim result <= ticks and @travelled == old @travelled + result
  claim never allocates

  if parts.all(part => @slots[part] == steady) { return @follow(ticks) }
  count = @slot_count
  movers = Movers { all: @movers[..count], feeds: @feeds[..@feed_count], levels: @levels[..count] }
  wanted = min(ticks, @length - @travelled)
  proof mover.can_set_out_again(@planned.rig(), @travelled, movers)
  reached = @sorted.move_watched(movers, edit @next_levels[..count], wanted, edit @waves, phase)
  proof mover.strides_join(@planned.rig(), @travelled, movers, reached, @next_levels[..count])
  for at, part in parts {
    slot = @slots[part]
    if slot != steady { waves[at][phase..].copy_from(@waves[slot][phase..]) }
  }

  @arrive(reached, ticks)
}

inline fn Course.arrive(edit self, reached: Size, wanted: Size) -> Size {
  swap(edit @levels, edit @next_levels)
  @travelled += reached
  if reached < wanted { @length = @travelled }
  reached
}

// Brings the machine that was planned for to where the course has got, and forgets the course.
pub fn Course.land(edit self, edit landed: Machine, tick: Size) {
  spec settled = old landed
  spec start = tick - old @travelled
  proved require @leads(landed, tick)
  claim @is_idle(landed.wiring) and landed.wiring == settled.wiring
  claim landed.state() == settled.state().later(settled.wiring, start, tick)
  claim never allocates

  spec (plan, levels) = (@so_far(), @planned.rig().after(@travelled))
  spec state = settled.state().later(settled.wiring, start, tick)
  proof if not @is_idle(settled.wiring) {
    course_gives_ticks(@planned, settled, start, tick)
    can_land(@planned, settled, start, @travelled, state)
  }

  if @travelled > 0 { landed.wait(@travelled) }
  for slot in 1..@slot_count {
    invariant @slots.size == plan.slots.size and every part, its in plan.slots {
      if its < slot {
        @slots[part] == steady and landed.outputs[part] == state.outputs[part]
      } else {
        landed.outputs[part] == settled.outputs[part]
      }
    }

    invariant every index, charge in landed.charges {
      charge == state.charges[index] or any later in slot..@slot_count {
        @movers[later].integrator is some(its) and its == index
      }
    }

    (moved, level) = (@movers[slot], @levels[slot])
    landed.place(moved.part, level.volts, level.peak, tick)
    if moved.integrator is some(index) {
      landed.set_charge(index, (level.charge >> charge_lift) - half_charge)
    }

    @slots[moved.part] = steady
  }

  (@slot_count, @feed_count, @length, @travelled) = (1, 0, 0, 0)
}

// A part's voltage where the course has got to, or none if the part isn't moving.
pub inline fn Course.volts(self, part: Size) -> Volts? {
  claim result == @volts_of(part)

  slot = @slots[part]
  if slot == steady { none } else { @levels[slot].volts }
}

pub spec fn Course.volts_of(self, part: Int) -> Volts? {
  if slot_in(@slots, part) == steady { none } else { @levels.get(slot_in(@slots, part))?.volts }
}
