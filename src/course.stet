// What a machine will do until something next switches. For most of a game no comparator flips, no
// relay moves and no part meets its rail, so only a few voltages change. A course leaves out the
// other parts, and gives each mover a window in which all of that is sure to stay true.
import ./beam { turn_ticks }
import ./controls { Knob }
import ./fixed { Scale, max_value }
import ./groups { Groups }
import ./machine { Machine, rounded, threshold }
import ./mover { Feed, Level, Mover, Movers, Wave, charge_lift, gain_lift, max_bias, sum_lift }
import ./output { Output, Volts }
import ./wiring { Integrator, Junction, Wiring, charge_bits, gain_bits }

const half_charge: i128 = 1 << (charge_bits - 1)
const half_sum: i128 = 1 << (gain_bits - 1)

// A mover's gains add up to no more than this, once they're lifted, so its sums can't overflow.
const max_total_gain = 1 << 62

// The slot of a part that isn't moving.
const steady = groups.absent

// A stride that's cut short has to be taken again, so strides begin short and then grow.
const first_stride = 32
const longest_stride = 256

// The lists have room for every part and cord, so that planning allocates nothing.
pub type Course {
  pub readonly length: Size = 0,  // for how many ticks it can hold at most
  pub readonly travelled: Size = 0,
  slots: List<u32>,  // each part's place among the movers
  movers: List<Mover>,
  slot_count: Size = 1,
  feeds: List<Feed>,
  feed_count: Size = 0,
  sorted: Groups,
  levels: List<Level>,
  next_levels: List<Level>,
  waves: List<Wave>,
}

pub fn Course.new(wired: Wiring) -> Course {
  room = wired.steps.size + 1
  Course {
    slots: List.filled(room, u32(steady)),
    movers: List.filled(room, Mover {}),
    feeds: List.filled(wired.cords.size, Feed {}),
    sorted: Groups(wired, room),
    levels: List.filled(room, Level {}),
    next_levels: List.filled(room, Level {}),
    waves: List.filled(room, [i32(0); turn_ticks]),
  }
}

// Plans up to `length` ticks, from a machine that has just settled at `tick`.
pub fn Course.plan(edit self, settled: Machine, tick: Size, length: Size) {
  claim never allocates

  @length = length
  for step in settled.wiring.steps {
    if step.action is :knob(index, scale) {
      @plan_knob(step.part, settled.outputs[step.part], settled.knobs[index], scale, tick)
    } else if step.action is :integrator(index) and is_moving(settled, step.part, index) {
      charge = (settled.charges[index] + half_charge) * (1 << charge_lift)
      slot = @add(step.part, settled.outputs[step.part], charge)
      @movers[slot].integrator = index
    }
  }

  for step in settled.wiring.steps {
    if settled.instant_input(step.action) is some(input) { @plan_sum(settled, step.part, input) }
    if step.action is :comparator(difference, _) { _ = @keep_side(settled, difference, 0) }
  }

  for step in settled.wiring.steps {
    if step.action is :integrator(index) { @plan_integrator(settled, step.part, index) }
  }

  for index, relay in settled.wiring.relays {
    armature = settled.armatures[index]
    if @keep_side(settled, relay.coil, threshold) != armature.is_pulled {
      @end_within(relay.delay - 1 - armature.travel)
    }
  }

  @sorted.sort(edit @movers[..@slot_count], @feeds)
}

fn Course.end_within(edit self, ticks: i128) {
  if ticks < @length { @length = Size(ticks) }
}

fn Course.add(edit self, part: u32, output: Output, charge: i128) -> Size {
  slot = @slot_count
  @slots[part] = u32(slot)
  @movers[slot] = Mover { part, low: -output.rail, high: output.rail }
  @levels[slot] = Level { charge, volts: output.volts, peak: output.peak }
  @slot_count += 1
  slot
}

// A knob that's being turned moves as an integrator with a steady input would.
fn Course.plan_knob(edit self, part: u32, output: Output, knob: Knob, scale: Scale, tick: Size) {
  move = knob.next_move() else return
  if move.start > tick {
    @end_within(move.start - 1 - tick)
    return
  }

  @end_within(move.end - 1 - tick)

  // The voltage is `top / bottom`, rounded down, and `top` changes by `sweep` at each tick.
  (sweep, span) = (move.target - knob.resting, move.end - move.start)
  toward_zero = if sweep < 0 { span - 1 } else { 0 }
  top = i128(knob.resting + ((1 << scale) >> 1)) * span
    + i128(sweep) * (tick - move.start)
    + toward_zero
  bottom = span << scale
  demand = top.floor_div(bottom)
  if demand != output.volts {
    // It's stuck at a rail until it's turned back.
    excess = (demand - output.volts).abs()
    is_turning_back = sweep != 0 and (sweep < 0) == (demand > 0)
    if is_turning_back { @end_within(excess * bottom / sweep.abs()) }
    return
  }

  // These two are rounded up, by less than would show before the course ends.
  @end_within((1 << charge_bits) / bottom - 1)
  slot = @add(part, output, ratio_charge(top, bottom))
  @movers[slot].bias = ratio_charge(sweep, bottom)
}

fn ratio_charge(top: i128, bottom: Int) -> i128 {
  -(-top * (1 << charge_bits)).floor_div(bottom) * (1 << charge_lift)
}

// Whether an integrator is free to follow its input, and the input isn't zero.
fn is_moving(settled: Machine, part: u32, index: u32) -> Bool {
  integrator = settled.wiring.integrators[index]
  if settled.is_gate_on(integrator.reset) { return false }
  charge = settled.charges[index]
  not stays(settled.outputs[part], charge, charge + settled.total(integrator.input))
}

// Whether an integrator that's asked for the charge `wanted` will settle just as it is now.
fn stays(output: Output, charge: i128, wanted: i128) -> Bool {
  demand = rounded(wanted, charge_bits)
  if -output.rail <= demand <= output.rail { return wanted == charge }
  output.first_overload is not none and charge == demand.sign() * output.rail * (1 << charge_bits)
}

fn Course.plan_integrator(edit self, settled: Machine, part: u32, index: u32) {
  integrator = settled.wiring.integrators[index]
  is_reset = @keep_side(settled, integrator.reset, threshold)
  if @slots[part] != steady {
    @connect(settled, @slots[part], integrator.input, :charge)
    return
  }

  if is_reset {
    is_held = stays(settled.outputs[part], settled.charges[index], integrator.start_charge)
    if not is_held { @end_within(0) }
    return
  }

  // Its input has to stay at zero, or else go on pressing it against its rail.
  input = @read(settled, integrator.input)
  (least, most) = if input.total == 0 {
    (i128(0), i128(0))
  } else {
    (half_charge, -half_charge - 1)
  }

  if input.total >= 0 { @limit(settled, input, :falling, input.total - least) }
  if input.total <= 0 { @limit(settled, input, :rising, most - input.total) }
}

// Plans for a summer or a relay.
inline fn Course.plan_sum(edit self, settled: Machine, part: u32, junction: Junction) {
  input = @read(settled, junction)
  if input.moving_gain == 0 { return }
  output = settled.outputs[part]
  exact = input.total + half_sum
  demand = exact >> gain_bits
  if demand > output.rail {
    @limit(settled, input, :falling, exact - (i128(output.rail) << gain_bits))
  } else if demand < -output.rail {
    @limit(settled, input, :rising, i128(1 - output.rail) * (1 << gain_bits) - 1 - exact)
  } else {
    slot = @add(part, output, 0)
    @movers[slot].is_instant = true
    @connect(settled, slot, junction, :sum)
  }
}

// What a mover's input goes into.
table Inlet | offset: i128 | bias_lift: Size | gain_lift: Size {
  charge    | 0            | charge_lift     | 0
  sum       | half_sum     | sum_lift        | gain_lift
}

// Gives a mover the cords that come from movers, and adds up the others once. If its input is too
// enormous for that, the course is empty, and the machine takes whole ticks.
inline fn Course.connect(edit self, settled: Machine, slot: Size, input: Junction, inlet: Inlet) {
  var bias = inlet.offset, room = max_total_gain >> inlet.gain_lift
  start = @feed_count
  for cord in settled.wiring.cords[input.start..input.end] {
    source = @slots[cord.source]
    if source == steady {
      bias += i128(cord.gain) * settled.outputs[cord.source].volts
      continue
    }

    room -= cord.gain.abs()
    if room < 0 { return @end_within(0) }
    @feeds[@feed_count] = Feed { gain: cord.gain * (1 << inlet.gain_lift), source }
    @feed_count += 1
  }

  if bias.abs() > max_bias >> inlet.bias_lift { return @end_within(0) }
  @movers[slot].bias = bias * (1 << inlet.bias_lift)
  @movers[slot].feeds = Junction { start: u32(start), end: u32(@feed_count) }
}

// A junction's sum, and the most that it changes if each mover changes by one step.
data Reading { junction: Junction, total: i128, moving_gain: i128 }

inline fn Course.read(self, settled: Machine, junction: Junction) -> Reading {
  var total: i128 = 0, moving_gain: i128 = 0
  for cord in settled.wiring.cords[junction.start..junction.end] {
    total += i128(cord.gain) * settled.outputs[cord.source].volts
    if @slots[cord.source] != steady { moving_gain += cord.gain.abs() }
  }

  Reading { junction, total, moving_gain }
}

// Returns whether a junction's sum is above a level, and narrows the windows to keep it that way.
inline fn Course.keep_side(edit self, settled: Machine, junction: Junction, level: Int) -> Bool {
  input = @read(settled, junction)
  above = input.total - level
  if above > 0 {
    @limit(settled, input, :falling, above - 1)
  } else {
    @limit(settled, input, :rising, -above)
  }

  above > 0
}

type Direction = rising | falling

// Narrows the windows so that a junction's sum goes no further than `slack` in one direction. If it
// has several movers, each may go as far as the others. The course may then end before anything has
// switched, which only costs a new plan.
inline fn Course.limit(edit self, settled: Machine, input: Reading, way: Direction, slack: i128) {
  if input.moving_gain == 0 { return }

  share = if u64.of(input.moving_gain) is some(gain) and gain.is_power_of_two() {
    slack >> gain.trailing_zeros()
  } else {
    slack / input.moving_gain
  }

  // No window is wider than this to begin with.
  if share < 2 * max_value { @narrow(settled, input.junction, way, Int(share)) }
}

fn Course.narrow(edit self, settled: Machine, junction: Junction, way: Direction, reach: Int) {
  for cord in settled.wiring.cords[junction.start..junction.end] {
    slot = @slots[cord.source]
    if slot == steady or cord.gain == 0 { continue }
    volts = @levels[slot].volts
    edit limited = @movers[slot]
    if (cord.gain > 0) == (way is :rising) {
      limited.high = min(limited.high, volts + reach)
    } else {
      limited.low = max(limited.low, volts - reach)
    }
  }
}

// How far to follow the course at one go.
pub inline fn Course.stride(self) -> Size {
  if @sorted.is_simple() { @length } else { @travelled.clamp(first_stride, longest_stride) }
}

// Goes on by up to `ticks`, and returns how far it got. If that's less, the course has ended.
pub fn Course.follow(edit self, ticks: Size) -> Size {
  claim never allocates

  movers = Movers { all: @movers[..@slot_count], feeds: @feeds, levels: @levels[..@slot_count] }
  @arrive(
    @sorted.move(movers, edit @next_levels[..@slot_count], min(ticks, @length - @travelled)),
    ticks,
  )
}

// This does the same within one turn of the beam, and records some parts from `phase` on.
pub fn Course.follow_watched(
  edit self,
  ticks: Size,
  parts: [u32],
  edit waves: [Wave],
  phase: Size,
) -> Size {
  claim never allocates

  if parts.all(part => @slots[part] == steady) { return @follow(ticks) }
  movers = Movers { all: @movers[..@slot_count], feeds: @feeds, levels: @levels[..@slot_count] }
  wanted = min(ticks, @length - @travelled)
  reached =
    @sorted.move_watched(movers, edit @next_levels[..@slot_count], wanted, edit @waves, phase)
  for at, part in parts {
    slot = @slots[part]
    if slot != steady { waves[at][phase..].copy_from(@waves[slot][phase..]) }
  }

  @arrive(reached, ticks)
}

inline fn Course.arrive(edit self, reached: Size, wanted: Size) -> Size {
  swap(edit @levels, edit @next_levels)
  @travelled += reached
  if reached < wanted { @length = @travelled }
  reached
}

// Brings the machine that was planned for to where the course has got, and forgets the course.
pub fn Course.land(edit self, edit planned: Machine, tick: Size) {
  claim never allocates

  if @travelled > 0 { planned.wait(@travelled) }
  for slot in 1..@slot_count {
    (moved, level) = (@movers[slot], @levels[slot])
    planned.place(moved.part, level.volts, level.peak, tick)
    if moved.integrator is some(index) {
      planned.set_charge(index, (level.charge >> charge_lift) - half_charge)
    }

    @slots[moved.part] = steady
  }

  (@slot_count, @feed_count, @length, @travelled) = (1, 0, 0, 0)
}

// A part's voltage where the course has got to, or none if the part isn't moving.
pub inline fn Course.volts(self, part: Size) -> Volts? {
  slot = @slots[part]
  if slot == steady { none } else { @levels[slot].volts }
}
