// A body in free flight. Its lead has a steady input and perhaps some drag, and its trail, if it
// has one, follows the lead alone. So both can leap many ticks at once, given the sum of the lead's
// voltages on the way.
part proofs/glide

import ./mover {
  Body, Frame, Mover, Rate, Trio, charge_lift, charging, step, trio, volts_of, whole,
}
import ./wiring { charge_bits }

const longest_leap = 512
type Leap = Int where 0 <= it <= longest_leap

// With drag, a longer leap would too often be in doubt.
const longest_dragged_leap = 64

// A leap that fails is tried again at a quarter of the length, down to this.
const shortest_leap = 16

// A drag that takes a share of a voltage away at each tick, which is `strength / 2^charge_bits`.
pub type Drag {
  pub readonly strength: Strength,

  // A voltage that gains 1 in the first tick would gain n in n ticks, but drag holds it back by the
  // nth of these. They have `lag_bits` of fraction.
  lags: [Lag; longest_dragged_leap],

  // What each lag takes off the lower of a leap's two curves, and how far apart it leaves them.
  // They're worked out once, and not at each leap.
  sags: [Sag; longest_dragged_leap],
  gaps: [Gap; longest_dragged_leap],
}
  claim every tick in 0..longest_dragged_leap {
    is_row(@strength, tick, @lags[tick], @sags[tick], @gaps[tick])
  }

const max_strength = 1 << (charge_bits - 11)
type Strength = Int where 0 < it <= max_strength

const lag_bits = 31
const fine_bits = 70
const max_lag = (1 << lag_bits) / 32 * 31
type Lag = u32 where it <= max_lag
type Sag = Int where 0 <= it <= max_lag << lag_bits
type Gap = Int where 0 <= it <= 1 << curve_bits

pub fn Drag.new(gain: Int) -> Drag {
  require is_light_drag(gain)
  claim result.strength == -gain

  var lags = [Lag(0); longest_dragged_leap], fine: i128 = 0
  var sags = [Sag(0); longest_dragged_leap], gaps = [Gap(0); longest_dragged_leap]
  for tick in 0..longest_dragged_leap {
    invariant fine == fine_lag(-gain, tick)

    lag = Int(fine >> (fine_bits - lag_bits))
    (lags[tick], sags[tick]) = (Lag(lag), Sag(lag * ((1 << lag_bits) - 1)))
    gaps[tick] = Gap(lag + tick * ((-gain >> spare_bits) + 1))
    fine += (((i128(tick) << fine_bits) - fine) * -gain) >> charge_bits
  }

  Drag { strength: -gain, lags, sags, gaps }
}

// With a stronger drag, `dragged_offsets` would give up too often to be worth trying.
pub fn is_light_drag(gain: Int) -> Bool { -max_strength <= gain < 0 }

pub spec fn flight(lead: Mover, trail: Mover) -> Frame { Frame { lead, trail, contact: Mover {} } }

// Moves a body as `mover.swing` would. `drag` is the lead's, if it has a light one.
pub simd fn glide(
  lead: Mover,
  trail: Mover,
  drag: read Drag?,
  edit body: Body,
  ticks: Size,
) -> Size {
  spec frame = flight(lead, trail)
  spec start = trio(old body)
  proved require frame.can_swing(:flight, body)
  proved require if drag is some(light) { light.strength == -lead.gains.lead }
  claim start.goes_as_far(frame, ticks, result, trio(body))

  if lead.gains.lead != 0 and drag is none { return fly(lead, trail, edit body, ticks) }
  longest: Leap = if lead.gains.lead == 0 { longest_leap } else { longest_dragged_leap }
  var done: Size = 0, most = longest, trouble_end = 0
  while done < ticks {
    invariant done <= ticks and start.reaches(frame, done, trio(body))

    spec before = trio(body)
    if done >= trouble_end { most = longest }
    length: Leap = min(ticks - done, most)
    if leap(lead, trail, drag, edit body, length) {
      proof mover.legs_join(frame, start, done, before, length, trio(body))
      done += length
    } else if length > shortest_leap {
      (most, trouble_end) = (max(length / 4, shortest_leap), done + length)
    } else {
      reached = fly(lead, trail, edit body, length)
      proof mover.legs_join(frame, start, done, before, reached, trio(body))
      done += reached
      if reached < length { break }
    }
  }

  done
}

fn fly(lead: Mover, trail: Mover, edit body: Body, ticks: Size) -> Size {
  proved require flight(lead, trail).can_swing(:flight, body)
  claim trio(old body).goes_as_far(flight(lead, trail), ticks, result, trio(body))

  contact = Mover {}
  mover.swing(:flight, Frame { lead, trail, contact }, edit body, ticks, (_, _, _, _) => {})
}

// Returns false, and changes nothing, unless both movers are sure to go one way only and to end in
// their windows. Then no tick on the way can have left a window or set a peak.
inline fn leap(lead: Mover, trail: Mover, drag: read Drag?, edit body: Body, ticks: Leap) -> Bool {
  spec frame = flight(lead, trail)
  spec start = trio(old body)
  proved require frame.can_swing(:flight, body)
  proved require if drag is some(light) { light.strength == -lead.gains.lead }
  claim if result { start.reaches(frame, ticks, trio(body)) } else { body == old body }

  lead_rate = Rate.of(lead.bias + charging(lead.gains.lead, body.lead.volts)) else return false
  trail_rate = Rate.of(trail.bias + charging(trail.gains.lead, body.lead.volts)) else return false
  fraction = Int((body.lead.charge & (step - 1)) >> charge_lift)
  offsets = if lead.gains.lead == 0 {
    steady_offsets(fraction, lead_rate, ticks)
  } else {
    light = drag else return false
    dragged_offsets(fraction, lead_rate, light, ticks) else return false
  }

  prove fraction == fraction_of(start) and lead_rate == rate(frame.lead, start.lead.volts)
  proof flies_by_offsets(frame, start, ticks)
  lead_charge = body.lead.charge + lead_rate * ticks + charging(lead.gains.lead, offsets)
  trail_charge = body.trail.charge + trail_rate * ticks + charging(trail.gains.lead, offsets)
  (lead_volts, trail_volts) = (volts_of(lead_charge), volts_of(trail_charge))
  if not lead.allows(lead_volts) or not trail.allows(trail_volts) { return false }

  // Within two steps of the speed at which drag would hold it, the lead may wobble.
  last_lead_rate = lead.bias + charging(lead.gains.lead, lead_volts)
  wobble = charging(lead.gains.lead, -2)
  if (if lead_rate < 0 { last_lead_rate > -wobble } else { last_lead_rate < wobble }) {
    return false
  }

  if (trail.bias + charging(trail.gains.lead, lead_volts) < 0) != (trail_rate < 0) { return false }

  spec end = start.after(frame, ticks)
  prove lead_charge == end.lead.charge and trail_charge == end.trail.charge
  proof goes_one_way(frame, start, ticks)
  body.lead = body.lead.moved(lead_charge, lead_volts)
  body.trail = body.trail.moved(trail_charge, trail_volts)
  true
}

// These two add up how far a voltage is from where it began, at each of the next `ticks` ticks from
// this one. Its charge begins `fraction` above a whole step, in the machine's units.
inline fn steady_offsets(fraction: Int, rate: Rate, ticks: Leap) -> Int {
  require 0 <= fraction < 1 << charge_bits
  spec path = Path { fraction, rate: rate >> charge_lift, strength: 0 }
  claim result == path.offsets(ticks)

  fine_rate = Int((rate & (step - 1)) >> charge_lift)
  var total = volts_of(rate) * (ticks * (ticks - 1) / 2), first: Leap = 0
  var firsts = [Fine(0); lanes], carries = [0; lanes]
  for lane in 0..lanes { firsts[lane] = fraction + lane * fine_rate }
  while first + lanes <= ticks {
    invariant first <= ticks and carries.sum() == carried(fraction, fine_rate, first)

    for lane in 0..lanes {
      invariant carries.sum() == carried(fraction, fine_rate, first + lane)

      carries[lane] += (firsts[lane] + first * fine_rate) >> charge_bits
    }

    first += lanes
  }

  spec whole_part = total
  for tick in first..ticks {
    invariant total + carries.sum() == whole_part + carried(fraction, fine_rate, tick)

    total += (fraction + tick * fine_rate) >> charge_bits
  }

  for lane in 0..lanes { total += carries[lane] }
  proof steady_offsets_split(path, volts_of(rate), fine_rate, ticks)
  total
}

const lanes = 8
type Fine = Int where 0 <= it <= lanes << charge_bits

// `dragged_offsets` works with this many bits of fraction, and keeps this many of a slope's.
const curve_bits = lag_bits + slope_bits
const slope_bits = 7
const spare_bits = charge_bits - curve_bits

// In steps. No drag holds a curve back by this much.
const headroom = 1 << 24

// Drag acts on the rounded voltage, which is up to a step below the charge. So the charge stays
// between two smooth curves, which drift apart by one share of a step at each tick, and by what's
// rounded off here. Nearly always they round to the same voltage at every tick. If they don't, this
// returns none.
inline fn dragged_offsets(fraction: Int, rate: Rate, drag: Drag, ticks: Leap) -> Int? {
  require 0 <= fraction < 1 << charge_bits, ticks <= longest_dragged_leap
  spec path = Path { fraction, rate: rate >> charge_lift, strength: drag.strength }
  claim if result is some(total) { total == path.offsets(ticks) }

  slope =
    Int(((rate >> charge_lift) - ((i128(drag.strength) * fraction) >> charge_bits)) >> spare_bits)
  coarse_slope = try i32.of((slope >> lag_bits) + 1)
  (fine_slope, margin) = (slope & ((1 << curve_bits) - 1), Int(coarse_slope).abs() + 257)

  // Every processor's vectors can multiply and shift these, since none of them is negative.
  pull = u32((1 << lag_bits) - 1 - Int(coarse_slope))
  start = (headroom << curve_bits) + (fraction >> spare_bits) - margin
  var line = start, total = 0, doubts = 0
  for tick in 0..ticks {
    invariant line == start + tick * fine_slope and start <= line <= start + (tick << curve_bits)
    invariant if doubts >> curve_bits == 0 {
      total - headroom * tick + (slope >> curve_bits) * triangle(tick) == path.offsets(tick)
    }

    lag = drag.lags[tick]

    // Neither sum wraps, but a guard would keep the loop out of vectors.
    low = (line - drag.sags[tick]) +% Int(u64(pull) * lag)
    high = low +% (drag.gaps[tick] + 2 * margin)
    prove low == line - Int(coarse_slope) * lag and high == low + drag.gaps[tick] + 2 * margin
    proof stays_between_curves(path, tick, slope, slope >> lag_bits, lag)
    spec whole_part = (slope >> curve_bits) * tick - headroom
    prove low >> curve_bits <= path.offset(tick) - whole_part <= high >> curve_bits
    proof no_doubt(doubts, low, high)
    total += Int(u64.wrap(low) >> curve_bits)
    doubts |= low ^ high
    line += fine_slope
  }

  if doubts >> curve_bits != 0 { return none }
  total - headroom * ticks + (slope >> curve_bits) * (ticks * (ticks - 1) / 2)
}
