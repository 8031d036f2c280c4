// A body in free flight. Its lead has a steady input and perhaps some drag, and its trail, if it
// has one, follows the lead alone. So both can leap many ticks at once, given the sum of the lead's
// voltages on the way.
import ./mover { Body, Frame, Mover, Rate, charge_lift, charging, step, volts_of }
import ./wiring { charge_bits }

const longest_leap = 512
type Leap = Int where 0 <= it <= longest_leap

// With drag, a longer leap would too often be in doubt.
const longest_dragged_leap = 64

// A leap that fails is tried again at a quarter of the length, down to this.
const shortest_leap = 16

// A drag that takes this share of a voltage away at each tick.
pub data Drag {
  share: F64,

  // How far a voltage has gone after each number of ticks, if it goes 1 in the first.
  reach: [F64; longest_dragged_leap],
}

pub fn Drag.new(gain: Int) -> Drag {
  share = -F64(gain) / F64(1 << charge_bits)
  var reach = [0.0; longest_dragged_leap]
  for tick in 1..longest_dragged_leap { reach[tick] = 1.0 + reach[tick - 1] * (1.0 - share) }
  Drag { share, reach }
}

// With a stronger drag, `dragged_offsets` would give up too often to be worth trying.
pub fn is_light_drag(gain: Int) -> Bool { -(1 << (charge_bits - 11)) <= gain < 0 }

// Moves a body as `mover.swing` would. `drag` is the lead's, if it has a light one.
pub simd fn glide(
  lead: Mover,
  trail: Mover,
  drag: read Drag?,
  edit body: Body,
  ticks: Size,
) -> Size {
  if lead.gains.lead != 0 and drag is none { return fly(lead, trail, edit body, ticks) }
  longest: Leap = if lead.gains.lead == 0 { longest_leap } else { longest_dragged_leap }
  var done: Size = 0, most = longest, trouble_end = 0
  while done < ticks {
    if done >= trouble_end { most = longest }
    length: Leap = min(ticks - done, most)
    if leap(lead, trail, drag, edit body, length) {
      done += length
    } else if length > shortest_leap {
      (most, trouble_end) = (max(length / 4, shortest_leap), done + length)
    } else {
      reached = fly(lead, trail, edit body, length)
      done += reached
      if reached < length { break }
    }
  }

  done
}

fn fly(lead: Mover, trail: Mover, edit body: Body, ticks: Size) -> Size {
  contact = Mover {}
  mover.swing(:flight, Frame { lead, trail, contact }, edit body, ticks, (_, _, _, _) => {})
}

// Returns false, and changes nothing, unless both movers are sure to go one way only and to end in
// their windows. Then no tick on the way can have left a window or set a peak.
inline fn leap(lead: Mover, trail: Mover, drag: read Drag?, edit body: Body, ticks: Leap) -> Bool {
  lead_rate = Rate.of(lead.bias + charging(lead.gains.lead, body.lead.volts)) else return false
  trail_rate = Rate.of(trail.bias + charging(trail.gains.lead, body.lead.volts)) else return false
  fraction = Int((body.lead.charge & (step - 1)) >> charge_lift)
  offsets = if lead.gains.lead == 0 {
    steady_offsets(fraction, lead_rate, ticks)
  } else {
    light = drag else return false
    dragged_offsets(fraction, lead_rate, light, ticks) else return false
  }

  lead_charge = body.lead.charge + lead_rate * ticks + charging(lead.gains.lead, offsets)
  trail_charge = body.trail.charge + trail_rate * ticks + charging(trail.gains.lead, offsets)
  (lead_volts, trail_volts) = (volts_of(lead_charge), volts_of(trail_charge))
  if not lead.allows(lead_volts) or not trail.allows(trail_volts) { return false }

  // Within two steps of the speed at which drag would hold it, the lead may wobble.
  last_lead_rate = lead.bias + charging(lead.gains.lead, lead_volts)
  wobble = charging(lead.gains.lead, -2)
  if (if lead_rate < 0 { last_lead_rate > -wobble } else { last_lead_rate < wobble }) {
    return false
  }

  if (trail.bias + charging(trail.gains.lead, lead_volts) < 0) != (trail_rate < 0) { return false }

  body.lead = body.lead.moved(lead_charge, lead_volts)
  body.trail = body.trail.moved(trail_charge, trail_volts)
  true
}

// These two add up how far a voltage is from where it began, at each of the next `ticks` ticks from
// this one. Its charge begins `fraction` above a whole step, in the machine's units.
inline fn steady_offsets(fraction: Int, rate: Rate, ticks: Leap) -> Int {
  require 0 <= fraction < 1 << charge_bits

  fine_rate = Int((rate & (step - 1)) >> charge_lift)
  var total = volts_of(rate) * (ticks * (ticks - 1) / 2), first: Leap = 0
  var firsts = [Fine(0); lanes], carries = [0; lanes]
  for lane in 0..lanes { firsts[lane] = fraction + lane * fine_rate }
  while first + lanes <= ticks {
    for lane in 0..lanes {
      carries[lane] += (firsts[lane] + first * fine_rate) >> charge_bits
    }

    first += lanes
  }

  for tick in first..ticks { total += (fraction + tick * fine_rate) >> charge_bits }
  for lane in 0..lanes { total += carries[lane] }
  total
}

const lanes = 8
type Fine = Int where 0 <= it <= lanes << charge_bits

// Far more than the floats below can be out by, in steps.
const float_error = 1.0 / 65_536.0

// Drag acts on the rounded voltage, which is up to a step below the charge. So the charge stays
// between two smooth curves, which drift apart by one share of a step at each tick. Nearly always
// they round to the same voltage at every tick. If they don't, this returns none.
inline fn dragged_offsets(fraction: Int, rate: Rate, drag: Drag, ticks: Leap) -> Int? {
  start = F64(fraction) / F64(1 << charge_bits)
  slope = F64(Int(rate >> 32)) / F64(1 << 32) - drag.share * start
  (low_start, high_start, high_slope) =
    (start - float_error, start + float_error, slope + drag.share)
  var lows = [0.0; lanes], gaps = [0.0; lanes]
  for first in 0..longest_dragged_leap by lanes {
    if first >= ticks { break }
    left = F64(ticks - first)
    for lane in 0..lanes {
      reach = if lane_numbers[lane] < left { drag.reach[first + lane] } else { 0.0 }
      low = (low_start + slope * reach).floor()
      lows[lane] += low
      gaps[lane] += (high_start + high_slope * reach).floor() - low
    }
  }

  if added(gaps) == 0.0 { added(lows).to_int() } else { none }
}

const lane_numbers = [0.0, 1.0, 2.0, 3.0, 4.0, 5.0, 6.0, 7.0]

inline fn added(row: [F64; lanes]) -> F64 {
  ((row[0] + row[4]) + (row[2] + row[6])) + ((row[1] + row[5]) + (row[3] + row[7]))
}
