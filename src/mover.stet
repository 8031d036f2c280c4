// The parts whose voltages change while nothing switches, and the loops that move them. These loops
// round just as the machine does, so they give its voltages exactly. Each returns how many ticks
// kept its movers in their windows, and leaves their levels at that tick.
import ./output { Swing, Volts }
import ./wiring { Cord, Gain, Junction, charge_bits, gain_bits }

// A mover's state once a tick has settled.
pub data Level {
  charge: i128 = 0,  // with half a step added, so that a shift rounds it
  volts: Volts = 0,
  peak: Swing = 0,
}

pub data Mover {
  part: u32 = 0,
  integrator: u32? = none,
  bias: i128 = 0,                                   // all that the steady parts add to its input
  feeds: Junction = Junction { start: 0, end: 0 },  // its cords from other movers, by their slots
  gains: Gains = Gains {},                          // the same cords, if it's part of a body

  // Nothing switches or overloads because of this part while it stays in this window.
  low: Volts = 0,
  high: Volts = 0,
}

// A body has up to three movers. Typically the lead is a velocity, the trail is a position, and the
// contact is a relay that has switched in a spring.
pub data Gains { lead: Gain = 0, trail: Gain = 0, contact: Gain = 0 }
pub data Body { lead: Level, trail: Level, contact: Level }

pub const half_charge: i128 = 1 << (charge_bits - 1)
pub const half_sum: i128 = 1 << (gain_bits - 1)

pub inline fn Mover.allows(self, demand: i128) -> Bool { @low <= demand <= @high }

pub inline fn Level.moved(self, charge: i128, volts: Volts) -> Level {
  Level { charge, volts, peak: max(@peak, volts.abs()) }
}

// Moves an integrator whose input is steady, in one step.
pub fn ramp(mover: Mover, edit level: Level, ticks: Size) -> Size {
  var reached = ticks
  if not mover.allows((level.charge + mover.bias * ticks) >> charge_bits) {
    edge = if mover.bias > 0 { to_charge(mover.high + 1) - 1 } else { to_charge(mover.low) }
    reached = Size((edge - level.charge) / mover.bias)
  }

  charge = level.charge + mover.bias * reached
  level = level.moved(charge, Int(charge >> charge_bits))
  reached
}

pub inline fn to_charge(volts: Int) -> i128 { i128(volts) * (1 << charge_bits) }

// Moves a body a tick at a time, with its levels in registers.
pub fn swing(lead: Mover, trail: Mover, contact: Mover, edit body: Body, ticks: Size) -> Size {
  var now = body, done: Size = 0
  while done < ticks {
    lead_charge = now.lead.charge + lead.input(now.lead.volts, now.trail.volts, now.contact.volts)
    trail_charge =
      now.trail.charge + trail.input(now.lead.volts, now.trail.volts, now.contact.volts)
    (lead_demand, trail_demand) = (lead_charge >> charge_bits, trail_charge >> charge_bits)
    if not lead.allows(lead_demand) or not trail.allows(trail_demand) { break }
    contact_demand = contact.input(Int(lead_demand), Int(trail_demand), 0) >> gain_bits
    if not contact.allows(contact_demand) { break }
    now = Body {
      lead: now.lead.moved(lead_charge, Int(lead_demand)),
      trail: now.trail.moved(trail_charge, Int(trail_demand)),
      contact: now.contact.moved(0, Int(contact_demand)),
    }

    done += 1
  }

  body = now
  done
}

inline fn Mover.input(self, lead: Volts, trail: Volts, contact: Volts) -> i128 {
  @bias + i128(@gains.lead) * lead + i128(@gains.trail) * trail + i128(@gains.contact) * contact
}

// Moves any group of movers. Those in `charged` integrate their inputs, and those in `instant`
// follow theirs at once, in that order. Unlike the other loops, this one spoils the levels if it
// stops early.
pub fn tangle(
  charged: [u32],
  instant: [u32],
  movers: [Mover],
  feeds: [Cord],
  edit levels: [Level],
  ticks: Size,
) -> Size {
  require levels.size == movers.size

  for done in 0..ticks {
    for slot in charged { levels[slot].charge += fed(movers[slot], feeds, levels) }
    for slot in charged {
      demand = levels[slot].charge >> charge_bits
      if not movers[slot].allows(demand) { return done }
      levels[slot].settle(Int(demand))
    }

    for slot in instant {
      demand = fed(movers[slot], feeds, levels) >> gain_bits
      if not movers[slot].allows(demand) { return done }
      levels[slot].settle(Int(demand))
    }
  }

  ticks
}

inline fn Level.settle(edit self, volts: Volts) {
  @volts = volts
  @peak = max(@peak, volts.abs())
}

inline fn fed(mover: Mover, feeds: [Cord], levels: [Level]) -> i128 {
  var sum = mover.bias
  for feed in feeds[mover.feeds.start..mover.feeds.end] {
    sum += i128(feed.gain) * levels[feed.source].volts
  }

  sum
}
