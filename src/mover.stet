// The parts whose voltages change while nothing switches, and the loops that move them. These loops
// round just as the machine does, so they give its voltages exactly. Each returns how many ticks
// kept its movers in their windows, and leaves their levels at that tick.
//
// A sum here has 64 bits of fraction, and half a step added. So its upper word is the voltage,
// already rounded, and no loop has to shift an i128.
import ./beam { turn_ticks }
import ./output { Swing, Volts }
import ./wiring { Junction, charge_bits, gain_bits }

pub const step: i128 = 1 << 64

// The machine's charges and sums are this many bits short of that.
pub const charge_lift = 64 - charge_bits
pub const sum_lift = 64 - gain_bits

// A voltage has room for only part of a sum's lift, so the gain takes the rest.
const volts_lift = 22
pub const gain_lift = sum_lift - volts_lift

pub const max_bias: i128 = 1 << 124
pub type Bias = i128 where -max_bias <= it <= max_bias

// A mover's state once a tick has settled.
pub data Level { charge: i128 = 0, volts: Volts = 0, peak: Swing = 0 }

// A part's voltage at each tick of one of the beam's turns. Within the real rails, it fits an i32.
pub type Wave = [i32; turn_ticks]

// A cord from a mover, by its slot.
pub data Feed { gain: Int = 0, source: u32 = 0 }

pub data Mover {
  part: u32 = 0,
  integrator: u32? = none,
  bias: Bias = 0,  // all that the steady parts add to its input
  feeds: Junction = Junction { start: 0, end: 0 },
  gains: Gains = Gains {},  // its feeds again, if it's part of a body

  // Nothing switches or overloads because of this part while it stays in this window.
  low: Volts = 0,
  high: Volts = 0,
}

// A body has up to three movers. Typically the lead is a velocity, the trail is a position, and the
// contact is a relay that has switched in a spring.
pub data Gains { lead: Int = 0, trail: Int = 0, contact: Int = 0 }
pub data Body { lead: Level, trail: Level, contact: Level }

pub inline fn volts_of(sum: i128) -> Int { Int(sum >> 64) }

// What a feed adds to an integrator's charge in a tick, and what one adds to a sum.
pub inline fn charging(gain: Int, volts: Volts) -> i128 {
  product(gain, volts * (1 << charge_lift))
}

inline fn adding(gain: Int, volts: Volts) -> i128 { product(gain, volts * (1 << volts_lift)) }

// This is one instruction, as long as both factors are worked out as Ints first.
inline fn product(left: Int, right: Int) -> i128 { i128(left) * right }

pub inline fn Mover.allows(self, volts: Int) -> Bool { @low <= volts <= @high }

pub inline fn Level.moved(self, charge: i128, volts: Volts) -> Level {
  Level { charge, volts, peak: max(@peak, volts.abs()) }
}

// Moves an integrator whose input is steady, all at once.
pub fn ramp(mover: Mover, edit level: Level, ticks: Size) -> Size {
  require ticks <= 1 << 20

  var reached = ticks
  if mover.bias.abs() > step << 40
      or not mover.allows(volts_of(level.charge + mover.bias * ticks)) {
    edge = if mover.bias > 0 { (mover.high + 1) * step - 1 } else { mover.low * step }
    reached = Size(min((edge - level.charge) / mover.bias, ticks))
  }

  charge = level.charge + mover.bias * reached
  level = level.moved(charge, volts_of(charge))
  reached
}

// Moves a body that's in free flight, a tick at a time. These loops show `watch` each tick that
// they take, counting from 0.
pub inline fn fly(
  lead: Mover,
  trail: Mover,
  edit body: Body,
  ticks: Size,
  watch: fn(Size, Body),
) -> Size {
  var now = body, done: Size = 0
  while done < ticks {
    lead_charge = now.lead.charge + lead.bias + charging(lead.gains.lead, now.lead.volts)
    trail_charge = now.trail.charge + trail.bias + charging(trail.gains.lead, now.lead.volts)
    (lead_volts, trail_volts) = (volts_of(lead_charge), volts_of(trail_charge))
    if not lead.allows(lead_volts) or not trail.allows(trail_volts) { break }
    now.lead = now.lead.moved(lead_charge, lead_volts)
    now.trail = now.trail.moved(trail_charge, trail_volts)
    watch(done, now)
    done += 1
  }

  body = now
  done
}

// Moves any body a tick at a time, with its levels in registers.
pub inline fn swing(
  lead: Mover,
  trail: Mover,
  contact: Mover,
  edit body: Body,
  ticks: Size,
  watch: fn(Size, Body),
) -> Size {
  var now = body, done: Size = 0
  while done < ticks {
    (lead_charge, trail_charge) = (lead.charged(now.lead, now), trail.charged(now.trail, now))
    (lead_volts, trail_volts) = (volts_of(lead_charge), volts_of(trail_charge))
    if not lead.allows(lead_volts) or not trail.allows(trail_volts) { break }
    contact_volts = volts_of(
      contact.bias
        + adding(contact.gains.trail, trail_volts)
        + adding(contact.gains.lead, lead_volts)
    )
    if not contact.allows(contact_volts) { break }
    now = Body {
      lead: now.lead.moved(lead_charge, lead_volts),
      trail: now.trail.moved(trail_charge, trail_volts),
      contact: now.contact.moved(0, contact_volts),
    }

    watch(done, now)
    done += 1
  }

  body = now
  done
}

inline fn Mover.charged(self, level: Level, body: Body) -> i128 {
  level.charge
    + @bias
    + charging(@gains.lead, body.lead.volts)
    + charging(@gains.trail, body.trail.volts)
    + charging(@gains.contact, body.contact.volts)
}

// Moves any group of movers. Those in `charged` integrate their inputs, and those in `instant`
// follow theirs at once, in that order. Unlike the other loops, this one spoils the levels if it
// stops early.
pub inline fn tangle(
  charged: [u32],
  instant: [u32],
  movers: [Mover],
  feeds: [Feed],
  edit levels: [Level],
  ticks: Size,
  watch: fn(Size, [Level]),
) -> Size {
  require levels.size == movers.size

  for done in 0..ticks {
    for slot in charged {
      var charge = levels[slot].charge + movers[slot].bias
      for feed in movers[slot].feeds_in(feeds) {
        charge += charging(feed.gain, levels[feed.source].volts)
      }

      levels[slot].charge = charge
    }

    for slot in charged {
      volts = volts_of(levels[slot].charge)
      if not movers[slot].allows(volts) { return done }
      levels[slot].settle(volts)
    }

    for slot in instant {
      var sum: i128 = movers[slot].bias
      for feed in movers[slot].feeds_in(feeds) {
        sum += adding(feed.gain, levels[feed.source].volts)
      }

      volts = volts_of(sum)
      if not movers[slot].allows(volts) { return done }
      levels[slot].settle(volts)
    }

    watch(done, levels)
  }

  ticks
}

inline fn Level.settle(edit self, volts: Volts) {
  @volts = volts
  @peak = max(@peak, volts.abs())
}

pub inline fn Mover.feeds_in(self, feeds: [Feed]) -> [Feed] { feeds[@feeds.start..@feeds.end] }
