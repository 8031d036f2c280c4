// The parts whose voltages change while nothing switches, and the loops that move them. These loops
// round just as the machine does, so they give its voltages exactly. Each returns how many ticks
// kept its movers in their windows, and leaves their levels at that tick.
//
// A sum here has 64 bits of fraction, and half a step added. So its upper word is the voltage,
// already rounded, and no loop has to shift an i128.
part motion, proofs/mover

import ./beam { turn_ticks }
import ./output { Swing, Volts }
import ./wiring { Junction, charge_bits, gain_bits }

pub const step: i128 = 1 << 64

// The machine's charges and sums are this many bits short of that.
pub const charge_lift = 64 - charge_bits
pub const sum_lift = 64 - gain_bits

// A voltage has room for only part of a sum's lift, so the gain takes the rest.
const volts_lift = 22
pub const gain_lift = sum_lift - volts_lift

pub const max_bias: i128 = 1 << 124
pub type Bias = i128 where -max_bias <= it <= max_bias

// What a charge gains in a tick, if that's no more than a volt.
pub type Rate = i128 where -(step << 24) <= it <= step << 24

// A mover's state once a tick has settled.
pub data Level { charge: i128 = 0, volts: Volts = 0, peak: Swing = 0 }

// A part's voltage at each tick of one of the beam's turns. Within the real rails, it fits an i32.
pub type Wave = [i32; turn_ticks]

// A cord from a mover, by its slot.
pub data Feed { gain: Int = 0, source: u32 = 0 }

pub data Mover {
  part: u32 = 0,
  integrator: u32? = none,
  is_instant: Bool = false,  // whether it follows its input at once, or integrates it
  bias: Bias = 0,            // all that the steady parts add to its input
  feeds: Junction = Junction { start: 0, end: 0 },
  gains: Gains = Gains {},  // its feeds again, if it's part of a body

  // Nothing switches or overloads because of this part while it stays in this window.
  low: Volts = 0,
  high: Volts = 0,
}

// A course's movers, with their levels as they set out.
pub data Movers { all: [Mover], feeds: [Feed], levels: [Level] }

// A body has up to three movers. Typically the lead is a velocity, the trail is a position, and the
// contact is a relay that has switched in a spring.
pub data Gains { lead: Int = 0, trail: Int = 0, contact: Int = 0 }
pub data Body { lead: Level, trail: Level, contact: Level }

// An upper word always fits, so nothing is lost here.
pub inline fn volts_of(sum: i128) -> Int {
  claim result == whole(sum)

  Int.wrap(sum >> 64)
}

// A part's voltages, added up over some ticks. That can be well beyond any rail.
type VoltTicks = Int where -(1 << 44) <= it <= 1 << 44

// What a feed adds to an integrator's charge.
pub inline fn charging(gain: Int, volts: VoltTicks) -> i128 {
  claim result == gain * volts * (1 << charge_lift)

  product(gain, volts * (1 << charge_lift))
}

// What a feed adds to a sum.
inline fn adding(gain: Int, volts: Volts) -> i128 { product(gain, volts * (1 << volts_lift)) }

// This is one instruction, as long as both factors are worked out as Ints first.
inline fn product(left: Int, right: Int) -> i128 { i128(left) * right }

pub inline fn Mover.allows(self, volts: Int) -> Bool { @low <= volts <= @high }

pub inline fn Level.moved(self, charge: i128, volts: Volts) -> Level {
  Level { charge, volts, peak: max(@peak, volts.abs()) }
}

// Moves an integrator whose input is steady, all at once.
pub fn ramp(mover: Mover, edit level: Level, ticks: Size) -> Size {
  spec start = exact(old level)
  proved require start.can_charge(mover)
  claim result <= ticks and exact(level) == start.ramped(mover, result)
  claim every tick in 1..=result { start.ramped(mover, tick).is_in_window(mover) }
  claim result == ticks or not start.ramped(mover, result + 1).is_in_window(mover)

  var reached = ticks, charge = level.charge
  if Rate.of(mover.bias) is some(rate)
      and u32.of(ticks) is some(count)
      and mover.allows(volts_of(level.charge + rate * count)) {
    charge += rate * count
  } else if mover.bias != 0 {
    edge = if mover.bias > 0 { (mover.high + 1) * step - 1 } else { mover.low * step }
    reached = Size(min((edge - level.charge) / mover.bias, ticks))
    charge += mover.bias * reached
  }

  proof ramps_straight(start, mover, reached)
  proof ramps_straight(start, mover, reached + 1)
  prove every tick in 1..=reached { start.ramped(mover, tick).is_in_window(mover) } by {
    ramps_straight(start, mover, tick)
  }

  level = level.moved(charge, volts_of(charge))
  reached
}

// Which of a body's gains may be other than zero. Each build gets a loop of its own.
pub type Build =
  | flight   // the lead feeds itself and the trail, and there's no contact
  | spring   // those, and both feed the contact, which feeds the lead
  | relayed  // a steady ramp in the lead feeds the contact, which feeds the trail
  | general

pub spec fn Build.suits(self, lead: Gains, trail: Gains, contact: Gains) -> Bool {
  match self {
    :flight | :spring => lead.trail == 0 and trail.trail == 0 and trail.contact == 0
    :relayed => lead == Gains {} and trail.lead == 0 and trail.trail == 0 and contact.trail == 0
    :general => true
  }
}

pub fn build_of(lead: Gains, trail: Gains, contact: Gains) -> Build {
  claim result is not :flight and result.suits(lead, trail, contact)

  if lead.trail == 0 and trail.trail == 0 and trail.contact == 0 { return :spring }
  is_relayed = lead == Gains {} and trail.lead == 0 and trail.trail == 0 and contact.trail == 0
  if is_relayed { :relayed } else { :general }
}

// The movers of a body.
pub data Frame { lead: read Mover, trail: read Mover, contact: read Mover }

// Whether a build's loop can move this body.
pub spec fn Frame.can_swing(self, build: Build, body: Body) -> Bool {
  build.suits(@lead.gains, @trail.gains, @contact.gains)
    and trio(body).can_set_out(self)
    and (build is not :flight or @contact == Mover {})
}

// While peaks are being set, a body takes this many ticks with care before it tries without.
const careful_ticks = 32

// Moves a body a tick at a time, with its levels in registers. This loop and the next show `watch`
// each tick that they take, counting from 0.
pub inline fn swing(
  build: Build,
  frame: Frame,
  edit body: Body,
  ticks: Size,
  watch: fn(Size, Volts, Volts, Volts),
) -> Size {
  spec start = trio(old body)
  proved require frame.can_swing(build, body)
  claim start.goes_as_far(frame, ticks, result, trio(body))

  var done: Size = 0
  loop {
    spec (from, at_first) = (done, trio(body))
    done = match build {
      :flight => swing_as(:flight, frame, edit body, done, ticks, watch)
      :spring => swing_as(:spring, frame, edit body, done, ticks, watch)
      :relayed => swing_as(:relayed, frame, edit body, done, ticks, watch)
      :general => done
    }

    proof legs_join(frame, start, from, at_first, done - from, trio(body))
    if done == ticks { return done }
    spec (careful_from, at_care) = (done, trio(body))
    end = if build is :general { ticks } else { min(done + careful_ticks, ticks) }
    done = swing_as(:general, frame, edit body, done, end, watch)
    proof legs_join(frame, start, careful_from, at_care, done - careful_from, trio(body))
    if done < end { return done }
  }
}

// Only the general loop keeps track of peaks. The others stop short of setting one.
inline fn swing_as(
  build: Build,
  frame: Frame,
  edit body: Body,
  from: Size,
  to: Size,
  watch: fn(Size, Volts, Volts, Volts),
) -> Size {
  spec start = trio(old body)
  proved require frame.can_swing(build, body) and from <= to
  claim result <= to and start.reaches(frame, result - from, trio(body))
  claim trio(body).can_set_out(frame)
  claim if build is :general {
    start.goes_as_far(frame, to - from, result - from, trio(body))
  }

  (lead, trail, contact) = (
    frame.lead.narrowed(build, body.lead),
    frame.trail.narrowed(build, body.trail),
    frame.contact.narrowed(build, body.contact),
  )
  var now = Body { lead: body.lead, trail: body.trail, contact: body.contact }, done = from
  while done < to {
    invariant done <= to and start.reaches(frame, done - from, trio(now))
    invariant trio(now).can_set_out(frame)
    invariant now.lead.peak >= body.lead.peak and now.trail.peak >= body.trail.peak
    invariant now.contact.peak >= body.contact.peak

    spec next = trio(now).next(frame)
    var lead_rate: i128 = lead.bias, trail_rate: i128 = trail.bias
    if build is not :relayed {
      lead_rate += charging(lead.gains.lead, now.lead.volts)
      trail_rate += charging(trail.gains.lead, now.lead.volts)
    }

    if build is :general {
      lead_rate += charging(lead.gains.trail, now.trail.volts)
      trail_rate += charging(trail.gains.trail, now.trail.volts)
    }

    var lead_charge = now.lead.charge + lead_rate, trail_charge = now.trail.charge + trail_rate
    if build is :spring | :general {
      lead_charge += charging(lead.gains.contact, now.contact.volts)
    }

    if build is :relayed | :general {
      trail_charge += charging(trail.gains.contact, now.contact.volts)
    }

    prove lead_charge == next.lead.charge and trail_charge == next.trail.charge
    (lead_volts, trail_volts) = (volts_of(lead_charge), volts_of(trail_charge))
    prove lead_volts == next.lead.volts and trail_volts == next.trail.volts
    if not lead.allows(lead_volts) or not trail.allows(trail_volts) { break }

    if build is not :flight {
      var sum: i128 = contact.bias
      if build is not :relayed { sum += adding(contact.gains.trail, trail_volts) }
      contact_volts = volts_of(sum + adding(contact.gains.lead, lead_volts))
      prove contact_volts == next.contact.volts
      if not contact.allows(contact_volts) { break }
      now.contact = now.contact.swung(build, 0, contact_volts)
    }

    now.lead = now.lead.swung(build, lead_charge, lead_volts)
    now.trail = now.trail.swung(build, trail_charge, trail_volts)
    prove exact(now.lead) == next.lead and exact(now.trail) == next.trail
    prove exact(now.contact) == next.contact and next.is_in_windows(frame)
    proof goes_on(frame, start, done - from)
    watch(done, now.lead.volts, now.trail.volts, now.contact.volts)
    done += 1
  }

  (body.lead, body.trail, body.contact) = (now.lead, now.trail, now.contact)
  done
}

inline fn Mover.narrowed(self, build: Build, level: Level) -> Mover {
  if build is :general { return self }
  Mover { ..self, low: max(@low, -level.peak), high: min(@high, level.peak) }
}

inline fn Level.swung(self, build: Build, charge: i128, volts: Volts) -> Level {
  if build is :general { @moved(charge, volts) } else { Level { charge, volts, peak: @peak } }
}

// Moves any group of movers. Those in `charged` integrate their inputs, and those in `instant`
// follow theirs at once, in that order. Unlike the other loops, this one spoils the levels if it
// stops early.
pub inline fn tangle(
  charged: [u32],
  instant: [u32],
  movers: Movers,
  edit levels: [Level],
  ticks: Size,
  watch: fn(Size, [Level]),
) -> Size {
  require levels.size == movers.all.size
  spec members = charged + instant
  proved require movers.can_set_out() and movers.is_tangle(charged, instant)
  proved require every slot in members { levels[slot] == movers.levels[slot] }
  claim movers.keep_in_windows(members, ticks, result)
  claim if result == ticks { movers.are_at(members, ticks, levels) }
  claim differ_only_at(members, old levels, levels)

  for done in 0..ticks {
    if not tangle_tick(charged, instant, movers, edit levels, proof_only(done)) { return done }
    watch(done, levels)
  }

  ticks
}

// Returns false if the tick takes a mover out of its window.
inline fn tangle_tick(
  charged: [u32],
  instant: [u32],
  movers: Movers,
  edit levels: [Level],
  done: ProofOnly<Size>,
) -> Bool {
  spec members = charged + instant
  spec now = movers.after(done)
  spec next = movers.after(done + 1)
  proved require movers.can_set_out() and movers.is_tangle(charged, instant)
  proved require levels.size == movers.all.size and movers.are_at(members, done, levels)
  claim result == movers.are_in_windows(members, done + 1)
  claim if result { movers.are_at(members, done + 1, levels) }
  claim differ_only_at(members, old levels, levels)

  proof all_take_a_tick(movers, done)
  proof levels_stay_true(movers, done)
  for at, slot in charged {
    invariant differ_only_at(charged[..at], old levels, levels)
    invariant every other in members {
      levels[other].volts == now[other].volts and levels[other].peak == now[other].peak
    }

    invariant every other in charged[..at] { levels[other].charge == next[other].charge }

    var charge = levels[slot].charge + movers.all[slot].bias
    fed_by = movers.all[slot].feeds_in(movers.feeds)
    for taken, feed in fed_by {
      invariant charge
        == now[slot].charge + movers.all[slot].bias + (fed(fed_by[..taken], now) << charge_lift)

      charge += charging(feed.gain, levels[feed.source].volts)
    }

    levels[slot].charge = charge
  }

  spec charged_levels = levels
  for at, slot in charged {
    invariant differ_only_at(charged[..at], charged_levels, levels)
    invariant movers.are_at(charged[..at], done + 1, levels)
      and movers.are_in_windows(charged[..at], done + 1)

    volts = volts_of(levels[slot].charge)
    prove volts == next[slot].volts and members[at] == slot
    if not movers.all[slot].allows(volts) { return false }
    levels[slot].settle(volts)
  }

  for at, slot in instant {
    spec settled = members[..charged.size + at]

    invariant differ_only_at(settled, old levels, levels)
    invariant movers.are_at(settled, done + 1, levels) and movers.are_in_windows(settled, done + 1)

    prove members[charged.size + at] == slot and not settled.has(slot)
    var sum: i128 = movers.all[slot].bias
    fed_by = movers.all[slot].feeds_in(movers.feeds)
    prove every feed in fed_by { settled.has(feed.source) }
    for taken, feed in fed_by {
      invariant sum == movers.all[slot].bias + (fed(fed_by[..taken], next) << volts_lift)

      sum += adding(feed.gain, levels[feed.source].volts)
    }

    volts = volts_of(sum)
    prove volts == next[slot].volts
    if not movers.all[slot].allows(volts) { return false }
    prove exact(levels[slot]) == now[slot] and now[slot].charge == 0
    levels[slot].settle(volts)
    prove exact(levels[slot]) == next[slot] and members[..charged.size + at + 1] == settled + [slot]
  }

  true
}

inline fn Level.settle(edit self, volts: Volts) {
  @volts = volts
  @peak = max(@peak, volts.abs())
}

pub inline fn Mover.feeds_in(self, feeds: [Feed]) -> [Feed] { feeds[@feeds.start..@feeds.end] }
