part of glide

// A lead's flight in the machine's units, counted from the whole step that it sets out at.
spec data Path { fraction: Int, rate: Int, strength: Int }

// Its offsets at the ticks before this one, added up.
spec fn Path.offsets(self, ticks: Int) -> Int {
  if ticks <= 0 { return 0 }
  before = @offsets(ticks - 1)
  before + ((@fraction + @rate * (ticks - 1) - @strength * before) >> charge_bits)
}

spec fn Path.charge(self, tick: Int) -> Int {
  @fraction + @rate * tick - @strength * @offsets(tick)
}

spec fn Path.offset(self, tick: Int) -> Int { @charge(tick) >> charge_bits }

spec fn fraction_of(start: Trio) -> Int {
  (start.lead.charge - start.lead.volts * step) >> charge_lift
}

// What a mover's charge gains in a tick, while the lead is at some voltage.
spec fn rate(mover: Mover, lead_volts: Int) -> Int {
  mover.bias + mover.gains.lead * lead_volts * (1 << charge_lift)
}

spec fn is_flying(frame: Frame, start: Trio) -> Bool {
  mover.Build.flight.suits(frame.lead.gains, frame.trail.gains, frame.contact.gains)
    and frame.contact == Mover {}
    and start.can_set_out(frame)
}

proof fn takes_a_tick(frame: Frame, start: Trio, tick: Int) {
  require is_flying(frame, start), tick >= 0

  spec now = start.after(frame, tick)
  spec next = start.after(frame, tick + 1)
  claim now.contact == start.contact and next.contact == start.contact
  claim now.lead.volts == whole(now.lead.charge)
  claim now.trail.volts == whole(now.trail.charge)
  claim next.lead.charge == now.lead.charge + rate(frame.lead, now.lead.volts)
  claim next.trail.charge == now.trail.charge + rate(frame.trail, now.lead.volts)
  claim next.lead.volts == whole(next.lead.charge)
  claim next.trail.volts == whole(next.trail.charge)
  claim next.lead.peak == max(now.lead.peak, next.lead.volts.abs())
  claim next.trail.peak == max(now.trail.peak, next.trail.volts.abs())
}

proof fn flies_by_offsets(frame: Frame, start: Trio, ticks: Int) {
  require is_flying(frame, start), ticks >= 0
  decreases ticks

  spec lead_rate = rate(frame.lead, start.lead.volts)
  spec path = Path {
    fraction: fraction_of(start),
    rate: lead_rate >> charge_lift,
    strength: -frame.lead.gains.lead,
  }

  spec end = start.after(frame, ticks)
  spec lifted = path.offsets(ticks) * (1 << charge_lift)
  claim end.lead.charge == start.lead.charge + lead_rate * ticks + frame.lead.gains.lead * lifted
  claim end.trail.charge
    == start.trail.charge
      + rate(frame.trail, start.lead.volts) * ticks
      + frame.trail.gains.lead * lifted
  claim end.lead.volts == whole(end.lead.charge)
  claim end.trail.volts == whole(end.trail.charge)

  if ticks > 0 {
    flies_by_offsets(frame, start, ticks - 1)
    takes_a_tick(frame, start, ticks - 1)
    before = start.after(frame, ticks - 1).lead
    prove path.rate * (1 << charge_lift) == lead_rate
    prove before.volts == start.lead.volts + path.offset(ticks - 1)
  }
}

// `way` is 1 for a lead that rises, and -1 for one that falls. It's clear of the speed at which
// drag would hold it.
spec fn is_clear(lead: Mover, volts: Int, way: Int) -> Bool {
  way * rate(lead, volts) >= -2 * lead.gains.lead * (1 << charge_lift)
}

// A lead that has begun to wobble never gets clear again.
proof fn wobble_lasts(lead: Mover, charge: Int, way: Int) {
  require -max_strength <= lead.gains.lead <= 0, way == 1 or way == -1

  spec volts = whole(charge)
  spec next_volts = whole(charge + rate(lead, volts))
  claim if is_clear(lead, next_volts, way) { is_clear(lead, volts, way) }
}

spec fn is_between(one: Int, middle: Int, other: Int) -> Bool {
  one <= middle <= other or other <= middle <= one
}

proof fn lead_goes_one_way(frame: Frame, start: Trio, ticks: Int, way: Int) {
  require is_flying(frame, start), ticks >= 0, -max_strength <= frame.lead.gains.lead <= 0

  spec end = start.after(frame, ticks).lead

  require way == 1 or way == -1, is_clear(frame.lead, end.volts, way)
  decreases ticks

  claim every tick in 0..=ticks {
    volts = start.after(frame, tick).lead.volts
    if way == 1 {
      start.lead.volts <= volts <= end.volts
    } else {
      start.lead.volts >= volts >= end.volts
    }
  }

  claim end.peak == max(start.lead.peak, end.volts.abs())

  if ticks > 0 {
    before = start.after(frame, ticks - 1).lead
    takes_a_tick(frame, start, ticks - 1)
    wobble_lasts(frame.lead, before.charge, way)
    lead_goes_one_way(frame, start, ticks - 1, way)
  }
}

proof fn trail_goes_one_way(frame: Frame, start: Trio, ticks: Int, is_falling: Bool) {
  require is_flying(frame, start), ticks >= 0
  require every tick in 0..ticks {
    (rate(frame.trail, start.after(frame, tick).lead.volts) < 0) == is_falling
  }

  decreases ticks

  spec end = start.after(frame, ticks).trail
  claim every tick in 0..=ticks {
    volts = start.after(frame, tick).trail.volts
    if is_falling {
      start.trail.volts >= volts >= end.volts
    } else {
      start.trail.volts <= volts <= end.volts
    }
  }

  claim end.peak == max(start.trail.peak, end.volts.abs())

  if ticks > 0 { trail_goes_one_way(frame, start, ticks - 1, is_falling) }
}

proof fn rate_is_between(mover: Mover, one: Int, middle: Int, other: Int) {
  require is_between(one, middle, other)
  claim is_between(rate(mover, one), rate(mover, middle), rate(mover, other))
}

// What a leap checks at its end is enough for every tick on the way.
proof fn goes_one_way(frame: Frame, start: Trio, ticks: Int) {
  spec end = start.after(frame, ticks)
  spec is_falling = rate(frame.trail, start.lead.volts) < 0

  require is_flying(frame, start), ticks >= 0, -max_strength <= frame.lead.gains.lead <= 0
  require is_clear(frame.lead, end.lead.volts, 1) or is_clear(frame.lead, end.lead.volts, -1)
  require (rate(frame.trail, end.lead.volts) < 0) == is_falling
  require end.lead.is_in_window(frame.lead), end.trail.is_in_window(frame.trail)

  claim start.reaches(frame, ticks, end) and end.contact == start.contact
  claim end.lead.peak == max(start.lead.peak, end.lead.volts.abs())
  claim end.trail.peak == max(start.trail.peak, end.trail.volts.abs())

  lead_goes_one_way(
    frame,
    start,
    ticks,
    if is_clear(frame.lead, end.lead.volts, 1) { 1 } else { -1 },
  )
  prove every tick in 0..ticks {
    (rate(frame.trail, start.after(frame, tick).lead.volts) < 0) == is_falling
  } by {
    rate_is_between(
      frame.trail,
      start.lead.volts,
      start.after(frame, tick).lead.volts,
      end.lead.volts,
    )
  }

  trail_goes_one_way(frame, start, ticks, is_falling)
  prove every tick in 0..=ticks { start.after(frame, tick).contact == start.contact }
}

spec fn triangle(count: Int) -> Int {
  claim count < 0 or 2 * result == count * (count - 1)

  if count <= 0 { 0 } else { triangle(count - 1) + count - 1 }
}

// How many steps a fraction has carried over at each of the ticks before this one, added up.
spec fn carried(fraction: Int, fine_rate: Int, ticks: Int) -> Int {
  if ticks <= 0 { return 0 }
  carried(fraction, fine_rate, ticks - 1) + ((fraction + (ticks - 1) * fine_rate) >> charge_bits)
}

proof fn steady_offsets_split(path: Path, whole_rate: Int, fine_rate: Int, ticks: Int) {
  require path.strength == 0, path.rate == whole_rate * (1 << charge_bits) + fine_rate, ticks >= 0
  decreases ticks
  claim path.offsets(ticks)
    == whole_rate * triangle(ticks) + carried(path.fraction, fine_rate, ticks)

  if ticks > 0 { steady_offsets_split(path, whole_rate, fine_rate, ticks - 1) }
}

// A drag's lag, with `fine_bits` of fraction.
spec fn fine_lag(strength: Int, ticks: Int) -> Int {
  if ticks <= 0 { return 0 }
  before = fine_lag(strength, ticks - 1)
  before + (((((ticks - 1) << fine_bits) - before) * strength) >> charge_bits)
}

spec fn is_row(strength: Int, tick: Int, lag: Int, sag: Int, gap: Int) -> Bool {
  lag == fine_lag(strength, tick) >> (fine_bits - lag_bits)
    and sag == lag * ((1 << lag_bits) - 1)
    and gap == lag + tick * ((strength >> spare_bits) + 1)
}

spec fn Path.is_lightly_dragged(self) -> Bool {
  0 <= @fraction < 1 << charge_bits and @rate.abs() <= 1 << 71 and 0 < @strength <= max_strength
}

// The smooth curve sets out at this rate.
spec fn Path.slope(self) -> Int { @rate - ((@strength * @fraction) >> charge_bits) }

spec fn Path.reach(self, tick: Int) -> Int { (tick << fine_bits) - fine_lag(@strength, tick) }

// How far the charge is above that curve, with `fine_bits` of fraction.
spec fn Path.excess(self, tick: Int) -> Int {
  ((@charge(tick) - @fraction) << fine_bits) - @slope() * @reach(tick)
}

proof fn product_is_between(share: Int, most: Int, value: Int, low: Int, high: Int) {
  require 0 <= share <= most, low <= value <= high, low <= 0 <= high
  claim most * low <= share * value <= most * high
}

// Drag takes its share of the excess too, and each tick's rounding adds only a little.
proof fn excess_is_small(path: Path, tick: Int) {
  require path.is_lightly_dragged(), tick >= 0
  decreases tick
  claim 0 <= path.reach(tick) <= tick << fine_bits
  claim (-4 * tick) << fine_bits <= path.excess(tick) <= ((path.strength + 4) * tick) << fine_bits

  if tick > 0 {
    (last, unit, strength) = (tick - 1, 1 << charge_bits, path.strength)
    excess_is_small(path, last)
    (reach, excess, charge) = (path.reach(last), path.excess(last), path.charge(last))

    // What three shifts have dropped.
    off_charge = charge - path.offset(last) * unit
    off_slope = strength * path.fraction - ((strength * path.fraction) >> charge_bits) * unit
    off_reach = reach * strength - ((reach * strength) >> charge_bits) * unit
    prove path.offsets(tick) == path.offsets(last) + path.offset(last)
    prove path.reach(tick) * unit
      == (reach + (1 << fine_bits)) * unit - reach * strength + off_reach

    // The new excess is what drag leaves of the old one, plus a term for each of those.
    prove path.excess(tick) * unit
      == (unit - strength) * excess
        + ((strength * off_charge - off_slope) << fine_bits)
        - path.slope() * off_reach
    product_is_between(
      unit - strength,
      unit,
      excess,
      (-4 * last) << fine_bits,
      ((strength + 4) * last) << fine_bits,
    )
    product_is_between(off_charge, unit, strength, 0, strength)
    product_is_between(off_reach, unit, path.slope(), -3 << fine_bits, 3 << fine_bits)
  }
}

proof fn stays_between_curves(path: Path, tick: Int, slope: Int, coarse_slope: Int, lag: Int) {
  require path.is_lightly_dragged(), 0 <= tick < longest_dragged_leap
  require slope == path.slope() >> 9, coarse_slope == slope >> lag_bits
  require lag == fine_lag(path.strength, tick) >> (fine_bits - lag_bits)

  spec curve = (path.fraction >> 9) + tick * slope - coarse_slope * lag
  spec margin = coarse_slope.abs() + 256
  claim curve - lag - margin <= path.charge(tick) >> 9
  claim path.charge(tick) >> 9 <= curve + tick * ((path.strength >> 9) + 1) + margin

  excess_is_small(path, tick)
  (fine, reach) = (fine_lag(path.strength, tick), path.reach(tick))
  off_slope = path.slope() - (slope << 9)
  off_coarse = slope - (coarse_slope << lag_bits)
  off_lag = fine - (lag << 39)

  // The exact curve is the coarse one, plus a term for each thing that was rounded.
  prove path.slope() * reach
    == off_slope * reach
      + (((tick * slope - coarse_slope * lag) << fine_bits) << 9)
      - (((coarse_slope * off_lag) << lag_bits) << 9)
      - ((off_coarse * fine) << 9)
  product_is_between(off_slope, 1 << 9, reach, 0, 64 << fine_bits)
  product_is_between(off_lag, 1 << 39, coarse_slope, -coarse_slope.abs(), coarse_slope.abs())
  product_is_between(off_coarse, 1 << lag_bits, fine, 0, (lag + 1) << 39)
  prove path.strength * tick <= (tick * ((path.strength >> 9) + 1)) << 9
}

proof fn no_doubt(doubts: Int, low: Int, high: Int) {
  require Int.min_value() <= min(doubts, min(low, high)),
    max(doubts, max(low, high)) <= Int.max_value()
  claim if (doubts | (low ^ high)) >> curve_bits == 0 {
    doubts >> curve_bits == 0 and low >> curve_bits == high >> curve_bits
  } by bits
}
