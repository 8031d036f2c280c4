import random
import ./fixed
import ./mover { Gains, Level }

// A number of any size below 2^bits, and of either sign.
fn any_number(edit rng: random.Rng, bits: Size) -> Int {
  limit = 1 << rng.below(bits + 1)
  rng.below(2 * limit) - limit
}

fn any_level(edit rng: random.Rng) -> Level {
  volts = any_number(edit rng, 30)
  fraction = i128(rng.below(1 << charge_bits)) * (1 << charge_lift)
  Level { charge: volts * step + fraction, volts, peak: volts.abs() }
}

fn any_mover(edit rng: random.Rng, level: Level, gain: Int) -> Mover {
  Mover {
    bias: i128(any_number(edit rng, 60)) * (1 << (charge_lift + rng.below(12))),
    gains: Gains { lead: gain },
    low: level.volts - rng.below(1 << (20 + rng.below(16))),
    high: level.volts + rng.below(1 << (20 + rng.below(16))),
  }
}

test "leaping gives what flying a tick at a time does" (seed: u64) {
  var rng = random.new(seed)
  for _ in 0..20 {
    start = Body { lead: any_level(edit rng), trail: any_level(edit rng), contact: Level {} }
    gain = if rng.below(3) == 0 { 0 } else { -any_number(edit rng, 38).abs() }
    lead = any_mover(edit rng, start.lead, gain)
    trail = any_mover(edit rng, start.trail, any_number(edit rng, 40))
    drag: Drag? = if is_light_drag(gain) { Drag(gain) } else { none }
    ticks = rng.below(1200)

    var leaped = copy start, flown = copy start
    expect glide(lead, trail, drag, edit leaped, ticks) == fly(lead, trail, edit flown, ticks)
    expect leaped == flown
  }
}

test "a lead that wobbles at its terminal speed keeps its peak" {
  // Drag would hold it at 1000.5 steps.
  gain = -(1 << (charge_bits - 11))
  lead = Mover { bias: charging(-gain, 2001) / 2, gains: Gains { lead: gain }, high: fixed.rail }
  level = Level { charge: 1001 * step - step / 1000, volts: 1000, peak: 1000 }
  start = Body { lead: level, trail: Level {}, contact: Level {} }
  var leaped = copy start, flown = copy start
  ticks = each(1..=70)
  _ = glide(lead, Mover {}, Drag(gain), edit leaped, ticks)
  _ = fly(lead, Mover {}, edit flown, ticks)
  expect leaped == flown
}

// A leap that always gave up would still be right, so no proof shows this.
test "a ball with a light drag can nearly always leap" {
  gain = -(1 << charge_bits) / (4 * 8192)
  (drag, pull) = (Drag(gain), -110 * fixed.one * step / 8192)
  var rng = random.new(1), leaps = 0
  for _ in 0..1000 {
    rate = Rate(pull + charging(gain, any_number(edit rng, 30)))
    if dragged_offsets(rng.below(1 << charge_bits), rate, drag, 64) is not none { leaps += 1 }
  }

  expect leaps >= 900
}

test "the strongest light drag leaps exactly, up to the fastest change of speed" (seed: u64) {
  var rng = random.new(seed)
  start = Body { lead: any_level(edit rng), trail: Level {}, contact: Level {} }
  gain = -each(1, max_strength - 1, max_strength)
  rate = i128(each(-1, 1)) * ((step << 24) >> rng.below(8)) - each(0, 1 << charge_lift)
  lead = Mover {
    bias: rate - charging(gain, start.lead.volts),
    gains: Gains { lead: gain },
    low: -fixed.max_value,
    high: fixed.max_value,
  }

  var leaped = copy start, flown = copy start
  expect glide(lead, Mover {}, Drag(gain), edit leaped, 300) == fly(lead, Mover {}, edit flown, 300)
  expect leaped == flown
}
