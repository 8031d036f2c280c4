// The parts whose voltages change while nothing switches, and the loops that move them. These loops
// round just as the machine does, so they give its voltages exactly.
import ./output { Swing, Volts }
import ./wiring { Cord, Junction, charge_bits, gain_bits }

// A mover's state once a tick has settled.
pub data Level {
  charge: i128 = 0,  // with half a step added, so that a shift rounds it
  volts: Volts = 0,
  peak: Swing = 0,
}

pub data Mover {
  part: u32 = 0,
  integrator: u32? = none,
  bias: i128 = 0,                                   // all that the steady parts add to its input
  feeds: Junction = Junction { start: 0, end: 0 },  // its cords from other movers, by their slots

  // Nothing switches or overloads because of this part while it stays in this window.
  low: Volts = 0,
  high: Volts = 0,
}

pub const half_charge: i128 = 1 << (charge_bits - 1)
pub const half_sum: i128 = 1 << (gain_bits - 1)

// Moves the levels on by up to `ticks`, and returns how many ticks kept every mover in its window.
// If that's fewer, the levels are spoiled. The first `charged` movers integrate their inputs, and
// the rest follow theirs at once, in the order of the evaluation list.
pub fn move_all(
  movers: [Mover],
  charged: Size,
  feeds: [Cord],
  edit levels: [Level],
  ticks: Size,
) -> Size {
  require charged <= movers.size, levels.size == movers.size

  for done in 0..ticks {
    for slot in 0..charged { levels[slot].charge += input(movers[slot], feeds, levels) }
    for slot, mover in movers {
      demand = if slot < charged {
        levels[slot].charge >> charge_bits
      } else {
        input(mover, feeds, levels) >> gain_bits
      }

      if not mover.low <= demand <= mover.high { return done }
      edit level = levels[slot]
      level.volts = Int(demand)
      level.peak = max(level.peak, level.volts.abs())
    }
  }

  ticks
}

inline fn input(mover: Mover, feeds: [Cord], levels: [Level]) -> i128 {
  var sum = mover.bias
  for feed in feeds[mover.feeds.start..mover.feeds.end] {
    sum += i128(feed.gain) * levels[feed.source].volts
  }

  sum
}
