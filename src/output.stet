// A part's output, with its overload lamp. `drive` is the only way to change a voltage, so nothing
// can go out of range without lighting the lamp.
import ./fixed { max_value }

pub type Volts = Int where -max_value <= it <= max_value
pub type Swing = Int where 0 <= it <= max_value

pub type Output {
  pub readonly volts: Volts = 0,
  pub readonly peak: Swing = 0,  // the furthest from zero that it has been
  pub readonly rail: Swing,
  pub readonly first_overload: Size? = none,
}
  // No voltage is ever beyond the rails.
  claim -@peak <= @volts <= @peak and @peak <= @rail

pub fn Output.new(rail: Swing) -> Output { Output { rail } }

// An output once it has been driven.
pub spec fn Output.driven(self, demand: Int, tick: Size) -> Output {
  volts = max(-@rail, min(demand, @rail))
  first_overload: Size? = if @first_overload is none and volts != demand {
    tick
  } else {
    @first_overload
  }

  Output { volts, peak: max(@peak, volts.abs()), rail: @rail, first_overload }
}

// Whether two outputs show the same, whatever their rails.
pub spec fn Output.reads_as(self, other: Output) -> Bool {
  @volts == other.volts and @peak == other.peak and @first_overload == other.first_overload
}

// Whether they have all kept within a rail, and never been cut short.
pub spec fn are_clear(outputs: [Output], rail: Swing) -> Bool {
  every output in outputs { output.first_overload is none and output.peak <= rail }
}

// Whether driving it with this demand would change nothing.
pub spec fn Output.rests_at(self, demand: Int) -> Bool {
  @volts == max(-@rail, min(demand, @rail)) and (@volts == demand or @first_overload is not none)
}

// Sets the voltage, which stops at the rail as a real amplifier's does.
pub inline fn Output.drive(edit self, demand: i128, tick: Size) {
  claim self == (old self).driven(demand, tick)
  claim @rail == old @rail
  claim @volts == max(-@rail, min(demand, @rail))
  claim @peak == max(old @peak, @volts.abs())

  // The lamp lights exactly when a voltage is first cut short, and it keeps that tick.
  claim if old @first_overload is none and @volts != demand {
    @first_overload == tick
  } else {
    @first_overload == old @first_overload
  }

  // A voltage that's within the peak so far is within the rails too, so one test covers both.
  if -@peak <= demand <= @peak {
    @volts = Int(demand)
    return
  }

  volts = if demand > @rail { @rail } else if demand < -@rail { -@rail } else { Int(demand) }
  @peak = volts.abs()
  @volts = volts
  if volts != demand and @first_overload is none { @first_overload = tick }
}
