// The machine's numbers: fixed-point values, scales and ticks.

pub const fraction_bits = 24
pub const one = 1 << fraction_bits

// No part's output can go further from zero than this, which is 100 V.
pub const rail = 100 * one

// A sum is on when it's above one half, midway between a comparator's outputs.
pub const on_threshold = one / 2

// This is a power of two, so that integrating needs a shift and no division.
pub const tick_bits = 13
pub const ticks_per_second = 1 << tick_bits

// A part with scale n shows a value v as v / 2^n volts. Powers of two let the gains around the part
// make up for that exactly.
pub const max_scale = 10
pub type Scale = Int where 0 <= it <= max_scale

// The largest value that a part can stand for, at its smallest scale.
pub const max_value = rail << max_scale

// A number that a file gives, in fixed point. Each one fits in the rails at some scale.
pub const max_number = 100_000
pub type Number = Int where -max_number * one <= it <= max_number * one

type Written = Decimal(6)
const millionths = 1_000_000

// Reads a decimal as a count of millionths.
fn read_millionths(text: Str) -> Int? {
  written = try Written.read(text)
  if -max_number * millionths <= written.units <= max_number * millionths {
    written.units
  } else {
    none
  }
}

pub fn read_number(text: Str) -> Number? {
  Number.of(try (try read_millionths(text)).mul_div(one, millionths, :half_up))
}

pub table TimeUnit | per_second: Int {
  s                | 1
  ms               | 1000
}

const nanoseconds_per_second = 1_000_000_000

// A time exactly as it was written. Times are added up before they're rounded to ticks, so that
// two ways of writing one moment give the same tick.
pub type Time { nanoseconds: Size }

pub fn read_time(text: Str, unit: TimeUnit) -> Time? {
  amount = try Size.of(try read_millionths(text))
  Time { nanoseconds: amount * (nanoseconds_per_second / millionths / unit.per_second) }
}

pub fn Time.zero() -> Time { Time { nanoseconds: 0 } }

pub fn Time.is_after(self, other: Time) -> Bool { @nanoseconds > other.nanoseconds }

pub fn Time.plus(self, other: Time) -> Time {
  Time { nanoseconds: @nanoseconds + other.nanoseconds }
}

// Returns the first tick at or after a time, so that only a time of zero is no ticks.
pub fn Time.ticks(self) -> Size {
  (@nanoseconds * ticks_per_second).ceil_div(nanoseconds_per_second)
}

// Returns the scale that's written as 1/divisor.
pub fn scale_of(divisor: Int) -> Scale? {
  for scale in 0..=max_scale {
    if 1 << scale == divisor { return scale }
  }

  none
}

pub fn scale_text(scale: Scale) -> Text { "1/{1 << scale}" }

fn ratio_text(numerator: Int, denominator: Int, places: Size) -> Text {
  unit = 10.pow(places)
  rounded = numerator.mul_div(unit, denominator, :half_up) else panic("the ratio is small")
  sign = if rounded < 0 { "-" } else { "" }
  "{sign}{rounded.abs() / unit}.{(rounded.abs() % unit).zero_pad(places)}"
}

pub fn value_text(value: Int, places: Size) -> Text { ratio_text(value, one, places) }

// Four places are enough to tell any two ticks apart.
pub fn seconds_text(ticks: Int) -> Text { ratio_text(ticks, ticks_per_second, 4) }
