test read_number {
  "1"                       => 16_777_216
  "-0.5"                    => -8_388_608
  "0.000001"                => 17
  "100000"                  => 1_677_721_600_000
  "100000.000001"           => none
  "0.0000001"               => none
  "99999999999999999999999" => none
  "1.2.3"                   => none
  ""                        => none
}

fn read_ticks(text: Str, unit: TimeUnit) -> Size? { read_time(text, unit)?.ticks() }

test read_ticks {
  "0", :s          => 0
  "1", :s          => 8192
  "125", :ms       => 1024
  "1", :ms         => 9
  "0.000001", :ms  => 1
  "-0.000001", :ms => none
  "100000", :s     => 819_200_000
}

test scale_of {
  1    => 0
  8    => 3
  1024 => 10
  0    => none
  3    => none
  2048 => none
}

test value_text {
  rail, 2     => "100.00"
  -one / 8, 2 => "-0.13"
  -1, 2       => "0.00"
}

expect seconds_text(1) == "0.0001" and seconds_text(12_288) == "1.5000"

type Millionths = Int where -100_000_000_000 <= it <= 100_000_000_000

test "fixed point keeps every digit that can be written" (units: Millionths) {
  text = Written.units(units).text()
  expect read_number(text).map(number => value_text(number, 6)) == text
}
