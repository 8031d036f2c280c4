import ./controls
import ./parser
import ./plain
import ./samples

fn traced(run: Trial, interval: Size) -> List<u8> {
  var file = heading(run).into_bytes()
  writer = Trace(run, interval)
  _ = recorder.play(run, [], interval, reel => {
    for piece in writer.rows(reel) { file.extend(piece) }
  })

  file
}

test "a game's trace is the plain one" (seed: u64, extra: u8) {
  run = samples.game_trial(seed, 3000)
  expect traced(run, 20 + Int(extra)) == plain.trace_csv(run, 20 + Int(extra)).bytes
}

test "a trace goes on from reel to reel, whatever its interval" {
  run = Trial(parser.parse("integrator x = -9 from 3\nscale x 1/4"), controls.Controls(), 16_384)
  interval = each(7, 8192, 10_000, 1 << 56)
  expect traced(run, interval) == plain.trace_csv(run, interval).bytes
}

fn value_text(value: Int) -> Text {
  var out = List.filled(2 * value_room, u8(0))
  end = put_value(edit out, 0, value)
  out[..end].utf8_lossy()
}

test value_text {
  0                => ",0.0000"
  -838             => ",0.0000"
  -839             => ",-0.0001"
  -(1 << 19)       => ",-0.0313"
  -fixed.max_value => ",-102400.0000"
}

test "any value is written as the meters would write it" (volts: i32, scale: Scale) {
  value = Int(volts) * (1 << scale)
  expect value_text(value) == ",{fixed.value_text(value, 4)}"
}
