import ./helpers { traced, trial_of }
import ./plain
import ./samples
import ./survey { Survey }

test "a game's trace is the plain one" (seed: u64, extra: u8) {
  run = samples.game_trial(seed, 3000)
  expect traced(run, 20 + Int(extra)) == plain.trace_csv(run, 20 + Int(extra)).bytes
}

test "a trace of served balls is the plain one, past its first mark" (seed: u64, extra: u8) {
  set_time_limit(120s)
  run = samples.serving_trial(seed, survey.stretch_ticks + 3000)
  expect traced(run, 200 + Int(extra)) == plain.trace_csv(run, 200 + Int(extra)).bytes
}

test "a trace goes on from stretch to stretch, whatever its interval" {
  run = trial_of("integrator x = -9 from 3\nscale x 1/4", 60_000)
  interval = each(77, 26_240, 30_000, 1 << 56)
  expect traced(run, interval) == plain.trace_csv(run, interval).bytes
}

fn value_text(value: Int) -> Text {
  var out = List.filled(2 * value_room, u8(0))
  end = put_value(edit out, 0, value)
  out[..end].utf8_lossy()
}

test value_text {
  0                => ",0.0000"
  -838             => ",0.0000"
  -839             => ",-0.0001"
  -(1 << 19)       => ",-0.0313"
  -fixed.max_value => ",-102400.0000"
}

test "any value is written as the meters would write it" (volts: i32, scale: Scale) {
  value = Int(volts) * (1 << scale)
  expect value_text(value) == ",{fixed.value_text(value, 4)}"
}

test "a dense trace, which has stretches between the marks, is the plain one" {
  set_time_limit(120s)
  text = List.filled_by(200, at => "integrator x{at} = {at}.5 - 3 x{at}").join("\n")
  run = trial_of(text, 2700)
  expect traced(run, 2) == plain.trace_csv(run, 2).bytes
}

test "a long trace, whose marks are further apart than its stretches, is the plain one" {
  set_time_limit(120s)
  script = "at 5s turn k to 60 for 500s\nat 700s press k for 90s"
  run = trial_of("knob k = 0\nintegrator x = v\nintegrator v = k - x - 0.01 v", 900 * 8192, script)
  expect survey.mark_spacing(run) > survey.stretch_ticks
  expect traced(run, 4099) == plain.trace_csv(run, 4099).bytes
}
