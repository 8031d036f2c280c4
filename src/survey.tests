import ./helpers { plain_outputs, readings, trial_of }
import ./lively
import ./samples

test "a game's islands end as its whole machine does" (seed: u64) {
  run = samples.game_trial(seed, 3000)
  expect Survey(run).outputs == plain_outputs(run)
}

test "the islands of a game with several marks end as its whole machine does" (seed: u64) {
  set_time_limit(120s)
  run = samples.game_trial(seed, 10 * 8192)
  expect Survey(run).outputs == plain_outputs(run)
}

test "the islands of a game with served balls end as its whole machine does" (seed: u64) {
  run = samples.serving_trial(seed, 3000)
  expect Survey(run).outputs == plain_outputs(run)
}

test "the islands of any patch end as its whole machine does" (seed: u64) {
  run = lively.sample(seed).trial(2000)
  expect Survey(run).outputs == plain_outputs(run)
}

test "skipping the islands that a scaling leaves alone changes no reading" (seed: u64, part: u8) {
  run = samples.game_trial(seed, 1000)
  var scales = run.written.parts.map(each => each.scale)
  scales[part % scales.size] = 4
  rescaled = Survey(run, each(fixed.rail, fixed.max_value)).rescaled(scales)
  expect readings(rescaled.outputs) == readings(plain_outputs(run.with_scales(scales)))
}

test "a run that's taken up at any tick ends with the same voltages" (seed: u64, tick: u16) {
  surveyed = Survey(samples.game_trial(seed, 5000))
  from = surveyed.bookmark_after(surveyed.bookmark(0), tick % 5001)
  for at, home in surveyed.run.split.homes {
    var running = surveyed.resume(from, home.island)
    running.go_to(5000)
    expect running.volts(home.part) == surveyed.outputs[at].volts
  }
}

test "the longest run keeps no more marks than a short one may" {
  surveyed = Survey(trial_of("knob k = 1", 100_000 * 8192))
  expect 200 < surveyed.logs[0].marks.size <= most_marks
}
