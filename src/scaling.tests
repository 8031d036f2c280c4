import ./fixed { one }
import ./helpers { plain_outputs, plain_overloads, trial_of }
import ./lively
import ./machine { Machine }
import ./samples

test scale_for {
  100 * one, 0     => 0
  100 * one + 1, 0 => 1
  180 * one, 0     => 1
  181 * one, 0     => 2
  181 * one, 1     => 1
  0, 5             => 5
  102_400 * one, 0 => 10
}

// The run with the scalings that the tool suggests. Fails with the runaway if there are none.
pub fn suggest(run: Trial) -> Survey {
  match take advise(Survey(run)) {
    :cured(cured) => cured
    :hopeless(runaway) => fail runaway
  }
}

// The first search has to find these by itself, or else the second could hide its mistakes.
fn suggested_divisors(text: Str, last_tick: Size) -> List<Int> {
  run = trial_of(text, last_tick)
  parts = suggest(run).run.written.parts
  expect by_peaks(run) is some(:cured(first)) and first.run.written.parts == parts
  parts.map(part => 1 << part.scale)
}

test "an overload that another one was hiding gets its scale too" {
  expect suggested_divisors("knob k = 700\nsummer s = 0.5 k\nknob small = 1", 0) == [8, 4, 1]
}

test "a part that only overloads because another did keeps its scale" {
  text = "knob k = 700\nsummer error = k - 700"
  expect plain_overloads(trial_of(text, 0)).size == 2
  expect suggested_divisors(text, 0) == [8, 1]
}

test "a part that rounding tips over its rail is caught by the second run" {
  // Unscaled, s is exactly 100. At 1/4, k is rounded down a little.
  text = "knob k = 300.000001\nsummer s = 400.000001 - k"
  expect suggested_divisors(text, 0) == [4, 2]
}

test "no scale is suggested for a part that runs away" {
  // x doubles at each tick, and 2^17 is the first power of two above 102,400.
  run = trial_of("knob k = 0\nintegrator x = 8192 x from 1", 99)
  overloads = plain_overloads(suggest(run).run) catch runaway { runaway.overloads }
  expect overloads == [Overload { part: 1, first_tick: 17 }]

  // Unscaled, s is exactly 102,400. Rounding k takes it over, and there's no smaller scale.
  at_the_edge = """
    knob k = 300.000001
    knob tiny = 0.000001
    summer s = 100000 + 100000 + 100000 + 100000 + 2400 + 1000 tiny - 1000 k
    """
  expect suggest(trial_of(at_the_edge, 0)) fails Runaway { .. }
}

test "a runaway is named as it passes 102,400 in the game's units, whatever its scale" {
  // y passes that after 5.12 s, and then stays there. So `half` stays in range.
  text = "integrator y = -20000\nsummer half = 0.5 y\nscale y 1/{1 << each(0..=10)}"
  expect suggest(trial_of(text, 11 * 8192)) fails Runaway {
    overloads: [Overload { part: 0, first_tick: 41_944 }],
  }
}

test "scaling changes nothing in a patch but its scales, and cures it" (seed: u64) {
  run = lively.sample(seed).trial(each(40, 600))
  cured = suggest(run).run catch runaway {
    expect not runaway.overloads.is_empty() and not plain_overloads(run).is_empty()
    return
  }

  expect cured.last_tick == run.last_tick and plain_overloads(cured).is_empty()
  for at, part in run.written.parts {
    scaled = cured.written.parts[at]
    expect scaled.name == part.name and scaled.kind == part.kind and scaled.scale >= part.scale
  }
}

test "a scaled patch follows the equations that were written" {
  // x is 5000 cos 20t, and v is 20 times as large. Euler's method adds 0.6% in a quarter second.
  cured = suggest(trial_of("integrator x = v from 5000\nintegrator v = -400 x", 2048)).run
  scale = cured.written.parts[0].scale
  _ = cured.run((settled, tick) => {
    x = F64(settled.outputs[0].volts * (1 << scale)) / F64(one)
    expect (x - 5000.0 * (20.0 * F64(tick) / 8192.0).cos()).abs() < 30.0
  })
}

test "trying scales early changes none, whether or not the game has shown its peaks by then" {
  set_time_limit(120s)
  script = "at 1s set k to 150\nat 20s set k to {each(120, 700)}"
  run = trial_of("knob k = 0\nintegrator x = k - x", 26 * 8192, script)
  early = try_ahead(run) else panic("it's long enough")
  expect early.run.written.parts.map(part => part.scale) == [1, 1]

  tried = first_try(run) else panic("it needs scales")
  expect new_scales(run, lift(run)) == tried.run.written.parts.map(part => part.scale)
  expect tried.outputs == Survey(tried.run).outputs
}

// What's switched on: the comparators, the relays' coils and the resets.
fn switches(settled: Machine) -> List<Bool> {
  wired = settled.wiring
  wired.steps.map(step => step.action is :comparator(_, _) and settled.outputs[step.part].volts > 0)
    + wired.relays.map(relay => settled.is_gate_on(relay.coil))
    + wired.integrators.map(integrator => settled.is_gate_on(integrator.reset))
}

// Plays a game with its suggested scalings. From the tick `start`, it plays the game with no rails
// and no scales beside that, and expects each part to stay within a hundredth of a volt. They may
// part if something that's right on its edge switches a tick early or late, so this returns the
// last tick that it compared, or none if no scalings are suggested.
fn last_in_agreement(run: Trial, start: Size) -> Size? {
  if Survey(run).overloads().is_empty() { return none }
  cured = suggest(run).run catch _ { return none }
  var scaled = Machine(cured.wired, run.script)
  if start > 0 {
    scaled.run(start - 1, (_, _) => {})
  }

  var mark = scaled.mark()
  for step in cured.wired.steps {
    :integrator(index) = step.action else continue
    mark.charges[index] *= 1 << cured.written.parts[step.part].scale
  }

  unscaled = run.with_scales(List.filled(run.written.parts.size, Scale(0)))
  var ideal = Machine(unscaled.wired, run.script, fixed.max_value)
  ideal.restore(mark, start)
  for tick in start..=run.last_tick {
    ideal.settle(tick)
    scaled.settle(tick)
    if switches(scaled) != switches(ideal) { return tick }
    for at, part in cured.written.parts {
      error = scaled.outputs[at].volts * (1 << part.scale) - ideal.outputs[at].volts
      expect error.abs() <= (one / 100) << part.scale
    }

    ideal.advance()
    scaled.advance()
  }

  run.last_tick
}

test "these scaled games follow the ones that were written, and switch on the same ticks" {
  set_time_limit(120s)
  lasts = List.filled_by(60, seed => last_in_agreement(samples.game_trial(u64(seed), 8192), 0))
  expect lasts.count(last => last == 8192) >= 40
  expect lasts.all(last => last is none or last == 8192)
}

// A ball that bounces off another multiplies any rounding each time, as it does with the seed
// 33554450. So no limit holds for the whole of every game.
test "any scaled game follows the written one from wherever it has got" (seed: u64, start: u16) {
  _ = last_in_agreement(samples.game_trial(seed, start / 8 + 400), start / 8)
}

test "a scaled game that multiplies its rounding follows the written one for 400 ticks" {
  start = each(7000, 7400, 7800)
  expect last_in_agreement(samples.game_trial(33_554_450, start + 400), start) == start + 400
}

test "a cured game has no overload when every tick of the whole patch is taken" (seed: u64) {
  run = samples.game_trial(seed, 8192)
  cured = suggest(run) catch _ { return }
  whole = plain_outputs(cured.run)
  expect whole.all(output => output.first_overload is none)
  expect whole.map(output => (output.volts, output.peak))
    == cured.outputs.map(output => (output.volts, output.peak))
}
