import random
import ./fixed
import ./helpers { trial_of }
import ./lively
import ./output { Swing }
import ./samples

// Coasts to the last tick, and at each stop on the way, compares that with taking every tick whole.
// Charges and armatures are compared too, since a slip in one may take a long time to show.
fn check(patch_text: Str, script_text: Str, last_tick: Size, rail: Swing, seed: u64) {
  run = trial_of(patch_text, last_tick, script_text)
  var plain = Machine(run.wired, run.script, rail)
  var fast = Coaster(plain, 0, last_tick), rng = random.new(seed), stop = 0
  plain.run(last_tick, (settled, tick) => {
    if tick < stop { return }
    fast.go_to(tick)
    for part, output in settled.outputs { expect fast.volts(part) == output.volts }
    stop = min(tick + 1 + rng.below(1 << rng.below(16)), last_tick)

    // A survey lands at each mark, and then goes on.
    if rng.below(4) != 0 and tick != last_tick { return }
    fast.land_at(tick)
    expect fast.machine.outputs == settled.outputs and fast.machine.mark() == settled.mark()
  })

  expect fast.tick == last_tick
}

test "coasting changes nothing in a patch that keeps switching" (seed: u64, length: u8) {
  drawn = lively.sample(seed)
  check(
    drawn.lines.join("\n"),
    drawn.moves.join("\n"),
    Int(length) + Int(length).pow(2) / 16,
    fixed.rail,
    seed,
  )
}

test "coasting changes nothing in a game" (seed: u64, is_lifted: Bool) {
  (patch_text, script_text) = samples.game(seed)
  trace(patch_text)
  check(patch_text, script_text, 5000, if is_lifted { fixed.max_value } else { fixed.rail }, seed)
}

test "coasting changes nothing in a game of 10 s" (seed: u64, is_lifted: Bool) {
  set_time_limit(120s)
  (patch_text, script_text) = samples.game(seed, 10s)
  trace(patch_text)
  rail = if is_lifted { fixed.max_value } else { fixed.rail }
  check(patch_text, script_text, 10 * 8192, rail, seed)
}

test "coasting changes nothing in a game with served balls" (seed: u64, is_lifted: Bool) {
  (patch_text, script_text) = samples.serving_game(seed)
  trace(patch_text)
  check(patch_text, script_text, 5000, if is_lifted { fixed.max_value } else { fixed.rail }, seed)
}

test "coasting stops for whatever happens on an exact tick" {
  patch_text = each(
    "integrator x = 8192\ncomparator c = x > 50\nintegrator n = 8192 c",
    "integrator x = -8192\nrelay r = 1 if -0.01 x after 2ms\nintegrator n = 8192 r",
    "integrator x = 8192\nintegrator y = 8192 from 2 reset x - 20",
    "integrator x = 8192 from -60\nsummer s = 2 x\nintegrator n = s",
    "integrator x = -8192 from 60\nsummer s = 2 x\nintegrator n = s",
    "integrator x = 8192 from -60\nintegrator pressed = 900 x from -100\nintegrator n = pressed",
    "integrator x = 0.000001 from 100",
    "integrator x = 1 from 300 reset 1",
    "integrator x = 1 from p reset 1\nintegrator p = 0.000005",
    "integrator x = 1 from p reset 1\nintegrator p = -0.000005",
    "integrator x = 1 from 3 p reset 1\nintegrator p = -8192 from 90",
    "integrator x = 1 from p - q reset 1\nintegrator p = 8192\nintegrator q = 8192",
    "integrator x = 8192\nintegrator y = 8192 from 0.000001\ncomparator c = y > x",
    "knob k = 90\nscale k 1/1024\nintegrator x = 0.01\nsummer s = 100000 k - 100000 x\nscale x 1/1024",
    "knob k = 90000\nscale k 1/1024\nintegrator x = 100000 k from -100",
    "integrator x = 0.01\nsummer s = 100000 x + 100000 x\nscale x 1/1024",
  )
  check(patch_text, "", 300, fixed.rail, 0)
}

test "a speed that gains almost a volt in each tick can be leaped through" {
  patch_text = "integrator v = {each("8000", "-8192")}\nintegrator x = v"
  check(patch_text, "", 2000, each(fixed.rail, fixed.max_value), 0)
}

test "a knob that's turned has each tick's setting, at any scale and through its rails" {
  knob = "knob k = {each("-250.000001", "3", "250")}\nscale k {each("1", "1/2", "1/1024")}"
  turn = "at 1ms turn k to {each("-170.3", "3", "3.000007", "199")} for 70ms"
  check("{knob}\nintegrator area = 16 k", turn, 700, fixed.rail, 0)
}

test "coasting follows a knob's slowest turn exactly" {
  patch_text = "knob k = 90000\nscale k 1/1024\nintegrator area = 0.001 k"
  check(patch_text, "at 0s turn k to -77777.777777 for 100000s", 2000, fixed.rail, 0)
}

test "coasting exactly follows a turn that's too slow for one course to cover" {
  // A course can follow this turn for about 8,400 ticks.
  patch_text = "knob k = 90000\nscale k 1/1024\nintegrator area = 0.0001 k"
  check(
    patch_text,
    "at 0s turn k to {each("-77777.777777", "90000.1")} for 2000s",
    40_000,
    fixed.rail,
    0,
  )
}

// A coaster that took every tick whole would still be right, so no proof shows this.
test "a game coasts through nearly all its ticks" {
  var whole_ticks = 0
  for seed in 0..20 {
    run = samples.game_trial(u64(seed), 8192)
    var fast = Coaster(Machine(run.wired, run.script), 0, run.last_tick)
    for tick in 1..=run.last_tick {
      fast.go_to(tick)
      if fast.course.travelled == 0 { whole_ticks += 1 }
    }
  }

  expect whole_ticks < 20 * 8192 / 100
}

test "a ball coasts while it's held on a still paddle, and while it flies from a moving one" {
  patch_text = each(
    "integrator y = 1 from paddle + 5 reset 1\nknob paddle = 20\nintegrator t = 1",
    "integrator y = 1 from paddle + 5\nintegrator paddle = 20",
  )
  run = trial_of(patch_text, 8192)
  var fast = Coaster(Machine(run.wired, run.script), 0, 8192)
  fast.go_to(8192)
  expect fast.course.travelled > 8100
}
