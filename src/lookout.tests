import ./controls
import ./helpers { trial_of }
import ./lively
import ./plain
import ./samples
import ./survey { stretch_ticks }

// Compares the tallies with those that come of taking every tick of the whole patch.
fn check_tallies(run: Trial, seed: u64) {
  all = samples.checks(seed, run)
  found = tallies(Survey(run), all)
  for at, history in plain.histories(run, all) {
    (first, last) =
      (all[at].window.first, min(all[at].window.last else run.last_tick, run.last_tick))
    var wanted = Tally(first, history.get(first - 1) == true)
    for tick in first..=last { wanted.see(history[tick], 1) }

    expect found[at] == if first > last { none } else { wanted }
  }
}

test "every tick is seen in a patch that keeps switching" (seed: u64, length: u16) {
  check_tallies(lively.sample(seed).trial(length % 1000), seed)
}

test "every tick is seen in a game with several stretches" (seed: u64, extra: u8) {
  set_time_limit(120s)
  check_tallies(samples.game_trial(seed, 2 * stretch_ticks - 2 + extra % 40), seed)
}

fn tallies_of(patch_text: Str, controls_text: Str, last_tick: Size) -> List<Tally?> {
  run = trial_of(patch_text, last_tick, controls_text)
  tallies(Survey(run), controls.parse(controls_text, run.written.parts).checks)
}

fn change_ticks(counted: Tally?) -> List<Size> {
  (counted else panic("its window is in the run")).listed.map(change => change.tick)
}

test "a press of one tick is seen at that tick, on either side of a mark or a turn" {
  tick = each(0, 32, stretch_ticks, 17 * stretch_ticks) + each(0, 1, 31, stretch_ticks - 1)
  script = "at {lively.time(tick)} press k for 0.000001ms\nwatch k"
  found = tallies_of("knob k = 0", script, 18 * stretch_ticks)
  expect change_ticks(found[0]) == [tick, tick + 1]
}

test "a body in free flight that's over a line for just one tick is seen at that tick" {
  // Its speed turns from 0.5 to -0.5 at tick 50, where it's at 50² / 2 / 8192 = 0.152588.
  patch_text = "integrator v = -8192 from 49.5\nintegrator y = v"
  expect change_ticks(tallies_of(patch_text, "watch y > 0.15256", 100)[0]) == [50, 51]
}

test "a test is in the game's units, and its sums have no rails" {
  patch_text = "knob k = 100000\nscale k 1/1024\ncomparator c = k > 0\nscale c 1/8"
  script = "watch c\nwatch 100000 k + 0.000001 > 100000 k\nwatch k > 100000\nwatch 0.5 c\nwatch 1"
  expect tallies_of(patch_text, script, 40).map(counted => change_ticks(counted))
    == [[0], [0], [], [], [0]]
}

expect change_ticks(tallies_of("", "watch 1", 0)[0]) == [0]
