// These judge the advice on scalings by whole machines that take every tick.
import ./fixed { Scale, max_scale, one }
import ./helpers { plain_outputs, plain_overloads, trial_of }
import ./lively
import ./patch { Part }
import ./samples

fn Trial.scales(self) -> List<Scale> { @written.parts.map(part => part.scale) }

fn Trial.halving(self, parts: [Size]) -> Trial {
  var scales = @scales()
  for part in parts { scales[part] += 1 }
  @with_scales(scales)
}

// What a patient student would do. Returns false once a part overloads at 1/1024.
fn can_cure_by_hand(run: Trial) -> Bool {
  overloaded = plain_overloads(run).map(overload => overload.part)
  if overloaded.is_empty() { return true }
  overloaded.all(part => run.scales()[part] < max_scale)
    and can_cure_by_hand(run.halving(overloaded))
}

test "if halving what overloads would cure a run, its scalings cure it" (seed: u64) {
  run = each(samples.edgy_trial(seed), lively.sample(seed).trial(200))
  found = investigate(run, true)
  expect found.is_overloaded == not plain_overloads(found.shown.run).is_empty()
  if can_cure_by_hand(run) { expect not found.is_overloaded }
}

test "a game that has no overload keeps its scales when a knob beside it has one" (seed: u64) {
  drawn = each(samples.edgy_trial(seed), lively.sample(seed).trial(200))
  sound = investigate(drawn, true).shown.run
  if not plain_overloads(sound).is_empty() { return }

  var written = copy sound.written
  written.parts.push(Part { name: "other", line: 0, kind: :knob(150 * one) })
  found = investigate(Trial(written, sound.script, sound.last_tick), true)
  expect found.shown.run.scales() == sound.scales() + [1]
}

test "a new scale only leaves a peak above 90 V if halving again wouldn't do" (seed: u64) {
  run = each(samples.edgy_trial(seed), lively.sample(seed).trial(200))
  scaled = investigate(run, true).shown.run
  var crowded = List<Size>()
  for part, output in plain_outputs(scaled) {
    is_new = scaled.scales()[part] != run.scales()[part]
    if is_new and output.peak > 90 * one and scaled.scales()[part] < max_scale {
      crowded.push(part)
    }
  }

  expect crowded.is_empty() or not plain_overloads(scaled.halving(crowded)).is_empty()
}

// `c` is off with no rails, and on once `k` is scaled. So what it feeds is only found by halving.
fn divisors_after_tipping(lines: Str) -> List<Int> {
  found = investigate(trial_of("knob k = 200.1\ncomparator c = k > 200.1\n{lines}", 0), true)
  expect not found.is_overloaded
  found.shown.run.scales()[2..].map(scale => 1 << scale)
}

test "exactly 90 V is room enough, and a scale that the patch gave is left alone" {
  expect divisors_after_tipping("summer a = 180 c\nsummer b = 180.001 c") == [2, 4]
  expect divisors_after_tipping("summer a = 95 c\nsummer b = 190 c\nscale b 1/2") == [1, 2]
}

test "a part that's at 1/1024 stays there, and the others still get their room" {
  expect divisors_after_tipping("summer a = 100000 c\nsummer b = 380 c") == [1024, 8]
}

// At 1/8, `s` rounds down, and only then are both of these on.
const tipped_again = "summer s = 380.1 c\ncomparator under = s < 380.1 c\ncomparator near = s > 380"

test "a part isn't halved again if that brings back an overload" {
  expect divisors_after_tipping("{tipped_again}\nsummer t = 60 under + 60 near") == [4, 1, 1, 1]
}

test "a part that halving again leaves above 90 V is halved in its turn" {
  expect divisors_after_tipping("{tipped_again}\nsummer t = 20 under + 170 near") == [8, 1, 1, 4]
}

// Each of these springs would outgrow every scale within 10 s.
type SpringGain = Int where 200 <= it <= 1000

test "any spring that runs away is told of damping, and the README's amount holds it level" (
  a: SpringGain,
  b: SpringGain,
) {
  spring = "integrator x = {a} v from 10\nintegrator v = -{b} x"
  undamped = investigate(trial_of(spring, 10 * 8192), true)
  expect undamped.is_overloaded and undamped.text.contains("a spring with no damping")

  damping = (F64(a * b) / 8192.0).to_fixed(6)
  damped = investigate(trial_of("{spring} - {damping} v", 10 * 8192), false)
  expect not damped.is_overloaded and damped.shown.outputs[0].peak < 101 * one / 10

  // It's still swinging as far at the end.
  var last_peak = 0
  _ = damped.shown.run.run((settled, tick) => {
    if tick > 9 * 8192 { last_peak = max(last_peak, settled.outputs[0].volts) }
  })

  expect last_peak > 99 * one / 10
}
