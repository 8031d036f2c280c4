// These judge the advice on scalings by whole machines that take every tick.
import ./fixed { Scale, max_scale }
import ./lively
import ./samples

fn Trial.scales(self) -> List<Scale> { @written.parts.map(part => part.scale) }

fn Trial.overloaded(self) -> List<Size> {
  trial.overloads(@run((_, _) => {})).map(overload => overload.part)
}

fn Trial.halving(self, parts: [Size]) -> Trial {
  var scales = @scales()
  for part in parts { scales[part] += 1 }
  @with_scales(scales)
}

// What a patient student would do. Returns false once a part overloads at 1/1024.
fn can_cure_by_hand(run: Trial) -> Bool {
  overloaded = run.overloaded()
  if overloaded.is_empty() { return true }
  overloaded.all(part => run.scales()[part] < max_scale)
    and can_cure_by_hand(run.halving(overloaded))
}

test "if halving what overloads would cure a run, its scalings cure it" (seed: u64) {
  run = each(samples.edgy_trial(seed), lively.sample(seed).trial(200))
  found = investigate(run, true)
  expect found.is_overloaded == not found.shown.run.overloaded().is_empty()
  if can_cure_by_hand(run) { expect not found.is_overloaded }
}
