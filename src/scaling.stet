// Finds scales that keep every voltage of a trial run in range.
import ./fixed { Scale, max_scale, rail }
import ./output { Swing }
import ./trial { Overload, Trial }

// A part that needs a new scale gets some room to spare, since the next game won't be just the
// same.
const comfortable_peak = 90 * fixed.one

// These parts outgrow even the smallest scale.
pub data Runaway { overloads: List<Overload> }

// Some scales to try. An island whose scales are still those in `cleared` has been run with them,
// and had no overload.
pub type Guess { pub readonly scales: List<Scale>, cleared: List<Scale> }

// Once one voltage is cut short, the rest of the run is some other game. So the peaks are measured
// with the rails lifted, and unscaled, where volts are the game's units.
pub fn first_guess(run: Trial) -> Guess {
  parts = run.written.parts
  unscaled = List.filled(parts.size, Scale(0))
  lifted = run.with_scales(unscaled).final_outputs(fixed.max_value)
  too_large = trial.overloads(lifted)
  if not too_large.is_empty() { fail Runaway { overloads: too_large } }

  scales = List.filled_by(parts.size, at => scale_for(lifted[at].peak, parts[at].scale))
  Guess { scales, cleared: unscaled }
}

// A scaled part rounds differently, which can tip another over its rail. This returns the next
// guess, after a run with this one has had some overloads.
pub fn Guess.corrected(take self, remaining: [Overload]) -> Guess {
  stuck = remaining.filter(overload => @scales[overload.part] == max_scale)
  if not stuck.is_empty() { fail Runaway { overloads: stuck } }
  var scales = @scales
  for overload in remaining { scales[overload.part] += 1 }

  Guess { scales, cleared: @scales }
}

// Returns the same trial, with scales under which it has no overload.
pub fn cure(run: Trial, take first: Guess) -> Trial {
  var guess = first
  loop {
    candidate = run.with_scales(guess.scales)
    remaining = candidate.overloads_of_changed(part => guess.scales[part] != guess.cleared[part])
    if remaining.is_empty() { return candidate }
    guess = guess.corrected(remaining)
  }
}

// The scale for a part whose value reaches `peak`, in the game's units.
fn scale_for(peak: Swing, current: Scale) -> Scale {
  // The peak fits, and a scale that already worked is left alone.
  claim peak <= rail * (1 << result)
  claim if peak <= rail * (1 << current) { result == current }

  // A new scale doesn't waste the range: the peak is still above 45 V.
  claim if result != current { peak > 45 * fixed.one * (1 << result) }

  if peak <= rail << current { return current }
  var scale = current
  while scale < max_scale and peak > comfortable_peak << scale { scale += 1 }

  scale
}
