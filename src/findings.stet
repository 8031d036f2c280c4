// Puts a trial run's picture, meters, overloads and scalings together.
import parallel
import ./camera { Exposure }
import ./phosphor { Phosphor }
import ./report
import ./scaling { Guess, Runaway }
import ./trial { Trial }

// `shown` is the run that the screen and the meters are from, and that a film should be of.
pub data Findings { shown: Trial, screen: Phosphor, is_overloaded: Bool, text: Text }

type Advice = hopeless(Runaway) | suggested(Trial) | applied(Trial, Exposure)

// The overloads of the patch as it's written are always reported, even if scaling then cures them.
pub fn investigate(take run: Trial, should_scale: Bool) -> Findings {
  // The search for scalings takes longer than the run, so it doesn't wait to hear if it's needed.
  (Exposure { screen, outputs }, early_advice) = parallel.both_complete(
    () => camera.long_exposure(run),
    () => advise_if_likely(run, should_scale),
  )
  overloads = trial.overloads(outputs)
  lamps = report.overloads(run.written.parts, overloads)
  as_written = "{report.meters(run, outputs)}\n{lamps}"
  if overloads.is_empty() {
    return Findings { shown: run, screen, is_overloaded: false, text: as_written }
  }

  advice = early_advice
    else (advise(run, scaling.first_guess(run), should_scale) catch runaway { :hopeless(runaway) })

  match take advice {
    :hopeless(runaway) => {
      text = "{as_written}\n{report.runaway(run.written.parts, runaway)}"
      Findings { shown: run, screen, is_overloaded: true, text }
    }
    :suggested(cured) => {
      scalings = report.scalings(run.written.parts, cured.written.parts)
      text = "{as_written}\nPut these scalings in the patch, or use --auto-scale:\n{scalings}"
      Findings { shown: run, screen, is_overloaded: true, text }
    }
    :applied(cured, seen) => {
      scalings = report.scalings(run.written.parts, cured.written.parts)
      meters = report.meters(cured, seen.outputs)
      text = "{lamps}\nRun again with these scalings:\n{scalings}\n{meters}\nNo overloads remain.\n"
      Findings { shown: cured, screen: seen.screen, is_overloaded: false, text }
    }
  }
}

// Returns none if every part seems to fit its scale. Then only rounding could overload one.
fn advise_if_likely(run: Trial, should_scale: Bool) -> Advice? {
  guess = scaling.first_guess(run) catch runaway { return :hopeless(runaway) }
  if guess.scales == run.written.parts.map(part => part.scale) { return none }
  advise(run, guess, should_scale) catch runaway { :hopeless(runaway) }
}

fn advise(run: Trial, guess: Guess, should_scale: Bool) -> Advice {
  if not should_scale { return :suggested(scaling.cure(run, guess)) }

  // The first guess usually works, so the run that tries it is photographed too.
  candidate = run.with_scales(guess.scales)
  seen = camera.long_exposure(candidate)
  remaining = trial.overloads(seen.outputs)
  if remaining.is_empty() { return :applied(candidate, seen) }

  cured = scaling.cure(run, guess.corrected(remaining))
  :applied(cured, camera.long_exposure(cured))
}
