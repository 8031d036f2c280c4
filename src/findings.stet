// Puts a trial run's picture, meters, overloads and scalings together.
import parallel
import ./camera
import ./phosphor { Phosphor }
import ./report
import ./scaling { Runaway }
import ./survey { Survey }
import ./trial { Trial }

// `shown` is the run that the screen and the meters are from, and that a film should be of.
pub data Findings { shown: Survey, screen: Phosphor, is_overloaded: Bool, text: Text }

type Advice = cured(Survey) | hopeless(Runaway)

// The overloads of the patch as it's written are always reported, even if scaling then cures them.
pub fn investigate(run: Trial, should_scale: Bool) -> Findings {
  // The search for scalings takes longer than the run, so it doesn't wait to hear if it's needed.
  ((written, photo), early_advice) = parallel.both_complete(
    () => {
      surveyed = Survey(run)
      screen: Phosphor? = if should_scale { none } else { camera.long_exposure(surveyed) }
      (surveyed, screen)
    },
    () => advise_if_likely(run),
  )

  parts = run.written.parts
  overloads = written.overloads()
  lamps = report.overloads(parts, overloads)
  var as_written = "{report.meters(written)}\n{lamps}"
  if not overloads.is_empty() {
    match take (early_advice else advise(written)) {
      :hopeless(runaway) => as_written.add("\n{report.runaway(parts, runaway)}")
      :cured(cured) => {
        scalings = report.scalings(parts, cured.run.written.parts)
        if should_scale { return applied(cured, lamps, scalings) }
        as_written.add("\nPut these scalings in the patch, or use --auto-scale:\n{scalings}")
      }
    }
  }

  screen = photo else camera.long_exposure(written)
  Findings { shown: written, screen, is_overloaded: not overloads.is_empty(), text: as_written }
}

// Returns none if every part seems to fit its scale. Then only rounding could overload one.
fn advise_if_likely(run: Trial) -> Advice? {
  first = scaling.first_try(run) catch runaway { return :hopeless(runaway) }
  advise(try first)
}

fn advise(take tried: Survey) -> Advice {
  Advice.cured(scaling.cure(tried) catch runaway { return :hopeless(runaway) })
}

fn applied(take cured: Survey, lamps: Str, scalings: Str) -> Findings {
  meters = report.meters(cured)
  text = "{lamps}\nRun again with these scalings:\n{scalings}\n{meters}\nNo overloads remain.\n"
  screen = camera.long_exposure(cured)
  Findings { shown: cured, screen, is_overloaded: false, text }
}
