// Puts a trial run's picture, meters, overloads and scalings together.
import parallel
import ./camera
import ./phosphor { Phosphor }
import ./report
import ./scaling { HeadStart }
import ./survey { Survey }
import ./trial { Trial }
import ./fixed

// `shown` is the run that the screen and the meters are from, and that a film should be of.
pub data Findings { shown: Survey, screen: Phosphor, is_overloaded: Bool, text: Text }

// The overloads of the patch as it's written are always reported, even if scaling then cures them.
pub fn investigate(run: Trial, should_scale: Bool) -> Findings {
  // The text has the overloads of a run that takes every tick of the patch as it's written.
  claim any report.overloads(parts, listed) returned lamps {
    parts == run.written.parts and run.has_overloads(listed) and result.text.contains(lamps)
  }

  // Any scalings are those of a run that has no overload, and that differs in nothing else.
  claim before report.scalings(written, scaled) {
    written == run.written.parts
      and any cured: Survey { cured.cures(run) and cured.run.written.parts == scaled }
  }

  // If halving what overloads would cure the run, it gets scalings, which apply if asked for.
  claim run.has_overloads([]) or run.defies_halving() or report.scalings called
  claim if should_scale and result.is_overloaded { run.defies_halving() }

  // What's shown is this trial, with other scales only if they were asked for.
  claim result.shown.is_try_of(run) and (should_scale or identical(result.shown.run, run))
  claim result.is_overloaded == not result.shown.run.has_overloads([])

  ((written, photo), head_start) = first_run(run, should_scale)
  parts = run.written.parts
  overloads = written.overloads()
  lamps = report.overloads(parts, overloads)
  if overloads.is_empty() { return of_written_run(written, photo, lamps, none) }

  match take scaling.advise(written, head_start) {
    :hopeless(runaway) => of_written_run(written, photo, lamps, report.runaway(parts, runaway))
    :cured(cured) => {
      scalings = report.scalings(parts, cured.run.written.parts)
      if should_scale { return of_scaled_run(cured, lamps, scalings) }
      of_written_run(written, photo, lamps, report.suggestion(scalings))
    }
  }
}

const shortest_shared_run = 1024  // in ticks

// The search for scalings takes longer than the run, so it doesn't wait to hear if it's needed. For
// a very short run, starting another core would take longer still.
fn first_run(run: Trial, should_scale: Bool) -> ((Survey, Phosphor?), HeadStart?) {
  claim identical(result.0.0.run, run) and result.0.0.rail == fixed.rail
  claim if result.1 is some(head_start) { head_start.is_for(run) }

  if run.last_tick < shortest_shared_run { return (as_written(run, should_scale), none) }
  (written, head_start) =
    parallel.both_complete(() => as_written(run, should_scale), () => HeadStart(run))
  (written, head_start)
}

// Takes the photo too, unless it may have to be of a scaled run.
fn as_written(run: Trial, should_scale: Bool) -> (Survey, Phosphor?) {
  surveyed = Survey(run)
  photo: Phosphor? = if should_scale { none } else { camera.long_exposure(surveyed) }
  (surveyed, photo)
}

// There's advice just when the run has overloaded.
fn of_written_run(
  take written: Survey,
  take photo: Phosphor?,
  lamps: Str,
  advice: Str?,
) -> Findings {
  claim identical(result.shown, written)
    and result.is_overloaded == (advice is not none)
    and result.text.contains(lamps)

  text = report.written_run(written, lamps, advice)
  screen = photo else camera.long_exposure(written)
  Findings { shown: written, screen, is_overloaded: advice is not none, text }
}

fn of_scaled_run(take cured: Survey, lamps: Str, scalings: Str) -> Findings {
  claim identical(result.shown, cured)
    and not result.is_overloaded
    and result.text.starts_with(lamps)

  text = report.scaled_run(cured, lamps, scalings)
  screen = camera.long_exposure(cured)
  Findings { shown: cured, screen, is_overloaded: false, text }
}
