// Puts a trial run's picture, meters, overloads and scalings together.
import parallel
import ./camera
import ./phosphor { Phosphor }
import ./report
import ./scaling { Runaway }
import ./survey { Survey }
import ./trial { Trial }
import ./fixed

// `shown` is the run that the screen and the meters are from, and that a film should be of.
pub data Findings { shown: Survey, screen: Phosphor, is_overloaded: Bool, text: Text }

const shortest_shared_run = 1024  // in ticks

type Advice = cured(Survey) | hopeless(Runaway)

// The overloads of the patch as it's written are always reported, even if scaling then cures them.
pub fn investigate(run: Trial, should_scale: Bool) -> Findings {
  // The text has the overloads of a run that takes every tick of the patch as it's written.
  claim any report.overloads(parts, listed) returned lamps {
    parts == run.written.parts and run.has_overloads(listed) and result.text.contains(lamps)
  }

  // Any scalings are those of a run that has no overload, and that differs in nothing else.
  claim before report.scalings(written, scaled) {
    written == run.written.parts
      and any cured: Survey { cured.cures(run) and cured.run.written.parts == scaled }
  }

  // If halving what overloads would cure the run, it gets scalings, which apply if asked for.
  claim run.has_overloads([]) or run.defies_halving() or report.scalings called
  claim if should_scale and result.is_overloaded { run.defies_halving() }

  // What's shown is this trial, with other scales only if they were asked for.
  claim result.shown.is_try_of(run) and (should_scale or identical(result.shown.run, run))
  claim result.is_overloaded == not result.shown.run.has_overloads([])

  // The search for scalings takes longer than the run, so it doesn't wait to hear if it's needed.
  // For a very short run, starting another core would take longer still.
  is_short = run.last_tick < shortest_shared_run
  ((written, photo), early_advice) = if is_short {
    (as_written(run, should_scale), none)
  } else {
    parallel.both_complete(() => as_written(run, should_scale), () => by_peaks(run))
  }

  parts = run.written.parts
  overloads = written.overloads()
  lamps = report.overloads(parts, overloads)
  var text = "{report.meters(written)}\n{lamps}"
  if not overloads.is_empty() {
    likely = if is_short { by_peaks(run) } else { early_advice }
    match take or_by_halving(likely, written) {
      :hopeless(runaway) => text.add("\n{report.runaway(parts, runaway)}")
      :cured(found) => {
        cured = scaling.with_room(found, run)
        scalings = report.scalings(parts, cured.run.written.parts)
        if should_scale { return applied(cured, lamps, scalings) }
        text.add("\nPut these scalings in the patch, or use --auto-scale:\n{scalings}")
      }
    }
  }

  screen = photo else camera.long_exposure(written)
  Findings { shown: written, screen, is_overloaded: not overloads.is_empty(), text }
}

// Takes the photo too, unless it may have to be of a scaled run.
fn as_written(run: Trial, should_scale: Bool) -> (Survey, Phosphor?) {
  surveyed = Survey(run)
  photo: Phosphor? = if should_scale { none } else { camera.long_exposure(surveyed) }
  (surveyed, photo)
}

// The first search goes by the peaks of the game with no rails. It returns none if every part fits
// its scale there.
fn by_peaks(run: Trial) -> Advice? {
  claim if result is some(:cured(cured)) { cured.cures(run) }

  first = scaling.first_try(run) catch runaway { return :hopeless(runaway) }
  Advice.cured(scaling.cure(try first) catch runaway { return :hopeless(runaway) })
}

// That game may run away where one with other scales doesn't. So unless the first search found a
// cure, the second starts again from the patch as it's written. If both fail, the first says why.
fn or_by_halving(take first: Advice?, written: Survey) -> Advice {
  proved require written.rail == fixed.rail
  proved require if first is some(:cured(cured)) { cured.cures(written.run) }
  claim if result is :cured(cured) { cured.cures(written.run) }
  claim if result is :hopeless(_) { written.run.defies_halving() }

  if first is some(:cured(cured)) { return :cured(cured) }
  Advice.cured(scaling.cure(written) catch runaway { return first else :hopeless(runaway) })
}

fn applied(take cured: Survey, lamps: Str, scalings: Str) -> Findings {
  claim identical(result.shown, cured)
    and not result.is_overloaded
    and result.text.starts_with(lamps)

  meters = report.meters(cured)
  text = "{lamps}\nRun again with these scalings:\n{scalings}\n{meters}\nNo overloads remain.\n"
  screen = camera.long_exposure(cured)
  Findings { shown: cured, screen, is_overloaded: false, text }
}
