// Puts a trial run's meters, overloads and scalings together.
import ./report
import ./scaling
import ./trial { Trial }

// `shown` is the run that the meters are from, and that pictures should be of.
pub data Findings { shown: Trial, is_overloaded: Bool, text: Text }

// The overloads of the patch as it's written are always reported, even if scaling then cures them.
pub fn investigate(run: Trial, should_scale: Bool) -> Findings {
  parts = run.written.parts
  outputs = run.final_outputs()
  overloads = trial.overloads(outputs)
  lamps = report.overloads(parts, overloads)
  as_written = "{report.meters(run, outputs)}\n{lamps}"
  if overloads.is_empty() {
    return Findings { shown: run, is_overloaded: false, text: as_written }
  }

  cured = scaling.suggest(run) catch runaway {
    text = "{as_written}\n{report.runaway(parts, runaway)}"
    return Findings { shown: run, is_overloaded: true, text }
  }

  scalings = report.scalings(parts, cured.written.parts)
  if not should_scale {
    text = "{as_written}\nPut these scalings in the patch, or use --auto-scale:\n{scalings}"
    return Findings { shown: run, is_overloaded: true, text }
  }

  meters = report.meters(cured, cured.final_outputs())
  text = "{lamps}\nRun again with these scalings:\n{scalings}\n{meters}\nNo overloads remain.\n"
  Findings { shown: cured, is_overloaded: false, text }
}
