// The text that the commands print.
import unicode
import ./checks { Check }
import ./fixed
import ./output { Volts }
import ./patch { Part }
import ./referee { ChangesAndResults, CheckResult }
import ./scaling { Runaway }
import ./survey { Survey }
import ./trial { Overload }

pub fn evaluation_list(parts: [Part], list: [u32]) -> Text {
  var rows: List<List<Text>> = [["step", "part", "kind", "line"]]
  for step, at in list {
    part = parts[at]
    rows.push(["{step + 1}", part.name, part.kind.word(), "{part.line}"])
  }

  unicode.format_table(rows, [:right, :left, :left, :right])
}

fn tick_text(tick: Size) -> Text { "tick {tick} ({fixed.seconds_text(tick)} s)" }

// A part's output in the game's units.
fn value_text(part: Part, volts: Volts, places: Size) -> Text {
  fixed.value_text(volts * (1 << part.scale), places)
}

// `lamps` has the lines for the overloads of the patch as it's written, in this and the next.
pub fn written_run(written: Survey, lamps: Str, advice: Str?) -> Text {
  claim result.contains(lamps)

  text = "{meters(written)}\n{lamps}"
  if advice is some(given) { "{text}\n{given}" } else { text }
}

pub fn scaled_run(cured: Survey, lamps: Str, scale_lines: Str) -> Text {
  claim result.starts_with(lamps)

  "{lamps}\nRun again with these scalings:\n{scale_lines}\n{meters(cured)}\nNo overloads remain.\n"
}

fn meters(surveyed: Survey) -> Text {
  (run, outputs) = (surveyed.run, surveyed.outputs)
  var rows: List<List<Text>> = [["part", "kind", "value", "scale", "peak"]]
  for at, part in run.written.parts {
    reading = outputs[at]
    scale = if part.scale == 0 { "" } else { fixed.scale_text(part.scale) }
    peak = "{fixed.value_text(reading.peak, 2)} V"
    rows.push([part.name, part.kind.word(), value_text(part, reading.volts, 2), scale, peak])
  }

  "At {tick_text(run.last_tick)}:\n"
    + unicode.format_table(rows, [:left, :left, :right, :right, :right])
}

pub fn overloads(parts: [Part], found: [Overload]) -> Text {
  // There's a line for each, and nothing else.
  claim found.is_empty()
    or result == found.flat_map(overload => overload_line(parts, overload).bytes)

  if found.is_empty() { return "No overloads.\n" }
  var text = ""
  for overload in found { text.add(overload_line(parts, overload)) }

  text
}

fn overload_line(parts: [Part], overload: Overload) -> Text {
  part = parts[overload.part]
  "Overload: {part.kind.word()} {part.name}, first at {tick_text(overload.first_tick)}\n"
}

// The scales that differ, as lines that can go straight into the patch.
pub fn scalings(before: [Part], after: [Part]) -> Text {
  var text = ""
  for at, part in after {
    had = before[at].scale
    if part.scale == had { continue }
    note = if had == 0 { "" } else { "  # in place of {fixed.scale_text(had)}" }
    text.add("  scale {part.name} {fixed.scale_text(part.scale)}{note}\n")
  }

  text
}

pub fn suggestion(scale_lines: Str) -> Text {
  "Put these scalings in the patch, or use --auto-scale:\n{scale_lines}"
}

pub fn runaway(parts: [Part], found: Runaway) -> Text {
  room = fixed.max_value / fixed.one
  var text = "No scalings were found. In a trial with more room, these went beyond ±{room}:\n"
  for overload in found.overloads {
    text.add("  {parts[overload.part].name}, at {tick_text(overload.first_tick)}\n")
  }

  text
    + "Look for feedback with the wrong sign, a spring with no damping, "
    + "or something that never stops falling.\n"
}

// What the watches saw, and how each check came out. It's empty if there are no checks.
pub fn changes_and_results(parts: [Part], all: [Check], judged: ChangesAndResults) -> Text {
  if all.is_empty() { return "" }
  var text = "\n"
  for watched in judged.changes {
    word = if watched.change.is_on { "On" } else { "Off" }
    text.add("{word}: {all[watched.check].text}, at {tick_text(watched.change.tick)}")
    for (at, volts) in watched.named {
      text.add(", {parts[at].name} = {value_text(parts[at], volts, 2)}")
    }

    text.add("\n")
  }

  for at, check_result in judged.results { text.add("{result_line(all[at].text, check_result)}\n") }

  text
}

fn result_line(written: Str, check_result: CheckResult) -> Text {
  match check_result {
    :counted(times, true) => "Count: {written}, {times}"
    :counted(times, false) => "Count: {written}, {times}, not all listed"
    :passed => "Passed: {written}"
    :broken_at(tick) => "Failed: {written}, at {tick_text(tick)}"
    :never_seen => "Failed: {written}"
    :miscounted(times) => "Failed: {written}, counted {times}"
    :unchecked => "Unchecked: {written}"
  }
}
