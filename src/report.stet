// The text that the commands print.
import unicode
import ./fixed
import ./output { Output }
import ./patch { Part }
import ./scaling { Runaway }
import ./survey { Survey }
import ./trial { Overload }

pub fn evaluation_list(parts: [Part], list: [u32]) -> Text {
  var rows: List<List<Text>> = [["step", "part", "kind", "line"]]
  for step, at in list {
    part = parts[at]
    rows.push(["{step + 1}", part.name, part.kind.word(), "{part.line}"])
  }

  unicode.format_table(rows, [:right, :left, :left, :right])
}

fn tick_text(tick: Size) -> Text { "tick {tick} ({fixed.seconds_text(tick)} s)" }

// A part's output in the game's units.
fn value_text(part: Part, reading: Output, places: Size) -> Text {
  fixed.value_text(reading.volts * (1 << part.scale), places)
}

pub fn meters(surveyed: Survey) -> Text {
  (run, outputs) = (surveyed.run, surveyed.outputs)
  var rows: List<List<Text>> = [["part", "kind", "value", "scale", "peak"]]
  for at, part in run.written.parts {
    reading = outputs[at]
    scale = if part.scale == 0 { "" } else { fixed.scale_text(part.scale) }
    peak = "{fixed.value_text(reading.peak, 2)} V"
    rows.push([part.name, part.kind.word(), value_text(part, reading, 2), scale, peak])
  }

  "At {tick_text(run.last_tick)}:\n"
    + unicode.format_table(rows, [:left, :left, :right, :right, :right])
}

pub fn overloads(parts: [Part], found: [Overload]) -> Text {
  // There's a line for each, and nothing else.
  claim found.is_empty()
    or result == found.flat_map(overload => overload_line(parts, overload).bytes)

  if found.is_empty() { return "No overloads.\n" }
  var text = ""
  for overload in found { text.add(overload_line(parts, overload)) }

  text
}

fn overload_line(parts: [Part], overload: Overload) -> Text {
  part = parts[overload.part]
  "Overload: {part.kind.word()} {part.name}, first at {tick_text(overload.first_tick)}\n"
}

// The scales that differ, as lines that can go straight into the patch.
pub fn scalings(before: [Part], after: [Part]) -> Text {
  var text = ""
  for at, part in after {
    had = before[at].scale
    if part.scale == had { continue }
    note = if had == 0 { "" } else { "  # in place of {fixed.scale_text(had)}" }
    text.add("  scale {part.name} {fixed.scale_text(part.scale)}{note}\n")
  }

  text
}

pub fn runaway(parts: [Part], found: Runaway) -> Text {
  var text = "No scaling can cure this run, since these go beyond ±{fixed.max_value / fixed.one}:\n"
  for overload in found.overloads {
    text.add("  {parts[overload.part].name}, at {tick_text(overload.first_tick)}\n")
  }

  text + "Look for feedback with the wrong sign, or something that never stops falling.\n"
}
