// Plays the games in games/, and checks that each goes as its script says it does.
import ./controls
import ./fixed { one }
import ./parser
import ./scaling
import ./survey { Survey }
import ./trial { Trial }

const hole_patch: [u8] = embed "../games/hole.patch"
const hole_controls: [u8] = embed "../games/hole.controls"
const tennis_patch: [u8] = embed "../games/tennis.patch"
const tennis_controls: [u8] = embed "../games/tennis.controls"

fn ten_seconds_of(patch_file: [u8], controls_file: [u8]) -> Trial {
  written = parser.parse(patch_file.utf8_lossy())
  Trial(written, controls.parse(controls_file.utf8_lossy(), written.parts), 10 * 8192)
}

// The moments when a comparator or a latch turns on or off, in tenths of a second.
fn flips(run: Trial, name: Str) -> List<Int> {
  at = run.written.parts.find_where(part => part.name == name) else panic("no such part")
  var moments = List<Int>(), was_on = false
  _ = run.run((settled, tick) => {
    is_on = settled.outputs[at].volts == one
    if is_on != was_on { moments.push(tick * 10 / 8192) }
    was_on = is_on
  })

  moments
}

test "the hole needs scaling, and then only the second ball drops in" {
  as_written = ten_seconds_of(hole_patch, hole_controls)
  expect Survey(as_written)
      .overloads()
      .map(overload => as_written.written.parts[overload.part].name)
    == ["gravity", "vy"]

  cured = scaling.cure(scaling.first_try(as_written) else panic("it needs scales")).run
  expect flips(cured, "serve") == [41, 43, 85, 87]
  expect flips(cured, "sunk") == [79, 85]
}

test "the tennis ball crosses the net three times, and then is stopped by it" {
  run = ten_seconds_of(tennis_patch, tennis_controls)
  expect Survey(run).overloads().is_empty()
  expect flips(run, "is_right") == [11, 29, 48]
  expect flips(run, "in_net") == [64, 65]
}

test "a tennis player can't hit a ball that's on the other side" {
  script = "at 0.3s press left_hit for 40ms\n"
  cheating = script + "at 0.6s press right_hit for 40ms\nat 1.5s press left_hit for 40ms"
  fair = Survey(ten_seconds_of(tennis_patch, script)).outputs
  foul = Survey(ten_seconds_of(tennis_patch, cheating)).outputs
  expect foul.map(output => output.volts) == fair.map(output => output.volts)
}
