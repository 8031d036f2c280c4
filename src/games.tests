// Plays the games in games/, and checks that each goes as its script says it does.
import ./controls
import ./fixed { one }
import ./helpers { plain_outputs, readings, trial_of }
import ./referee
import ./scaling
import ./survey { Survey }
import ./trial { Trial }

const hole_patch: Str = embed "../games/hole.patch"
const hole_controls: Str = embed "../games/hole.controls"
const tennis_patch: Str = embed "../games/tennis.patch"
const tennis_controls: Str = embed "../games/tennis.controls"

fn ten_seconds_of(patch_text: Str, controls_text: Str) -> Trial {
  trial_of(patch_text, 10 * 8192, controls_text)
}

// The moments when a comparator or a latch turns on or off, in tenths of a second.
fn flips(run: Trial, name: Str) -> List<Int> {
  at = run.written.parts.find_where(part => part.name == name) else panic("no such part")
  var moments = List<Int>(), was_on = false
  _ = run.run((settled, tick) => {
    is_on = settled.outputs[at].volts == one
    if is_on != was_on { moments.push(tick * 10 / 8192) }
    was_on = is_on
  })

  moments
}

test "the hole needs scaling, and then only the second ball drops in" {
  as_written = ten_seconds_of(hole_patch, hole_controls)
  expect Survey(as_written)
      .overloads()
      .map(overload => as_written.written.parts[overload.part].name)
    == ["gravity", "vy"]

  cured = scaling.suggest(as_written).run
  expect flips(cured, "serve") == [41, 43, 85, 87]
  expect flips(cured, "sunk") == [79, 85]
}

test "the tennis ball crosses the net three times, and then is stopped by it" {
  run = ten_seconds_of(tennis_patch, tennis_controls)
  expect Survey(run).overloads().is_empty()
  expect flips(run, "is_right") == [11, 29, 48]
  expect flips(run, "in_net") == [64, 65]
}

// How each of a sample script's checks comes out, in the 10 s that it runs for by default.
fn results(shown: Survey, controls_text: Str) -> List<referee.CheckResult> {
  orders = controls.parse(controls_text, shown.run.written.parts)
  expect orders.last_tick() <= 9 * 8192
  referee.judge(shown, orders.checks).results
}

test "tennis goes as its script expects" {
  expect results(Survey(ten_seconds_of(tennis_patch, tennis_controls)), tennis_controls)
    == [:counted(2, true), :counted(1, true), :passed, :passed, :passed, :passed]
}

test "the hole goes as its script expects, but only once it's scaled" {
  as_written = ten_seconds_of(hole_patch, hole_controls)
  expect results(Survey(as_written), hole_controls).has(:miscounted(0))

  cured = scaling.suggest(as_written)
  expect results(cured, hole_controls)
    == [:counted(1, true), :counted(2, true), :passed, :passed, :passed, :passed]
}

test "a tennis player can't hit a ball that's on the other side" {
  script = "at 0.3s press left_hit for 40ms\n"
  cheating = script + "at 0.6s press right_hit for 40ms\nat 1.5s press left_hit for 40ms"
  fair = Survey(ten_seconds_of(tennis_patch, script)).outputs
  foul = Survey(ten_seconds_of(tennis_patch, cheating)).outputs
  expect foul.map(output => output.volts) == fair.map(output => output.volts)
}

// The sample's rally is played every 8 s, while the players take seconds to aim.
fn rally(start: Int) -> Text {
  """
    at {start}.3s press left_hit for 40ms
    at {start}s turn right_aim to {75 + start % 15} for 1.9s
    at {start + 2}.1s press right_hit for 40ms
    at {start + 1}s turn left_aim to {55 + start % 19} for 2.9s
    at {start + 4}s press left_hit for 40ms
    at {start + 3}s turn right_aim to {20 + start % 59} for 2.5s
    at {start + 5}.8s press right_hit for 40ms
    at {start + 7}.6s press serve for 100ms

    """
}

test "ten minutes of tennis end as they do when every tick is taken whole" {
  set_time_limit(120s)
  run = trial_of(tennis_patch, 600 * 8192, List.filled_by(75, at => rally(8 * at)).join(""))
  expect Survey(run).outputs == plain_outputs(run)
}

test "ten minutes of the scaled hole end as they do when every tick is taken whole" {
  set_time_limit(120s)
  turns = List.filled_by(30, at => "at {20 * at}s turn speed to {25 + at * 7 % 25} for 17s\n")
  run = trial_of(hole_patch, 600 * 8192, turns.join(""))
  cured = scaling.suggest(run)
  expect cured.run.written.parts != run.written.parts
  expect readings(cured.outputs) == readings(plain_outputs(cured.run))
}
