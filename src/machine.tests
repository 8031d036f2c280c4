import random
import ./fixed { one }
import ./helpers { plain_outputs, trial_of }
import ./lively { Sample, busy_ticks }
import ./model { Model }
import ./survey { Survey }

const second = 8192

// Returns the first part's output at a tick.
fn first_at(text: Str, tick: Size) -> Output { plain_outputs(trial_of(text, tick))[0] }

fn volts_at(text: Str, tick: Size) -> Text { fixed.value_text(first_at(text, tick).volts, 2) }

test "integrators follow the textbook's answers" {
  expect volts_at("integrator y = v from 50\nintegrator v = -10", 2 * second) == "30.00"
  expect volts_at("integrator x = -x from 100", second) == "36.79"                   // 100 / e
  expect volts_at("integrator x = v from 50\nintegrator v = -x", second) == "27.02"  // 50 cos 1
}

test "two integrators that feed each other both see the same instant" {
  // With a gain of 8192, each adds the other's whole value in one tick.
  a = "integrator a = 8192 b from 1"
  b = "integrator b = 8192 a from 10"
  expect volts_at("{a}\n{b}", 1) == "11.00" and volts_at("{b}\n{a}", 1) == "11.00"
}

test "an input that's too small to show in one tick still adds up" {
  expect first_at("integrator x = 0.000001", second).volts == 17
  expect first_at("integrator x = -0.000001", second).volts == -17
}

test "a comparator is strict, and acts within the tick" {
  text = "summer s = 5 c\ncomparator c = x > 1\nintegrator x = 1"
  expect volts_at(text, second) == "0.00" and volts_at(text, second + 1) == "5.00"
}

test "a relay moves one delay after its coil" {
  text = "relay r = 7 if 1 else -7 after 125ms"
  expect volts_at(text, 1023) == "-7.00" and volts_at(text, 1024) == "7.00"
  expect volts_at("relay r = 7 if 0.5", second) == "0.00"
}

test "a reset takes an integrator back to its start on the next tick" {
  text = "integrator x = 1 from 2 reset c\ncomparator c = x > 3"
  expect first_at(text, second + 1).volts > 3 * one and first_at(text, second + 2).volts == 2 * one
}

test "a start can name any kind of part, on a later line, and has its value at tick 0" {
  source = each(
    "knob p = 7",
    "summer p = 2 k + 1",
    "integrator p = 8192 from k + 4",
    "relay p = 50 if 1 else k + 4",
  )
  expect volts_at("integrator x = 0 from 2 p - c\ncomparator c = p > 6\n{source}\nknob k = 3", 0)
    == "13.00"
}

test "a ball rides one tick behind its paddle while it's reset, and then flies free" {
  text =
    "integrator x = 0 from paddle + 5 reset c\nintegrator paddle = 8192\ncomparator c = paddle < 3"
  expect List.filled_by(6, tick => first_at(text, tick).volts / one) == [5, 5, 6, 7, 7, 7]
}

test "a start beyond the rails only overloads when it's used" {
  text = "integrator x = 0 from 3 paddle reset paddle - 60\nintegrator paddle = 8192"
  expect first_at(text, 61).first_overload is none and first_at(text, 62).first_overload == 62
  expect first_at("integrator x = 0 from -3 k\nknob k = 50", 9).first_overload == 0
}

test "a served ball starts just where its start says, whatever the scales" {
  (ball_scale, paddle_scale) = (each(0..=10), each(0..=10))
  text = """
    integrator y = 8192 from 0.5 paddle - 7.25 reset y - 30
    knob paddle = 60.5
    scale y 1/{1 << ball_scale}
    scale paddle 1/{1 << paddle_scale}
    """
  for (tick, wanted) in [(0, 23), (8, 31), (9, 23)] {
    expect first_at(text, tick).volts * (1 << ball_scale) == wanted * one
  }
}

test "an overload has its first tick, whatever kind of part it's in" {
  expect first_at("integrator x = 100", second).first_overload is none
  expect first_at("integrator x = -100", 2 * second).first_overload == second + 1
  expect first_at("integrator x = -8192 from 101", 9).first_overload == 0
  expect first_at("knob k = 100.000001", 9).first_overload == 0
  expect first_at("summer s = 2 x\nintegrator x = 100", second).first_overload == second / 2 + 1
  expect first_at("relay r = 200 if 1 after 125ms", second).first_overload == 1024
}

test "an overloaded integrator leaves the rail as soon as its input turns" {
  expect volts_at("integrator x = r\nrelay r = -10 if 1 else 100 after 2s", 3 * second) == "90.00"
}

test "a scale changes a part's volts, and not what other parts see of it" {
  expect volts_at("knob k = 300\nscale k 1/4", 0) == "75.00"
  expect volts_at("summer s = 0.1 k + 1\nknob k = 300\nscale k 1/4", 0) == "31.00"
}

test "the largest gains and values overload, and don't overflow" {
  sum = "100000 k + ".repeat(1000)
  output =
    first_at("{each("summer", "integrator")} s = {sum} 1\nknob k = 100000\nscale k 1/1024", 9)
  expect output.volts == fixed.rail and output.first_overload is not none
}

test "every voltage, peak and first overload is the plain model's, coasting or not" (seed: u64) {
  drawn = lively.sample(seed)
  run = drawn.trial(busy_ticks + 100)
  meant = run.written.parts.map(part => drawn.parts.find_where(its => its.name == part.name))
  var plain = Model(drawn.parts, drawn.hands)
  var firsts = Map<Int, Size>(), peaks = List.filled(meant.size, i128(0))
  last = run.run((settled, tick) => {
    for at, found in meant {
      part = found else panic("every part was drawn")
      volts = plain.volts(part)
      peaks[at] = max(peaks[at], max(volts, -volts))
      if not firsts.has(at) and plain.is_overloaded(part) { firsts[at] = tick }
      expect settled.outputs[at].volts == volts and settled.outputs[at].peak == peaks[at]
      expect settled.outputs[at].first_overload == firsts.get(at)
    }

    plain = plain.next()
  })

  expect last.size == drawn.parts.size and Survey(run).outputs == last
}

fn outputs_by_name(drawn: Sample) -> Map<Text, Output> {
  surveyed = Survey(drawn.trial(4 * busy_ticks))
  var outputs = Map<Text, Output>()
  for at, part in surveyed.run.written.parts { outputs[part.name] = surveyed.outputs[at] }

  outputs
}

test "shuffling the lines of a patch and its controls changes nothing" (seed: u64, shuffle: u64) {
  var shuffled = lively.sample(seed), rng = random.new(shuffle)
  shuffled.shuffle(edit rng)
  expect outputs_by_name(shuffled) == outputs_by_name(lively.sample(seed))
}

test "a scripted knob acts on its own tick, and can overload" {
  text = "integrator x = 8192 button\nknob button = 0\nknob aim = 0\nscale aim 1/2"
  script = "at 125ms press button for 1ms\nat 0s turn aim to 400 for 1s"
  last = trial_of(text, second, script).run((settled, tick) => {
    expect settled.outputs[0].volts == (tick - 1024).clamp(0, 9) * one
  })

  expect last[2].first_overload == second / 2 + 1
}
