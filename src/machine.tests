import random
import ./fixed { one }
import ./model { Model }
import ./parser
import ./samples

const second = 8192

// Returns the first part's output at a tick.
fn first_at(text: Str, tick: Size) -> Output {
  var machine = Machine(Wiring(parser.parse(text)), Controls())
  machine.run(tick, (_, _) => {})
  machine.outputs[0]
}

fn volts_at(text: Str, tick: Size) -> Text { fixed.value_text(first_at(text, tick).volts, 2) }

test "integrators follow the textbook's answers" {
  expect volts_at("integrator y = v from 50\nintegrator v = -10", 2 * second) == "30.00"
  expect volts_at("integrator x = -x from 100", second) == "36.79"                   // 100 / e
  expect volts_at("integrator x = v from 50\nintegrator v = -x", second) == "27.02"  // 50 cos 1
}

test "two integrators that feed each other both see the same instant" {
  // With a gain of 8192, each adds the other's whole value in one tick.
  a = "integrator a = 8192 b from 1"
  b = "integrator b = 8192 a from 10"
  expect volts_at("{a}\n{b}", 1) == "11.00" and volts_at("{b}\n{a}", 1) == "11.00"
}

test "an input that's too small to show in one tick still adds up" {
  expect first_at("integrator x = 0.000001", second).volts == 17
  expect first_at("integrator x = -0.000001", second).volts == -17
}

test "a comparator is strict, and acts within the tick" {
  text = "summer s = 5 c\ncomparator c = x > 1\nintegrator x = 1"
  expect volts_at(text, second) == "0.00" and volts_at(text, second + 1) == "5.00"
}

test "a relay moves one delay after its coil" {
  text = "relay r = 7 if 1 else -7 after 125ms"
  expect volts_at(text, 1023) == "-7.00" and volts_at(text, 1024) == "7.00"
  expect volts_at("relay r = 7 if 0.5", second) == "0.00"
}

test "a reset takes an integrator back to its start on the next tick" {
  text = "integrator x = 1 from 2 reset c\ncomparator c = x > 3"
  expect first_at(text, second + 1).volts > 3 * one and first_at(text, second + 2).volts == 2 * one
}

test "an overload has its first tick, whatever kind of part it's in" {
  expect first_at("integrator x = 100", second).first_overload is none
  expect first_at("integrator x = -100", 2 * second).first_overload == second + 1
  expect first_at("integrator x = -8192 from 101", 9).first_overload == 0
  expect first_at("knob k = 100.000001", 9).first_overload == 0
  expect first_at("summer s = 2 x\nintegrator x = 100", second).first_overload == second / 2 + 1
  expect first_at("relay r = 200 if 1 after 125ms", second).first_overload == 1024
}

test "an overloaded integrator leaves the rail as soon as its input turns" {
  expect volts_at("integrator x = r\nrelay r = -10 if 1 else 100 after 2s", 3 * second) == "90.00"
}

test "a scale changes a part's volts, and not what other parts see of it" {
  expect volts_at("knob k = 300\nscale k 1/4", 0) == "75.00"
  expect volts_at("summer s = 0.1 k + 1\nknob k = 300\nscale k 1/4", 0) == "31.00"
}

test "the largest gains and values overload, and don't overflow" {
  sum = "100000 k + ".repeat(1000)
  output =
    first_at("{each("summer", "integrator")} s = {sum} 1\nknob k = 100000\nscale k 1/1024", 9)
  expect output.volts == fixed.rail and output.first_overload is not none
}

test "every voltage, peak and first overload is the plain model's" (seed: u64) {
  written = parser.parse(samples.patch_lines(seed).join("\n"))
  var machine = Machine(Wiring(written), Controls()), plain = Model(written)
  var firsts = Map<Int, Size>(), peaks = List.filled(written.parts.size, i128(0))
  machine.run(60, (settled, tick) => {
    for at in 0..written.parts.size {
      volts = plain.volts(at)
      peaks[at] = max(peaks[at], max(volts, -volts))
      if plain.is_overloaded(at) and not firsts.has(at) { firsts[at] = tick }
      expect settled.outputs[at].volts == volts and settled.outputs[at].peak == peaks[at]
      expect settled.outputs[at].first_overload == firsts.get(at)
    }

    plain = plain.next()
  })
}

fn outputs_by_name(patch_lines: [Text]) -> Map<Text, Output> {
  written = parser.parse(patch_lines.join("\n"))
  var machine = Machine(Wiring(written), Controls()), outputs = Map<Text, Output>()
  machine.run(200, (_, _) => {})
  for at, part in written.parts { outputs[part.name] = machine.outputs[at] }

  outputs
}

test "shuffling a patch's lines changes nothing" (seed: u64, shuffle_seed: u64) {
  var shuffled = samples.patch_lines(seed), rng = random.new(shuffle_seed)
  rng.shuffle(edit shuffled)
  expect outputs_by_name(shuffled) == outputs_by_name(samples.patch_lines(seed))
}

test "a scripted knob acts on its own tick, and can overload" {
  written = parser.parse("integrator x = 8192 button\nknob button = 0\nknob aim = 0\nscale aim 1/2")
  script =
    controls.parse("at 125ms press button for 1ms\nat 0s turn aim to 400 for 1s", written.parts)
  var machine = Machine(Wiring(written), script)
  machine.run(second, (settled, tick) => {
    expect settled.outputs[0].volts == (tick - 1024).clamp(0, 9) * one
  })

  expect machine.outputs[2].first_overload == second / 2 + 1
}
