// Makes up games for the tests, like those that students write.
import random
import ./checks { Check, Test, Window, Wish }
import ./fixed
import ./helpers { trial_of }
import ./patch { Sum, Term }
import ./survey { stretch_ticks }
import ./trial { Trial }

fn number(edit rng: random.Rng, largest: Int) -> Text { "{rng.below(largest)}.{rng.below(1000)}" }

fn pick(edit rng: random.Rng, choices: [Str]) -> Text { choices[rng.below(choices.size)] }

// One axis of a ball that bounces, with some of the things that students add to one.
fn axis(edit rng: random.Rng, name: Str, other: Str) -> Text {
  drag = pick(edit rng, ["", "- 0.25 v{name}", "- {number(edit rng, 40)} v{name}", "+ 0.1 v{name}"])
  pull = pick(edit rng, [
    "",
    "- gravity",
    "- 900",
    "- 30 {name}",
    "+ 2000 button",
    "+ kick",
    "+ 0.5 {other}",
  ])
  reset = pick(edit rng, ["", "", "", "reset button", "reset {other} - 40"])
  wall = pick(edit rng, ["-20", "-20", "aim", "0.5 {other} - 30"])
  speed = pick(edit rng, ["v{name}", "v{name}", "3.3 v{name} - 20", "aim", "push{name}"])
  """
    integrator {name} = {speed} from {number(edit rng, 30)} {reset}
    integrator v{name} = 9000 push{name} {drag} {pull} from -{number(edit rng, 105)} {reset}
    comparator low{name} = {name} < {wall}
    relay push{name} = {wall} - {name} - 0.002 v{name} if low{name} after {1 + rng.below(3)}ms
    scale v{name} 1/{1 << rng.below(4)}

    """
}

fn object(edit rng: random.Rng, x: Str, y: Str) -> Text {
  shape = pick(edit rng, [
    "spot {x}, {y}",
    "spot {x}, {y}",
    "spot 4 {x} + 0.3 aim, -3 {y}",
    "circle {x}, {y} radius 3",
    "circle 80, 50 radius {number(edit rng, 40)}",
    "line -120, -21 to 90, -{number(edit rng, 40)}",
    "line 70, aim to 70, aim + 9",
    "line {x}, {y} to 0, 0",
  ])
  "{shape} {pick(edit rng, ["", "", "", "if button", "if 1 - low{y}", "if {x}"])}\n"
}

fn gesture(edit rng: random.Rng, longest_ms: Int) -> Text {
  time = "{1 + rng.below(longest_ms)}ms"
  match rng.below(5) {
    0 => "set aim to -{number(edit rng, 50)}"
    1 => "turn aim to -{number(edit rng, 130)} for {time}"
    2 => "turn gravity to {number(edit rng, 400)} for {time}"
    else => "press button for {time}"
  }
}

// Returns a patch and its controls. The players move up to six times in the given length, so in a
// long game their turns are slow.
pub fn game(seed: u64, length: Duration = 600ms) -> (Text, Text) {
  var rng = random.new(seed), script = ""
  var text = "knob aim = -30\nknob button = 0\nknob gravity = {number(edit rng, 300)}\n"
  text.add("relay kick = 20 aim if button after 3ms\nscale kick 1/8\n")
  text.add("scale gravity 1/{1 << rng.below(3)}\n")
  for ball in 0..=rng.below(3) {
    (x, y) = ("x{ball}", "y{ball}")
    text.add(axis(edit rng, x, y) + axis(edit rng, y, "x0"))
    if rng.below(4) == 0 { text.add("summer s{ball} = 2 {x} - v{y}\n") }
    for _ in 0..=rng.below(3) { text.add(object(edit rng, x, y)) }
  }

  gap = length.ms() / 6
  for move in 0..6 {
    if rng.below(2) == 0 {
      script.add("at {gap * move}ms {gesture(edit rng, gap * 9 / 10)}\n")
    }
  }

  (text, script)
}

// The same game with two more balls, which are served from parts that may be moving or overloaded.
pub fn serving_game(seed: u64, length: Duration = 600ms) -> (Text, Text) {
  var rng = random.new(~seed)
  var (text, script) = game(seed, length)
  for (ball, other) in [("first", "x0"), ("second", "first")] {
    start = pick(edit rng, ["aim + 5", "4 aim", "gravity", "kick", "9 lowy0", "vy0 - aim", other])
    reset = pick(edit rng, ["button", "button", "1 - button", "1", "lowx0", "{ball} - 10"])
    text.add("integrator {ball} = {number(edit rng, 90)} from {start} reset {reset}\n")
    text.add("scale {ball} 1/{1 << rng.below(3)}\n")
  }

  (text + "spot first, second\n", script)
}

// Each of this patch's comparators is right on its edge, so a scale can tip it. That switches a
// large value on or off, or something that runs away within 200 ticks.
pub fn edgy_patch(seed: u64) -> Text {
  var rng = random.new(seed), text = ""
  for at in 0..=rng.below(4) {
    level = number(edit rng, 400)
    source = if at == 0 or rng.below(2) == 0 { "" } else { "on{rng.below(at)}" }
    switched = pick(edit rng, [
      "summer s{at} = {number(edit rng, 800)} on{at}",
      "summer s{at} = {90 + rng.below(10)} on{at} + {90 + rng.below(10)} on{rng.below(at + 1)}",
      "integrator v{at} = {number(edit rng, 90_000)} on{at}\nintegrator y{at} = 30000 v{at}",
    ])
    text += """
      summer k{at} = {level} {source}
      scale k{at} 1/{1 << rng.below(4)}
      comparator c{at} = k{at} {pick(edit rng, ["<", ">"])} {level}
      summer on{at} = {pick(edit rng, ["c{at}", "1 - c{at}"])}
      {switched}

      """
  }

  text
}

pub fn edgy_trial(seed: u64) -> Trial { trial_of(edgy_patch(seed), 200) }

pub fn game_trial(seed: u64, last_tick: Size) -> Trial {
  (patch_text, controls_text) = game(seed, length_of(last_tick))
  trial_of(patch_text, last_tick, controls_text)
}

pub fn serving_trial(seed: u64, last_tick: Size) -> Trial {
  (patch_text, controls_text) = serving_game(seed, length_of(last_tick))
  trial_of(patch_text, last_tick, controls_text)
}

fn length_of(last_tick: Size) -> Duration { Duration.from_ms(max(last_tick * 1000 / 8192, 600)) }

// A part, a constant or nothing at all, or several added up.
fn side(edit rng: random.Rng, part_count: Size) -> Sum {
  terms = List.filled_by(rng.below(3), _ => {
    if rng.below(3) == 0 {
      return Term { gain: (rng.below(81) - 40) * fixed.one / 2, part: none }
    }

    gain = if rng.below(2) == 0 { fixed.one } else { rng.below(6 * fixed.one) - 3 * fixed.one }
    Term { gain, part: rng.below(part_count) }
  })

  Sum { terms }
}

// Windows often open or close beside a turn's start, a mark or the run's end.
fn edge(edit rng: random.Rng, last_tick: Size) -> Size {
  anywhere = rng.below(last_tick + 1)
  near = [0, anywhere, anywhere.round_down(32), anywhere.round_down(stretch_ticks), last_tick]
  max(near[rng.below(near.size)] + rng.below(5) - 2, 0)
}

// Makes up a dozen watches and expectations for a trial.
pub fn checks(seed: u64, run: Trial) -> List<Check> {
  var rng = random.new(seed)
  count = run.written.parts.size
  List.filled_by(12, at => {
    (one, other) = (edge(edit rng, run.last_tick), edge(edit rng, run.last_tick))
    window = Window {
      first: min(one, other),
      last: if rng.below(3) == 0 { none } else { max(one, other) },
    }

    wish: Wish = match rng.below(7) {
      0 => :always_on
      1 => :never_on
      2 => :sometime_on
      3 => :times(rng.below(3))
      else => :watch(List.filled_by(rng.below(3), _ => rng.below(count)))
    }

    test = Test { greater: side(edit rng, count), lesser: side(edit rng, count) }
    Check { text: "check {at}", test, window, wish }
  })
}
