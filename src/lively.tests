// Makes up small patches with plenty of feedback, always through a delay, and hands that move their
// knobs. Each is given both as text and as what was meant, so a slip in reading it shows too.
import random
import ./helpers { trial_of }
import ./model { Hand }
import ./patch { Kind, Part, Sum, Term }
import ./trial { Trial }

// The part named p3 is `parts[3]`, wherever its line is. The lines are in any order.
pub data Sample { parts: List<Part>, hands: List<Hand>, lines: List<Text>, moves: List<Text> }

// About how long the hands go on for.
pub const busy_ticks = 500

fn number(edit rng: random.Rng, largest: Int) -> (Int, Text) {
  thousandths = if rng.below(4) == 0 {
    1000 * rng.below(largest)
  } else {
    rng.below(1000 * largest)
  }

  text = "{thousandths / 1000}.{(thousandths % 1000).zero_pad(3)}"
  ((thousandths * 16_777_216 + 500) / 1000, text)
}

fn signed(edit rng: random.Rng, largest: Int) -> (Int, Text) {
  (size, text) = number(edit rng, largest)
  if rng.below(2) == 0 { (size, text) } else { (-size, "-{text}") }
}

// The time is cut short, so it's only right once it has been rounded up to a whole tick.
pub fn time(ticks: Int) -> Text {
  nanoseconds = ticks * 1_000_000_000 / 8192
  "{nanoseconds / 1_000_000}.{(nanoseconds % 1_000_000).zero_pad(6)}ms"
}

// A sum of constants and the first `count` parts.
fn sum(edit rng: random.Rng, count: Int, largest_gain: Int) -> (Sum, Text) {
  var terms = List<Term>(), text = ""
  for at in 0..=rng.below(4) {
    part: Size? = if count == 0 or rng.below(4) == 0 { none } else { rng.below(count) }
    (gain, digits) = number(edit rng, largest_gain)
    is_negative = rng.below(2) == 0
    terms.push(Term { gain: if is_negative { -gain } else { gain }, part })
    text.add(if is_negative { " - " } else if at > 0 { " + " } else { " " })
    text.add(if part is some(source) { "{digits} p{source}" } else { digits })
  }

  (Sum { terms }, text)
}

fn part(edit rng: random.Rng, at: Int, count: Int, pace: Int) -> (Kind, Text) {
  (first, first_text) = sum(edit rng, at, 3)
  (second, second_text) = sum(edit rng, at, 3)
  (gate, gate_text) = sum(edit rng, count, 2)
  (input, input_text) = sum(edit rng, count, pace)
  (start, start_text) = signed(edit rng, 110)
  (from, from_text) = if rng.below(2) == 0 {
    (first, first_text)
  } else {
    (Sum { terms: [Term { gain: start, part: none }] }, " {start_text}")
  }

  delay = 1 + rng.below(1 << rng.below(7))
  match rng.below(10) {
    0 | 1 => (:knob(start), "knob p{at} = {start_text}")
    2 => (:summer(first), "summer p{at} ={first_text}")
    3 => (:comparator(first, second), "comparator p{at} ={first_text} >{second_text}")
    4 => (:comparator(second, first), "comparator p{at} ={first_text} <{second_text}")
    5 | 6 => (
      :relay(first, second, gate, delay),
      "relay p{at} ={first_text} if{gate_text} else{second_text} after {time(delay)}",
    )
    7 => (
      :integrator(input, from, gate),
      "integrator p{at} ={input_text} from{from_text} reset{gate_text}",
    )
    else => (:integrator(input, from, Sum {}), "integrator p{at} ={input_text} from{from_text}")
  }
}

// One move often begins just as another ends.
fn Sample.add_hands(edit self, edit rng: random.Rng, knob: Size) {
  var start = rng.below(2) * rng.below(100)
  while start < busy_ticks {
    (target, target_text) = signed(edit rng, 150)
    length = 1 + rng.below(1 << rng.below(9))
    (hand, words): (Hand, Text) = match rng.below(4) {
      0 => (:set(knob, start, target), "set p{knob} to {target_text}")
      1 => (:press(knob, start, length), "press p{knob} for {time(length)}")
      else =>
        (:turn(knob, start, length, target), "turn p{knob} to {target_text} for {time(length)}")
    }

    @hands.push(hand)
    @moves.push("at {time(start)} {words}")
    start += length + rng.below(2) * rng.below(200)
  }
}

// Some overload within a few dozen ticks, and some are calm enough to coast.
pub fn sample(seed: u64) -> Sample {
  var rng = random.new(seed), made = Sample { parts: [], hands: [], lines: [], moves: [] }
  (count, pace) = (1 + rng.below(8), if rng.below(2) == 0 { 900 } else { 30 })
  for at in 0..count {
    (kind, line) = part(edit rng, at, count, pace)
    scale = if rng.below(4) == 0 { rng.below(11) } else { 0 }
    if kind is :knob(_) { made.add_hands(edit rng, at) }
    made.parts.push(Part { name: "p{at}", line: 0, kind, scale })
    made.lines.push(line)
    if scale > 0 { made.lines.push("scale p{at} 1/{1 << scale}") }
  }

  made.shuffle(edit rng)
  made
}

pub fn Sample.shuffle(edit self, edit rng: random.Rng) {
  rng.shuffle(edit @lines)
  rng.shuffle(edit @moves)
}

pub fn Sample.trial(self, last_tick: Size) -> Trial {
  trial_of(@lines.join("\n"), last_tick, @moves.join("\n"))
}
