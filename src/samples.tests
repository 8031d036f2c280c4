// Makes up patches for the tests. They have plenty of feedback, but always through a delay.
import random

fn number(edit rng: random.Rng, largest: Int) -> Text { "{rng.below(largest)}.{rng.below(1000)}" }

// A sum of constants and the first `count` parts.
fn sum(edit rng: random.Rng, count: Int, largest_gain: Int) -> Text {
  var text = number(edit rng, 2)
  if count == 0 { return text }
  for _ in 0..=rng.below(3) {
    sign = if rng.below(2) == 0 { "+" } else { "-" }
    text.add(" {sign} {number(edit rng, largest_gain)} p{rng.below(count)}")
  }

  text
}

fn part(edit rng: random.Rng, at: Int, count: Int) -> Text {
  match rng.below(6) {
    0 => "knob p{at} = {number(edit rng, 120)}"
    1 => "summer p{at} = {sum(edit rng, at, 3)}"
    2 => "comparator p{at} = {sum(edit rng, at, 2)} < {sum(edit rng, at, 2)}"
    3 => {
      contacts = "{sum(edit rng, at, 3)} if {sum(edit rng, count, 2)} else {sum(edit rng, at, 3)}"
      "relay p{at} = {contacts} after 0.{1 + rng.below(9)}ms"
    }
    4 => "integrator p{at} = {sum(edit rng, count, 900)} reset {sum(edit rng, count, 2)}"
    else => "integrator p{at} = {sum(edit rng, count, 900)} from -{number(edit rng, 110)}"
  }
}

// Returns the lines of a patch, which is lively enough to overload within a few dozen ticks.
pub fn patch_lines(seed: u64) -> List<Text> {
  var rng = random.new(seed), made = List<Text>()
  count = 1 + rng.below(8)
  for at in 0..count {
    made.push(part(edit rng, at, count))
    if rng.below(4) == 0 { made.push("scale p{at} 1/{1 << rng.below(11)}") }
  }

  rng.shuffle(edit made)
  made
}
