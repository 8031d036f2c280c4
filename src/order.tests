import ./parser

// Returns the names in the evaluation list, or else the loop.
fn sorted_names(text: Str) -> Text {
  parts = parser.parse(text).parts
  list = evaluation_list(parts) catch mistake {
    return mistake.message.trim_prefix("nothing delays the feedback ").cut(';').0
  }

  list.map(at => parts[at].name).join(" ")
}

test sorted_names {
  ""                                       => ""
  "summer c = b + a\nsummer b = a\nknob a = 1" => "a b c"
  "summer a = x\nintegrator x = a reset a" => "x a"
  "summer a = r\nrelay r = 1 if a"         => "r a"
  "integrator x = 1 from s\nsummer s = y\nintegrator y = x reset x" => "y s x"
  "integrator x = 1 from r\nrelay r = 1 if x" => "r x"
  "integrator x = 1 from x"                => "loop x -> x"
  "integrator x = 1 from r\nrelay r = x if 1" => "loop x -> r -> x"
  "summer a = a"                           => "loop a -> a"
  "summer a = 0 a"                         => "loop a -> a"
  "summer out = a\nsummer a = c\ncomparator b = 0 > a\nrelay c = 1 if 1 else b" => "loop a -> b -> c -> a"
}

// Each way that a part can use two others, A and B, and whether each acts within the tick.
table Form   | text: Str                         | a_is_instant: Bool | b_is_instant: Bool {
  knob       | "knob N = 0"                      | false              | false
  summer     | "summer N = A - B"                | true               | true
  integrator | "integrator N = A reset B"        | false              | false
  served     | "integrator N = B from A reset B" | true               | false
  comparator | "comparator N = A > B"            | true               | true
  pulled     | "relay N = A if B"                | true               | false
  released   | "relay N = 1 if A else B"         | false              | true
}

type Drawn = List<(Form, u8, u8)> where it.size <= 8

test "a patch gets an order that works, or a loop that's really there" (drawn: Drawn) {
  var text = "", wires = List<(Text, Text)>()
  for at, (form, first, second) in drawn {
    (name, a, b) = ("p{at}", "p{Int(first) % drawn.size}", "p{Int(second) % drawn.size}")
    text.add(form.text.replace("N", name).replace("A", a).replace("B", b) + "\n")
    if form.a_is_instant { wires.push((a, name)) }
    if form.b_is_instant { wires.push((b, name)) }
  }

  answer = sorted_names(text)
  names = answer.words().filter(word => word.starts_with("p")).map(word => "{word}")
  if answer.starts_with("loop") {
    expect names.size >= 2 and names.first() == names.last()
    for at in 1..names.size { expect wires.has((names[at - 1], names[at])) }
  } else {
    expect names.sorted() == List.filled_by(drawn.size, at => "p{at}")
    for (source, target) in wires {
      expect names.find(source) is some(early) and names.find(target) is some(late) and early < late
    }
  }
}
