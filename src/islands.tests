import ./parser

fn names_by_island(text: Str) -> Text {
  written = parser.parse(text)
  split(Wiring(written)).all
    .map(island => island.parts.map(part => written.parts[part].name).sorted().join(" "))
    .join(", ")
}

test names_by_island {
  "" => ""
  "knob k = 1\nsummer a = k\nsummer b = k\nknob idle = 2" => "a k, b k, idle"
  "integrator a = 1\nintegrator b = 1 reset a\nintegrator c = 1" => "a b, c"
  "integrator a = 1\nintegrator b = 1\nrelay r = 0 if a else b" => "a b r"
}

test "many small pieces share their islands" {
  text = List.filled_by(1000, at => "integrator p{at} = 1").join("\n")
  expect split(Wiring(parser.parse(text))).all.size == 63
}
