import ./parser

fn names_by_island(text: Str) -> Text {
  written = parser.parse(text)
  split(Wiring(written)).all
    .map(island => island.parts.map(part => written.parts[part].name).sorted().join(" "))
    .join(", ")
}

test names_by_island {
  "" => ""
  "knob k = 1\nsummer a = k\nsummer b = k\nknob idle = 2" => "a k, b k, idle"
  "integrator a = 1\nintegrator b = 1 reset a\nintegrator c = 1" => "a b, c"
  "integrator a = 1 from b\nintegrator b = 1 from k\nintegrator c = 1 from k\nknob k = 1" => "a b k, c k"
  "integrator a = 1\nintegrator b = 1\nrelay r = 0 if a else b" => "a b r"
}

test "logic that depends only on knobs is copied, and doesn't join its readers" {
  panel = "relay latch = 1 if late + latch\nsummer late = 2 k\nknob k = 1\n"
  readers = "integrator a = latch\nintegrator b = latch"
  expect names_by_island(panel + readers) == "a k latch late, b k latch late"

  chain = List.filled_by(8, at => "summer s{at + 1} = s{at}\n").join("") + "knob s0 = 1\n"
  expect not names_by_island(chain + "integrator a = s8\nintegrator b = s8").contains(",")
}

test "many small pieces share their islands" {
  text = List.filled_by(1000, at => "integrator p{at} = 1").join("\n")
  expect split(Wiring(parser.parse(text))).all.size == 63
}
