import ./controls
import ./parser
import ./samples
import ./trial { Trial }
import ./wiring

fn names_by_island(text: Str) -> Text {
  written = parser.parse(text)
  split(Wiring(written)).all
    .map(island => island.parts.map(part => written.parts[part].name).sorted().join(" "))
    .join(", ")
}

test names_by_island {
  "" => ""
  "knob k = 1\nsummer a = k\nsummer b = k\nknob idle = 2" => "a k, b k, idle"
  "integrator a = 1\nintegrator b = 1 reset a\nintegrator c = 1" => "a b, c"
  "integrator a = 1\nintegrator b = 1\nrelay r = 0 if a else b" => "a b r"
}

test "many small pieces share their islands" {
  text = List.filled_by(1000, at => "integrator p{at} = 1").join("\n")
  expect split(Wiring(parser.parse(text))).all.size == 63
}

test "a game's islands end as its whole machine does" (seed: u64) {
  run = samples.game_trial(seed, 3000)
  expect run.final_outputs() == run.run((_, _) => {})
}

test "so do those of any patch" (seed: u64) {
  run = Trial(parser.parse(samples.patch_lines(seed).join("\n")), controls.Controls(), 60)
  expect run.final_outputs() == run.run((_, _) => {})
}
