import ./parser

fn parse_script(text: Str) -> Controls {
  parse(text, parser.parse("knob k = 0\nknob other = 0\nsummer s = k").parts).script
}

// Returns the setting of k, which starts at 5, at each whole second.
fn settings(script: Str) -> Text {
  var knob = parse_script(script).knob(0, 5 * fixed.one)
  List.filled_by(7, second => fixed.value_text(knob.setting_at(second * 8192), 1)).join(" ")
}

test settings {
  ""                                        => "5.0 5.0 5.0 5.0 5.0 5.0 5.0"
  "at 2s set k to -3\nat 2s set other to 9" => "5.0 5.0 -3.0 -3.0 -3.0 -3.0 -3.0"
  "at 1s turn k to -1 for 4s"               => "5.0 5.0 3.5 2.0 0.5 -1.0 -1.0"
  "at 1s press k for 2s"                    => "5.0 1.0 1.0 0.0 0.0 0.0 0.0"
  "at 2s press k for 2s\nat 0s press k for 2s" => "1.0 1.0 1.0 1.0 0.0 0.0 0.0"
  "at 1s turn k to 2 for 2s\nat 1s set k to 0" => "5.0 0.0 1.0 2.0 2.0 2.0 2.0"
  "at 2s set k to 0\nat 0s turn k to 7 for 2s" => "5.0 6.0 0.0 0.0 0.0 0.0 0.0"
}

expect parse_script("at 3s set other to 1\nat 1s press k for 4s").last_tick() == 5 * 8192

test "the longest and widest turn" {
  var knob = parse_script("at 0s turn k to 100000 for 100000s").knob(0, -100_000 * fixed.one)
  expect knob.setting_at(75_000 * 8192) == 50_000 * fixed.one
}

fn mistake_in(script: Str) -> Text {
  _ = parse_script(script) catch mistake { return "{mistake.line}: {mistake.message}" }
  "accepted"
}

test mistake_in {
  "set k to 1"              => "1: expected `at`, `watch` or `expect`, but found `set`"
  "at -1s set k to 1"       => "1: expected a time, such as 1.5s or 8ms, but found `-1s`"
  "at 1s push k"            => "1: expected `set`, `turn`, `press` or `expect`, but found `push`"
  "at 1s set s to 1"        => "1: there's no knob named `s`"
  "at 1s set k to 1 for 1s" => "1: expected the end of the line, but found `for`"
  "at 1s press k for 0s"    => "1: a press has to take some time"
}

test "two hands can't be on one knob" {
  script = each(
    "at 1s set k to 1\nat 1s set k to 2",
    "at 1s press k for 2s\nat 2s press k for 2s",
    "at 1s turn k to 1 for 2s\nat 2s set k to 2",
  )
  expect mistake_in(script) == "2: line 1 is moving `k` at the same time"
}

test "the latest and longest move" {
  script = parse_script("at 100000s press k for 100000s")
  expect script.last_tick() == 200_000 * 8192
}

test "a move may begin as another ends, even between two ticks" {
  script = "at 0.1s turn k to 7 for 0.1s\nat 0.2s turn k to 2 for 0.1s"
  expect mistake_in(script) == "accepted"
  expect settings(script) == "5.0 2.0 2.0 2.0 2.0 2.0 2.0"
}

// The next tests choose times as a student does, with no thought of ticks.
type Beat = Int where 1 <= it <= 2000  // in milliseconds
type Beats = Int where 0 <= it <= 6

data Written { verb: Verb, start: Beats, extra: Beats }

fn Written.end(self) -> Int {
  if @verb is :set { @start } else { @start + 1 + @extra }
}

fn Written.line(self, beat: Beat) -> Text {
  (at, length) = ("at {@start * beat}ms", "for {(@end() - @start) * beat}ms")
  match @verb {
    :set => "{at} set k to 2"
    :turn => "{at} turn k to 2 {length}"
    :press => "{at} press k {length}"
  }
}

fn Written.overlaps(self, other: Written) -> Bool {
  if @verb is :set and other.verb is :set { return @start == other.start }
  @start < other.end() and other.start < @end()
}

test "moves are refused just when they overlap as they're written" (
  beat: Beat,
  moves: [Written; 3],
) {
  [a, b, c] = moves
  (script, is_clash) = each(
    ([a, b].map(move => move.line(beat)).join("\n"), a.overlaps(b)),
    (
      moves.map(move => move.line(beat)).join("\n"),
      a.overlaps(b) or a.overlaps(c) or b.overlaps(c),
    ),
  )
  expect (mistake_in(script) != "accepted") == is_clash
}

type Micros = Int where 1 <= it <= 100_000_000

fn first_tick_from(micros: Int) -> Size { (micros * 8192 + 999_999) / 1_000_000 }

test "a move keeps to its written times, and lasts at least a tick" (start: Micros, span: Micros) {
  length = each(span, 1 + span % 300)
  at = "at {start / 1_000_000}.{(start % 1_000_000).zero_pad(6)}s"
  time = "for {length / 1000}.{(length % 1000).zero_pad(3)}ms"
  first = first_tick_from(start)
  end = max(first_tick_from(start + length), first + 1)

  var pressed = parse_script("{at} press k {time}").knob(0, 0)
  expect [first - 1, first, end - 1, end].map(tick => pressed.setting_at(tick))
    == [0, fixed.one, fixed.one, 0]

  var turned = parse_script("{at} turn k to 1 {time}").knob(0, 0)
  expect turned.setting_at(first) == 0
  expect turned.setting_at(end - 1) < fixed.one and turned.setting_at(end) == fixed.one
}
