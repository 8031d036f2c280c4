import ./fixed { one }

fn kind_of(statement: Str) -> Kind { parse("knob a = 0\nknob b = 0\n{statement}").parts[2].kind }

fn just(part: Size) -> Sum { Sum { terms: [Term { gain: one, part }] } }

test "each kind of part" {
  expect kind_of("knob k = -2") == :knob(-2 * one)
  expect kind_of("summer s = b") == :summer(just(1))
  expect kind_of("integrator x = a") == :integrator(just(0), Sum {}, Sum {})
  minus_three = Sum { terms: [Term { gain: -3 * one, part: none }] }
  expect kind_of("integrator x = x from -3 reset b") == :integrator(just(2), minus_three, just(1))
  expect kind_of("integrator x = x from a reset b") == :integrator(just(2), just(0), just(1))
  expect kind_of("comparator c = a > b") == :comparator(just(0), just(1))
  expect kind_of("comparator c = a < b") == :comparator(just(1), just(0))
  expect kind_of("relay r = a if b") == kind_of("relay r = a if b after 8ms")
  expect kind_of("relay r = a if r else b after 0.5s") == :relay(just(0), just(1), just(2), 4096)
}

test "each kind of object" {
  text = """
    knob a = 0
    knob b = 0
    spot a, b if a
    line a, b to b, a if b
    circle b, a radius a if a
    """
  objects = parse(text).objects
  (ab, ba) = (Point { x: just(0), y: just(1) }, Point { x: just(1), y: just(0) })
  expect objects[0] == Object { shape: :spot(ab), gate: just(0) }
  expect objects[1] == Object { shape: :line(ab, ba), gate: just(1) }
  expect objects[2] == Object { shape: :circle(ba, just(0)), gate: just(0) }
  expect parse("spot 1, 2") == parse("spot 1, 2 if 1")
}

test "a sum has gains, signs and constants" {
  terms: List<Term> = [
    Term { gain: -one, part: 0 },
    Term { gain: one / 2, part: 1 },
    Term { gain: -3 * one, part: 0 },
    Term { gain: 7 * one, part: none },
  ]
  expect kind_of("summer s = -a + 0.5 b - 3 * a + 7") == :summer(Sum { terms })
  expect kind_of("summer s=-a+0.5b-3*a+7") == :summer(Sum { terms })
}

test "a line can use a later part, and comments and blank lines are skipped" {
  parts = parse("\u{feff}scale k 1/4\r\n\n# a note\nsummer s = k  # another\n\tknob k = 1").parts
  expect parts == [
    Part { name: "s", line: 4, kind: :summer(just(1)) },
    Part { name: "k", line: 5, kind: :knob(one), scale: 2 },
  ]
}

fn mistake_in(statement: Str) -> Text {
  _ = parse("knob a = 0\n{statement}") catch mistake { return "{mistake.line}: {mistake.message}" }
  "accepted"
}

test mistake_in {
  "dial b = 1"                     => "2: no statement begins with `dial`"
  "summer s = b\nintegrater b = 1" => "3: no statement begins with `integrater`"
  "= 1"                            => "2: expected a statement, but found `=`"
  "knob a = 1"                     => "2: there's already a part named `a`"
  "knob if = 1"                    => "2: `if` is reserved, so it can't name a part"
  "knob 2b = 1"                    => "2: expected a name, but found `2b`"
  "knob b 1"                       => "2: expected `=`, but found `1`"
  "knob b = a"                     => "2: expected a number, but found `a`"
  "knob b = 100001"                => "2: `100001` isn't a number within ±100000 with at most 6 decimal places"
  "summer s = b"                   => "2: there's no part named `b`"
  "summer s = a +"                 => "2: expected a part's name, but the line ends"
  "summer s = a * a"               => "2: expected the end of the line, but found `*`"
  "integrator x = 1 from b + 5"    => "2: there's no part named `b`"
  "integrator x = 1 from reset a"  => "2: expected a part's name, but found `reset`"
  "comparator c = a"               => "2: expected `<` or `>`, but the line ends"
  "relay r = a"                    => "2: expected `if`, but the line ends"
  "relay r = a if a after 5"       => "2: expected `s` or `ms`, but the line ends"
  "relay r = a if a after 0ms"     => "2: a relay needs some time to move"
  "spot a"                         => "2: expected `,`, but the line ends"
  "circle a, a"                    => "2: expected `radius`, but the line ends"
  "scale a 1/3"                    => "2: a scale is 1, 1/2, 1/4 and so on, down to 1/1024"
  "scale a 2"                      => "2: a scale is 1, 1/2, 1/4 and so on, down to 1/1024"
  "scale a 1\nscale a 1/2"         => "3: this part already has a scale"
}

test "a damaged patch is read or refused, and a refusal names one of its lines" (
  position: u8,
  put: Char?,
) {
  var chars = """
    knob a = -1.5
    integrator x = 2 a - x from 3 reset c
    comparator c = x > 4
    relay r = a if c else x after 5ms
    scale x 1/4
    line x, 0 to 1, a if c
    """.char_list()
  at = Int(position) % chars.size
  if put is some(char) { chars[at] = char } else { chars.truncate(at) }
  text = chars.map(char => "{char}").join("")
  line = parse(text).parts.last()?.line catch mistake { mistake.line }
  line_count = text.replace("\r\n", "\n").replace("\r", "\n").lines().size
  expect line is none or (line is some(number) and 1 <= number <= line_count)
}
