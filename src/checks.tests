import ./controls

// The words of watches and expectations aren't reserved, so some of these parts have them as names.
const names: List<Text> = ["x", "y", "always", "times", "watch", "expect"]

fn read_checks(text: Str) -> List<Check> {
  controls.parse(text, parser.parse(names.map(name => "knob {name} = 0\n").join("")).parts).checks
}

fn sum_text(sum: Sum) -> Text {
  sum.terms
    .map(term => "{fixed.value_text(term.gain, 1)}{term.part.map(at => names[at]) else ""}")
    .join(" ")
}

// What a line was taken to mean, or what's wrong with it.
fn meaning(line: Str) -> Text {
  found = read_checks(line) catch mistake { return "{mistake.line}: {mistake.message}" }
  Check { test, window, wish, .. } = found[0]
  last = window.last.map(tick => "{tick}") else ""
  "{wish} {sum_text(test.greater)} > {sum_text(test.lesser)} in {window.first}..{last}"
}

test meaning {
  "watch x"                            => "watch([]) 1.0x > 0.5 in 0.."
  "watch 2 x - 1 < y from 1s: y, x, y" => "watch([1, 0, 1]) 1.0y > 2.0x -1.0 in 8192.."
  "watch x>3 to 1ms:x"                 => "watch([0]) 1.0x > 3.0 in 0..9"
  "expect always -x from 1s to 1000ms" => "always_on -1.0x > 0.5 in 8192..8192"
  "expect never 2 from 0.1s to 0.2s"   => "never_on 2.0 > 0.5 in 820..1639"
  "expect sometime x > y"              => "sometime_on 1.0x > 1.0y in 0.."
  "expect 0 times 2 x"                 => "times(0) 2.0x > 0.5 in 0.."
  "expect 100000 times x"              => "times(100000) 1.0x > 0.5 in 0.."
  "at 0.1s expect x < 0"               => "always_on 0.0 > 1.0x in 820..820"
  "expect always always"               => "always_on 1.0always > 0.5 in 0.."
  "expect 2.0 times times"             => "times(2) 1.0times > 0.5 in 0.."
  "at 0s expect 2 times"               => "always_on 2.0times > 0.5 in 0..0"
  "watch watch: expect"                => "watch([5]) 1.0watch > 0.5 in 0.."
}

test "a bad check is refused with its line" {
  wishes = "`always`, `never`, `sometime` or a number of times"
  (line, message) = each(
    ("watch z", "there's no part named `z`"),
    ("watch x: y, z", "there's no part named `z`"),
    ("watch", "expected a part's name, but the line ends"),
    ("watch x:", "expected a part's name, but the line ends"),
    ("watch x: y,", "expected a part's name, but the line ends"),
    ("watch x, y", "expected the end of the line, but found `,`"),
    ("watch x > y > 0", "expected the end of the line, but found `>`"),
    ("watch x to 2s from 1s", "expected the end of the line, but found `from`"),
    ("watch x from 2s to 1s", "`from` can't be later than `to`"),
    ("watch x from 1.00002s to 1.00001s", "`from` can't be later than `to`"),
    ("expect x", "expected {wishes}, but found `x`"),
    ("expect -1 times x", "expected {wishes}, but found `-1`"),
    ("expect 1 time x", "expected `times`, but found `time`"),
    ("expect 2.000001 times x", "a number of times has to be whole"),
    (
      "expect 100001 times x",
      "`100001` isn't a number within ±100000 with at most 6 decimal places",
    ),
    ("expect never x: y", "expected the end of the line, but found `:`"),
    ("at 1s expect x to 2s", "expected the end of the line, but found `to`"),
  )
  expect meaning("watch x\n{line}") == "2: {message}"
}

test "checks keep the file's order, and their text as it was written" {
  text = """
    \tat 2s   expect  x>y\t# later
    at 1s set x to 1
      watch  2*x  <\t1.50   from 1s : y  # a note
    expect never x from 1s to 2s \r
    watch y \t
    """
  expect read_checks(text).map(check => check.text)
    == ["at 2s   expect  x>y", "2*x  <\t1.50", "expect never x from 1s to 2s", "y"]
}
