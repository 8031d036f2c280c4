// The lines of a controls file that only look at the game: its watches and expectations.
import ./fixed
import ./lines { Line }
import ./parser { Names }
import ./patch { Sum, Term }

// It's on while one sum is above the other, in the game's units.
pub data Test { greater: Sum, lesser: Sum }

// No number in a file is any larger.
pub type Times = Int where 0 <= it <= fixed.max_number

// What a line wants of its test. `at TIME expect` wants it always on, in a window of one tick.
pub type Wish =
  | watch(named: List<Size>)  // positions in the patch's parts
  | always_on
  | never_on
  | sometime_on
  | times(Times)

// The ticks from `first` through `last`, or else through the end of the run.
pub data Window { first: Size, last: Size? }

// `text` is what the report shows: a watch's test, or an expectation's whole line.
pub data Check { text: Text, test: Test, window: Window, wish: Wish }

// The latest tick that the line names, or 0 if it names none.
pub fn Window.last_named(self) -> Size { @last else @first }

// Each of these three reads the rest of a line, after `watch`, `expect` or `at TIME expect`.
pub fn read_watch(edit line: Line, names: Names) -> Check {
  start = line.offset()
  test = read_test(edit line, names)
  text = line.text_since(start)
  window = read_window(edit line)
  var named = List<Size>()
  while line.eat(if named.is_empty() { ":" } else { "," }) {
    named.push(names.read_part(edit line))
  }

  line.need_end()
  Check { text, test, window, wish: :watch(named) }
}

pub fn read_expectation(edit line: Line, names: Names) -> Check {
  wish = read_wish(edit line)
  test = read_test(edit line, names)
  window = read_window(edit line)
  line.need_end()
  Check { text: line.text_since(0), test, window, wish }
}

pub fn read_expectation_at(edit line: Line, names: Names, tick: Size) -> Check {
  test = read_test(edit line, names)
  line.need_end()
  Check {
    text: line.text_since(0),
    test,
    window: Window { first: tick, last: tick },
    wish: :always_on,
  }
}

fn read_wish(edit line: Line) -> Wish {
  if line.eat("always") { return :always_on }
  if line.eat("never") { return :never_on }
  if line.eat("sometime") { return :sometime_on }
  if not line.is_at_number() {
    fail line.expected("`always`, `never`, `sometime` or a number of times")
  }

  number = line.read_number()
  line.need("times")
  if number % fixed.one != 0 { fail line.mistake("a number of times has to be whole") }
  :times(number / fixed.one)
}

fn read_test(edit line: Line, names: Names) -> Test {
  left = names.read_sum(edit line)
  if line.eat(">") {
    return Test { greater: left, lesser: names.read_sum(edit line) }
  }

  if line.eat("<") {
    return Test { greater: names.read_sum(edit line), lesser: left }
  }

  Test { greater: left, lesser: Sum { terms: [Term { gain: fixed.on_threshold, part: none }] } }
}

fn read_window(edit line: Line) -> Window {
  from = if line.eat("from") { line.read_time() } else { fixed.Time.zero() }
  if not line.eat("to") { return Window { first: from.ticks(), last: none } }
  to = line.read_time()
  if from.is_after(to) { fail line.mistake("`from` can't be later than `to`") }
  Window { first: from.ticks(), last: to.ticks() }
}
