// Reads the words, numbers and times of a file that has one statement on each line.
import scan
import ./fixed { Number, Time, TimeUnit }

const digits = ascii_set("0123456789.")
const letters = ascii_set_where(c => c is 'a'..='z' | 'A'..='Z' | '0'..='9' | '_')

// Something that's wrong with a line of a file. Lines are counted from 1.
pub data Mistake { line: Int, message: Text }

// A line, and how far it has been read.
pub type Line { pub readonly number: Int, scanner: scan.Scanner }

// Returns the lines that hold more than blanks and comments. A line ends with LF, CR LF or CR.
pub fn statements(text: Str) -> List<Line> {
  var found = List<Line>(), number = 0
  for up_to_line_feed in text.trim_prefix("\u{feff}").lines() {
    for whole in up_to_line_feed.split('\r') {
      number += 1
      (code, _) = whole.cut('#')
      if not code.is_blank() { found.push(Line { number, scanner: scan.new(code) }) }
    }
  }

  found
}

pub fn Line.mistake(self, message: Str) -> Mistake { Mistake { line: @number, message } }

pub fn Line.expected(self, what: Str) -> Mistake {
  next = @scanner.rest.words().first() else return @mistake("expected {what}, but the line ends")
  @mistake("expected {what}, but found `{next}`")
}

// How far the line has been read.
pub fn Line.offset(self) -> Size { @scanner.offset() }

// What has been read since an offset, without its outer blanks.
pub fn Line.text_since(self, start: Size) -> Text { @scanner.text_since(start).trim() }

// Consumes a word or a sign if it comes next.
pub fn Line.eat(edit self, token: Str) -> Bool {
  if letters.has(token[0]) {
    @scanner.eat_keyword(token, letters)
  } else {
    @scanner.eat_token(token)
  }
}

pub fn Line.need(edit self, token: Str) {
  if not @eat(token) { fail @expected("`{token}`") }
}

pub fn Line.need_end(self) {
  if not @scanner.rest.is_blank() { fail @expected("the end of the line") }
}

// Returns the word that comes next, without consuming it.
pub fn Line.peek_word(self) -> Text? {
  rest = @scanner.rest.trim_start()
  word = rest[..rest.skip(0, letters)]
  if word.is_empty() or word[0].is_digit() { none } else { word }
}

pub fn Line.read_word(edit self, what: Str) -> Text {
  word = @peek_word() else fail @expected(what)
  @need(word)
  word
}

pub fn Line.is_at_number(self) -> Bool {
  @scanner.rest.trim_start().get(0) is some(next) and digits.has(next)
}

fn Line.read_digits(edit self, what: Str) -> Text {
  if not @is_at_number() { fail @expected(what) }
  @scanner.eat_word(digits)
}

pub fn Line.read_number(edit self) -> Number {
  sign = if @eat("-") { "-" } else { "" }
  text = "{sign}{@read_digits("a number")}"
  fixed.read_number(text) else fail @mistake(
    "`{text}` isn't a number within ±{fixed.max_number} with at most 6 decimal places"
  )
}

// Reads a time such as `1.5s` or `8ms`.
pub fn Line.read_time(edit self) -> Time {
  text = @read_digits("a time, such as 1.5s or 8ms")
  unit: TimeUnit = if @eat("s") {
    :s
  } else if @eat("ms") {
    :ms
  } else {
    fail @expected("`s` or `ms`")
  }

  fixed.read_time(text, unit) else fail @mistake(
    "`{text}` isn't a number up to {fixed.max_number} with at most 6 decimal places"
  )
}

// Reads a scale such as `1/4`.
pub fn Line.read_scale(edit self) -> fixed.Scale {
  numerator = @read_digits("a scale, such as 1/4")
  divisor = if @eat("/") { @read_digits("a divisor").to_int() } else { 1 }
  if numerator == "1" and divisor is some(whole) and fixed.scale_of(whole) is some(scale) {
    return scale
  }

  fail @mistake("a scale is 1, 1/2, 1/4 and so on, down to {fixed.scale_text(fixed.max_scale)}")
}
