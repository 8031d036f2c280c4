// Reads a patch file. README.md describes the language.
import ./fixed
import ./lines { Line }
import ./patch { Delay, Kind, Object, Part, Patch, Point, Shape, Sum, Term }

type Statement = part(PartWord) | object(ShapeWord) | scale
type ShapeWord = spot | line | circle
type PartWord = knob | summer | integrator | comparator | relay

// These words can follow a sum, so `2 from` would have two meanings if a part had one as its name.
const reserved: List<Text> = ["after", "else", "from", "if", "radius", "reset", "to"]

const default_delay = 66  // 8 ms

// Each part's position, by its name.
pub type Names { positions: Map<Text, Size> }

pub fn Names.new(parts: [Part]) -> Names {
  var positions = Map<Text, Size>()
  for at, part in parts { positions[part.name] = at }

  Names { positions }
}

pub fn parse(text: Str) -> Patch {
  names = declared_names(text)
  var parts = List<Part>(), objects = List<Object<Sum>>(), scales = Map<Size, fixed.Scale>()
  var statements = lines.statements(text)
  for edit line in statements {
    match read_statement(edit line) {
      :part(word) => {
        name = line.read_word("a name")
        line.need("=")
        parts.push(Part { name, line: line.number, kind: names.read_kind(edit line, word) })
      }
      :object(word) => objects.push(names.read_object(edit line, word))
      :scale => {
        part = names.read_part(edit line)
        if scales.has(part) { fail line.mistake("this part already has a scale") }
        scales[part] = line.read_scale()
      }
    }

    line.need_end()
  }

  for part, scale in scales { parts[part].scale = scale }

  Patch { parts, objects }
}

// Names are gathered first, so that a line can use a part that comes later in the file.
fn declared_names(text: Str) -> Names {
  var positions = Map<Text, Size>()
  var statements = lines.statements(text)
  for edit line in statements {
    if read_statement(edit line) is not :part(_) { continue }
    name = line.read_word("a name")
    if reserved.has(name) {
      fail line.mistake("`{name}` is reserved, so it can't name a part")
    }

    if positions.has(name) { fail line.mistake("there's already a part named `{name}`") }
    positions.put(name, positions.size)
  }

  Names { positions }
}

fn read_statement(edit line: Line) -> Statement {
  word = line.read_word("a statement")
  if PartWord.from_name(word) is some(part) { return :part(part) }
  if ShapeWord.from_name(word) is some(shape) { return :object(shape) }
  if word == "scale" { return :scale }
  fail line.mistake("no statement begins with `{word}`")
}

fn Names.read_kind(self, edit line: Line, word: PartWord) -> Kind {
  match word {
    :knob => :knob(line.read_number())
    :summer => :summer(@read_sum(edit line))
    :integrator => {
      input = @read_sum(edit line)
      start = @read_clause(edit line, "from")
      :integrator(input, start, @read_clause(edit line, "reset"))
    }
    :comparator => {
      left = @read_sum(edit line)
      if line.eat(">") { return :comparator(left, @read_sum(edit line)) }
      if line.eat("<") { return :comparator(@read_sum(edit line), left) }
      fail line.expected("`<` or `>`")
    }
    :relay => {
      pulled = @read_sum(edit line)
      line.need("if")
      coil = @read_sum(edit line)
      released = @read_clause(edit line, "else")
      ticks = if line.eat("after") { line.read_time().ticks() } else { default_delay }
      delay = Delay.of(ticks) else fail line.mistake("a relay needs some time to move")
      :relay(pulled, released, coil, delay)
    }
  }
}

fn Names.read_object(self, edit line: Line, word: ShapeWord) -> Object<Sum> {
  first = @read_point(edit line)
  shape: Shape<Sum> = match word {
    :spot => :spot(first)
    :line => {
      line.need("to")
      :line(first, @read_point(edit line))
    }
    :circle => {
      line.need("radius")
      :circle(first, @read_sum(edit line))
    }
  }

  always_on = Sum { terms: [Term { gain: fixed.one, part: none }] }
  Object { shape, gate: if line.eat("if") { @read_sum(edit line) } else { always_on } }
}

fn Names.read_point(self, edit line: Line) -> Point<Sum> {
  x = @read_sum(edit line)
  line.need(",")
  Point { x, y: @read_sum(edit line) }
}

// Reads a keyword and its sum. If they're left out, the sum is zero.
fn Names.read_clause(self, edit line: Line, keyword: Str) -> Sum {
  if line.eat(keyword) { @read_sum(edit line) } else { Sum {} }
}

pub fn Names.read_sum(self, edit line: Line) -> Sum {
  var terms = List<Term>(), is_negative = line.eat("-")
  loop {
    term = @read_term(edit line)
    terms.push(if is_negative { term.negated() } else { term })
    is_negative = line.eat("-")
    if not is_negative and not line.eat("+") { return Sum { terms } }
  }
}

// Reads `x`, `2 x`, `2 * x` or `2`.
fn Names.read_term(self, edit line: Line) -> Term {
  if not line.is_at_number() { return Term { gain: fixed.one, part: @read_part(edit line) } }
  gain = line.read_number()
  Term { gain, part: if line.eat("*") or is_at_name(line) { @read_part(edit line) } else { none } }
}

fn is_at_name(line: Line) -> Bool { line.peek_word() is some(word) and not reserved.has(word) }

pub fn Names.read_part(self, edit line: Line) -> Size {
  if not is_at_name(line) { fail line.expected("a part's name") }
  name = line.read_word("a part's name")
  @positions.get(name) else fail line.mistake("there's no part named `{name}`")
}
