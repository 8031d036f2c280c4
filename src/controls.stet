// The players' controls: a script that says when each knob is set, turned or pressed.
import ./checks { Check }
import ./fixed { Number, Time }
import ./lines { Line, Mistake }
import ./parser { Names }
import ./patch { Part }

// A knob goes steadily from wherever it is at tick `start`, and reaches `target` at tick `end`.
pub data Move { start: Size, end: Size, target: Number } where start <= end

// Each knob's moves, by its position among the parts. They're in order, and none overlap.
pub type Controls { moves: Map<Size, Frozen<List<Move>>> = Map() }

// A trial is only given the script, so the checks can't change its game. They're in the file's
// order.
pub data ControlsFile { script: Controls = Controls(), checks: List<Check> = [] }

type Verb = set | turn | press

// One line of a script, which has a hand on its knob from `start` until `end`.
type Gesture { line: Int, knob: Size, verb: Verb, start: Size, end: Size, target: Number }

// No hand touches any knob.
pub fn Controls.new() -> Controls { Controls {} }

pub fn parse(text: Str, parts: [Part]) -> ControlsFile {
  var knobs = Map<Text, Size>(), gestures = List<Gesture>()
  for at, part in parts {
    if part.kind is :knob(_) { knobs[part.name] = at }
  }

  names = Names(parts)
  var statements = lines.statements(text), found = List<Check>()
  for edit line in statements {
    if line.eat("watch") {
      found.push(checks.read_watch(edit line, names))
    } else if line.eat("expect") {
      found.push(checks.read_expectation(edit line, names))
    } else if line.eat("at") {
      time = line.read_time()
      if line.eat("expect") {
        found.push(checks.read_expectation_at(edit line, names, time.ticks()))
      } else {
        gestures.push(read_gesture(edit line, knobs, time))
      }
    } else {
      fail line.expected("`at`, `watch` or `expect`")
    }
  }

  gestures.sort_by(gesture => (gesture.knob, gesture.start, gesture.end))
  var moves = Map<Size, List<Move>>()
  for at, gesture in gestures {
    if gestures.get(at - 1) is some(earlier) and clashes(earlier, gesture) {
      message = "line {earlier.line} is moving `{parts[gesture.knob].name}` at the same time"
      fail Mistake { line: gesture.line, message }
    }

    moves.get_or_insert(gesture.knob, []).append(gesture.moves())
  }

  script = Controls { moves: Map.of_pairs(moves.map((knob, its) => (knob, Frozen.of(its)))) }
  ControlsFile { script, checks: found }
}

// Reads the rest of a line, after `at TIME`.
fn read_gesture(edit line: Line, knobs: Map<Text, Size>, began: Time) -> Gesture {
  start = began.ticks()
  verb = Verb.all.first_where(each => line.peek_word() == each.name)
    else fail line.expected("`set`, `turn`, `press` or `expect`")
  line.need(verb.name)
  name = line.read_word("a knob's name")
  knob = knobs.get(name) else fail line.mistake("there's no knob named `{name}`")

  var target: Number = fixed.one, end = start
  if verb is :set | :turn {
    line.need("to")
    target = line.read_number()
  }

  if verb is :turn | :press {
    line.need("for")
    length = line.read_time()
    if length.ticks() == 0 { fail line.mistake("a {verb.name} has to take some time") }

    // Even a move that begins and ends between the same two ticks is seen for one.
    end = max(began.plus(length).ticks(), start + 1)
  }

  line.need_end()
  Gesture { line: line.number, knob, verb, start, end, target }
}

// One gesture may begin just as another ends, but a knob can't be set twice at once.
fn clashes(earlier: Gesture, later: Gesture) -> Bool {
  earlier.knob == later.knob and (later.start < earlier.end or later.end == earlier.start)
}

fn Gesture.moves(self) -> List<Move> {
  match @verb {
    :set | :turn => [Move { start: @start, end: @end, target: @target }]
    :press => [
      Move { start: @start, end: @start, target: @target },
      Move { start: @end, end: @end, target: 0 },
    ]
  }
}

// The tick at which the last hand leaves its knob.
pub fn Controls.last_tick(self) -> Size {
  var latest: Size = 0
  for _, moves in @moves {
    for move in moves { latest = max(latest, move.end) }
  }

  latest
}

// The latest tick that a move ends at or that a check names.
pub fn ControlsFile.last_tick(self) -> Size {
  max(@script.last_tick(), @checks.map(check => check.window.last_named()).max() else 0)
}

// A knob, partway through its moves.
pub type Knob { pub readonly resting: Number, moves: Frozen<List<Move>>, finished: Size = 0 }

pub fn Controls.knob(self, part: Size, start: Number) -> Knob {
  Knob { resting: start, moves: @moves.get(part) else Frozen.of(List<Move>()) }
}

// The knob once the moves that have ended by a tick are behind it.
pub spec fn Knob.at(self, tick: Size) -> Knob {
  decreases @moves.size - @finished
  claim result.next_move() is none or (result.next_move() is some(move) and tick < move.end)

  move = @moves.get(@finished) else return self
  if tick < move.end { return self }
  Knob { resting: move.target, moves: @moves, finished: @finished + 1 }.at(tick)
}

// Its setting at that tick. Part of a turn is rounded toward where the turn began.
pub spec fn Knob.setting(self, tick: Size) -> Int {
  move = @next_move() else return @resting
  if not move.start <= tick < move.end { return @resting }
  @resting + (move.target - @resting) * (tick - move.start) / (move.end - move.start)
}

// Returns the knob's setting at a tick, which mustn't be earlier than the last one asked about.
pub inline fn Knob.setting_at(edit self, tick: Size) -> Int {
  claim self == (old self).at(tick) and result == @setting(tick)

  while @moves.get(@finished) is some(move) and move.start <= tick {
    if tick < move.end {
      turned = (move.target - @resting).mul_div(tick - move.start, move.end - move.start, :down)
        else panic("part of a turn is less than all of it")
      return @resting + turned
    }

    @resting = move.target
    @finished += 1
  }

  @resting
}

// The move that's under way or comes next, as of the last tick that was asked about.
pub fn Knob.next_move(self) -> Move? { @moves.get(@finished) }

// Passes over the moves that have ended by a tick, without visiting each.
pub fn Knob.skip_to(edit self, tick: Size) {
  @finished = @moves.partition_point(move => move.end <= tick)
  if @moves.get(@finished - 1) is some(last) { @resting = last.target }
}
