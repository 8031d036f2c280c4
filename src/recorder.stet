// Plays a trial, and records the voltages that the beam and a trace need. It's done a reel at a
// time, so that one reel can be used while the next is recorded, and a long run needs no more
// memory.
import parallel
import ./beam { turn_ticks }
import ./coaster { Coaster }
import ./mover { Wave }
import ./output { Output }
import ./taps { Tapped }
import ./trial { Trial }

// A reel is a whole number of the beam's turns. It has about this many voltages at most, unless one
// turn has more.
const reel_volts = 32_768
const most_turns = 256

pub type Interval = Size where it >= 1  // in ticks

// What one island did during a reel. For each turn of the beam there's a wave from each of that
// object's taps that are on this island. Each row has a voltage for each of the island's parts.
pub data Tape { waves: List<Wave> = [], rows: List<i32> = [] }

// The ticks from `start` up to `end`, with a tape for each island.
pub data Reel { start: Size = 0, end: Size = 0, tapes: List<Tape> }

// An object's taps on one island, and the tick of its turn in the beam's first round.
data Cue { tick: Size, parts: List<u32> }

type Track {
  running: Coaster,
  tape: Tape = Tape {},
  width: Size,
  interval: Size,
  next_row: Size,
  cues: List<Cue>,
  next_cue: Size = 0,
  round_start: Size = 0,
  round_ticks: Size,
}

const never_tick: Size = 1 << 56

// Shows `use` each reel in turn, and returns each part's output as the last tick left it. There's a
// row at every multiple of `interval`, if that's given.
pub fn play<E>(
  run: Trial,
  objects: [Tapped],
  interval: Interval?,
  use: nonblocking fn(Reel) fails E,
) -> List<Output> {
  cues = cues_by_island(objects, run.split.all.size)
  var tracks = parallel.filled_by(cues.size, at => Track {
    running: run.start(run.split.all[at]),
    width: run.split.all[at].parts.size,
    interval: interval else never_tick,
    next_row: if interval is none { never_tick } else { 0 },
    cues: cues[at],
    round_ticks: objects.size * turn_ticks,
  })

  length = reel_turns(run, objects, interval) * turn_ticks
  var reel = Reel { tapes: List.filled(tracks.size, Tape {}) }
  while reel.start <= run.last_tick {
    end = min(reel.end + length, run.last_tick + 1)
    _ = parallel.both_complete(
      () => { use(reel) },
      () => { tracks.parallel_each((_, edit track) => track.record(end)) },
    )

    (reel.start, reel.end) = (reel.end, end)
    for at, edit track in tracks { swap(edit track.tape, edit reel.tapes[at]) }
  }

  var outputs = List<List<Output>>()
  for track in take tracks { outputs.push(track.running.outputs()) }
  run.gather(outputs)
}

fn cues_by_island(objects: [Tapped], island_count: Size) -> List<List<Cue>> {
  var cues = List.filled(island_count, List<Cue>())
  for at, object in objects {
    for home in object.taps {
      edit listed = cues[home.island]
      if listed.last()?.tick != at * turn_ticks {
        listed.push(Cue { tick: at * turn_ticks, parts: [] })
      }

      listed[listed.size - 1].parts.push(home.part)
    }
  }

  cues
}

fn reel_turns(run: Trial, objects: [Tapped], interval: Interval?) -> Size {
  taps = objects.sum(object => object.taps.size).ceil_div(max(objects.size, 1))
  width = run.split.all.sum(island => island.parts.size)
  row_volts = if interval is some(ticks) { turn_ticks * width / ticks } else { 0 }
  (reel_volts / (taps * turn_ticks + row_volts + 1)).clamp(1, most_turns)
}

// Records the ticks before `end` on a fresh tape.
fn Track.record(edit self, end: Size) {
  @tape.waves.clear()
  @tape.rows.clear()
  while @cues.get(@next_cue) is some(cue) and @round_start + cue.tick < end {
    start = @round_start + cue.tick
    @record_turn(start, min(start + turn_ticks, end) - 1)
    @next_cue += 1
    if @next_cue == @cues.size { (@next_cue, @round_start) = (0, @round_start + @round_ticks) }
  }

  @go_to(end - 1)
}

inline fn Track.record_turn(edit self, first_tick: Size, last_tick: Size) {
  @go_to(first_tick)
  first_wave = @tape.waves.size
  for part in @cues[@next_cue].parts { @tape.waves.push([i32(@running.volts(part)); turn_ticks]) }
  while @running.tick < last_tick {
    stop = min(@next_row, last_tick)
    @running.watch_to(stop, @cues[@next_cue].parts, edit @tape.waves[first_wave..])
    if stop == @next_row { @record_row() }
  }
}

fn Track.go_to(edit self, tick: Size) {
  while @next_row <= tick {
    @running.go_to(@next_row)
    @record_row()
  }

  @running.go_to(tick)
}

fn Track.record_row(edit self) {
  for part in 0..@width { @tape.rows.push(i32(@running.volts(part))) }
  @next_row += @interval
}
