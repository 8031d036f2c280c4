// Replays a stretch of a run, and records the voltages that the beam and a trace need. It's done a
// reel at a time, so that the tapes stay in the cache.
import ./beam { turn_ticks }
import ./coaster { Coaster }
import ./mover { Wave }
import ./survey { Bookmark, Survey }
import ./taps { Tapped }
import ./trial { Trial }

// A reel is a whole number of the beam's turns. It has about this many voltages at most, unless one
// turn has more.
const reel_volts = 16_384
const most_turns = 256

pub type Interval = Size where it >= 1  // in ticks

// The ticks at which every part is recorded.
pub data Rows { first_tick: Size, interval: Interval }

// What one island did during a reel. For each turn of the beam there's a wave from each of that
// object's taps that are on this island. Each row has a voltage for each of the island's parts.
pub data Tape { waves: List<Wave> = [], rows: List<i32> = [] }

// The ticks from `start` up to `end`, with a tape for each island.
pub data Reel { start: Size = 0, end: Size = 0, tapes: List<Tape> }

// An object's taps on one island, and the tick of its turn in the beam's first round.
data Cue { tick: Size, parts: List<u32> }

type Track {
  island: Size,
  running: Coaster,
  width: Size,
  interval: Size,
  next_row: Size,
  cues: List<Cue>,
  next_cue: Size,
  round_start: Size,
  round_ticks: Size,
}

const never_tick: Size = 1 << 56

// Shows `use` each reel from a bookmark up to the tick `end`. If there are objects, the bookmark
// has to be at the start of a turn.
pub fn play(
  shown: Survey,
  from: Bookmark,
  end: Size,
  objects: [Tapped],
  rows: Rows?,
  use: fn(Reel),
) {
  all_islands = shown.run.split.all
  round_ticks = max(objects.size, 1) * turn_ticks
  round_start = from.tick.round_down(round_ticks)
  var tracks = List<Track>()
  for island, cues in cues_by_island(objects, all_islands.size) {
    if cues.is_empty() and rows is none { continue }
    tracks.push(Track {
      island,
      running: shown.resume(from, island),
      width: all_islands[island].parts.size,
      interval: rows?.interval else never_tick,
      next_row: rows?.first_tick else never_tick,
      next_cue: cues.partition_point(cue => round_start + cue.tick < from.tick),
      cues,
      round_start,
      round_ticks,
    })
  }

  length = reel_turns(shown.run, objects, rows?.interval) * turn_ticks
  var reel = Reel { end: from.tick, tapes: List.filled(all_islands.size, Tape {}) }
  while reel.end < end {
    (reel.start, reel.end) = (reel.end, min(reel.end + length, end))
    for edit track in tracks { track.record(reel.end, edit reel.tapes[track.island]) }
    use(reel)
  }
}

fn cues_by_island(objects: [Tapped], island_count: Size) -> List<List<Cue>> {
  var cues = List.filled(island_count, List<Cue>())
  for at, object in objects {
    for home in object.taps {
      edit listed = cues[home.island]
      if listed.last()?.tick != at * turn_ticks {
        listed.push(Cue { tick: at * turn_ticks, parts: [] })
      }

      listed[listed.size - 1].parts.push(home.part)
    }
  }

  cues
}

fn reel_turns(run: Trial, objects: [Tapped], interval: Interval?) -> Size {
  taps = objects.sum(object => object.taps.size).ceil_div(max(objects.size, 1))
  width = run.split.all.sum(island => island.parts.size)
  row_volts = if interval is some(ticks) { turn_ticks * width / ticks } else { 0 }
  (reel_volts / (taps * turn_ticks + row_volts + 1)).clamp(1, most_turns)
}

// Records the ticks before `end` over what the tape had.
fn Track.record(edit self, end: Size, edit tape: Tape) {
  tape.waves.clear()
  tape.rows.clear()
  while not @cues.is_empty() {
    if @next_cue == @cues.size { (@next_cue, @round_start) = (0, @round_start + @round_ticks) }
    start = @round_start + @cues[@next_cue].tick
    if start >= end { break }
    @record_turn(start, min(start + turn_ticks, end) - 1, edit tape)
    @next_cue += 1
  }

  @record_rows(end - 1, edit tape.rows)
}

inline fn Track.record_turn(edit self, first_tick: Size, last_tick: Size, edit tape: Tape) {
  @record_rows(first_tick, edit tape.rows)
  @running.go_to(first_tick)
  first_wave = tape.waves.size
  for part in @cues[@next_cue].parts { tape.waves.push([i32(@running.volts(part)); turn_ticks]) }
  while @running.tick < last_tick {
    stop = min(@next_row, last_tick)
    @running.watch_to(stop, @cues[@next_cue].parts, edit tape.waves[first_wave..])
    @record_rows(stop, edit tape.rows)
  }
}

inline fn Track.record_rows(edit self, last_tick: Size, edit rows: List<i32>) {
  while @next_row <= last_tick {
    @running.go_to(@next_row)
    for part in 0..@width { rows.push(i32(@running.volts(part))) }
    @next_row += @interval
  }
}
