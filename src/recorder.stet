// Plays a trial, and records the voltages that a trace needs. It's done a reel at a time, so that
// one reel can be used while the next is recorded, and a long run needs no more memory.
import parallel
import ./coaster { Coaster }
import ./output { Output }
import ./trial { Trial }

// A reel has about this many voltages at most, unless its shortest length has more.
const reel_volts = 16_384
const shortest_reel = 32
const longest_reel = 8192

// What one island did during a reel. Each row has a voltage for each of its parts.
pub data Tape { rows: List<i32> = [] }

// The ticks from `start` up to `end`, with a tape for each island.
pub data Reel { start: Size = 0, end: Size = 0, tapes: List<Tape> }

type Track { running: Coaster, width: Size, next_row: Size, tape: Tape = Tape {} }

// Shows `use` each reel in turn, and returns each part's output as the last tick left it. There's a
// row at every multiple of `interval`.
pub fn play<E>(run: Trial, interval: Size, use: nonblocking fn(Reel) fails E) -> List<Output> {
  require interval >= 1

  var tracks = parallel.map(run.split.all, island => {
    Track { running: run.start(island), width: island.parts.size, next_row: 0 }
  })

  length = reel_length(run, interval)
  var reel = Reel { tapes: List.filled(tracks.size, Tape {}) }
  while reel.start <= run.last_tick {
    end = min(reel.end + length, run.last_tick + 1)
    _ = parallel.both_complete(
      () => { use(reel) },
      () => {
        tracks.parallel_each((_, edit track) => track.record(end, interval))
      },
    )

    (reel.start, reel.end) = (reel.end, end)
    for at, edit track in tracks { swap(edit track.tape, edit reel.tapes[at]) }
  }

  var outputs = List<List<Output>>()
  for track in take tracks { outputs.push(track.running.outputs()) }
  run.gather(outputs)
}

fn reel_length(run: Trial, interval: Size) -> Size {
  width = run.split.all.sum(island => island.parts.size) + 1
  (reel_volts * min(interval, longest_reel) / width).clamp(shortest_reel, longest_reel)
}

// Records the ticks before `end` on a fresh tape.
fn Track.record(edit self, end: Size, interval: Size) {
  @tape.rows.clear()
  while @next_row < end {
    @running.go_to(@next_row)
    for part in 0..@width { @tape.rows.push(i32(@running.volts(part))) }
    @next_row += interval
  }

  @running.go_to(end - 1)
}
