// Makes a run's film and its trace. The run is cut into stretches, which the cores take as they
// come free, and the pieces that they make are passed on in order.
import cores
import ./blocks { Blocks }
import ./film { Film }
import ./gif
import ./recorder { Interval, Rows }
import ./survey { Bookmark, Survey, stretch_ticks }
import ./taps { Tapped }
import ./trace { Trace }

// The next bytes of each file.
pub data Piece { film: Blocks = Blocks(), trace: Blocks = Blocks() }

// A stretch of a trace has about this many values at most, unless a few rows have more.
const stretch_values = 1 << 18
const fewest_rows = 8

// Adds each piece to `out`, and returns that. There's a trace if it's given an interval.
pub fn make<Out: Owned, E: Copy>(
  shown: Survey,
  has_film: Bool,
  interval: Interval?,
  take out: Out,
  add: concurrent fn(edit Out, take Piece) fails E,
) -> Out {
  ticks = interval else return pass(shown, has_film, none, stretch_ticks, out, add)
  rows = max(stretch_values / (shown.run.written.parts.size + 2), fewest_rows)
  if stretch_ticks / ticks <= rows { return pass(shown, has_film, ticks, stretch_ticks, out, add) }

  // So dense a trace needs stretches that are too short for a film.
  filmed = if has_film { pass(shown, true, none, stretch_ticks, out, add) } else { out }
  pass(shown, false, ticks, rows * ticks, filmed, add)
}

// The ticks from `start` up to `end`, and where to take up the run for them.
data Stretch { from: Bookmark, start: Size = 0, end: Size = 0 }

fn pass<Out: Owned, E: Copy>(
  shown: Survey,
  has_film: Bool,
  interval: Interval?,
  length: Size,
  take out: Out,
  add: concurrent fn(edit Out, take Piece) fails E,
) -> Out {
  objects = if has_film { taps.of_objects(shown.run) } else { [] }
  lead_in = if has_film { film.afterglow_ticks } else { 0 }
  (filled, _) = cores.fold_stream(
    Stretch { from: shown.bookmark(0) },
    (edit last) => {
      if last.end > shown.run.last_tick { return none }
      from = shown.bookmark_after(last.from, max(last.end - lead_in, 0))
      end = min(from.tick + lead_in + length, shown.run.last_tick + 1)
      last = Stretch { from, start: last.end, end }
      last
    },
    :in_order,
    out,
    (take stretch) => piece(shown, objects, has_film, interval, stretch),
    add,
  )

  filled
}

fn piece(
  shown: Survey,
  objects: [Tapped],
  has_film: Bool,
  interval: Interval?,
  stretch: Stretch,
) -> Piece {
  run = shown.run
  var made = Piece {}
  var camera: Film? = if has_film { Film(run, objects, stretch.from.tick) } else { none }
  if has_film and stretch.start == 0 { made.film.add(film.header()) }
  if interval is not none and stretch.start == 0 { made.trace.add(trace.heading(run)) }

  rows = interval.map(ticks => Rows { first_tick: stretch.start.round_up(ticks), interval: ticks })
  var writer = rows.map(wanted => Trace(run, wanted))
  recorder.play(shown, stretch.from, stretch.end, objects, rows, reel => {
    if edit camera is some(rolling) { rolling.shoot(reel, stretch.start, edit made.film) }
    if edit writer is some(tracing) { tracing.write(reel, edit made.trace) }
  })

  if has_film and stretch.end > run.last_tick { made.film.add(gif.trailer) }
  made
}
