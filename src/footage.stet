// Makes a run's film and its trace together. Each reel is recorded, then drawn, then compressed and
// then written, and those stages work on different reels at the same time.
import parallel
import ./film { Film, Frames }
import ./gif
import ./recorder { Interval }
import ./taps
import ./trace { Trace }
import ./trial { Trial }

pub type Track = film | trace

// Passes `add` each file's bytes in order. There's a trace if it's given an interval.
pub fn make<E>(
  run: Trial,
  has_film: Bool,
  interval: Interval?,
  add: nonblocking fn(Track, [u8]) fails E,
) {
  objects = if has_film { taps.of_objects(run) } else { [] }
  var camera: Film? = if has_film { Film(run, objects) } else { none }
  writer = interval.map(ticks => Trace(run, ticks))
  var drawing = Frames {}, drawn = Frames {}
  var frames = List<List<u8>>(), rows = List<List<u8>>()
  if has_film { frames.push(film.header()) }
  if writer is not none { rows.push(trace.heading(run).into_bytes()) }

  _ = recorder.play(run, objects, interval, reel => {
    (_, made) = parallel.both_complete(
      () => { write(frames, rows, add) },
      () => parallel.both_complete(
        () => {
          if edit camera is some(rolling) { rolling.shoot(reel, edit drawing) }
        },
        () => parallel.both_complete(
          () => encode(drawn),
          () => if writer is some(tracing) { tracing.rows(reel) } else { [] },
        ),
      ).1,
    )

    (frames, rows) = made
    swap(edit drawing, edit drawn)
  })

  write(frames + encode(drawn), rows, add)
  if has_film { add(:film, gif.trailer) }
}

fn encode(drawn: Frames) -> List<List<u8>> {
  parallel.filled_by(drawn.ends.size, frame => drawn.encoded(frame))
}

fn write<E>(frames: [List<u8>], rows: [List<u8>], add: nonblocking fn(Track, [u8]) fails E) {
  for frame in frames { add(:film, frame) }
  for piece in rows { add(:trace, piece) }
}
