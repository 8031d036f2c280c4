// Takes pictures of the screen during a trial run.
import ./beam
import ./fixed { ticks_per_second }
import ./gif
import ./painter { Painter }
import ./phosphor { Glow, Phosphor, brightest, side }
import ./plate { Plate, span_pixels }
import ./recorder
import ./taps
import ./trial { Trial }
import ./tube

const oldest_glow = 44
const frames_per_second = 25

// A picture of the whole run. Earlier strokes are dimmer, which shows which way things went.
pub fn long_exposure(run: Trial) -> Phosphor {
  if run.written.objects.is_empty() { return Phosphor() }
  objects = taps.of_objects(run)
  var brush = Painter(objects, run.split.all.size), levels = List.filled(side * side, Glow(0))
  (ticks, range) = (run.last_tick + 1, brightest - oldest_glow)
  _ = recorder.play(run, objects, none, reel => {
    var tick = reel.start
    while tick < reel.end {
      gained = range * (tick + 1) / ticks
      brighter_at = min(((gained + 1) * ticks).ceil_div(range) - 1, ticks)
      end = min(brighter_at, reel.end)
      brush.paint(reel, tick, end)
      if end == brighter_at {
        brush.finish()
        add_glow(edit brush.exposed, Glow(oldest_glow + gained), edit levels)
      }

      tick = end
    }
  })

  Phosphor.lit_by(levels)
}

simd fn add_glow(edit exposed: Plate, strength: Glow, edit levels: [Glow]) {
  exposed.develop((index, span) => {
    edit shown = levels[index * span_pixels..(index + 1) * span_pixels]
    for at in 0..span_pixels { shown[at] = max(shown[at], plate.glow(span[at], strength)) }
  })
}

pub fn photo_gif(screen: Phosphor) -> List<u8> {
  picture = gif.frame(side, tube.lit(tube.unlit(), screen), 0)
  concat([gif.header(side, tube.palette), picture, gif.trailer])
}

// Shows the screen as each frame of a film ends. The phosphor fades between frames, so whatever
// moves has a trail.
fn each_frame<E>(run: Trial, show: fn(Phosphor) fails E) {
  var screen = Phosphor()
  _ = run.run((settled, tick) => {
    screen.expose(beam.stroke(settled, tick), brightest)
    if frame_at(tick + 1) == frame_at(tick) and tick != run.last_tick { return }
    show(screen)
    screen.fade()
  })
}

fn frame_at(tick: Int) -> Int { tick * frames_per_second / ticks_per_second }

// Writes an animation that plays at the run's real speed. A frame holds only what has changed.
pub fn film_gif<E>(run: Trial, add: fn([u8]) fails E) {
  add(gif.header(side, tube.palette))
  add(gif.repeat_forever())
  backdrop = tube.unlit()
  var shown = List.filled(side * side, gif.transparent)
  each_frame(run, screen => {
    picture = tube.lit(backdrop, screen)
    add(gif.frame(side, gif.changes(shown, picture), 100 / frames_per_second))
    shown = picture
  })

  add(gif.trailer)
}
