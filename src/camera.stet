// Takes a photo of the screen during a trial run.
import ./gif
import ./output { Output }
import ./painter { Painter }
import ./phosphor { Glow, Phosphor, brightest, side }
import ./plate { Plate, span_pixels }
import ./recorder
import ./taps
import ./trial { Trial }
import ./tube

const oldest_glow = 44

// A picture of a whole run, and each part's output as that run ended.
pub data Exposure { screen: Phosphor, outputs: List<Output> }

// Earlier strokes are dimmer, which shows which way things went.
pub fn long_exposure(run: Trial) -> Exposure {
  if run.written.objects.is_empty() {
    return Exposure { screen: Phosphor(), outputs: run.final_outputs() }
  }

  objects = taps.of_objects(run)
  var brush = Painter(objects, run.split.all.size), levels = List.filled(side * side, Glow(0))
  (ticks, range) = (run.last_tick + 1, brightest - oldest_glow)
  outputs = recorder.play(run, objects, none, reel => {
    var tick = reel.start
    while tick < reel.end {
      gained = range * (tick + 1) / ticks
      brighter_at = min(((gained + 1) * ticks).ceil_div(range) - 1, ticks)
      end = min(brighter_at, reel.end)
      brush.paint(reel, tick, end)
      if end == brighter_at {
        brush.finish()
        add_glow(edit brush.exposed, Glow(oldest_glow + gained), edit levels)
      }

      tick = end
    }
  })

  Exposure { screen: Phosphor.lit_by(levels), outputs }
}

simd fn add_glow(edit exposed: Plate, strength: Glow, edit levels: [Glow]) {
  exposed.develop((index, span) => {
    edit shown = levels[index * span_pixels..(index + 1) * span_pixels]
    for at in 0..span_pixels { shown[at] = max(shown[at], plate.glow(span[at], strength)) }
  })
}

pub fn photo_gif(screen: Phosphor) -> List<u8> {
  picture = gif.frame(side, gif.every_pixel(tube.lit(screen)), 0)
  concat([gif.header(side, tube.palette), picture, gif.trailer])
}
