// Takes a photo of the screen during a trial run.
import parallel
import ./blocks { Blocks }
import ./gif
import ./painter { Painter }
import ./phosphor { Glow, Phosphor, brightest, side }
import ./plate { Plate, span_pixels }
import ./recorder { Reel }
import ./survey { Survey }
import ./taps
import ./tube

const oldest_glow = 44

// What one core paints with, and the glow of the stretches that it has painted.
type Easel { brush: Painter, levels: List<Glow> }

// The stretches from `next_tick` on are still to be painted.
type Studio { next_tick: Size = 0, idle: List<Easel> = [] }

// Each takes half a megabyte, and more would save little time.
const most_easels = 4

// A picture of the whole run. Earlier strokes are dimmer, which shows which way things went.
pub fn long_exposure(shown: Survey) -> Phosphor {
  run = shown.run
  if run.written.objects.is_empty() { return Phosphor() }
  (objects, spacing) = (taps.of_objects(run), survey.mark_spacing(run))
  done = parallel.work_through(
    Studio {},
    at_once: most_easels,
    next: (edit studio) => {
      start = studio.next_tick
      if start > run.last_tick { return none }
      studio.next_tick += spacing
      (start, studio.idle.pop())
    },
    run: (take job) => {
      (start, spare) = take job
      var easel = spare else Easel {
        brush: Painter(objects, run.split.all.size),
        levels: List.filled(side * side, Glow(0)),
      }

      end = min(start + spacing, run.last_tick + 1)
      recorder.play(shown, shown.bookmark(start), end, objects, none, reel => {
        easel.paint(reel, run.last_tick + 1, end)
      })

      easel
    },
    finish: (edit studio, take easel) => studio.idle.push(easel),
  )

  var easels = take done.idle
  var levels = take (easels.pop() else panic("a run has at least one stretch")).levels
  for easel in easels {
    for at in 0..side * side { levels[at] = max(levels[at], easel.levels[at]) }
  }

  Phosphor.lit_by(levels)
}

// Paints a reel of a run that's `ticks` long. The plate is developed each time that the beam gets
// stronger, and as the stretch ends.
fn Easel.paint(edit self, reel: Reel, ticks: Size, stretch_end: Size) {
  range = brightest - oldest_glow
  var tick = reel.start
  while tick < reel.end {
    gained = range * (tick + 1) / ticks
    exposure_end = min(((gained + 1) * ticks).ceil_div(range) - 1, stretch_end)
    @brush.paint(reel, tick, min(exposure_end, reel.end))
    tick = exposure_end
    if exposure_end > reel.end { break }

    @brush.finish()
    add_glow(edit @brush.exposed, Glow(oldest_glow + gained), edit @levels)
  }
}

simd fn add_glow(edit exposed: Plate, strength: Glow, edit levels: [Glow]) {
  exposed.develop((index, span) => {
    edit shown = levels[index * span_pixels..(index + 1) * span_pixels]
    for at in 0..span_pixels { shown[at] = max(shown[at], plate.glow(span[at], strength)) }
  })
}

pub fn photo_gif(screen: Phosphor) -> List<u8> {
  var file = Blocks()
  file.add(gif.header(side, tube.palette))
  gif.add_frame(edit file, side, gif.every_pixel(tube.lit(screen)), 0)
  file.add(gif.trailer)
  file.all.flatten()
}
