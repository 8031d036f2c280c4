// Films the screen. The phosphor fades between frames, so whatever moves has a trail. A frame holds
// only what has changed, and the film plays at the run's real speed.
import masks
import ./beam { turn_ticks }
import ./blocks { Blocks }
import ./fixed { ticks_per_second }
import ./gif { SpanUpdate }
import ./painter { Painter }
import ./phosphor { brightest, side }
import ./plate { Picture, Spans, row_spans, span_pixels }
import ./recorder { Reel }
import ./taps { Tapped }
import ./trial { Trial }
import ./tube

const frames_per_second = 25

// The brightest glow is gone in 15 frames. So a film that starts this long before a frame ends gets
// both that frame and the one before it right.
pub const afterglow_ticks = (16 * ticks_per_second).ceil_div(frames_per_second).round_up(turn_ticks)

pub type Film {
  brush: Painter,
  last_tick: Size,
  frame: Size,
  updates: List<SpanUpdate> = [],

  // Glow that the graticule hides stays hidden as it fades, so the last picture is all that the
  // next one needs. Outside these spans it's just the unlit screen.
  shown: Picture = tube.unlit,
  glowing: Spans = [u16(0); side],
}
  // Nothing shows outside the round screen.
  claim every at, color in @shown { tube.is_glass_or_bezel(at, color) }
  claim every update in @updates { is_on_glass(update) }

spec fn is_on_glass(update: SpanUpdate) -> Bool {
  every at in 0..span_pixels { tube.is_glass_or_bezel(update.start + at, update.pixels[at]) }
}

// Starts with an unlit screen at some tick.
pub fn Film.new(run: Trial, objects: [Tapped], tick: Size) -> Film {
  frame = tick * frames_per_second / ticks_per_second
  Film { brush: Painter(objects, run.split.all.size), last_tick: run.last_tick, frame }
}

pub fn header() -> List<u8> { gif.header(side, tube.palette) + gif.repeat_forever() }

// Films a reel, and adds the frames that end in it to `out`, apart from any before the tick
// `start`.
pub fn Film.shoot(edit self, reel: Reel, start: Size, edit out: Blocks) {
  // No frame puts anything but the bezel outside the round screen.
  claim before gif.add_frame(_, _, updates, _) {
    every update in updates { is_on_glass(update) }
  }

  var tick = reel.start
  while tick < reel.end {
    next_frame = ((@frame + 1) * ticks_per_second).ceil_div(frames_per_second)
    frame_end = min(next_frame, @last_tick + 1)
    @brush.paint(reel, tick, min(frame_end, reel.end))
    tick = frame_end
    if frame_end > reel.end { break }

    @brush.finish()
    @develop()
    if frame_end > start {
      if @frame == 0 { @updates = gif.every_pixel(@shown) }
      gif.add_frame(edit out, side, @updates, 100 / frames_per_second)
    }

    @frame += 1
  }
}

// Takes away a quarter of the glow, and adds what the beam has lit since the last frame.
simd fn Film.develop(edit self) {
  @updates.clear()
  @brush.exposed.touch(replace(edit @glowing, [u16(0); side]))
  @brush.exposed.develop((index, exposed) => {
    invariant every at, color in @shown { tube.is_glass_or_bezel(at, color) }
    invariant every update in @updates { is_on_glass(update) }

    (before, unlit) = (plate.span_at(@shown, index), plate.span_at(tube.unlit, index))
    var pixels = [u8(0); span_pixels]
    for at in 0..span_pixels {
      faded = u8(u16(before[at]) * 3 / 4)
      pixels[at] = max(max(faded, unlit[at]), plate.glow(exposed[at], brightest))
    }

    plate.set_span(edit @shown, index, pixels)
    is_glowing = masks.bitmask_x32(at => pixels[at] != unlit[at]) != 0
    @glowing[index / row_spans] |= u16(is_glowing) << (index % row_spans)
    changed = masks.bitmask_x32(at => pixels[at] != before[at])
    if changed != 0 {
      @updates.push(SpanUpdate { start: u32(index * span_pixels), changed, pixels })
    }
  })
}
