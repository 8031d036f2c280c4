// Takes pictures of the screen during a trial run.
import ./beam
import ./gif
import ./phosphor { Glow, Phosphor, brightest, side }
import ./trial { Trial }
import ./tube

const oldest_glow = 44

// A picture of the whole run. Earlier strokes are dimmer, which shows which way things went.
pub fn long_exposure(run: Trial) -> Phosphor {
  var screen = Phosphor()
  _ = run.run((settled, tick) => {
    strength = oldest_glow + (brightest - oldest_glow) * (tick + 1) / (run.last_tick + 1)
    screen.expose(beam.stroke(settled, tick), Glow(strength))
  })

  screen
}

pub fn photo_gif(screen: Phosphor) -> List<u8> {
  picture = gif.frame(side, tube.lit(tube.unlit(), screen), 0)
  concat([gif.header(side, tube.palette), picture, gif.trailer])
}
