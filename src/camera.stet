// Takes pictures of the screen during a trial run.
import ./beam
import ./phosphor { Glow, Phosphor, brightest }
import ./trial { Trial }

const oldest_glow = 44

// A picture of the whole run. Earlier strokes are dimmer, which shows which way things went.
pub fn long_exposure(run: Trial) -> Phosphor {
  var screen = Phosphor()
  _ = run.run((settled, tick) => {
    strength = oldest_glow + (brightest - oldest_glow) * (tick + 1) / (run.last_tick + 1)
    screen.expose(beam.stroke(settled, tick), Glow(strength))
  })

  screen
}
