// The plain way to make each result, from a whole machine that takes every tick. The tests compare
// the tool's results with these, byte for byte.
import ./beam
import ./fixed
import ./phosphor { Glow, Phosphor }
import ./trial { Trial }

pub fn trace_csv(run: Trial, interval: Size) -> Text {
  parts = run.written.parts
  var text = "tick,seconds{parts.map(part => ",{part.name}").join("")}\n"
  _ = run.run((settled, tick) => {
    if tick % interval != 0 { return }
    text.add("{tick},{fixed.seconds_text(tick)}")
    for at, part in parts {
      text.add(",{fixed.value_text(settled.outputs[at].volts * (1 << part.scale), 4)}")
    }

    text.add("\n")
  })

  text
}

pub fn long_exposure(run: Trial) -> Phosphor {
  var screen = Phosphor()
  _ = run.run((settled, tick) => {
    screen.expose(beam.stroke(settled, tick), Glow(44 + 83 * (tick + 1) / (run.last_tick + 1)))
  })

  screen
}
