// The plain way to make each result, from a whole machine that takes every tick. The tests compare
// the tool's results with these, byte for byte.
import ./fixed
import ./gif
import ./plain_gif
import ./plain_screen { Screen, stroke }
import ./trial { Trial }
import ./tube

pub fn trace_csv(run: Trial, interval: Size) -> Text {
  parts = run.written.parts
  var text = "tick,seconds{parts.map(part => ",{part.name}").join("")}\n"
  _ = run.run((settled, tick) => {
    if tick % interval != 0 { return }
    text.add("{tick},{fixed.seconds_text(tick)}")
    for at, part in parts {
      text.add(",{fixed.value_text(settled.outputs[at].volts * (1 << part.scale), 4)}")
    }

    text.add("\n")
  })

  text
}

pub fn long_exposure(run: Trial) -> Screen {
  var screen = Screen {}
  _ = run.run((settled, tick) => {
    screen.expose(stroke(settled, tick), 44 + 83 * (tick + 1) / (run.last_tick + 1))
  })

  screen
}

pub fn picture(screen: Screen) -> List<u8> {
  List.filled_by(480 * 480, at => max(tube.unlit[at], screen.glow[at]))
}

// Shows the picture as each frame of a film ends.
pub fn each_frame(run: Trial, show: fn([u8])) {
  var screen = Screen {}
  _ = run.run((settled, tick) => {
    screen.expose(stroke(settled, tick), 127)
    if (tick + 1) * 25 / 8192 == tick * 25 / 8192 and tick != run.last_tick { return }
    show(picture(screen))
    screen.fade()
  })
}

pub fn film_gif(run: Trial) -> List<u8> {
  var file = gif.header(480, tube.palette) + gif.repeat_forever()
  var shown = List.filled(480 * 480, gif.transparent)
  each_frame(run, next => {
    changes = List.filled_by(next.size, at => if next[at] == shown[at] {
      gif.transparent
    } else {
      next[at]
    })

    file.append(plain_gif.frame(480, changes, 4))
    shown = next
  })

  concat([file, gif.trailer])
}
