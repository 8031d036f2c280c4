import ./controls { Controls }
import ./parser
import ./projector { Picture }

fn trial_of(text: Str, last_tick: Size) -> Trial {
  Trial(parser.parse(text), Controls(), last_tick)
}

// This spot goes 20 to the right in each frame, which is 44 pixels.
const glide = "integrator x = 500 from -50\nspot x, 5"
const glide_row = 229 * side

fn frame_count(last_tick: Size) -> Int {
  var count = 0
  each_frame(trial_of("", last_tick), _ => { count += 1 })
  count
}

test frame_count {
  0    => 1
  327  => 1
  328  => 2
  8191 => 25
}

test "a photo is dimmer where the beam was earlier" {
  [photo] = projector.play(photo_gif(long_exposure(trial_of(glide, 1638)))) else panic("one frame")
  (early, late) = (photo.pixels[glide_row + 131], photo.pixels[glide_row + 349])
  expect 40 <= early <= 50 and 120 <= late <= 127
}

test "in a film, what moves leaves a fading trail" {
  var trail = List<Int>()
  each_frame(trial_of(glide, 1300), screen => trail.push(screen.glow[glide_row + 196]))
  expect trail == [0, 127, 95, 71]
}

test "a viewer shows each frame of the screen, for a 25th of a second" {
  run = trial_of(glide, 700)
  var file = List<u8>(), wanted = List<Picture>()
  film_gif(run, piece => file.extend(piece))
  each_frame(run, screen => {
    wanted.push(Picture { pixels: tube.lit(tube.unlit(), screen), centiseconds: 4 })
  })

  expect wanted.size == 3 and projector.play(file) == wanted
}
