import ./controls { Controls }
import ./parser
import ./plain
import ./projector { Picture }
import ./samples

fn trial_of(text: Str, last_tick: Size) -> Trial {
  Trial(parser.parse(text), Controls(), last_tick)
}

// This spot goes 20 to the right in each frame, which is 44 pixels.
const glide = "integrator x = 500 from -50\nspot x, 5"
const glide_row = 229 * side

fn frame_count(last_tick: Size) -> Int {
  var count = 0
  each_frame(trial_of("", last_tick), _ => { count += 1 })
  count
}

test frame_count {
  0    => 1
  327  => 1
  328  => 2
  8191 => 25
}

test "a photo is dimmer where the beam was earlier" {
  [photo] = projector.play(photo_gif(long_exposure(trial_of(glide, 1638)))) else panic("one frame")
  (early, late) = (photo.pixels[glide_row + 131], photo.pixels[glide_row + 349])
  expect 40 <= early <= 50 and 120 <= late <= 127
}

test "in a film, what moves leaves a fading trail" {
  var trail = List<Int>()
  each_frame(trial_of(glide, 1300), screen => trail.push(screen.glow[glide_row + 196]))
  expect trail == [0, 127, 95, 71]
}

test "a viewer shows each frame of the screen, for a 25th of a second" {
  run = trial_of(glide, 700)
  var file = List<u8>(), wanted = List<Picture>()
  film_gif(run, piece => file.extend(piece))
  each_frame(run, screen => {
    wanted.push(Picture { pixels: tube.lit(tube.unlit(), screen), centiseconds: 4 })
  })

  expect wanted.size == 3 and projector.play(file) == wanted
}

test "a game's photo is the plain one" (seed: u64, extra: u16) {
  run = samples.game_trial(seed, Int(extra) % 3000)
  expect long_exposure(run).glow == plain.long_exposure(run).glow
}

test "so is a photo of odd shapes, and one that takes several reels" {
  (shape, last_tick) = each(
    ("spot 3 x + 99, 0.5 x - 20", 9000),
    ("line -9000, x to 9000, 0 if 0.3 x + 1", 200),
    ("circle 0, 0 radius {"100000 x + ".repeat(20)} 0", 200),
    ("circle 0, 0 radius 101\nspot 0, 0 if 1 - 1000 x", 70),
    ("comparator c = x > 3\nline 0, 0 to 30 c, 50", 1200),
  )
  run = trial_of("integrator x = 30 from -1\n{shape}", last_tick)
  expect long_exposure(run).glow == plain.long_exposure(run).glow
}
