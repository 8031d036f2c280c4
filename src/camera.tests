import ./helpers { glide, glide_row, trial_of }
import ./plain
import ./plain_gif
import ./projector
import ./samples

test "a photo is dimmer where the beam was earlier" {
  [photo] =
    projector.play(photo_gif(long_exposure(Survey(trial_of(glide, 1638))))) else panic("one frame")
  (early, late) = (photo.pixels[glide_row + 131], photo.pixels[glide_row + 349])
  expect 40 <= early <= 50 and 120 <= late <= 127
}

test "a game's photo is the plain one" (seed: u64, extra: u16) {
  run = samples.game_trial(seed, Int(extra) % 3000)
  expect long_exposure(Survey(run)).glow == plain.long_exposure(run).glow
}

test "a photo's file is the plain one, byte for byte" {
  run = trial_of(glide, 100)
  frame = plain_gif.frame(480, plain.picture(plain.long_exposure(run)), 0)
  expect photo_gif(long_exposure(Survey(run)))
    == concat([gif.header(480, tube.palette), frame, ";"])
}

test "a photo of odd shapes, or of several stretches, is the plain one" {
  (shape, last_tick) = each(
    ("spot 102 - 2 x, 0.5 x - 20\nspot 0, 9\nspot 9, x", 27_000),
    ("line -9000, x to 9000, 0 if 0.3 x + 1", 200),
    ("circle 0, 0 radius {"100000 x + ".repeat(20)} 0", 200),
    ("circle 0, 0 radius 101\nspot 0, 0 if 1 - 1000 x", 70),
    ("{List.filled_by(40, at => "line {at}, 0 to 0, {2 * at}\n").join("")}spot 0, 0 if 0", 1400),
    ("circle 30, -20 radius 100\ncircle -9, 40 radius -100", 63),
    ("circle 20, 5 radius 100 + 20 x\ncircle x, 7 radius -103 - 9 x", 600),
    ("circle 90 x, -1050 radius 1000 if 0.3 x + 0.6\ncircle 3000, 4000 - 50 x radius -5000", 600),
    ("comparator c = x > 3\nline 0, 0 to 30 c, 50", 1200),
  )
  run = trial_of("integrator x = 30 from -1\n{shape}", last_tick)
  expect long_exposure(Survey(run)).glow == plain.long_exposure(run).glow
}
