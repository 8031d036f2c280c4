import ./helpers { filmed, footage_of, glide, glide_row, trial_of }
import ./plain
import ./projector
import ./samples

fn frame_count(last_tick: Size) -> Int { projector.play(filmed(trial_of("", last_tick))).size }

test frame_count {
  0    => 1
  327  => 1
  328  => 2
  8191 => 25
}

test "in a film, what moves leaves a fading trail" {
  pictures = projector.play(filmed(trial_of(glide, 1300)))
  expect pictures.map(picture => picture.pixels[glide_row + 197]) == [0, 127, 95, 71]
}

test "the glow fades to nothing" {
  flash = "integrator t = 1\ncomparator early = t < 0.01\nspot 5, 5 if early"
  pictures = projector.play(filmed(trial_of(flash, 5500)))
  expect pictures[1].pixels[229 * side + 251] == 95 and pictures[16].pixels == tube.unlit
}

test "a film shows only the bezel outside the round screen" (x: i8, y: i8) {
  run = trial_of("line {x}, {y} to {-Int(y)}, 140\ncircle 0, 0 radius 101\nspot {x}, 99", 400)
  for picture in projector.play(filmed(run)) {
    expect every at, color in picture.pixels {
      color == tube.unlit[at] or (F64(at % 480) - 239.5).hypot(F64(at / 480) - 239.5) <= 220.0
    }
  }
}

test "a viewer shows each frame of the screen, for a 25th of a second" {
  run = trial_of(glide, 700)
  var wanted = List<projector.Picture>()
  plain.each_frame(run, pixels => wanted.push(projector.Picture { pixels, centiseconds: 4 }))
  expect wanted.size == 3 and projector.play(filmed(run)) == wanted
}

test "a game's film is the plain one" (seed: u64, extra: u16) {
  run = samples.game_trial(seed, Int(extra) % 2500)
  expect filmed(run) == plain.film_gif(run)
}

test "a film of large circles that move, shrink and flash is the plain one" {
  shapes = "circle x, -1050 radius 1000 if 0.1 x\ncircle 9, 0.1 x radius 2 x - 110"
  run = trial_of("integrator x = 500 from -50\n{shapes}", 1300)
  expect filmed(run) == plain.film_gif(run)
}

test "a film and a trace that are made together, in several stretches, are the plain ones" {
  set_time_limit(120s)
  (seed, interval) = each((1, 50), (2, 2))
  run = samples.game_trial(u64(seed), 33_000)
  made = footage_of(run, true, interval)
  expect made.film == plain.film_gif(run) and made.trace == plain.trace_csv(run, interval).bytes
}
