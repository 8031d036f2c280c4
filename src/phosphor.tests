import ./camera
import ./helpers { trial_of }
import ./plain
import ./survey { Survey }

fn exposed(objects: Str, last_tick: Size) -> Phosphor {
  camera.long_exposure(Survey(trial_of(objects, last_tick)))
}

fn Phosphor.at(self, column: Int, row: Int) -> Int { @glow[row * 480 + column] }

test "x goes right and y goes up, with 100 at the edge of the glass" {
  screen = exposed("spot 50, 25", 0)
  expect screen.at(350, 185) == 127
  expect 0 < screen.at(354, 185) < 64 and screen.at(359, 185) == 0 and screen.at(350, 295) == 0
}

test "a fast sweep leaves no gaps, and stops at the glass" {
  // The first tick takes a 32nd of the line.
  screen = exposed("line -1000, 0 to 63000, 0", 0)
  for column in 0..480 {
    expect if 20 <= column < 460 {
      screen.at(column, 240) > 100
    } else {
      screen.at(column, 240) == 0
    }
  }
}

test "skipping the steps outside the picture changes no pixel" (x: i8, y: i8, dx: i16, dy: i16) {
  (from, to) = ("{Int(x) - dx}, {Int(y) - dy}", "{Int(x) + dx / 2}, {Int(y) + dy / 2}")
  run = trial_of("line {from} to {to}", 31)
  expect camera.long_exposure(Survey(run)).glow == plain.long_exposure(run).glow
}

test "nothing shows outside the round screen" (x: i8, y: i8, to_x: i8, to_y: i8) {
  screen = exposed("line {x}, {y} to {to_x}, {to_y}\nspot {x}, {y}", 32)
  var furthest = 0.0
  for at, level in screen.glow {
    if level == 0 { continue }
    distance = (F64(at % 480) - 239.5).hypot(F64(at / 480) - 239.5)
    if distance > furthest { furthest = distance }
  }

  expect furthest <= 220.0
}

test "a lander rests on a moon's ground" {
  // The ground goes through 70, -52.45, and a roof of two lines would be ten pixels below that.
  screen = exposed("circle 0, -1050 radius 1000", 8191)
  expect screen.at(394, 355) > 80 and screen.at(394, 365) == 0
}

test "a circle that's larger than any deflection is still where it's written" {
  screen = exposed("circle 0, -100000 - 100000 - 50 radius 100000 + 100000", 8191)
  expect screen.at(250, 350) > 80 and screen.at(250, 240) == 0
}
