import ./fixed { one }

fn xy(x: Int, y: Int) -> Point<Int> { Point { x: x * one, y: y * one } }

fn exposed(stroke: Stroke) -> Phosphor {
  var screen = Phosphor()
  screen.expose(stroke, brightest)
  screen
}

fn Phosphor.at(self, column: Int, row: Int) -> Int { @glow[row * 480 + column] }

test "x goes right and y goes up, with 100 at the edge of the glass" {
  screen = exposed(:dwell(xy(50, 25)))
  expect screen.at(350, 185) == 127
  expect 0 < screen.at(354, 185) < 64 and screen.at(359, 185) == 0 and screen.at(350, 295) == 0
}

test "a fast sweep leaves no gaps, and stops at the glass" {
  screen = exposed(:sweep(xy(-3000, 0), xy(3000, 0)))
  for column in 0..480 {
    expect if 20 <= column < 460 {
      screen.at(column, 240) > 100
    } else {
      screen.at(column, 240) == 0
    }
  }
}

// The plain way to sweep, which stamps every step.
fn swept_plainly(from: Point<Int>, to: Point<Int>) -> Phosphor {
  var screen = Phosphor()
  (across, down) = (to.x - from.x, to.y - from.y)
  steps = max(across.abs(), down.abs()) / 16 + 1
  for step in 0..=steps {
    at = Point { x: from.x + across * step / steps, y: from.y + down * step / steps }
    screen.stamp(at, :sharp, brightest)
  }

  screen
}

test "skipping the steps outside the picture changes no pixel" (x: i8, y: i8, dx: i16, dy: i16) {
  (from, to) = (xy(Int(x) - dx, Int(y) - dy), xy(Int(x) + dx / 2, Int(y) + dy / 2))
  expect exposed(:sweep(from, to)).glow == swept_plainly(to_subpixels(from), to_subpixels(to)).glow
}

test "the glow fades to nothing" {
  var screen = exposed(:dwell(xy(0, 0)))
  screen.fade()
  expect screen.at(240, 240) == 95
  for _ in 0..15 { screen.fade() }
  expect screen.glow.all(level => level == 0)
}

test "nothing shows outside the round screen" (x: i8, y: i8, to_x: i8, to_y: i8) {
  var screen = exposed(:sweep(xy(x, y), xy(to_x, to_y)))
  screen.expose(:dwell(xy(x, y)), brightest)
  var furthest = 0.0
  for at, level in screen.glow {
    if level == 0 { continue }
    distance = (F64(at % 480) - 239.5).hypot(F64(at / 480) - 239.5)
    if distance > furthest { furthest = distance }
  }

  expect furthest <= 220.0
}
