// These say what the plain beam does. camera.tests and film.tests compare the tool's pictures with
// its.
import ./fixed { one }
import ./helpers { trial_of }
import ./plain_screen { Stroke, stroke }

fn strokes(text: Str, count: Size) -> List<Stroke> {
  var made = List<Stroke>()
  run = trial_of(text, count - 1)
  _ = run.run((settled, tick) => made.push(stroke(settled, tick)))
  made
}

fn xy(x: Int, y: Int) -> Point<Int> { Point { x: x * one, y: y * one } }

test "the beam goes to each object in turn, and a blanked one still takes its turn" {
  made = strokes("spot 1, 2\nspot 3, 4 if 0\nspot 5, 6", 128)
  turns: List<Stroke> = [:dwell(xy(1, 2)), :blank, :dwell(xy(5, 6)), :dwell(xy(1, 2))]
  expect made == turns.flat_map(turn => List.filled(32, turn))
  expect strokes("knob k = 1", 1) == [:blank]
}

test "a line is traced from end to end in one turn" {
  for tick, made in strokes("line 0, 64 to 32, 0", 32) {
    expect made == :sweep(xy(tick, 64 - 2 * tick), xy(tick + 1, 62 - 2 * tick))
  }
}

test "a circle goes around its center, and closes" {
  made = strokes("circle 10, 20 radius 5", 32)
  expect made[0] is :sweep(start, _) and start == xy(15, 20)
  expect made[8] is :sweep(top, _) and top == xy(10, 25)
  expect made[31] is :sweep(_, end) and end == xy(15, 20)
}

test "a circle has one side for each tick, until its radius is beyond 100" {
  sign = each("", "-")
  expect strokes("circle 0, 0 radius {sign}100", 1) is [:sweep(_, _)]
  expect strokes("circle 0, 0 radius {sign}100.000001", 1) is [:arc(_, _, _)]
}

test "the beam follows the voltages of the moment, at any scale" {
  for tick, made in strokes("integrator x = 8192\nspot x, 0\nscale x {each("1", "1/64")}", 40) {
    expect made == :dwell(xy(tick, 0))
  }
}

test "the largest deflections don't overflow" {
  far = "100000 k + ".repeat(99) + "0"
  made =
    strokes("knob k = 100000\nscale k 1/1024\nline {far}, 0 to 0, 0\ncircle 0, 0 radius {far}", 33)
  expect made[0] is :sweep(start, _) and start == xy(102_400, 0)
  expect made[32] is :arc(_, radius, 0) and radius == i128(990_000_000_000) * one
}
