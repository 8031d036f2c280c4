import ./fixed { one }
import ./patch { Point }

test "an empty screen is a ring, and a spot shows in its place" {
  var screen = Phosphor()
  empty = draw(screen)
  expect empty.lines().size == 24
  expect empty.lines()[12].words().count() == 2

  // This is the pixel at (350, 130), which is in the 36th character of the 7th line.
  screen.expose(:dwell(Point { x: 50 * one, y: 50 * one }), phosphor.brightest)
  drawn = draw(screen)
  expect empty.lines()[6].char_list()[35] == ' ' and drawn.lines()[6].char_list()[35] == '⠆'
  expect drawn.lines()[..6] == empty.lines()[..6] and drawn.lines()[7..] == empty.lines()[7..]
}
