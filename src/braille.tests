import ./camera
import ./helpers { trial_of }
import ./survey { Survey }

test "an empty screen is a ring, and a spot shows in its place" {
  empty = draw(Phosphor())
  expect empty.lines().size == 24
  expect empty.lines()[12].words().count() == 2

  // This is the pixel at (350, 130), which is in the 36th character of the 7th line.
  drawn = draw(camera.long_exposure(Survey(trial_of("spot 50, 50", 0))))
  expect empty.lines()[6].char_list()[35] == ' ' and drawn.lines()[6].char_list()[35] == '⠆'
  expect drawn.lines()[..6] == empty.lines()[..6] and drawn.lines()[7..] == empty.lines()[7..]
}
