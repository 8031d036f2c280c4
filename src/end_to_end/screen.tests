// The screen, as it's printed.
import server/scenarios { CommandResult, run_command, write_file }
import ../main { play, with_tool }

test "a run draws the whole path of what's on the screen" with scenarios {
  with_tool(() => {
    write_file("glide", "integrator x = 100 from -50\nspot x, 5")
    middle = run_command("run glide --for 1s").stdout.lines()[11].char_list()
    expect middle[13..35].all(char => char != ' ') and middle[3..12].all(char => char == ' ')
  })
}

test "the screen shows a spot, a line and circles, but not one that's hidden" with scenarios {
  game = """
    integrator x = 50 from -50
    spot x, 40
    line 0, -50 to 0, 0
    circle 0, -1050 radius 1000
    circle 50, 0 radius 20
    circle -50, 0 radius 20 if 0
    """
  stdout = """
                      ⣀⣀⡠⠤⠤⠤⠤⠤⠤⢄⣀⣀
                 ⣀⠤⠖⠊⠉            ⠉⠑⠲⠤⣀
              ⣠⠔⠋                      ⠙⠢⣄
           ⢀⡤⠊                            ⠑⢤⡀
          ⡠⠋                                ⠙⢄
        ⢀⠞                                    ⠳⡀
       ⢠⠋                                      ⠙⡄
      ⢠⠇        ⠠⠤⠤⠤⠤⠤⠤⠤⠤⠤⠤⠴⠶⠶⠶⠶⠶⠶⠶⠶⠶⠶⠶⠆        ⠸⡄
      ⡎                                          ⢱
     ⢸                               ⣀⣀⣀⣀         ⡇
     ⡎                             ⡴⠋⠁  ⠈⠙⢦       ⢱
     ⡇                     ⢀⡀     ⢸⠁      ⠈⡇      ⢸
     ⡇                     ⢸⡇     ⢸⡀      ⢀⡇      ⢸
     ⢇                     ⢸⡇      ⠳⣄⡀  ⢀⣠⠞       ⡸
     ⢸                     ⢸⡇        ⠉⠉⠉⠉         ⡇
      ⢇                    ⢸⡇                    ⡸
      ⠘⡆                   ⢸⡇                   ⢰⠃
       ⠘⣄⣀⣀⣠⣤⣤⣤⠤⠤⠤⠤⠤⠤⠶⠶⠶⠶⠶⠶⠾⠷⠶⠶⠶⠶⠶⠶⠤⠤⠤⠤⠤⠤⣤⣤⣤⣄⣀⣀⣠⠃
        ⠈⢦                                    ⡴⠁
          ⠑⣄                                ⣠⠊
           ⠈⠓⢄                            ⡠⠚⠁
              ⠙⠢⣄                      ⣠⠔⠋
                 ⠉⠒⠦⢄⣀            ⣀⡠⠴⠒⠉
                      ⠉⠉⠑⠒⠒⠒⠒⠒⠒⠊⠉⠉

    At tick 16384 (2.0000 s):
    part  kind        value  scale     peak
    x     integrator  50.00         50.00 V

    No overloads.

    """
  with_tool(() => {
    expect play(game, "", "--for 2s") == CommandResult { stdout }
  })
}

test "a large circle that passes outside the screen isn't on it" with scenarios {
  stdout = """
                      ⣀⣀⡠⠤⠤⠤⠤⠤⠤⢄⣀⣀
                 ⣀⠤⠖⠊⠉            ⠉⠑⠲⠤⣀
              ⣠⠔⠋                      ⠙⠢⣄
           ⢀⡤⠊                            ⠑⢤⡀
          ⡠⠋                                ⠙⢄
        ⢀⠞                                    ⠳⡀
       ⢠⠋                                      ⠙⡄
      ⢠⠇                                        ⠸⡄
      ⡎                                          ⢱
     ⢸                                            ⡇
     ⡎                                            ⢱
     ⡇                                            ⢸
     ⡇                                            ⢸
     ⢇                                            ⡸
     ⢸                                            ⡇
      ⢇                                          ⡸
      ⠘⡆                                        ⢰⠃
       ⠘⣄                                      ⣠⠃
        ⠈⢦                                    ⡴⠁
          ⠑⣄                                ⣠⠊
           ⠈⠓⢄                            ⡠⠚⠁
              ⠙⠢⣄                      ⣠⠔⠋
                 ⠉⠒⠦⢄⣀            ⣀⡠⠴⠒⠉
                      ⠉⠉⠑⠒⠒⠒⠒⠒⠒⠊⠉⠉

    At tick 8192 (1.0000 s):
    part  kind  value  scale  peak

    No overloads.

    """
  with_tool(() => {
    expect play("circle -49610, -4886 radius 50000", "", "--for 1s") == CommandResult { stdout }
  })
}
