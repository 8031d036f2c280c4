// These tests run the real main on a simulated machine. They cover reading the files, the controls
// and the meters. Those in end_to_end/ use the same helpers, and have a file for each other
// subject.
import server/scenarios {
  CommandResult, main_host, read_file, read_file_bytes, run_command, write_file,
}

pub const fall = """
  comparator is_low = y < 0
  integrator y = vy from 50
  integrator vy = -gravity
  knob gravity = 64
  """

pub fn with_tool(scene: fn()) {
  scenarios.run(
    main,
    autostart: false,
    files: [
      ("fall", fall),
      ("loop", "knob k = 1\nsummer a = k - b\nsummer b = 2 a"),
      ("typo", "summer a = b"),
      ("big", "knob k = 500\nscale k 1/2"),
      ("wild", "integrator x = 8192 x from 1"),
      ("moon", "at 0.5s set gravity to 0"),
    ],
    scene,
  )
}

// Runs a patch with some controls, and any options.
pub fn play(patch_text: Str, controls_text: Str, options: Str = "") -> CommandResult {
  write_file("game.patch", patch_text)
  write_file("game.controls", controls_text)
  run_command("run game.patch game.controls {options}".trim())
}

pub fn refused(message: Str) -> CommandResult {
  CommandResult { exit_code: 2, stderr: "patchboard: {message}\n" }
}

test "check prints the evaluation list" with scenarios {
  stdout = """
    step  part     kind        line
       1  y        integrator     2
       2  is_low   comparator     1
       3  vy       integrator     3
       4  gravity  knob           4

    """
  with_tool(() => { expect run_command("check fall") == CommandResult { stdout } })
}

test "check lists an integrator after the parts that its start names" with scenarios {
  game = """
    # A ball that's served from a paddle.
    comparator is_low = y < floor
    integrator y = -30 from paddle + 5 reset serve
    summer floor = 0.5 paddle - 60
    relay serve = 1 if is_low
    knob paddle = 20
    spot 0, y
    """
  stdout = """
    step  part    kind        line
       1  paddle  knob           6
       2  floor   summer         4
       3  y       integrator     3
       4  is_low  comparator     2
       5  serve   relay          5

    """
  with_tool(() => {
    write_file("game.patch", game)
    expect run_command("check game.patch") == CommandResult { stdout }
  })
}

test "a bad patch is refused, with its file and line" with scenarios {
  with_tool(() => {
    expect run_command("check loop") == refused(
      "loop:2: nothing delays the feedback loop a -> b -> a; put an integrator or a relay's coil in it"
    )
    expect run_command("check typo") == refused("typo:1: there's no part named `b`")
    expect run_command("check missing") == refused("missing: no such file or folder")
    expect run_command("--help").stdout.contains("usage")
  })
}

test "a run follows the controls, and prints the meters" with scenarios {
  stdout = """
    At tick 8192 (1.0000 s):
    part     kind         value  scale     peak
    is_low   comparator    0.00          0.00 V
    y        integrator   26.00         50.00 V
    vy       integrator  -32.00         32.00 V
    gravity  knob          0.00         64.00 V

    No overloads.

    """
  with_tool(() => {
    expect run_command("run fall moon --for 1s") == CommandResult { stdout }
  })
}

test "a turned knob passes through each setting on its way" with scenarios {
  game = """
    knob aim = -20
    comparator is_up = aim > 0
    relay push = 30 if is_up else -10 after 250ms
    integrator x = push
    """
  script = """
    at 1s turn aim to 60 for 1s
    watch is_up: aim
    watch push > 0: aim, x
    """
  stdout = """
    At tick 24576 (3.0000 s):
    part   kind        value  scale     peak
    aim    knob        60.00         60.00 V
    is_up  comparator   1.00          1.00 V
    push   relay       30.00         30.00 V
    x      integrator  30.00         30.00 V

    No overloads.

    On: is_up, at tick 10241 (1.2501 s), aim = 0.01
    On: push > 0, at tick 12289 (1.5001 s), aim = 20.01, x = -15.00
    Count: is_up, 1
    Count: push > 0, 1

    """
  with_tool(() => {
    expect play(game, script, "--for 3s") == CommandResult { stdout }
  })
}

test "two moves of one knob that overlap are refused" with scenarios {
  with_tool(() => {
    expect play("knob aim = 0\n", "at 1s turn aim to 60 for 2s\nat 2s set aim to 0\n")
      == refused("game.controls:2: line 1 is moving `aim` at the same time")
  })
}

test "a button that's let go as another is pressed isn't down with it" with scenarios {
  with_tool(() => {
    write_file("pair", "knob a = 0\nknob b = 0\nsummer both = 60 a + 60 b")
    write_file("turns", "at 0.1s press a for 0.1s\nat 0.2s press b for 0.1s")
    expect run_command("run pair turns").stdout.ends_with(" 60.00 V\n\nNo overloads.\n")
  })
}

test "every overload is reported with its part and first tick, earliest first" with scenarios {
  // vy passes -100 after 100 / 64 s, which is 12,800 ticks. By then y is at -28.12, and it falls
  // the other 71.88 at 100 a second.
  overloads = """
    Overload: integrator vy, first at tick 12801 (1.5626 s)
    Overload: integrator y, first at tick 18689 (2.2814 s)
    """
  with_tool(() => {
    result = run_command("run fall --for 3s")
    expect result.exit_code == 1 and result.stdout.contains("\n\n{overloads}\n")
    expect result.stdout.count("Overload") == 2
  })
}

test "a comment ends with its line, even if that's a bare carriage return" with scenarios {
  with_tool(() => {
    write_file("old", "# Too loud.\rknob k = 500\r")
    expect run_command("run old").stdout.contains("Overload: knob k, first at tick 0 ")

    write_file("old_moon", "# Let go.\rat 0.5s set gravity to 0\r")
    expect run_command("run fall old_moon --for 1s") == run_command("run fall moon --for 1s")
  })
}

test "a run lasts until the controls have ended" {
  parts = parser.parse(fall).parts
  expect last_tick(none, ControlsFile {}) == 10 * 8192
  expect last_tick(none, controls.parse("at 11s press gravity for 1s", parts)) == 13 * 8192
  expect last_tick(1ms, ControlsFile {}) == 9
}

test "a check's times count toward the run's length too" {
  line =
    each("at 12s expect y", "watch y to 12s", "watch y from 12s", "expect never y from 11s to 12s")
  orders = controls.parse("at 11s set gravity to 0\n{line}\nwatch y", parser.parse(fall).parts)
  expect last_tick(none, orders) == 13 * 8192 and last_tick(1s, orders) == 8192
}

test "a run refuses bad input, and never saves over it" with scenarios {
  with_tool(() => {
    expect run_command("run loop") == run_command("check loop")
    expect run_command("run fall typo")
      == refused("typo:1: expected `at`, `watch` or `expect`, but found `summer`")
    expect run_command("run fall --every 0").exit_code == 2
    expect run_command("run --help").stdout.contains("(at least 1)")
    expect run_command("run fall --for=-1s").exit_code == 2
    expect run_command("run fall --for 0s --trace ./fall") == CommandResult {
      ..refused("./fall: this run already uses that file"),
      stdout: run_command("run fall --for 0s").stdout,
    }

    expect read_file("fall") == fall
  })
}

test "a run draws the whole path of what's on the screen" with scenarios {
  with_tool(() => {
    write_file("glide", "integrator x = 100 from -50\nspot x, 5")
    middle = run_command("run glide --for 1s").stdout.lines()[11].char_list()
    expect middle[13..35].all(char => char != ' ') and middle[3..12].all(char => char == ' ')
  })
}

test "the screen shows a spot, a line and circles, but not one that's hidden" with scenarios {
  game = """
    integrator x = 50 from -50
    spot x, 40
    line 0, -50 to 0, 0
    circle 0, -1050 radius 1000
    circle 50, 0 radius 20
    circle -50, 0 radius 20 if 0
    """
  stdout = """
                      ⣀⣀⡠⠤⠤⠤⠤⠤⠤⢄⣀⣀
                 ⣀⠤⠖⠊⠉            ⠉⠑⠲⠤⣀
              ⣠⠔⠋                      ⠙⠢⣄
           ⢀⡤⠊                            ⠑⢤⡀
          ⡠⠋                                ⠙⢄
        ⢀⠞                                    ⠳⡀
       ⢠⠋                                      ⠙⡄
      ⢠⠇        ⠠⠤⠤⠤⠤⠤⠤⠤⠤⠤⠤⠴⠶⠶⠶⠶⠶⠶⠶⠶⠶⠶⠶⠆        ⠸⡄
      ⡎                                          ⢱
     ⢸                               ⣀⣀⣀⣀         ⡇
     ⡎                             ⡴⠋⠁  ⠈⠙⢦       ⢱
     ⡇                     ⢀⡀     ⢸⠁      ⠈⡇      ⢸
     ⡇                     ⢸⡇     ⢸⡀      ⢀⡇      ⢸
     ⢇                     ⢸⡇      ⠳⣄⡀  ⢀⣠⠞       ⡸
     ⢸                     ⢸⡇        ⠉⠉⠉⠉         ⡇
      ⢇                    ⢸⡇                    ⡸
      ⠘⡆                   ⢸⡇                   ⢰⠃
       ⠘⣄⣀⣀⣠⣤⣤⣤⠤⠤⠤⠤⠤⠤⠶⠶⠶⠶⠶⠶⠾⠷⠶⠶⠶⠶⠶⠶⠤⠤⠤⠤⠤⠤⣤⣤⣤⣄⣀⣀⣠⠃
        ⠈⢦                                    ⡴⠁
          ⠑⣄                                ⣠⠊
           ⠈⠓⢄                            ⡠⠚⠁
              ⠙⠢⣄                      ⣠⠔⠋
                 ⠉⠒⠦⢄⣀            ⣀⡠⠴⠒⠉
                      ⠉⠉⠑⠒⠒⠒⠒⠒⠒⠊⠉⠉

    At tick 16384 (2.0000 s):
    part  kind        value  scale     peak
    x     integrator  50.00         50.00 V

    No overloads.

    """
  with_tool(() => {
    expect play(game, "", "--for 2s") == CommandResult { stdout }
  })
}

test "a ball is served from wherever the paddle is, and doesn't follow it in flight"
    with scenarios {
  game = """
    knob paddle = 20
    knob serve = 0
    integrator y = 10 from paddle + 5 reset serve
    """
  script = """
    at 1s set paddle to -30
    at 2s press serve for 0.5s
    at 2.75s set paddle to 60
    watch y > 0: y, paddle
    watch serve: y
    """
  stdout = """
    At tick 24576 (3.0000 s):
    part    kind         value  scale     peak
    paddle  knob         60.00         60.00 V
    serve   knob          0.00          1.00 V
    y       integrator  -20.00         45.00 V

    No overloads.

    On: y > 0, at tick 0 (0.0000 s), y = 25.00, paddle = 20.00
    On: serve, at tick 16384 (2.0000 s), y = 45.00
    Off: y > 0, at tick 16385 (2.0001 s), y = -25.00, paddle = -30.00
    Off: serve, at tick 20480 (2.5000 s), y = -25.00
    Count: y > 0, 1
    Count: serve, 1

    """
  with_tool(() => {
    expect play(game, script, "--for 3s") == CommandResult { stdout }
  })
}

test "a start sees a knob that's set at 0s, through parts on later lines" with scenarios {
  game = """
    integrator x = 4 from edge - 2
    summer edge = 0.5 width + 10
    knob width = 40
    """
  script = """
    at 0s set width to 100
    at 0.5s set width to 0
    watch x > 0: x, edge
    """
  stdout = """
    At tick 8192 (1.0000 s):
    part   kind        value  scale      peak
    x      integrator  62.00          62.00 V
    edge   summer      10.00          60.00 V
    width  knob         0.00         100.00 V

    No overloads.

    On: x > 0, at tick 0 (0.0000 s), x = 58.00, edge = 60.00
    Count: x > 0, 1

    """
  with_tool(() => {
    expect play(game, script, "--for 1s") == CommandResult { stdout }
  })
}

test "a held ball is one tick behind a moving paddle" with scenarios {
  game = """
    integrator ball = 7 from paddle reset hold
    integrator paddle = 81.92 from -50
    knob hold = 1
    """
  stdout = """
    At tick 8192 (1.0000 s):
    part    kind        value  scale     peak
    ball    integrator  31.91         50.00 V
    paddle  integrator  31.92         50.00 V
    hold    knob         1.00          1.00 V

    No overloads.

    """
  with_tool(() => {
    expect play(game, "", "--for 1s") == CommandResult { stdout }
  })
}

test "a reset of one tick catches that tick's value" with scenarios {
  game = """
    knob catch = 0
    integrator t = 81.92 from -90
    integrator caught = 0 from t reset catch
    """
  script = """
    at 1s press catch for 0.0001s
    watch caught > -50: caught, t
    """
  stdout = """
    At tick 16384 (2.0000 s):
    part    kind        value  scale     peak
    catch   knob         0.00          1.00 V
    t       integrator  73.84         90.00 V
    caught  integrator  -8.08         90.00 V

    No overloads.

    On: caught > -50, at tick 8193 (1.0001 s), caught = -8.08, t = -8.07
    Count: caught > -50, 1

    """
  with_tool(() => {
    expect play(game, script, "--for 2s") == CommandResult { stdout }
  })
}

test "a start is in the game's units, whatever the scales" with scenarios {
  game = """
    knob far = 300
    scale far 1/4
    knob serve = 0
    integrator x = -20 from 0.5 far + 30 reset serve
    scale x 1/2
    """
  script = """
    at 1s set far to -100
    at 1.5s press serve for 0.25s
    watch x > 0: x
    """
  stdout = """
    At tick 16384 (2.0000 s):
    part   kind          value  scale     peak
    far    knob        -100.00    1/4  75.00 V
    serve  knob           0.00          1.00 V
    x      integrator   -25.00    1/2  90.00 V

    No overloads.

    On: x > 0, at tick 0 (0.0000 s), x = 180.00
    Off: x > 0, at tick 12289 (1.5001 s), x = -20.00
    Count: x > 0, 1

    """
  with_tool(() => {
    expect play(game, script, "--for 2s") == CommandResult { stdout }
  })
}

test "a serve from beyond the rails overloads, and gets a scaling" with scenarios {
  game = """
    knob paddle = 30
    knob serve = 0
    integrator y = -10 from 2 paddle reset serve
    """
  script = """
    at 1s set paddle to 75
    at 2s press serve for 0.5s
    """
  stdout = """
    At tick 24576 (3.0000 s):
    part    kind        value  scale      peak
    paddle  knob        75.00          75.00 V
    serve   knob         0.00           1.00 V
    y       integrator  95.00         100.00 V

    Overload: integrator y, first at tick 16385 (2.0001 s)

    Put these scalings in the patch, or use --auto-scale:
      scale y 1/2

    """
  with_tool(() => {
    expect play(game, script, "--for 3s") == CommandResult { exit_code: 1, stdout }
  })
}

test "an unknown part in a start is refused, with its file and line" with scenarios {
  with_tool(() => {
    expect play("knob paddle = 20\nintegrator y = 10 from padle + 5", "")
      == refused("game.patch:2: there's no part named `padle`")
  })
}

test "a loop through a start is refused, and says why its integrator is no help" with scenarios {
  with_tool(() => {
    expect play("knob serve = 0\nintegrator y = 1 from s reset serve\nsummer s = y + 5", "")
      == refused(
        "game.patch:2: nothing delays the feedback loop y -> s -> y; put an integrator or a relay's coil in it (an integrator's `from` is no delay, since it acts at once at tick 0)"
      )
  })
}

test "check refuses an integrator that starts from itself" with scenarios {
  with_tool(() => {
    write_file("game.patch", "knob hit = 0\nintegrator vx = 0 from -vx reset hit\n")
    expect run_command("check game.patch") == refused(
      "game.patch:2: nothing delays the feedback loop vx -> vx; put an integrator or a relay's coil in it (an integrator's `from` is no delay, since it acts at once at tick 0)"
    )
  })
}

test "a large circle that passes outside the screen isn't on it" with scenarios {
  stdout = """
                      ⣀⣀⡠⠤⠤⠤⠤⠤⠤⢄⣀⣀
                 ⣀⠤⠖⠊⠉            ⠉⠑⠲⠤⣀
              ⣠⠔⠋                      ⠙⠢⣄
           ⢀⡤⠊                            ⠑⢤⡀
          ⡠⠋                                ⠙⢄
        ⢀⠞                                    ⠳⡀
       ⢠⠋                                      ⠙⡄
      ⢠⠇                                        ⠸⡄
      ⡎                                          ⢱
     ⢸                                            ⡇
     ⡎                                            ⢱
     ⡇                                            ⢸
     ⡇                                            ⢸
     ⢇                                            ⡸
     ⢸                                            ⡇
      ⢇                                          ⡸
      ⠘⡆                                        ⢰⠃
       ⠘⣄                                      ⣠⠃
        ⠈⢦                                    ⡴⠁
          ⠑⣄                                ⣠⠊
           ⠈⠓⢄                            ⡠⠚⠁
              ⠙⠢⣄                      ⣠⠔⠋
                 ⠉⠒⠦⢄⣀            ⣀⡠⠴⠒⠉
                      ⠉⠉⠑⠒⠒⠒⠒⠒⠒⠊⠉⠉

    At tick 8192 (1.0000 s):
    part  kind  value  scale  peak

    No overloads.

    """
  with_tool(() => {
    expect play("circle -49610, -4886 radius 50000", "", "--for 1s") == CommandResult { stdout }
  })
}
