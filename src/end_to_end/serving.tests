// Serving a ball: an integrator's `from`, when it names other parts.
import server/scenarios { CommandResult, run_command, write_file }
import ../main { play, refused, with_tool }

test "a ball is served from wherever the paddle is, and doesn't follow it in flight"
    with scenarios {
  game = """
    knob paddle = 20
    knob serve = 0
    integrator y = 10 from paddle + 5 reset serve
    """
  script = """
    at 1s set paddle to -30
    at 2s press serve for 0.5s
    at 2.75s set paddle to 60
    watch y > 0: y, paddle
    watch serve: y
    """
  stdout = """
    At tick 24576 (3.0000 s):
    part    kind         value  scale     peak
    paddle  knob         60.00         60.00 V
    serve   knob          0.00          1.00 V
    y       integrator  -20.00         45.00 V

    No overloads.

    On: y > 0, at tick 0 (0.0000 s), y = 25.00, paddle = 20.00
    On: serve, at tick 16384 (2.0000 s), y = 45.00
    Off: y > 0, at tick 16385 (2.0001 s), y = -25.00, paddle = -30.00
    Off: serve, at tick 20480 (2.5000 s), y = -25.00
    Count: y > 0, 1
    Count: serve, 1

    """
  with_tool(() => {
    expect play(game, script, "--for 3s") == CommandResult { stdout }
  })
}

test "a start sees a knob that's set at 0s, through parts on later lines" with scenarios {
  game = """
    integrator x = 4 from edge - 2
    summer edge = 0.5 width + 10
    knob width = 40
    """
  script = """
    at 0s set width to 100
    at 0.5s set width to 0
    watch x > 0: x, edge
    """
  stdout = """
    At tick 8192 (1.0000 s):
    part   kind        value  scale      peak
    x      integrator  62.00          62.00 V
    edge   summer      10.00          60.00 V
    width  knob         0.00         100.00 V

    No overloads.

    On: x > 0, at tick 0 (0.0000 s), x = 58.00, edge = 60.00
    Count: x > 0, 1

    """
  with_tool(() => {
    expect play(game, script, "--for 1s") == CommandResult { stdout }
  })
}

test "a held ball is one tick behind a moving paddle" with scenarios {
  game = """
    integrator ball = 7 from paddle reset hold
    integrator paddle = 81.92 from -50
    knob hold = 1
    """
  stdout = """
    At tick 8192 (1.0000 s):
    part    kind        value  scale     peak
    ball    integrator  31.91         50.00 V
    paddle  integrator  31.92         50.00 V
    hold    knob         1.00          1.00 V

    No overloads.

    """
  with_tool(() => {
    expect play(game, "", "--for 1s") == CommandResult { stdout }
  })
}

test "a reset of one tick catches that tick's value" with scenarios {
  game = """
    knob catch = 0
    integrator t = 81.92 from -90
    integrator caught = 0 from t reset catch
    """
  script = """
    at 1s press catch for 0.0001s
    watch caught > -50: caught, t
    """
  stdout = """
    At tick 16384 (2.0000 s):
    part    kind        value  scale     peak
    catch   knob         0.00          1.00 V
    t       integrator  73.84         90.00 V
    caught  integrator  -8.08         90.00 V

    No overloads.

    On: caught > -50, at tick 8193 (1.0001 s), caught = -8.08, t = -8.07
    Count: caught > -50, 1

    """
  with_tool(() => {
    expect play(game, script, "--for 2s") == CommandResult { stdout }
  })
}

test "a start is in the game's units, whatever the scales" with scenarios {
  game = """
    knob far = 300
    scale far 1/4
    knob serve = 0
    integrator x = -20 from 0.5 far + 30 reset serve
    scale x 1/2
    """
  script = """
    at 1s set far to -100
    at 1.5s press serve for 0.25s
    watch x > 0: x
    """
  stdout = """
    At tick 16384 (2.0000 s):
    part   kind          value  scale     peak
    far    knob        -100.00    1/4  75.00 V
    serve  knob           0.00          1.00 V
    x      integrator   -25.00    1/2  90.00 V

    No overloads.

    On: x > 0, at tick 0 (0.0000 s), x = 180.00
    Off: x > 0, at tick 12289 (1.5001 s), x = -20.00
    Count: x > 0, 1

    """
  with_tool(() => {
    expect play(game, script, "--for 2s") == CommandResult { stdout }
  })
}

test "a serve from beyond the rails overloads, and gets a scaling" with scenarios {
  game = """
    knob paddle = 30
    knob serve = 0
    integrator y = -10 from 2 paddle reset serve
    """
  script = """
    at 1s set paddle to 75
    at 2s press serve for 0.5s
    """
  stdout = """
    At tick 24576 (3.0000 s):
    part    kind        value  scale      peak
    paddle  knob        75.00          75.00 V
    serve   knob         0.00           1.00 V
    y       integrator  95.00         100.00 V

    Overload: integrator y, first at tick 16385 (2.0001 s)

    Put these scalings in the patch, or use --auto-scale:
      scale y 1/2

    """
  with_tool(() => {
    expect play(game, script, "--for 3s") == CommandResult { exit_code: 1, stdout }
  })
}

test "an unknown part in a start is refused, with its file and line" with scenarios {
  with_tool(() => {
    expect play("knob paddle = 20\nintegrator y = 10 from padle + 5", "")
      == refused("game.patch:2: there's no part named `padle`")
  })
}

test "a loop through a start is refused, and says why its integrator is no help" with scenarios {
  with_tool(() => {
    expect play("knob serve = 0\nintegrator y = 1 from s reset serve\nsummer s = y + 5", "")
      == refused(
        "game.patch:2: nothing delays the feedback loop y -> s -> y; put an integrator or a relay's coil in it (an integrator's `from` is no delay, since it acts at once at tick 0)"
      )
  })
}

test "check refuses an integrator that starts from itself" with scenarios {
  with_tool(() => {
    write_file("game.patch", "knob hit = 0\nintegrator vx = 0 from -vx reset hit\n")
    expect run_command("check game.patch") == refused(
      "game.patch:2: nothing delays the feedback loop vx -> vx; put an integrator or a relay's coil in it (an integrator's `from` is no delay, since it acts at once at tick 0)"
    )
  })
}

test "check lists an integrator after the parts that its start names" with scenarios {
  game = """
    # A ball that's served from a paddle.
    comparator is_low = y < floor
    integrator y = -30 from paddle + 5 reset serve
    summer floor = 0.5 paddle - 60
    relay serve = 1 if is_low
    knob paddle = 20
    spot 0, y
    """
  stdout = """
    step  part    kind        line
       1  paddle  knob           6
       2  floor   summer         4
       3  y       integrator     3
       4  is_low  comparator     2
       5  serve   relay          5

    """
  with_tool(() => {
    write_file("game.patch", game)
    expect run_command("check game.patch") == CommandResult { stdout }
  })
}
