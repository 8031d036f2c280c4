// The advice on scalings, and the run that --auto-scale shows.
import server/scenarios { CommandResult, read_file, run_command, write_file }
import ../main { fall, play, with_tool }

test "the suggested lines, put in the patch, give the run that --auto-scale does" with scenarios {
  with_tool(() => {
    (_, advice) = run_command("run fall --for 3s").stdout.cut_text("--auto-scale:\n")
    expect advice == "  scale y 1/4\n  scale vy 1/4\n"

    write_file("cured", "{fall}\n{advice else ""}")
    by_hand = run_command("run cured --for 3s --trace hand.csv")
    automatic = run_command("run fall --for 3s --auto-scale --trace auto.csv")
    expect by_hand.exit_code == 0 and by_hand.stdout.ends_with("No overloads.\n")
    expect automatic.exit_code == 0 and automatic.stdout.count("Overload:") == 2
    expect automatic.stdout.contains("vy       integrator  -192.00    1/4  48.00 V\n")
    expect read_file("auto.csv") == read_file("hand.csv")
  })
}

test "a scale that's too large is replaced, and a runaway is named" with scenarios {
  with_tool(() => {
    write_file("big", "knob k = 500\nscale k 1/2")
    expect run_command("run big --for 0s").stdout.ends_with("  scale k 1/8  # in place of 1/2\n")

    write_file("wild", "integrator x = 8192 x from 1")
    result = run_command("run wild --for 9ms --auto-scale")
    expect result.exit_code == 1
    expect result.stdout.contains("Overload: integrator x, first at tick 7 ")
    expect result.stdout.contains("beyond ±102400:\n  x, at tick 17 ")
  })
}

test "a replaced scale is noted, and a part that it was hiding gets one too" with scenarios {
  game = """
    knob thrust = 500
    scale thrust 1/2
    integrator v = 0.1 thrust
    """
  stdout = """
    At tick 24576 (3.0000 s):
    part    kind         value  scale      peak
    thrust  knob        200.00    1/2  100.00 V
    v       integrator   60.00          60.00 V

    Overload: knob thrust, first at tick 0 (0.0000 s)

    Put these scalings in the patch, or use --auto-scale:
      scale thrust 1/8  # in place of 1/2
      scale v 1/2

    """
  with_tool(() => {
    expect play(game, "", "--for 3s") == CommandResult { exit_code: 1, stdout }
  })
}

test "a part that only rounding overloads is cured" with scenarios {
  // Unscaled, s is exactly 100, so nothing seems to need a new scale.
  with_tool(() => {
    write_file("edge", "knob k = 300.000001\nscale k 1/4\nsummer s = 400.000001 - k\nspot 0.5 s, 0")
    length = each("0s", "1s")
    expect run_command("run edge --for {length}").stdout.ends_with("--auto-scale:\n  scale s 1/2\n")
    scaled = run_command("run edge --for {length} --auto-scale")
    expect scaled.exit_code == 0 and scaled.stdout.contains("summer  100.00    1/2  50.00 V\n")
  })
}

// With no rails, this ball is soon hit too high, and then it falls forever.
fn paddle_game(height: Int) -> Text {
  """
    integrator p = 9 q from 10
    integrator q = -9 p - 0.01 q
    integrator y = vy from {height}
    integrator vy = 6000 squash - 240
    comparator touches = y < p - 40
    relay squash = p - 40 - y - 0.004 vy if touches - out after 2ms
    comparator is_high = y > 80
    relay out = 1 if is_high + out
    """
}

test "a game that runs away with no rails is cured by halving what overloads" with scenarios {
  stdout = """
    Overload: integrator vy, first at tick 3414 (0.4167 s)

    Run again with these scalings:
      scale vy 1/4

    At tick 491520 (60.0000 s):
    part     kind         value  scale     peak
    p        integrator    9.35         10.00 V
    q        integrator    3.45         10.00 V
    y        integrator  -12.74         77.05 V
    vy       integrator  109.72    1/4  68.97 V
    touches  comparator    0.00          1.00 V
    squash   relay         0.00          3.47 V
    is_high  comparator    0.00          0.00 V
    out      relay         0.00          0.00 V

    No overloads remain.

    """
  with_tool(() => {
    expect play(paddle_game(53), "", "--for 60s --auto-scale") == CommandResult { stdout }
  })
}

test "a part that only overloads on the way to a cure is halved" with scenarios {
  stdout = """
    At tick 491520 (60.0000 s):
    part     kind         value  scale      peak
    p        integrator    9.35          10.00 V
    q        integrator    3.45          10.00 V
    y        integrator  -25.09          47.70 V
    vy       integrator  -72.96         100.00 V
    touches  comparator    0.00           1.00 V
    squash   relay         0.00           1.92 V
    is_high  comparator    0.00           0.00 V
    out      relay         0.00           0.00 V

    Overload: integrator vy, first at tick 3414 (0.4167 s)

    Put these scalings in the patch, or use --auto-scale:
      scale y 1/2
      scale vy 1/8

    """
  with_tool(() => {
    expect play(paddle_game(5), "", "--for 60s") == CommandResult { exit_code: 1, stdout }
  })
}

// At its own scale, `lift` rounds up and holds the ball still. With no scale, it would let it fall.
const held_ball = """
  knob lift = 200.1
  scale lift 1/4
  comparator held = lift > 200.1
  integrator vy = 240 held - 240
  integrator y = vy
  knob other = 150
  """

test "parts that never move get no scalings" with scenarios {
  stdout = """
    At tick 81920 (10.0000 s):
    part   kind         value  scale      peak
    lift   knob        200.10    1/4   50.03 V
    held   comparator    1.00           1.00 V
    vy     integrator    0.00           0.00 V
    y      integrator    0.00           0.00 V
    other  knob        100.00         100.00 V

    Overload: knob other, first at tick 0 (0.0000 s)

    Put these scalings in the patch, or use --auto-scale:
      scale other 1/2

    """
  with_tool(() => {
    expect play(held_ball, "", "--for 10s") == CommandResult { exit_code: 1, stdout }
  })
}

test "parts that never move get no scalings in a run of 30 s" with scenarios {
  stdout = """
    Overload: knob other, first at tick 0 (0.0000 s)

    Run again with these scalings:
      scale other 1/2

    At tick 245760 (30.0000 s):
    part   kind         value  scale     peak
    lift   knob        200.10    1/4  50.03 V
    held   comparator    1.00          1.00 V
    vy     integrator    0.00          0.00 V
    y      integrator    0.00          0.00 V
    other  knob        150.00    1/2  75.00 V

    No overloads remain.

    """
  with_tool(() => {
    expect play(held_ball, "", "--for 30s --auto-scale") == CommandResult { stdout }
  })
}

test "a new scale that leaves a peak above 90 V is halved again" with scenarios {
  game = """
    knob k = 200.1
    comparator c = k > 200.1
    summer s = 380 c
    """
  stdout = """
    Overload: knob k, first at tick 0 (0.0000 s)

    Run again with these scalings:
      scale k 1/4
      scale s 1/8

    At tick 8192 (1.0000 s):
    part  kind         value  scale     peak
    k     knob        200.10    1/4  50.03 V
    c     comparator    1.00          1.00 V
    s     summer      380.00    1/8  47.50 V

    No overloads remain.

    """
  with_tool(() => {
    expect play(game, "", "--for 1s --auto-scale") == CommandResult { stdout }
  })
}

test "a round of halving that brings back an overload is undone for all its parts" with scenarios {
  game = """
    knob k = 200.1
    comparator c = k > 200.1
    summer s = 380.1 c
    comparator under = s < 380.1 c
    comparator near = s > 380
    summer t = 60 under + 60 near
    summer harmless = 380 c
    """
  stdout = """
    Overload: knob k, first at tick 0 (0.0000 s)

    Run again with these scalings:
      scale k 1/4
      scale s 1/4
      scale harmless 1/4

    At tick 8192 (1.0000 s):
    part      kind         value  scale     peak
    k         knob        200.10    1/4  50.03 V
    c         comparator    1.00          1.00 V
    s         summer      380.10    1/4  95.03 V
    under     comparator    0.00          0.00 V
    near      comparator    1.00          1.00 V
    t         summer       60.00         60.00 V
    harmless  summer      380.00    1/4  95.00 V

    No overloads remain.

    """
  with_tool(() => {
    expect play(game, "", "--for 1s --auto-scale") == CommandResult { stdout }
  })
}

test "a spring that swings ever wider is told of damping" with scenarios {
  stdout = """
    At tick 163840 (20.0000 s):
    part  kind         value  scale      peak
    x     integrator   49.88         100.00 V
    v     integrator  -87.41         100.00 V

    Overload: integrator v, first at tick 31004 (3.7847 s)
    Overload: integrator x, first at tick 31132 (3.8003 s)

    No scalings were found. In a trial with more room, these went beyond ±102400:
      x, at tick 124044 (15.1421 s)
      v, at tick 124172 (15.1577 s)
    Look for feedback with the wrong sign, a spring with no damping, or something that never stops falling.

    """
  with_tool(() => {
    expect play("integrator x = 100 v from 10\nintegrator v = -100 x", "", "--for 20s")
      == CommandResult { exit_code: 1, stdout }
  })
}

test "a run that isn't cured gets no scalings, and the first search's runaways" with scenarios {
  stdout = """
    At tick 81920 (10.0000 s):
    part  kind         value  scale      peak
    k     knob        100.00         100.00 V
    y     integrator  100.00         100.00 V

    Overload: knob k, first at tick 0 (0.0000 s)
    Overload: integrator y, first at tick 41 (0.0050 s)

    No scalings were found. In a trial with more room, these went beyond ±102400:
      y, at tick 41944 (5.1201 s)
    Look for feedback with the wrong sign, a spring with no damping, or something that never stops falling.

    """
  with_tool(() => {
    expect play("knob k = 150\nintegrator y = 20000", "", "--auto-scale")
      == CommandResult { exit_code: 1, stdout }
  })
}
