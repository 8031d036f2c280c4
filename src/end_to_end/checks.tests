// Watches and expectations, and the exit codes that they lead to.
import server/scenarios { CommandResult, read_file_bytes, write_file }
import ../main { play, refused, with_tool }

const ball = """
  knob gravity = 90
  integrator x = 14 from -70
  integrator y = vy from 60
  integrator vy = 3000 squash - gravity
  comparator is_low = y < -40
  relay squash = -40 - y - 0.002 vy if is_low after 2ms
  """

const fast_fall = """
  expect sometime vy < -130
  watch is_low: vy
  """

const clock_checks = """
  at 20s expect t > 19
  expect never t > 2 to 6s
  at 5s expect t > 4
  watch t > 3 to 15s: t
  watch t > 3 from 8s
  """

test "a run tells what was watched, and checks what was expected" with scenarios {
  script = """
      expect sometime vy < -130   # it falls fast
    watch is_low: x, vy
    watch y < -40 from 3s
    expect 2 times is_low
    expect always y > -45
    at 4s expect x > y
    """
  stdout = """
    At tick 40960 (5.0000 s):
    part     kind        value  scale     peak
    gravity  knob        90.00         90.00 V
    x        integrator   0.00         70.00 V
    y        integrator   9.81         60.00 V
    vy       integrator  18.90    1/2  67.18 V
    is_low   comparator   0.00          1.00 V
    squash   relay        0.00          2.35 V

    No overloads.

    On: is_low, at tick 12213 (1.4908 s), x = -49.13, vy = -134.18
    Off: is_low, at tick 12687 (1.5487 s), x = -48.32, vy = 116.00
    On: is_low, at tick 33417 (4.0792 s), x = -12.89, vy = -113.88
    On: y < -40, at tick 33417 (4.0792 s)
    Off: is_low, at tick 33892 (4.1372 s), x = -12.08, vy = 98.37
    Off: y < -40, at tick 33892 (4.1372 s)
    Passed: expect sometime vy < -130
    Count: is_low, 2
    Count: y < -40, 1
    Passed: expect 2 times is_low
    Passed: expect always y > -45
    Passed: at 4s expect x > y

    """
  with_tool(() => {
    expect play(ball.replace("comparator", "scale vy 1/2\ncomparator"), script, "--for 5s")
      == CommandResult { stdout }
  })
}

test "an overload's exit code comes before a failed expectation's" with scenarios {
  stdout = """
    At tick 16384 (2.0000 s):
    part     kind         value  scale      peak
    gravity  knob         90.00          90.00 V
    x        integrator  -42.00          70.00 V
    y        integrator  -14.05          60.00 V
    vy       integrator   49.77         100.00 V
    is_low   comparator    0.00           1.00 V
    squash   relay         0.00           1.75 V

    Overload: integrator vy, first at tick 9103 (1.1112 s)

    Put these scalings in the patch, or use --auto-scale:
      scale vy 1/2

    On: is_low, at tick 12744 (1.5557 s), vy = -100.00
    Off: is_low, at tick 13220 (1.6138 s), vy = 86.15
    Failed: expect sometime vy < -130
    Count: is_low, 1

    """
  with_tool(() => {
    expect play(ball, fast_fall, "--for 2s") == CommandResult { exit_code: 1, stdout }
  })
}

test "with --auto-scale, it's the scaled run that's checked" with scenarios {
  stdout = """
    Overload: integrator vy, first at tick 9103 (1.1112 s)

    Run again with these scalings:
      scale vy 1/2

    At tick 16384 (2.0000 s):
    part     kind         value  scale     peak
    gravity  knob         90.00         90.00 V
    x        integrator  -42.00         70.00 V
    y        integrator    2.23         60.00 V
    vy       integrator   73.25    1/2  67.18 V
    is_low   comparator    0.00          1.00 V
    squash   relay         0.00          2.35 V

    No overloads remain.

    On: is_low, at tick 12213 (1.4908 s), vy = -134.18
    Off: is_low, at tick 12687 (1.5487 s), vy = 116.00
    Passed: expect sometime vy < -130
    Count: is_low, 1

    """
  with_tool(() => {
    expect play(ball, fast_fall, "--for 2s --auto-scale") == CommandResult { stdout }
  })
}

test "a window includes both its ends" with scenarios {
  script = """
    at 1s press hit for 0.001ms
    at 2s press hit for 1s
    watch hit
    watch always
    expect never hit to 1s
    expect never hit from 1.0001s to 1.9998s
    expect always hit from 2s to 3s
    expect 2 times hit from 1s to 2s
    expect 1 times hit from 2.5s
    expect 1 times always
    expect sometime half
    expect 0 times half < 0.5
    at 1s expect hit
    at 2s expect hit - always
    """
  stdout = """
    At tick 81920 (10.0000 s):
    part    kind  value  scale    peak
    hit     knob   0.00         1.00 V
    always  knob   1.00         1.00 V
    half    knob   0.50         0.50 V

    No overloads.

    On: always, at tick 0 (0.0000 s)
    On: hit, at tick 8192 (1.0000 s)
    Off: hit, at tick 8193 (1.0001 s)
    On: hit, at tick 16384 (2.0000 s)
    Off: hit, at tick 24576 (3.0000 s)
    Count: hit, 2
    Count: always, 1
    Failed: expect never hit to 1s, at tick 8192 (1.0000 s)
    Passed: expect never hit from 1.0001s to 1.9998s
    Failed: expect always hit from 2s to 3s, at tick 24576 (3.0000 s)
    Passed: expect 2 times hit from 1s to 2s
    Failed: expect 1 times hit from 2.5s, counted 0
    Passed: expect 1 times always
    Failed: expect sometime half
    Passed: expect 0 times half < 0.5
    Passed: at 1s expect hit
    Failed: at 2s expect hit - always, at tick 16384 (2.0000 s)

    """
  with_tool(() => {
    expect play("knob hit = 0\nknob always = 1\nknob half = 0.5", script)
      == CommandResult { exit_code: 3, stdout }
  })
}

test "a run goes on until its checks have ended" with scenarios {
  stdout = """
    At tick 172032 (21.0000 s):
    part  kind        value  scale     peak
    t     integrator  21.00         21.00 V

    No overloads.

    On: t > 3, at tick 24577 (3.0001 s), t = 3.00
    Passed: at 20s expect t > 19
    Failed: expect never t > 2 to 6s, at tick 16385 (2.0001 s)
    Passed: at 5s expect t > 4
    Count: t > 3, 1
    Count: t > 3, 0

    """
  with_tool(() => {
    expect play("integrator t = 1 from 0", clock_checks) == CommandResult { exit_code: 3, stdout }
  })
}

test "an expectation that goes beyond the run is unchecked" with scenarios {
  stdout = """
    At tick 40960 (5.0000 s):
    part  kind        value  scale    peak
    t     integrator   5.00         5.00 V

    No overloads.

    On: t > 3, at tick 24577 (3.0001 s), t = 3.00
    Unchecked: at 20s expect t > 19
    Unchecked: expect never t > 2 to 6s
    Passed: at 5s expect t > 4
    Count: t > 3, 1
    Count: t > 3, 0

    """
  with_tool(() => {
    expect play("integrator t = 1 from 0", clock_checks, "--for 5s")
      == CommandResult { exit_code: 3, stdout }
  })
}

test "a watch lists only its first 100 changes" with scenarios {
  var stdout = """
    At tick 163840 (20.0000 s):
    part  kind   value  scale    peak
    buzz  relay   0.00         1.00 V

    No overloads.


    """
  for change in 1..=100 {
    (word, seconds) = (["Off", "On"][change % 2], "{change / 8}.{(change % 8 * 1250).zero_pad(4)}")
    stdout.add("{word}: buzz, at tick {1024 * change} ({seconds} s)\n")
  }

  stdout += """
    Off: buzz, at tick 161792 (19.7500 s)
    On: buzz, at tick 162816 (19.8750 s)
    Off: buzz, at tick 163840 (20.0000 s)
    Count: buzz, 80, not all listed
    Count: buzz, 1
    Passed: expect 80 times buzz

    """
  script = "watch buzz\nwatch buzz from 19.75s\nexpect 80 times buzz"
  with_tool(() => {
    expect play("relay buzz = 1 if 1 - buzz after 125ms", script, "--for 20s")
      == CommandResult { stdout }
  })
}

test "a bad check is refused, with its file and line" with scenarios {
  with_tool(() => {
    expect play("knob hit = 0", "watch hit\nexpect never hit from 2s to 1s")
      == refused("game.controls:2: `from` can't be later than `to`")
  })
}

test "a result that can't be saved comes before a failed expectation" with scenarios {
  with_tool(() => {
    result = play("knob k = 0", "expect always k", "--trace no/out.csv")
    expect result.exit_code == 2 and result.stdout.contains("Failed: expect always k, at tick 0 ")
  })
}

test "checks change nothing else, and a failed one still leaves every result saved" with scenarios {
  scaling = each("", "--auto-scale")
  options = "--for 4s --photo photo --film film --trace trace {scaling}"
  (game, moves) = ("{ball}\nspot x, y", "at 1s turn gravity to 95 for 1s\n")
  results = ["photo", "film", "trace"]
  with_tool(() => {
    unwatched = play(game, moves, options)
    saved = results.map(path => read_file_bytes(path))
    for path in results { write_file(path, "") }

    watched = play(game, "{moves}{fast_fall}\nexpect never 900 x > y\nat 9s expect x", options)
    expect watched.stdout.starts_with("{unwatched.stdout}\nOn: is_low, ")
    expect watched.exit_code == if scaling.is_empty() { 1 } else { 3 }
    expect results.map(path => read_file_bytes(path)) == saved
  })
}
