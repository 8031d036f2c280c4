// These tests run the real main on a simulated machine, and cover the files, the controls and the
// meters. Each other subject has a file in end_to_end/, which uses the helpers here.
import server/scenarios { CommandResult, read_file, run_command, write_file }

pub const fall = """
  comparator is_low = y < 0
  integrator y = vy from 50
  integrator vy = -gravity
  knob gravity = 64
  """

pub fn with_tool(scene: fn()) {
  scenarios.run(
    main,
    autostart: false,
    files: [
      ("fall", fall),
      ("loop", "knob k = 1\nsummer a = k - b\nsummer b = 2 a"),
      ("typo", "summer a = b"),
      ("moon", "at 0.5s set gravity to 0"),
    ],
    scene,
  )
}

// Runs a patch with some controls, and any options.
pub fn play(patch_text: Str, controls_text: Str, options: Str = "") -> CommandResult {
  write_file("game.patch", patch_text)
  write_file("game.controls", controls_text)
  run_command("run game.patch game.controls {options}".trim())
}

pub fn refused(message: Str) -> CommandResult {
  CommandResult { exit_code: 2, stderr: "patchboard: {message}\n" }
}

test "check prints the evaluation list" with scenarios {
  stdout = """
    step  part     kind        line
       1  y        integrator     2
       2  is_low   comparator     1
       3  vy       integrator     3
       4  gravity  knob           4

    """
  with_tool(() => { expect run_command("check fall") == CommandResult { stdout } })
}

test "a bad patch is refused, with its file and line" with scenarios {
  with_tool(() => {
    expect run_command("check loop") == refused(
      "loop:2: nothing delays the feedback loop a -> b -> a; put an integrator or a relay's coil in it"
    )
    expect run_command("check typo") == refused("typo:1: there's no part named `b`")
    expect run_command("check missing") == refused("missing: no such file or folder")
    expect run_command("--help").stdout.contains("usage")
  })
}

test "a run follows the controls, and prints the meters" with scenarios {
  stdout = """
    At tick 8192 (1.0000 s):
    part     kind         value  scale     peak
    is_low   comparator    0.00          0.00 V
    y        integrator   26.00         50.00 V
    vy       integrator  -32.00         32.00 V
    gravity  knob          0.00         64.00 V

    No overloads.

    """
  with_tool(() => {
    expect run_command("run fall moon --for 1s") == CommandResult { stdout }
  })
}

test "a turned knob passes through each setting on its way" with scenarios {
  game = """
    knob aim = -20
    comparator is_up = aim > 0
    relay push = 30 if is_up else -10 after 250ms
    integrator x = push
    """
  script = """
    at 1s turn aim to 60 for 1s
    watch is_up: aim
    watch push > 0: aim, x
    """
  stdout = """
    At tick 24576 (3.0000 s):
    part   kind        value  scale     peak
    aim    knob        60.00         60.00 V
    is_up  comparator   1.00          1.00 V
    push   relay       30.00         30.00 V
    x      integrator  30.00         30.00 V

    No overloads.

    On: is_up, at tick 10241 (1.2501 s), aim = 0.01
    On: push > 0, at tick 12289 (1.5001 s), aim = 20.01, x = -15.00
    Count: is_up, 1
    Count: push > 0, 1

    """
  with_tool(() => {
    expect play(game, script, "--for 3s") == CommandResult { stdout }
  })
}

test "two moves of one knob that overlap are refused" with scenarios {
  with_tool(() => {
    expect play("knob aim = 0\n", "at 1s turn aim to 60 for 2s\nat 2s set aim to 0\n")
      == refused("game.controls:2: line 1 is moving `aim` at the same time")
  })
}

test "a button that's let go as another is pressed isn't down with it" with scenarios {
  with_tool(() => {
    write_file("pair", "knob a = 0\nknob b = 0\nsummer both = 60 a + 60 b")
    write_file("turns", "at 0.1s press a for 0.1s\nat 0.2s press b for 0.1s")
    expect run_command("run pair turns").stdout.ends_with(" 60.00 V\n\nNo overloads.\n")
  })
}

test "every overload is reported with its part and first tick, earliest first" with scenarios {
  // vy passes -100 after 100 / 64 s, which is 12,800 ticks. By then y is at -28.12, and it falls
  // the other 71.88 at 100 a second.
  overloads = """
    Overload: integrator vy, first at tick 12801 (1.5626 s)
    Overload: integrator y, first at tick 18689 (2.2814 s)
    """
  with_tool(() => {
    result = run_command("run fall --for 3s")
    expect result.exit_code == 1 and result.stdout.contains("\n\n{overloads}\n")
    expect result.stdout.count("Overload") == 2
  })
}

test "a comment ends with its line, even if that's a bare carriage return" with scenarios {
  with_tool(() => {
    write_file("old", "# Too loud.\rknob k = 500\r")
    expect run_command("run old").stdout.contains("Overload: knob k, first at tick 0 ")

    write_file("old_moon", "# Let go.\rat 0.5s set gravity to 0\r")
    expect run_command("run fall old_moon --for 1s") == run_command("run fall moon --for 1s")
  })
}

test "a run lasts until the controls have ended" {
  parts = parser.parse(fall).parts
  expect last_tick(none, ControlsFile {}) == 10 * 8192
  expect last_tick(none, controls.parse("at 11s press gravity for 1s", parts)) == 13 * 8192
  expect last_tick(1ms, ControlsFile {}) == 9
}

test "a check's times count toward the run's length" {
  line =
    each("at 12s expect y", "watch y to 12s", "watch y from 12s", "expect never y from 11s to 12s")
  orders = controls.parse("at 11s set gravity to 0\n{line}\nwatch y", parser.parse(fall).parts)
  expect last_tick(none, orders) == 13 * 8192 and last_tick(1s, orders) == 8192
}

test "a run refuses bad input, and never saves over it" with scenarios {
  with_tool(() => {
    expect run_command("run loop") == run_command("check loop")
    expect run_command("run fall typo")
      == refused("typo:1: expected `at`, `watch` or `expect`, but found `summer`")
    expect run_command("run fall --every 0").exit_code == 2
    expect run_command("run --help").stdout.contains("(at least 1)")
    expect run_command("run fall --for=-1s").exit_code == 2
    expect run_command("run fall --for 0s --trace ./fall") == CommandResult {
      ..refused("./fall: this run already uses that file"),
      stdout: run_command("run fall --for 0s").stdout,
    }

    expect read_file("fall") == fall
  })
}
