// These tests run the real main on a simulated machine.
import server/scenarios { CommandResult, run_command }

const fall = """
  comparator is_low = y < 0
  integrator y = vy from 50
  integrator vy = -gravity
  knob gravity = 64
  """

fn with_tool(scene: fn()) {
  scenarios.run(
    main,
    autostart: false,
    files: [
      ("fall", fall),
      ("loop", "knob k = 1\nsummer a = k - b\nsummer b = 2 a"),
      ("typo", "summer a = b"),
    ],
    scene,
  )
}

fn refused(message: Str) -> CommandResult {
  CommandResult { exit_code: 2, stderr: "patchboard: {message}\n" }
}

test "check prints the evaluation list" with scenarios {
  stdout = """
    step  part     kind        line
       1  y        integrator     2
       2  is_low   comparator     1
       3  vy       integrator     3
       4  gravity  knob           4

    """
  with_tool(() => { expect run_command("check fall") == CommandResult { stdout } })
}

test "a bad patch is refused, with its file and line" with scenarios {
  with_tool(() => {
    expect run_command("check loop") == refused(
      "loop:2: nothing delays the feedback loop a -> b -> a; put an integrator or a relay's coil in it"
    )
    expect run_command("check typo") == refused("typo:1: there's no part named `b`")
    expect run_command("check missing") == refused("missing: no such file or folder")
    expect run_command("--help").stdout.contains("usage")
  })
}
