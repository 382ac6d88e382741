// The command line. The tests of what a run makes are in end_to_end/.
import server/scenarios { run_command }
import ./end_to_end/helpers { refusal }

// Runs a scene whose commands start the real main, on a simulated machine with an empty disk.
pub fn with_tool(scene: fn()) { scenarios.run(main, autostart: false, scene) }

test "refuses a wrong count or seed" with scenarios {
  with_tool(() => {
    for arguments in ["", "6", "3 1", "11 1", "six 1", "6 1.5", "6 9223372036854775808"] {
      _ = refusal(arguments, 2)
    }
  })
}

test "refuses a wrong size or range, and saves nothing" with scenarios {
  with_tool(() => {
    for options in [
      "--deck 0",
      "--deck 201",
      "--deck -1",
      "--deck x",
      "--deck",
      "--deck 8 --moves 6-4",
      "--moves 2-5",
      "--moves 9",
      "--moves 5-",
    ] {
      _ = refusal("6 1 {options}", 2)
    }
  })
}

test "the help shows how to name a puzzle" with scenarios {
  with_tool(() => {
    help = run_command("--help").stdout
    expect help.contains("--with TITLE") and help.contains(`"START to GOAL"`)
  })
}
