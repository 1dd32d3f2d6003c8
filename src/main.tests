// Tests of the command line. Those of what the command then does are in end_to_end/, by subject.
import server/scenarios { run_command }

// Runs `scene` on a simulated machine that has the real main.
pub fn with_tool(scene: fn()) {
  scenarios.run(main, autostart: false, files: [("file", "not a folder")], scene)
}

test "a bad option is named, and exits with 2" with scenarios {
  with_tool(() => {
    for (option, value) in [
      ("--size", "0x5"),
      ("--size", "5"),
      ("--size", "8193x8192"),
      ("--start", "1"),
      ("--start", "1,99999999999"),
      ("--wall", "1,1"),
      ("--wall", "1,1:2,2:"),
      ("--wall-width", "0"),
      ("--first-hue", "360"),
      ("--paper", "transparent"),
      ("--shape", "star"),
      ("--stages", "-1"),
    ] {
      result = run_command("out {option} {value}")
      expect result.exit_code == 2 and result.stderr.contains(option)
    }
  })
}

test "--invert without a stencil is a bad command line" with scenarios {
  with_tool(() => {
    result = run_command("out --size 4x4 --invert")
    expect result.exit_code == 2 and result.stderr.contains("--invert needs --stencil")
  })
}

test "--help shows that a start may have a color" with scenarios {
  with_tool(() => {
    expect run_command("--help").stdout.contains("--start X,Y[=COLOR]")
  })
}
