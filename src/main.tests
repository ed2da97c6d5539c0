// What the command refuses before it starts a program. The scripts in test/ run real programs.
import server/scenarios { CommandResult, run_command }

fn with_tool(scene: fn()) {
  scenarios.run(main, autostart: false, files: [("short", "abc")], scene)
}

test "a recording that's missing or too short" with scenarios {
  with_tool(() => {
    expect run_command("-i absent cat")
      == CommandResult { exit_code: 2, stderr: "bdn: \"absent\": no such file or folder\n" }
    expect run_command("-i short cat") == CommandResult {
      exit_code: 2,
      stderr: "bdn: the recording has 3 bytes, and 64 arrivals need 66\n",
    }
  })
}

test "options out of range" with scenarios {
  option = each("--rounds 1", "--arrivals 15", "--watch 0s", "--settle 0s", "--patience 0s")
  with_tool(() => {
    result = run_command("{option} -i short cat")
    expect result.exit_code == 2 and result.stderr.contains("{option.cut(' ').0}: must be")
  })
}
