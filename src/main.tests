// What the command refuses before it starts a program. The scripts in test/ run real programs.
import server/scenarios { CommandResult, run_command }

fn with_tool(scene: fn()) {
  scenarios.run(main, autostart: false, files: [("short", "abc")], scene)
}

test "a recording that's missing or too short" with scenarios {
  with_tool(() => {
    expect run_command("-i absent cat")
      == CommandResult { exit_code: 2, stderr: "bdn: \"absent\": no such file or folder\n" }
    expect run_command("-i short cat") == CommandResult {
      exit_code: 2,
      stderr: "bdn: the recording has 3 bytes, which is too few for 64 arrivals\n",
    }

    expect run_command("--arrivals 9223372036854775807 -i short cat").stderr.contains("too few")
  })
}

test "options out of range" with scenarios {
  option = each("--rounds 1", "--arrivals 15", "--watch 99ms", "--settle 0s", "--patience 0s")
  with_tool(() => {
    result = run_command("{option} -i short cat")
    expect result.exit_code == 2 and result.stderr.contains("{option.cut(' ').0}: must be")
  })
}
