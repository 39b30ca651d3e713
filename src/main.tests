// These tests run the real main on a simulated machine.
import server/scenarios { CommandResult, run_command, start_command }

const small_team = """
  setting System (40 min): Windows, macOS
  setting Reader (10 min): NVDA, VoiceOver
  machine Ann / PC
  """

fn with_tool(scene: fn()) {
  scenarios.run(main, autostart: false, files: [("team.txt", small_team)], scene)
}

test "reads a file or standard input" with scenarios {
  with_tool(() => {
    expect run_command("team.txt") == CommandResult { stdout: "2 settings, 1 machine\n" }
    expect run_command("-", input: small_team) == run_command("team.txt")
  })
}

test "a mistake in the file exits with 1, and prints no plan" with scenarios {
  with_tool(() => {
    expect run_command("-", input: "{small_team}\nforbid Zoom = 200%") == CommandResult {
      exit_code: 1,
      stderr: "combos: line 4: there's no setting called \"Zoom\"\n",
    }

    expect run_command("-", input: [0xff])
      == CommandResult { exit_code: 1, stderr: "combos: the file isn't UTF-8 text\n" }
  })
}

test "a missing file or a wrong command line exits with 2" with scenarios {
  with_tool(() => {
    expect run_command("x")
      == CommandResult { exit_code: 2, stderr: "combos: \"x\": no such file or folder\n" }
    expect run_command("").exit_code == 2
    expect run_command("--help").stdout.contains("usage")
  })
}

test "a reader that goes away ends the tool with 141" with scenarios {
  with_tool(() => {
    process = start_command("team.txt")
    process.close_output()
    expect process.wait_for_exit(1m) == 141
  })
}
