// These tests run the real main on a simulated machine.
import random
import server/scenarios { CommandResult, run_command, start_command }
import ./drawn_file
import ./model

const small_team = """
  setting System (40 min): Windows, macOS
  setting Reader (10 min): NVDA, Narrator
  forbid System = macOS, Reader = NVDA
  require System = Windows, Reader = Narrator
  machine Ann / PC: System = Windows
  """

const small_worksheet = """
  # Worksheet for Ann

  2 setups: about 1 h of testing and 10 min of reconfiguring.

  [ ] Setup 1 on PC
      System  Windows
      Reader  NVDA
      Notes:

  [ ] Setup 2 on PC, after 10 min of changes
      System  Windows
      Reader  Narrator  (change from NVDA)
      Notes:

  """

const small_plan = """
  # Summary

  2 setups for 4 pairs of options:
    2 covered
    1 impossible, because of the forbidden combinations
    1 left uncovered, because no tester's machine can run them
  No setup has System = macOS.

  # Setups

  Setup  Tester  Machine  System   Reader
  1      Ann     PC       Windows  NVDA
  2      Ann     PC       Windows  Narrator  (required)

  {small_worksheet}
  # Coverage

  System   Reader    Where
  Windows  NVDA      setup 1
  Windows  Narrator  setup 2
  macOS    NVDA      impossible
  macOS    Narrator  left uncovered

  """

fn with_tool(scene: fn()) {
  scenarios.run(main, autostart: false, files: [("team.txt", small_team)], scene)
}

test "prints the plan for a file or standard input" with scenarios {
  with_tool(() => {
    expect run_command("team.txt") == CommandResult { stdout: small_plan }
    expect run_command("-", input: small_team) == run_command("team.txt")
  })
}

test "--tester prints one worksheet" with scenarios {
  with_tool(() => {
    expect run_command("team.txt --tester ann") == CommandResult { stdout: small_worksheet }
    expect run_command("team.txt --tester Bo") == CommandResult {
      exit_code: 2,
      stderr: "combos: there's no tester called \"Bo\", only Ann\n",
    }
  })
}

test "--tester takes a name that's copied from the file, whatever its spacing" {
  name = each("Ann  Lee", "Ann\u{a0}Lee")
  expect output_for(small_team.replace("Ann", name), :worksheet(name))
    == small_worksheet.replace("Ann", "Ann Lee")
}

test "worksheets that are printed one at a time are those of the whole plan" (seed: Int) {
  drawn_file.File { text, team } = drawn_file.write(model.demanding_team(seed), seed)

  // A tester may give their name in any way that the file could.
  var rng = random.stream(seed, 5)
  sheets =
    team.testers.map(name => output_for(text, :worksheet(drawn_file.respelled(name, edit rng))))
  expect output_for(text, :whole_plan).contains("\n\n{sheets.join("\n")}\n# Coverage\n")
}

const example: [u8] = embed "../examples/team.txt"

test "the example gives the plan that README.md says" {
  expect output_for(example, :whole_plan).contains("\n17 setups for 128 pairs of options:\n")
}

test "a mistake in the file exits with 1, and prints no plan" with scenarios {
  with_tool(() => {
    expect run_command("-", input: "{small_team}\nforbid Zoom = 200%") == CommandResult {
      exit_code: 1,
      stderr: "combos: line 6: there's no setting called \"Zoom\"\n",
    }

    expect run_command("-", input: "{small_team}\nrequire System = macOS") == CommandResult {
      exit_code: 1,
      stderr: "combos: line 6: no tester's machine can run this required setup\n",
    }

    expect run_command("-", input: [0xff])
      == CommandResult { exit_code: 1, stderr: "combos: the file isn't UTF-8 text\n" }
  })
}

test "a file is refused just when a required setup can't be tested, and says why" (seed: Int) {
  drawn_file.File { text, team } = drawn_file.write(model.hopeful_team(seed), seed)
  (workable, testable) = (model.all_workable(team), model.all_testable(team))
  var true_refusals = List<Mistake>()
  for required in team.required {
    if testable.any(setup => model.fits(setup, required.pattern)) { continue }
    message = if workable.any(setup => model.fits(setup, required.pattern)) {
      "no tester's machine can run this required setup"
    } else {
      "this required setup can't avoid the forbidden combinations"
    }

    true_refusals.push(Mistake { line_number: required.line_number, message })
  }

  _ = output_for(text, :whole_plan) catch Mistake(mistake) {
    expect true_refusals.has(mistake)
    return
  }

  expect true_refusals == []
}

test "a missing file or a wrong command line exits with 2" with scenarios {
  with_tool(() => {
    expect run_command("x")
      == CommandResult { exit_code: 2, stderr: "combos: \"x\": no such file or folder\n" }
    expect run_command("").exit_code == 2
    expect run_command("--help").stdout.contains("usage")
  })
}

test "a reader that goes away ends the tool with 141" with scenarios {
  with_tool(() => {
    process = start_command("team.txt")
    process.close_output()
    expect process.wait_for_exit(1m) == 141
  })
}

test "a damaged file gives a plan or a message, and never a crash" (position: u16, new_byte: u8?) {
  var input = copy "testing 5 min # a comment\n{small_team} | macOS, Reader != NVDA".bytes
  index = Int(position) % input.size
  if new_byte is some(byte) { input[index] = byte } else { input.truncate(index) }
  output = output_for(input, :whole_plan) catch Mistake(_) { return }
  expect output.starts_with("# Summary")
}

test "--save prints a line for each setup, and can't go with --tester" with scenarios {
  with_tool(() => {
    input = """
      setting System (60 min): Windows, macOS
      setting Browser (5 min): Chrome, Safari
      forbid System = Windows, Browser = Safari
      machine Ann / PC: System = Windows
      machine Bo / Mac: System = macOS, Browser = Chrome
      machine Cy / Mini: Browser = Safari
      """

    stdout = """
      planned 1 Ann / PC: System = Windows, Browser = Chrome
      planned 2 Bo / Mac: System = macOS, Browser = Chrome
      planned 3 Cy / Mini: System = macOS, Browser = Safari

      """

    expect run_command("- --save", input: input) == CommandResult { stdout }

    both = run_command("team.txt --save --tester Ann")
    expect both.exit_code == 2 and both.stdout == ""
    expect both.stderr.contains("--save can't be used with --tester")
  })
}
