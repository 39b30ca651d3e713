// Tests the command line and the exit codes, by running the real main on a simulated machine.
// Rounds, limits and saving are in main_*.tests, and README.md's examples in readme.tests.
import random
import server/scenarios { CommandResult, run_command, start_command }
import ./drawn_file
import ./model

const small_team = """
  setting System (40 min): Windows, macOS
  setting Reader (10 min): NVDA, Narrator
  forbid System = macOS, Reader = NVDA
  require System = Windows, Reader = Narrator
  machine Ann / PC: System = Windows
  """

const small_worksheet = """
  # Worksheet for Ann

  2 setups: about 1 h of testing and 10 min of reconfiguring.

  [ ] Setup 1 on PC
      System  Windows
      Reader  NVDA
      Notes:

  [ ] Setup 2 on PC, after 10 min of changes
      System  Windows
      Reader  Narrator  (change from NVDA)
      Notes:

  """

const small_plan = """
  # Summary

  2 setups for 4 pairs of options:
    2 covered
    1 impossible, because of the forbidden combinations
    1 left uncovered, because no tester's machine can run them
  No setup has System = macOS.

  # Setups

  Setup  Tester  Machine  System   Reader
  1      Ann     PC       Windows  NVDA
  2      Ann     PC       Windows  Narrator  (required)

  {small_worksheet}
  # Coverage

  System   Reader    Where
  Windows  NVDA      setup 1
  Windows  Narrator  setup 2
  macOS    NVDA      impossible
  macOS    Narrator  left uncovered

  """

pub fn text_for(input: [u8], wanted: Wanted) -> Text { output_for(input, wanted).text }

pub fn with_tool(scene: fn()) {
  scenarios.run(main, autostart: false, files: [("team.txt", small_team)], scene)
}

test "prints the plan for a file or standard input" with scenarios {
  with_tool(() => {
    expect run_command("team.txt") == CommandResult { stdout: small_plan }
    expect run_command("-", input: small_team) == run_command("team.txt")
  })
}

test "the plan has no setups if they're all forbidden" with scenarios {
  input = """
    setting System: Windows, macOS
    setting Browser: Safari
    forbid System = Windows | macOS
    machine Ann / PC

    """

  stdout = """
    # Summary

    0 setups for 2 pairs of options:
      0 covered
      2 impossible, because of the forbidden combinations
      0 left uncovered, because no tester's machine can run them
    No setup has System = Windows.
    No setup has System = macOS.
    No setup has Browser = Safari.

    # Setups

    Setup  Tester  Machine  System  Browser

    # Worksheet for Ann

    There's nothing for you to test in this plan.

    # Coverage

    System   Browser  Where
    Windows  Safari   impossible
    macOS    Safari   impossible

    """

  with_tool(() => {
    expect run_command("-", input: input) == CommandResult { stdout }
  })
}

test "--tester prints one worksheet" with scenarios {
  with_tool(() => {
    expect run_command("team.txt --tester ann") == CommandResult { stdout: small_worksheet }
    expect run_command("team.txt --tester Bo") == CommandResult {
      exit_code: 2,
      stderr: "combos: there's no tester called \"Bo\", only Ann\n",
    }
  })
}

test "--tester takes a name that's copied from the file, whatever its spacing" {
  name = each("Ann  Lee", "Ann\u{a0}Lee")
  expect text_for(small_team.replace("Ann", name), :worksheet(name))
    == small_worksheet.replace("Ann", "Ann Lee")
}

test "worksheets that are printed one at a time are those of the whole plan" (seed: Int) {
  drawn_file.File { text, team, .. } = drawn_file.write(model.demanding_team(seed), seed)

  // A tester may give their name in any way that the file could.
  var rng = random.stream(seed, 5)
  sheets =
    team.testers.map(name => text_for(text, :worksheet(drawn_file.respelled(name, edit rng))))
  expect text_for(text, :whole_plan).contains("\n\n{sheets.join("\n")}\n# Coverage\n")
}

test "a mistake in the file exits with 1, and prints no plan" with scenarios {
  with_tool(() => {
    expect run_command("-", input: "{small_team}\nforbid Zoom = 200%") == CommandResult {
      exit_code: 1,
      stderr: "combos: line 6: there's no setting called \"Zoom\"\n",
    }

    expect run_command("-", input: "{small_team}\nrequire System = macOS") == CommandResult {
      exit_code: 1,
      stderr: "combos: line 6: no tester's machine can run this required setup\n",
    }

    expect run_command("-", input: [0xff])
      == CommandResult { exit_code: 1, stderr: "combos: the file isn't UTF-8 text\n" }
  })
}

test "of several mistakes, a rule's comes before a later limit's or a saved line's" with scenarios {
  input = """
    done 1 Ann / PC: System = Vista, Zoom = 100%
    limit 3 setups
    forbid Zoom = 900%
    limit 4 setups
    setting System: Windows, macOS
    setting Zoom: 100%, 200%
    machine Ann / PC

    """

  stderr = "combos: line 3: \"Zoom\" has no option \"900%\", only 100%, 200%\n"
  with_tool(() => {
    expect run_command("-", input: input) == CommandResult { exit_code: 1, stderr }
  })
}

test "a required setup that two rules together exclude exits with 1" with scenarios {
  input = """
    setting System: Windows, macOS
    setting Reader: JAWS, VoiceOver
    setting Browser: Chrome, Safari
    forbid Reader = JAWS, System != Windows
    forbid Browser = Safari, System != macOS
    require Reader = JAWS, Browser = Safari
    machine Ann / PC

    """

  stderr = "combos: line 6: this required setup can't avoid the forbidden combinations\n"
  with_tool(() => {
    expect run_command("-", input: input) == CommandResult { exit_code: 1, stderr }
  })
}

test "a file is refused just when a required setup can't be tested, and says why" (seed: Int) {
  drawn_file.File { text, team, .. } = drawn_file.write(model.hopeful_team(seed), seed)
  (workable, testable) = (model.all_workable(team), model.all_testable(team))
  var true_refusals = List<Mistake>()
  for required in team.required {
    if testable.any(setup => model.fits(setup, required.pattern)) { continue }
    message = if workable.any(setup => model.fits(setup, required.pattern)) {
      "no tester's machine can run this required setup"
    } else {
      "this required setup can't avoid the forbidden combinations"
    }

    true_refusals.push(Mistake { line_number: required.line_number, message })
  }

  _ = text_for(text, :whole_plan) catch Mistake(mistake) {
    expect true_refusals.has(mistake)
    return
  }

  expect true_refusals == []
}

test "a damaged file gives a plan or a message, and never a crash" (position: u16, new_byte: u8?) {
  top = "testing 5 min # a comment\nlimit 12 setups"
  round = "done 1 Bo / Mac: System = macOS, Reader = Narrator\nplanned 2 Ann / PC: Reader = NVDA, System = Windows"
  var input = copy "{top}\n{small_team} | macOS, Reader != NVDA\n{round}".bytes
  index = Int(position) % input.size
  if new_byte is some(byte) { input[index] = byte } else { input.truncate(index) }
  output = text_for(input, :whole_plan) catch Mistake(_) { return }
  expect output.starts_with("# Summary")
}

test "a missing file or a wrong command line exits with 2" with scenarios {
  with_tool(() => {
    expect run_command("x")
      == CommandResult { exit_code: 2, stderr: "combos: \"x\": no such file or folder\n" }
    expect run_command("").exit_code == 2
    expect run_command("--help").stdout.contains("usage")
  })
}

test "a reader that goes away ends the tool with 141" with scenarios {
  with_tool(() => {
    process = start_command("team.txt")
    process.close_output()
    expect process.wait_for_exit(1m) == 141
  })
}
