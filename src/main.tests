// These tests run the real main on a simulated machine.
import random
import server/scenarios { CommandResult, run_command, start_command }
import ./drawn_file
import ./model

const small_team = """
  setting System (40 min): Windows, macOS
  setting Reader (10 min): NVDA, Narrator
  forbid System = macOS, Reader = NVDA
  require System = Windows, Reader = Narrator
  machine Ann / PC: System = Windows
  """

const small_worksheet = """
  # Worksheet for Ann

  2 setups: about 1 h of testing and 10 min of reconfiguring.

  [ ] Setup 1 on PC
      System  Windows
      Reader  NVDA
      Notes:

  [ ] Setup 2 on PC, after 10 min of changes
      System  Windows
      Reader  Narrator  (change from NVDA)
      Notes:

  """

const small_plan = """
  # Summary

  2 setups for 4 pairs of options:
    2 covered
    1 impossible, because of the forbidden combinations
    1 left uncovered, because no tester's machine can run them
  No setup has System = macOS.

  # Setups

  Setup  Tester  Machine  System   Reader
  1      Ann     PC       Windows  NVDA
  2      Ann     PC       Windows  Narrator  (required)

  {small_worksheet}
  # Coverage

  System   Reader    Where
  Windows  NVDA      setup 1
  Windows  Narrator  setup 2
  macOS    NVDA      impossible
  macOS    Narrator  left uncovered

  """

pub fn text_for(input: [u8], wanted: Wanted) -> Text { output_for(input, wanted).text }

pub fn with_tool(scene: fn()) {
  scenarios.run(main, autostart: false, files: [("team.txt", small_team)], scene)
}

test "prints the plan for a file or standard input" with scenarios {
  with_tool(() => {
    expect run_command("team.txt") == CommandResult { stdout: small_plan }
    expect run_command("-", input: small_team) == run_command("team.txt")
  })
}

test "--tester prints one worksheet" with scenarios {
  with_tool(() => {
    expect run_command("team.txt --tester ann") == CommandResult { stdout: small_worksheet }
    expect run_command("team.txt --tester Bo") == CommandResult {
      exit_code: 2,
      stderr: "combos: there's no tester called \"Bo\", only Ann\n",
    }
  })
}

test "--tester takes a name that's copied from the file, whatever its spacing" {
  name = each("Ann  Lee", "Ann\u{a0}Lee")
  expect text_for(small_team.replace("Ann", name), :worksheet(name))
    == small_worksheet.replace("Ann", "Ann Lee")
}

test "worksheets that are printed one at a time are those of the whole plan" (seed: Int) {
  drawn_file.File { text, team, .. } = drawn_file.write(model.demanding_team(seed), seed)

  // A tester may give their name in any way that the file could.
  var rng = random.stream(seed, 5)
  sheets =
    team.testers.map(name => text_for(text, :worksheet(drawn_file.respelled(name, edit rng))))
  expect text_for(text, :whole_plan).contains("\n\n{sheets.join("\n")}\n# Coverage\n")
}

const example: [u8] = embed "../examples/team.txt"

test "the example gives the plan that README.md says" {
  expect text_for(example, :whole_plan).contains("\n17 setups for 128 pairs of options:\n")
}

test "a mistake in the file exits with 1, and prints no plan" with scenarios {
  with_tool(() => {
    expect run_command("-", input: "{small_team}\nforbid Zoom = 200%") == CommandResult {
      exit_code: 1,
      stderr: "combos: line 6: there's no setting called \"Zoom\"\n",
    }

    expect run_command("-", input: "{small_team}\nrequire System = macOS") == CommandResult {
      exit_code: 1,
      stderr: "combos: line 6: no tester's machine can run this required setup\n",
    }

    expect run_command("-", input: [0xff])
      == CommandResult { exit_code: 1, stderr: "combos: the file isn't UTF-8 text\n" }
  })
}

test "a file is refused just when a required setup can't be tested, and says why" (seed: Int) {
  drawn_file.File { text, team, .. } = drawn_file.write(model.hopeful_team(seed), seed)
  (workable, testable) = (model.all_workable(team), model.all_testable(team))
  var true_refusals = List<Mistake>()
  for required in team.required {
    if testable.any(setup => model.fits(setup, required.pattern)) { continue }
    message = if workable.any(setup => model.fits(setup, required.pattern)) {
      "no tester's machine can run this required setup"
    } else {
      "this required setup can't avoid the forbidden combinations"
    }

    true_refusals.push(Mistake { line_number: required.line_number, message })
  }

  _ = text_for(text, :whole_plan) catch Mistake(mistake) {
    expect true_refusals.has(mistake)
    return
  }

  expect true_refusals == []
}

test "a missing file or a wrong command line exits with 2" with scenarios {
  with_tool(() => {
    expect run_command("x")
      == CommandResult { exit_code: 2, stderr: "combos: \"x\": no such file or folder\n" }
    expect run_command("").exit_code == 2
    expect run_command("--help").stdout.contains("usage")
  })
}

test "a reader that goes away ends the tool with 141" with scenarios {
  with_tool(() => {
    process = start_command("team.txt")
    process.close_output()
    expect process.wait_for_exit(1m) == 141
  })
}

test "a damaged file gives a plan or a message, and never a crash" (position: u16, new_byte: u8?) {
  top = "testing 5 min # a comment\nlimit 12 setups"
  round = "done 1 Bo / Mac: System = macOS, Reader = Narrator\nplanned 2 Ann / PC: Reader = NVDA, System = Windows"
  var input = copy "{top}\n{small_team} | macOS, Reader != NVDA\n{round}".bytes
  index = Int(position) % input.size
  if new_byte is some(byte) { input[index] = byte } else { input.truncate(index) }
  output = text_for(input, :whole_plan) catch Mistake(_) { return }
  expect output.starts_with("# Summary")
}

test "--save prints a line for each setup, and can't go with --tester" with scenarios {
  with_tool(() => {
    input = """
      setting System (60 min): Windows, macOS
      setting Browser (5 min): Chrome, Safari
      forbid System = Windows, Browser = Safari
      machine Ann / PC: System = Windows
      machine Bo / Mac: System = macOS, Browser = Chrome
      machine Cy / Mini: Browser = Safari

      """

    stdout = """
      planned 1 Ann / PC: System = Windows, Browser = Chrome
      planned 2 Bo / Mac: System = macOS, Browser = Chrome
      planned 3 Cy / Mini: System = macOS, Browser = Safari

      """

    expect run_command("- --save", input: input) == CommandResult { stdout }

    both = run_command("team.txt --save --tester Ann")
    expect both.exit_code == 2 and both.stdout == ""
    expect both.stderr.contains("--save can't be used with --tester")
  })
}

test "--save lists the plan by number, with the file's names and order of settings" with scenarios {
  input = """
    planned 6 Ann / PC: System = Windows, Zoom = 200%, Contrast = Dark
    setting System (60 min): Windows, macOS
    setting Zoom: 100%, 200%
    setting Contrast: Default, Dark
    machine Ann / PC
    done 7 Di / iMac: System = macOS, Zoom = 200%, Contrast = Default
    planned 1 ann/pc: contrast = default, zoom = 100%, system = WINDOWS
    planned 2 Ann / PC: System = Windows, Zoom = 200%, Contrast = Dark
    planned 3 Ann / PC: System = Windows, Zoom = 100%, Contrast = Dark
    planned 4 Ann / PC: System = macOS, Zoom = 100%, Contrast = Dark
    done 5 Ann / PC: System = macOS, Zoom = 200%, Contrast = Default  # two bugs filed

    """

  stdout = """
    planned 1 Ann / PC: System = Windows, Zoom = 100%, Contrast = Default
    planned 2 Ann / PC: System = Windows, Zoom = 200%, Contrast = Dark
    planned 4 Ann / PC: System = macOS, Zoom = 100%, Contrast = Dark
    done 5 Ann / PC: System = macOS, Zoom = 200%, Contrast = Default  # two bugs filed
    done 7 Di / iMac: System = macOS, Zoom = 200%, Contrast = Default

    """

  stderr = "Dropped setup 3: it adds nothing.\nDropped setup 6: it adds nothing.\n"
  with_tool(() => {
    expect run_command("- --save", input: input) == CommandResult { stdout, stderr }
  })
}

test "--save warns of a done setup that a slip in a rule loses" with scenarios {
  input = """
    setting System: Windows, macOS
    setting Zoom: 100%
    forbid System = macOS
    machine Ann / PC
    done 1 Ann / PC: System = macOS, Zoom = 100%

    """

  with_tool(() => {
    expect run_command("- --save", input: input) == CommandResult {
      stdout: "planned 2 Ann / PC: System = Windows, Zoom = 100%\n",
      stderr: "Dropped setup 1: it's forbidden.\n",
    }

    expect run_command("- --tester Ann", input: input).stderr == ""
  })
}

fn without_dropped(plan: Str) -> Text {
  plan.split('\n').filter(line => not line.starts_with("Dropped setup ")).join("\n")
}

test "a saved plan stays the same, whichever setups are then marked done" (seed: Int) {
  plain_team = each(model.demanding_team(seed), model.limited_team(seed), model.switches_team(seed))
  text = drawn_file.write(plain_team, seed).text
  before = drawn_file.write_with_round(plain_team, seed).text + "\n"
  saved = text_for(before, :saved_lines)
  expect text_for("{text}\n{saved}", :whole_plan) == without_dropped(text_for(before, :whole_plan))

  var rng = random.stream(seed, 9)
  marked = saved.lines()
    .map(line => {
      if line.strip_prefix("planned") is some(rest) and rng.chance(0.5) {
        "done{rest}\n"
      } else {
        "{line}\n"
      }
    })
    .join("")

  expect text_for("{text}\n{marked}", :saved_lines) == marked
}

test "a name with a lone # is saved so that it doesn't start a comment" {
  name = each("#", "# a", "a #", "# #", "C#")
  team = each(
    "setting A:{name},a\nsetting B:{name},a\nmachine Ann/{name}: A != a\nmachine Ann / PC\n",
    "setting {name.trim_prefix("# ")}: a, b\nsetting B: a\nmachine {name.trim_prefix("# ")}/{name}: B = a\n",
  )

  saved = text_for(team, :saved_lines)
  expect text_for(team + saved, :whole_plan) == text_for(team, :whole_plan)
  ending = each("\n", "  # a bug was filed\n")
  done = saved.replace("planned", "done").replace("\n", ending)
  expect text_for(team + done, :saved_lines) == done
}

const readme: [u8] = embed "../README.md"

fn readme_examples(heading: Str) -> List<Text> {
  sections = (readme.utf8() else panic("not UTF-8")).split_text("\n## ").list()
  section = sections.first_where(text => text.starts_with(heading)) else panic("no such heading")
  blocks = section.split_text("\n\n").filter(block => block.starts_with("    "))
  blocks.map(block => "{block.replace("    ", "")}\n")
}

test "a limit cuts the example as README.md says" {
  [total] = readme_examples("Limiting the number of setups") else panic("it has one example")
  expect text_for(concat([example, "limit 12 setups"]), :whole_plan).contains("\n  {total}")
}

test "a round goes as README.md says" {
  [team, first, progress, second] =
    readme_examples("Keeping a round going") else panic("the walk has four examples")

  expect text_for(team, :saved_lines) == first
  marked = team + first.replace("planned 1", "done 1")
  expect text_for(marked, :whole_plan).contains(progress)
  expect text_for(marked.replace("100%, 200%", "100%, 200%, 400%"), :saved_lines) == second
}

test "--save starts a new line if the input doesn't end with one" with scenarios {
  input = """
    setting System: Windows, macOS
    setting Browser: Chrome
    machine Ann / PC: System = Windows
    machine Bo / Mac: System = macOS
    # The saved round goes below.
    """

  stdout = """

    planned 1 Ann / PC: System = Windows, Browser = Chrome
    planned 2 Bo / Mac: System = macOS, Browser = Chrome

    """

  with_tool(() => {
    scenarios.write_file("team.txt", input)
    expect run_command("team.txt --save") == CommandResult { stdout }
    expect run_command("- --save", input: input) == CommandResult { stdout }
    expect run_command("- --save", input: "{input}\nforbid Browser = Chrome") == CommandResult {}
  })
}

test "adding the saved lines straight after any file keeps its plan" (seed: Int) {
  text = drawn_file.write(model.limited_team(seed), seed).text + each("", "\r", "\n ", "\n#")
  saved = text_for(text, :saved_lines)
  expect text_for(text + saved, :whole_plan) == text_for(text, :whole_plan)

  // No line is joined to another, and no blank one is added.
  added = saved.lines().filter(line => not line.is_empty())
  expect (text + saved).lines().size == text.lines().size + added.size
}

test "--save keeps the comment of each setup that stays" with scenarios {
  input = """
    setting System: Windows, macOS
    setting Theme: Default, High Contrast #1
    machine Ann / PC  # by the window
    # Week one
    done 1 ann/pc: theme = default, system = windows # two bugs filed:  #41, # 42  
    planned 3 Ann / PC: System = macOS, Theme = High Contrast #1\t#   ask Zoë first
    done 2 Ann / PC: System = Windows, Theme = High Contrast #1
    planned 4 Ann / PC: System = Windows, Theme = Default  # a repeat

    """

  stdout = """
    done 1 Ann / PC: System = Windows, Theme = Default  # two bugs filed:  #41, # 42
    done 2 Ann / PC: System = Windows, Theme = High Contrast #1
    planned 3 Ann / PC: System = macOS, Theme = High Contrast #1  #   ask Zoë first
    planned 5 Ann / PC: System = macOS, Theme = Default

    """

  stderr = "Dropped setup 4: it adds nothing.\n"
  with_tool(() => {
    expect run_command("- --save", input: input) == CommandResult { stdout, stderr }
  })
}

test "nothing on a saved line is lost by saving again, if its setup stays" (seed: Int) {
  file = drawn_file.write_with_round(model.limited_team(seed), seed)
  for job in parse.read_saved(file.team, text_for(file.text, :saved_lines)) {
    if file.saved.first_where(each => each.number == job.number) is some(earlier) {
      expect job == earlier
    } else {
      expect job.comment == ""
    }
  }
}

test "--save reads a file from Notepad, and ends its own lines with LF" with scenarios {
  team = """
    setting System (60 min): Windows, macOS, Linux
    setting Reader (15 min): NVDA, VoiceOver, Orca
    forbid Reader = NVDA, System != Windows
    forbid Reader = VoiceOver, System != macOS
    forbid Reader = Orca, System = Windows | macOS
    machine Ann / PC: System != macOS | Linux
    machine Bo / Mac: Reader = VoiceOver
    machine Cy / ThinkPad: Reader != NVDA | VoiceOver

    """

  input = "\u{feff}" + team.replace("\n", "\r\n")
  stdout = """
    planned 1 Ann / PC: System = Windows, Reader = NVDA
    planned 2 Bo / Mac: System = macOS, Reader = VoiceOver
    planned 3 Cy / ThinkPad: System = Linux, Reader = Orca

    """

  with_tool(() => {
    expect run_command("- --save", input: input) == CommandResult { stdout }
  })
}

test "a required setup that two rules together exclude exits with 1" with scenarios {
  input = """
    setting System: Windows, macOS
    setting Reader: JAWS, VoiceOver
    setting Browser: Chrome, Safari
    forbid Reader = JAWS, System != Windows
    forbid Browser = Safari, System != macOS
    require Reader = JAWS, Browser = Safari
    machine Ann / PC

    """

  stderr = "combos: line 6: this required setup can't avoid the forbidden combinations\n"
  with_tool(() => {
    expect run_command("-", input: input) == CommandResult { exit_code: 1, stderr }
  })
}

test "the plan has no setups if they're all forbidden" with scenarios {
  input = """
    setting System: Windows, macOS
    setting Browser: Safari
    forbid System = Windows | macOS
    machine Ann / PC

    """

  stdout = """
    # Summary

    0 setups for 2 pairs of options:
      0 covered
      2 impossible, because of the forbidden combinations
      0 left uncovered, because no tester's machine can run them
    No setup has System = Windows.
    No setup has System = macOS.
    No setup has Browser = Safari.

    # Setups

    Setup  Tester  Machine  System  Browser

    # Worksheet for Ann

    There's nothing for you to test in this plan.

    # Coverage

    System   Browser  Where
    Windows  Safari   impossible
    macOS    Safari   impossible

    """

  with_tool(() => {
    expect run_command("-", input: input) == CommandResult { stdout }
  })
}

test "--save tidies a saved line's number and names, and puts a comma after a last #"
    with scenarios {
  input = """
    setting System: Windows
    setting Key: Tab, Shift #, Ctrl #,Esc
    forbid Key = Esc
    machine Ann / PC
    done 007 ann / old dell: Key = shift #, System = Windows  # one bug filed
    planned 10 Ann / PC: System = Windows, Key = Tab

    """

  stdout = """
    done 7 Ann / old dell: System = Windows, Key = Shift #,  # one bug filed
    planned 10 Ann / PC: System = Windows, Key = Tab
    planned 11 Ann / PC: System = Windows, Key = Ctrl #,

    """

  with_tool(() => {
    expect run_command("- --save", input: input) == CommandResult { stdout }
  })
}

test "of several mistakes, a rule's comes before a later limit's or a saved line's" with scenarios {
  input = """
    done 1 Ann / PC: System = Vista, Zoom = 100%
    limit 3 setups
    forbid Zoom = 900%
    limit 4 setups
    setting System: Windows, macOS
    setting Zoom: 100%, 200%
    machine Ann / PC

    """

  stderr = "combos: line 3: \"Zoom\" has no option \"900%\", only 100%, 200%\n"
  with_tool(() => {
    expect run_command("-", input: input) == CommandResult { exit_code: 1, stderr }
  })
}
