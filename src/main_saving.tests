// Runs the whole program with --save, and reads its lines back.
import random
import server/scenarios { CommandResult, run_command }
import ./drawn_file
import ./main { text_for, with_tool }
import ./model
import ./parse

test "--save prints a line for each setup, and can't go with --tester" with scenarios {
  with_tool(() => {
    input = """
      setting System (60 min): Windows, macOS
      setting Browser (5 min): Chrome, Safari
      forbid System = Windows, Browser = Safari
      machine Ann / PC: System = Windows
      machine Bo / Mac: System = macOS, Browser = Chrome
      machine Cy / Mini: Browser = Safari

      """

    stdout = """
      planned 1 Ann / PC: System = Windows, Browser = Chrome
      planned 2 Bo / Mac: System = macOS, Browser = Chrome
      planned 3 Cy / Mini: System = macOS, Browser = Safari

      """

    expect run_command("- --save", input: input) == CommandResult { stdout }

    both = run_command("team.txt --save --tester Ann")
    expect both.exit_code == 2 and both.stdout == ""
    expect both.stderr.contains("--save can't be used with --tester")
  })
}

test "--save lists the plan by number, with the file's names and order of settings" with scenarios {
  input = """
    planned 6 Ann / PC: System = Windows, Zoom = 200%, Contrast = Dark
    setting System (60 min): Windows, macOS
    setting Zoom: 100%, 200%
    setting Contrast: Default, Dark
    machine Ann / PC
    done 7 Di / iMac: System = macOS, Zoom = 200%, Contrast = Default
    planned 1 ann/pc: contrast = default, zoom = 100%, system = WINDOWS
    planned 2 Ann / PC: System = Windows, Zoom = 200%, Contrast = Dark
    planned 3 Ann / PC: System = Windows, Zoom = 100%, Contrast = Dark
    planned 4 Ann / PC: System = macOS, Zoom = 100%, Contrast = Dark
    done 5 Ann / PC: System = macOS, Zoom = 200%, Contrast = Default  # two bugs filed

    """

  stdout = """
    planned 1 Ann / PC: System = Windows, Zoom = 100%, Contrast = Default
    planned 2 Ann / PC: System = Windows, Zoom = 200%, Contrast = Dark
    planned 4 Ann / PC: System = macOS, Zoom = 100%, Contrast = Dark
    done 5 Ann / PC: System = macOS, Zoom = 200%, Contrast = Default  # two bugs filed
    done 7 Di / iMac: System = macOS, Zoom = 200%, Contrast = Default

    """

  stderr = "Dropped setup 3: it adds nothing.\nDropped setup 6: it adds nothing.\n"
  with_tool(() => {
    expect run_command("- --save", input: input) == CommandResult { stdout, stderr }
  })
}

test "--save warns of a done setup that a slip in a rule loses" with scenarios {
  input = """
    setting System: Windows, macOS
    setting Zoom: 100%
    forbid System = macOS
    machine Ann / PC
    done 1 Ann / PC: System = macOS, Zoom = 100%

    """

  with_tool(() => {
    expect run_command("- --save", input: input) == CommandResult {
      stdout: "planned 2 Ann / PC: System = Windows, Zoom = 100%\n",
      stderr: "Dropped setup 1: it's forbidden.\n",
    }

    expect run_command("- --tester Ann", input: input).stderr == ""
  })
}

fn without_dropped(plan: Str) -> Text {
  plan.split('\n').filter(line => not line.starts_with("Dropped setup ")).join("\n")
}

test "a saved plan stays the same, whichever setups are then marked done" (seed: Int) {
  plain_team = each(model.demanding_team(seed), model.limited_team(seed), model.switches_team(seed))
  text = drawn_file.write(plain_team, seed).text
  before = drawn_file.write_with_round(plain_team, seed).text + "\n"
  saved = text_for(before, :saved_lines)
  expect text_for("{text}\n{saved}", :whole_plan) == without_dropped(text_for(before, :whole_plan))

  var rng = random.stream(seed, 9)
  marked = saved.lines()
    .map(line => {
      if line.strip_prefix("planned") is some(rest) and rng.chance(0.5) {
        "done{rest}\n"
      } else {
        "{line}\n"
      }
    })
    .join("")

  expect text_for("{text}\n{marked}", :saved_lines) == marked
}

test "--save starts a new line if the input doesn't end with one" with scenarios {
  input = """
    setting System: Windows, macOS
    setting Browser: Chrome
    machine Ann / PC: System = Windows
    machine Bo / Mac: System = macOS
    # The saved round goes below.
    """

  stdout = """

    planned 1 Ann / PC: System = Windows, Browser = Chrome
    planned 2 Bo / Mac: System = macOS, Browser = Chrome

    """

  with_tool(() => {
    scenarios.write_file("team.txt", input)
    expect run_command("team.txt --save") == CommandResult { stdout }
    expect run_command("- --save", input: input) == CommandResult { stdout }
    expect run_command("- --save", input: "{input}\nforbid Browser = Chrome") == CommandResult {}
  })
}

test "--save reads a file from Notepad, and ends its own lines with LF" with scenarios {
  team = """
    setting System (60 min): Windows, macOS, Linux
    setting Reader (15 min): NVDA, VoiceOver, Orca
    forbid Reader = NVDA, System != Windows
    forbid Reader = VoiceOver, System != macOS
    forbid Reader = Orca, System = Windows | macOS
    machine Ann / PC: System != macOS | Linux
    machine Bo / Mac: Reader = VoiceOver
    machine Cy / ThinkPad: Reader != NVDA | VoiceOver

    """

  input = "\u{feff}" + team.replace("\n", "\r\n")
  stdout = """
    planned 1 Ann / PC: System = Windows, Reader = NVDA
    planned 2 Bo / Mac: System = macOS, Reader = VoiceOver
    planned 3 Cy / ThinkPad: System = Linux, Reader = Orca

    """

  with_tool(() => {
    expect run_command("- --save", input: input) == CommandResult { stdout }
  })
}

test "adding the saved lines straight after any file keeps its plan" (seed: Int) {
  text = drawn_file.write(model.limited_team(seed), seed).text + each("", "\r", "\n ", "\n#")
  saved = text_for(text, :saved_lines)
  expect text_for(text + saved, :whole_plan) == text_for(text, :whole_plan)

  // No line is joined to another, and no blank one is added.
  added = saved.lines().filter(line => not line.is_empty())
  expect (text + saved).lines().size == text.lines().size + added.size
}

test "--save keeps the comment of each setup that stays" with scenarios {
  input = """
    setting System: Windows, macOS
    setting Theme: Default, High Contrast #1
    machine Ann / PC  # by the window
    # Week one
    done 1 ann/pc: theme = default, system = windows # two bugs filed:  #41, # 42  
    planned 3 Ann / PC: System = macOS, Theme = High Contrast #1\t#   ask Zoë first
    done 2 Ann / PC: System = Windows, Theme = High Contrast #1
    planned 4 Ann / PC: System = Windows, Theme = Default  # a repeat

    """

  stdout = """
    done 1 Ann / PC: System = Windows, Theme = Default  # two bugs filed:  #41, # 42
    done 2 Ann / PC: System = Windows, Theme = High Contrast #1
    planned 3 Ann / PC: System = macOS, Theme = High Contrast #1  #   ask Zoë first
    planned 5 Ann / PC: System = macOS, Theme = Default

    """

  stderr = "Dropped setup 4: it adds nothing.\n"
  with_tool(() => {
    expect run_command("- --save", input: input) == CommandResult { stdout, stderr }
  })
}

test "nothing on a saved line is lost by saving again, if its setup stays" (seed: Int) {
  file = drawn_file.write_with_round(model.limited_team(seed), seed)
  for job in parse.read_saved(file.team, text_for(file.text, :saved_lines)) {
    if file.saved.first_where(each => each.number == job.number) is some(earlier) {
      expect job == earlier
    } else {
      expect job.comment == ""
    }
  }
}

test "a name with a lone # is saved so that it doesn't start a comment" {
  name = each("#", "# a", "a #", "# #", "C#")
  team = each(
    "setting A:{name},a\nsetting B:{name},a\nmachine Ann/{name}: A != a\nmachine Ann / PC\n",
    "setting {name.trim_prefix("# ")}: a, b\nsetting B: a\nmachine {name.trim_prefix("# ")}/{name}: B = a\n",
  )

  saved = text_for(team, :saved_lines)
  expect text_for(team + saved, :whole_plan) == text_for(team, :whole_plan)
  ending = each("\n", "  # a bug was filed\n")
  done = saved.replace("planned", "done").replace("\n", ending)
  expect text_for(team + done, :saved_lines) == done
}

test "--save tidies a saved line's number and names, and puts a comma after a last #"
    with scenarios {
  input = """
    setting System: Windows
    setting Key: Tab, Shift #, Ctrl #,Esc
    forbid Key = Esc
    machine Ann / PC
    done 007 ann / old dell: Key = shift #, System = Windows  # one bug filed
    planned 10 Ann / PC: System = Windows, Key = Tab

    """

  stdout = """
    done 7 Ann / old dell: System = Windows, Key = Shift #,  # one bug filed
    planned 10 Ann / PC: System = Windows, Key = Tab
    planned 11 Ann / PC: System = Windows, Key = Ctrl #,

    """

  with_tool(() => {
    expect run_command("- --save", input: input) == CommandResult { stdout }
  })
}
