// Runs the whole program on files that have a limit.
import server/scenarios { CommandResult, run_command }
import ./main { Output, output_for, text_for, with_tool }

const three_testers = """
  setting System (60 min): Windows, macOS
  setting Screen reader (15 min): NVDA, JAWS, VoiceOver
  setting Browser (5 min): Chrome, Firefox, Safari
  forbid Screen reader = NVDA | JAWS, System = macOS
  forbid Screen reader = VoiceOver, System = Windows
  forbid Browser = Safari, System = Windows
  machine Ann / PC: Screen reader = NVDA
  machine Bo / Laptop: Screen reader = JAWS, Browser = Chrome
  machine Cy / Mac: System = macOS, Browser = Safari
  """

test "says which pairs the limit leaves out" with scenarios {
  input = "{three_testers}\nlimit 3 setups"
  stdout = """
    # Summary

    3 setups for 21 pairs of options:
      9 covered
      6 impossible, because of the forbidden combinations
      6 left uncovered: 1 because of the limit, and 5 because no tester's machine can run them

    # Setups

    Setup  Tester  Machine  System   Screen reader  Browser
    1      Ann     PC       Windows  NVDA           Firefox
    2      Bo      Laptop   Windows  JAWS           Chrome
    3      Cy      Mac      macOS    VoiceOver      Safari

    # Worksheet for Ann

    1 setup: about 30 min of testing and 0 min of reconfiguring.

    [ ] Setup 1 on PC
        System         Windows
        Screen reader  NVDA
        Browser        Firefox
        Notes:

    # Worksheet for Bo

    1 setup: about 30 min of testing and 0 min of reconfiguring.

    [ ] Setup 2 on Laptop
        System         Windows
        Screen reader  JAWS
        Browser        Chrome
        Notes:

    # Worksheet for Cy

    1 setup: about 30 min of testing and 0 min of reconfiguring.

    [ ] Setup 3 on Mac
        System         macOS
        Screen reader  VoiceOver
        Browser        Safari
        Notes:

    # Coverage

    System   Screen reader  Where
    Windows  NVDA           setup 1
    Windows  JAWS           setup 2
    Windows  VoiceOver      impossible
    macOS    NVDA           impossible
    macOS    JAWS           impossible
    macOS    VoiceOver      setup 3

    System   Browser  Where
    Windows  Chrome   setup 2
    Windows  Firefox  setup 1
    Windows  Safari   impossible
    macOS    Chrome   left uncovered
    macOS    Firefox  left uncovered
    macOS    Safari   setup 3

    Screen reader  Browser  Where
    NVDA           Chrome   left uncovered (limit)
    NVDA           Firefox  setup 1
    NVDA           Safari   impossible
    JAWS           Chrome   setup 2
    JAWS           Firefox  left uncovered
    JAWS           Safari   impossible
    VoiceOver      Chrome   left uncovered
    VoiceOver      Firefox  left uncovered
    VoiceOver      Safari   setup 3

    """

  with_tool(() => {
    expect run_command("-", input: input) == CommandResult { stdout }
  })
}

test "a done setup counts toward the limit, and a dropped one doesn't" with scenarios {
  input = """
    {three_testers}
    limit 2 setups
    done 1 Ann / PC: System = Windows, Screen reader = NVDA, Browser = Chrome
    planned 7 Ann / Old Dell: System = Windows, Screen reader = NVDA, Browser = Firefox

    """

  stdout = """
    done 1 Ann / PC: System = Windows, Screen reader = NVDA, Browser = Chrome
    planned 8 Cy / Mac: System = macOS, Screen reader = VoiceOver, Browser = Safari

    """

  stderr = "Dropped setup 7: its machine can't run it.\n"
  with_tool(() => {
    expect run_command("- --save", input: input) == CommandResult { stdout, stderr }
  })
}

test "a plan that just fits doesn't mention the limit" with scenarios {
  input = """
    setting System (60 min): Windows, macOS
    setting Browser (5 min): Chrome, Safari
    limit 2 setups
    forbid System = Windows, Browser = Safari
    machine Ann / PC: System = Windows
    machine Bo / Mac: Browser = Safari
    """

  stdout = """
    # Summary

    2 setups for 4 pairs of options:
      2 covered
      1 impossible, because of the forbidden combinations
      1 left uncovered, because no tester's machine can run them

    # Setups

    Setup  Tester  Machine  System   Browser
    1      Ann     PC       Windows  Chrome
    2      Bo      Mac      macOS    Safari

    # Worksheet for Ann

    1 setup: about 30 min of testing and 0 min of reconfiguring.

    [ ] Setup 1 on PC
        System   Windows
        Browser  Chrome
        Notes:

    # Worksheet for Bo

    1 setup: about 30 min of testing and 0 min of reconfiguring.

    [ ] Setup 2 on Mac
        System   macOS
        Browser  Safari
        Notes:

    # Coverage

    System   Browser  Where
    Windows  Chrome   setup 1
    Windows  Safari   impossible
    macOS    Chrome   left uncovered
    macOS    Safari   setup 2

    """

  with_tool(() => {
    expect run_command("-", input: input) == CommandResult { stdout }
  })
}

test "a mistake in a limit exits with 1, and prints no plan" with scenarios {
  team = "setting System: Windows, macOS\nsetting Zoom: 100%, 200%\nmachine Ann / PC\n"
  with_tool(() => {
    expect run_command("-", input: "{team}limit 0 setups\n") == CommandResult {
      exit_code: 1,
      stderr: "combos: line 4: expected a whole number from 1 up, as in \"20 setups\","
        + " not \"0 setups\"\n",
    }

    expect run_command("-", input: "{team}limit 3 setups\nlimit 3 setups\n")
      == CommandResult { exit_code: 1, stderr: "combos: line 5: the limit is given twice\n" }
  })
}

test "saved setups that fill the limit or pass it all stay" with scenarios {
  input = """
    setting System (60 min): Windows, macOS
    setting Zoom (2 min): 100%, 200%, 400%
    limit 4 setups
    machine Ann / PC: System = Windows
    machine Bo / Mac: System = macOS
    done 1 Ann / PC: System = Windows, Zoom = 100%
    planned 2 Ann / PC: System = Windows, Zoom = 200%
    planned 3 Bo / Mac: System = macOS, Zoom = 100%
    planned 4 Bo / Mac: System = macOS, Zoom = 200%

    """

  stdout = """
    # Summary

    4 setups for 6 pairs of options:
      4 covered
      0 impossible, because of the forbidden combinations
      2 left uncovered: 2 because of the limit, and 0 because no tester's machine can run them
    Setups done: 1 of 4. Pairs tested: 1 of 4.
    No setup has Zoom = 400%.

    # Setups

    Setup  Tester  Machine  System   Zoom
    1      Ann     PC       Windows  100%  (done)
    2      Ann     PC       Windows  200%
    3      Bo      Mac      macOS    100%
    4      Bo      Mac      macOS    200%

    # Worksheet for Ann

    1 setup: about 30 min of testing and 2 min of reconfiguring.

    [ ] Setup 2 on PC, after 2 min of changes
        System  Windows
        Zoom    200%     (change from 100%)
        Notes:

    # Worksheet for Bo

    2 setups: about 1 h of testing and 2 min of reconfiguring.

    [ ] Setup 3 on Mac
        System  macOS
        Zoom    100%
        Notes:

    [ ] Setup 4 on Mac, after 2 min of changes
        System  macOS
        Zoom    200%   (change from 100%)
        Notes:

    # Coverage

    System   Zoom  Where
    Windows  100%  setup 1
    Windows  200%  setup 2
    Windows  400%  left uncovered (limit)
    macOS    100%  setup 3
    macOS    200%  setup 4
    macOS    400%  left uncovered (limit)

    """

  with_tool(() => {
    expect run_command("-", input: input) == CommandResult { stdout }
    expect run_command("- --save", input: input.replace("limit 4 setups", "limit 1 setup"))
      == CommandResult {
        stdout: "{input.lines()[5..].join("\n")}\n",
        stderr: "The plan passes its limit of 1 setup.\n",
      }
  })
}

// Each machine varies just the browser and one other setting, so the plan has 60 setups.
const narrow_machines = """
  setting Browser: Chrome, Firefox, Edge
  setting Reader: Off, NVDA, JAWS, Narrator, SuperNova, ZoomText
  setting Zoom: 100%, 125%, 150%, 200%, 300%, 400%
  setting Theme: Default, Dark, Aquatic, Desert, Dusk, Night sky
  setting Input: Mouse, Keyboard, Touch, Voice, Switch, Eye gaze
  machine Ann / PC: Zoom = 100%, Theme = Default, Input = Mouse
  machine Bo / PC: Reader = Off, Theme = Default, Input = Mouse
  machine Cy / PC: Reader = Off, Zoom = 100%, Input = Mouse
  machine Di / PC: Reader = Off, Zoom = 100%, Theme = Default

  """

test "a long round comes straight back, though a new machine could replace most of it" {
  saved = text_for(narrow_machines, :saved_lines)
  expect saved.lines().size == 60

  input = "{narrow_machines}{saved}machine Ed / Lab\nlimit 45 setups\n"
  expect output_for(input, :saved_lines)
    == Output { text: saved, warnings: ["The plan passes its limit of 45 setups."] }
}

test "a round that passes its limit stays, even if the plan with no limit would fit" {
  saved = text_for(narrow_machines, :saved_lines)
  input = "{narrow_machines}{saved}machine Ed / Lab\n"
  expect text_for(input, :saved_lines).lines().size == 46
  expect output_for("{input}limit 46 setups\n", :saved_lines)
    == Output { text: saved, warnings: ["The plan passes its limit of 46 setups."] }
}

const four_planned = """
  setting System: Windows, macOS
  setting Browser: Chrome, Firefox
  setting Zoom: 100%, 200%
  limit 5 setups
  machine Ann / PC
  machine Bo / Laptop: System = macOS, Browser = Chrome, Zoom = 200%
  planned 1 Bo / Laptop: System = macOS, Browser = Chrome, Zoom = 200%
  planned 2 Ann / PC: System = Windows, Browser = Chrome, Zoom = 100%
  planned 3 Ann / PC: System = Windows, Browser = Chrome, Zoom = 200%
  planned 4 Ann / PC: System = macOS, Browser = Firefox, Zoom = 200%

  """

test "a cut leaves out a new setup, and doesn't trade planned ones for others" {
  saved = text_for(four_planned, :saved_lines)
  expect saved.lines().size == 5 and saved.lines()[..4] == four_planned.lines()[6..]
  expect text_for(four_planned, :worksheet("Bo")) == """
    # Worksheet for Bo

    1 setup: about 30 min of testing and 0 min of reconfiguring.

    [ ] Setup 1 on Laptop
        System   macOS
        Browser  Chrome
        Zoom     200%
        Notes:

    """
}

test "a round that fills its limit stays, though as many other setups would cover more" {
  input = four_planned.replace("limit 5", "limit 4")
  expect text_for(input, :whole_plan) == """
    # Summary

    4 setups for 12 pairs of options:
      9 covered
      0 impossible, because of the forbidden combinations
      3 left uncovered: 3 because of the limit, and 0 because no tester's machine can run them

    # Setups

    Setup  Tester  Machine  System   Browser  Zoom
    1      Bo      Laptop   macOS    Chrome   200%
    2      Ann     PC       Windows  Chrome   100%
    3      Ann     PC       Windows  Chrome   200%
    4      Ann     PC       macOS    Firefox  200%

    # Worksheet for Ann

    3 setups: about 1 h 30 min of testing and 3 min of reconfiguring.

    [ ] Setup 2 on PC
        System   Windows
        Browser  Chrome
        Zoom     100%
        Notes:

    [ ] Setup 3 on PC, after 1 min of changes
        System   Windows
        Browser  Chrome
        Zoom     200%     (change from 100%)
        Notes:

    [ ] Setup 4 on PC, after 2 min of changes
        System   macOS    (change from Windows)
        Browser  Firefox  (change from Chrome)
        Zoom     200%
        Notes:

    # Worksheet for Bo

    1 setup: about 30 min of testing and 0 min of reconfiguring.

    [ ] Setup 1 on Laptop
        System   macOS
        Browser  Chrome
        Zoom     200%
        Notes:

    # Coverage

    System   Browser  Where
    Windows  Chrome   setups 2, 3
    Windows  Firefox  left uncovered (limit)
    macOS    Chrome   setup 1
    macOS    Firefox  setup 4

    System   Zoom  Where
    Windows  100%  setup 2
    Windows  200%  setup 3
    macOS    100%  left uncovered (limit)
    macOS    200%  setups 1, 4

    Browser  Zoom  Where
    Chrome   100%  setup 2
    Chrome   200%  setups 1, 3
    Firefox  100%  left uncovered (limit)
    Firefox  200%  setup 4

    """
}

const four_required = """
  setting System: Windows, macOS
  setting Browser: Chrome, Firefox, Edge
  setting Zoom: 100%, 200%, 400%
  limit 2 setups
  require System = Windows
  require Browser = Chrome
  require Zoom = 400%
  require Zoom = 200%

  """

test "a plan fits its limit if two of its setups meet all four required lines" {
  machines = """
    machine Ann / PC: System = Windows, Browser = Chrome, Zoom = 100%
    machine Bo / PC: System = Windows, Browser = Edge, Zoom = 200%
    machine Cy / PC: System = macOS, Browser = Chrome, Zoom = 200%
    machine Di / PC: System = Windows, Browser = Firefox, Zoom = 400%
    machine Ed / PC: System = macOS, Browser = Firefox, Zoom = 400%

    """

  text = """
    planned 1 Cy / PC: System = macOS, Browser = Chrome, Zoom = 200%
    planned 2 Di / PC: System = Windows, Browser = Firefox, Zoom = 400%

    """

  expect output_for(four_required + machines, :saved_lines) == Output { text }
  expect text_for("{four_required}machine Ann / PC\n", :saved_lines).lines().size == 2
}

test "the required setup that leaves the most room is chosen" with scenarios {
  input = """
    setting System: Windows, macOS
    setting Browser: Chrome, Firefox
    setting Zoom: 100%, 200%
    limit 3 setups
    require Zoom = 200%
    machine Ann / PC: Zoom = 100%
    machine Bo / PC: System = Windows, Browser = Chrome, Zoom = 200%
    machine Cy / Mac: System = macOS, Browser = Firefox, Zoom = 200%
    planned 1 Ann / PC: System = macOS, Browser = Firefox, Zoom = 100%
    planned 2 Ann / PC: System = Windows, Browser = Firefox, Zoom = 100%
    done 3 Ann / PC: System = macOS, Browser = Chrome, Zoom = 100%

    """

  stdout = """
    planned 2 Ann / PC: System = Windows, Browser = Firefox, Zoom = 100%
    done 3 Ann / PC: System = macOS, Browser = Chrome, Zoom = 100%
    planned 4 Cy / Mac: System = macOS, Browser = Firefox, Zoom = 200%

    """

  stderr = "Dropped setup 1: it adds nothing.\n"
  with_tool(() => {
    expect run_command("- --save", input: input) == CommandResult { stdout, stderr }
  })
}

test "says that a plan passes its limit, in the summary or with --save" with scenarios {
  input = """
    setting System (60 min): Windows, macOS
    setting Zoom (2 min): 100%, 200%
    limit 1 setup
    require System = macOS, Zoom = 200%
    machine Ann / PC: System = Windows
    machine Bo / Mac: System = macOS
    done 1 Ann / PC: System = Windows, Zoom = 100%
    planned 2 Ann / Old Dell: System = Windows, Zoom = 200%

    """

  stdout = """
    # Summary

    2 setups for 4 pairs of options:
      2 covered
      0 impossible, because of the forbidden combinations
      2 left uncovered: 2 because of the limit, and 0 because no tester's machine can run them
    The plan passes its limit of 1 setup.
    Setups done: 1 of 2. Pairs tested: 1 of 2.
    Dropped setup 2: its machine can't run it.

    # Setups

    Setup  Tester  Machine  System   Zoom
    1      Ann     PC       Windows  100%  (done)
    3      Bo      Mac      macOS    200%  (required)

    # Worksheet for Ann

    There's nothing for you to test in this plan.

    # Worksheet for Bo

    1 setup: about 30 min of testing and 0 min of reconfiguring.

    [ ] Setup 3 on Mac
        System  macOS
        Zoom    200%
        Notes:

    # Coverage

    System   Zoom  Where
    Windows  100%  setup 1
    Windows  200%  left uncovered (limit)
    macOS    100%  left uncovered (limit)
    macOS    200%  setup 3

    """

  with_tool(() => {
    expect run_command("-", input: input) == CommandResult { stdout }
    expect run_command("- --save", input: input) == CommandResult {
      stdout: "{input.lines()[6]}\nplanned 3 Bo / Mac: System = macOS, Zoom = 200%\n",
      stderr: "The plan passes its limit of 1 setup.\nDropped setup 2: its machine can't run it.\n",
    }

    expect run_command("- --tester Bo", input: input).stderr == ""
  })
}
