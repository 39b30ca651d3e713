// Runs the whole program on files that have done and planned setups.
import server/scenarios { CommandResult, run_command }
import ./main { text_for, with_tool }

test "a new option adds setups, and leaves the saved ones as they are" with scenarios {
  input = """
    setting System (60 min): Windows, macOS
    setting Zoom (2 min): 100%, 200%, 400%
    require System = Windows, Zoom = 100%
    machine Ann / PC: System = Windows
    machine Bo / Mac: System = macOS
    done 1 Ann / PC: System = Windows, Zoom = 100%
    planned 2 Ann / PC: System = Windows, Zoom = 200%
    planned 3 Bo / Mac: System = macOS, Zoom = 200%
    planned 4 Bo / Mac: System = macOS, Zoom = 100%
    """

  stdout = """
    # Summary

    6 setups for 6 pairs of options:
      6 covered
      0 impossible, because of the forbidden combinations
      0 left uncovered, because no tester's machine can run them
    Setups done: 1 of 6. Pairs tested: 1 of 6.

    # Setups

    Setup  Tester  Machine  System   Zoom
    1      Ann     PC       Windows  100%  (done, required)
    2      Ann     PC       Windows  200%
    3      Bo      Mac      macOS    200%
    4      Bo      Mac      macOS    100%
    5      Ann     PC       Windows  400%
    6      Bo      Mac      macOS    400%

    # Worksheet for Ann

    2 setups: about 1 h of testing and 4 min of reconfiguring.

    [ ] Setup 2 on PC, after 2 min of changes
        System  Windows
        Zoom    200%     (change from 100%)
        Notes:

    [ ] Setup 5 on PC, after 2 min of changes
        System  Windows
        Zoom    400%     (change from 200%)
        Notes:

    # Worksheet for Bo

    3 setups: about 1 h 30 min of testing and 4 min of reconfiguring.

    [ ] Setup 3 on Mac
        System  macOS
        Zoom    200%
        Notes:

    [ ] Setup 4 on Mac, after 2 min of changes
        System  macOS
        Zoom    100%   (change from 200%)
        Notes:

    [ ] Setup 6 on Mac, after 2 min of changes
        System  macOS
        Zoom    400%   (change from 100%)
        Notes:

    # Coverage

    System   Zoom  Where
    Windows  100%  setup 1
    Windows  200%  setup 2
    Windows  400%  setup 5
    macOS    100%  setup 4
    macOS    200%  setup 3
    macOS    400%  setup 6

    """

  with_tool(() => {
    expect run_command("-", input: input) == CommandResult { stdout }
  })
}

test "a new setup goes to a tester who has done much but has nothing planned" with scenarios {
  input = """
    setting System (60 min): Windows, macOS
    setting Zoom (2 min): 100%, 150%, 200%
    machine Ann / PC
    machine Bo / Mac
    machine Cy / Mini
    done 1 Ann / PC: System = Windows, Zoom = 100%
    planned 2 Bo / Mac: System = macOS, Zoom = 100%
    done 3 Cy / Mini: System = Windows, Zoom = 150%
    done 4 Cy / Mini: System = Windows, Zoom = 200%
    done 5 Cy / Mini: System = macOS, Zoom = 150%

    """

  stdout = """
    done 1 Ann / PC: System = Windows, Zoom = 100%
    planned 2 Bo / Mac: System = macOS, Zoom = 100%
    done 3 Cy / Mini: System = Windows, Zoom = 150%
    done 4 Cy / Mini: System = Windows, Zoom = 200%
    done 5 Cy / Mini: System = macOS, Zoom = 150%
    planned 6 Cy / Mini: System = macOS, Zoom = 200%

    """

  with_tool(() => {
    expect run_command("- --save", input: input) == CommandResult { stdout }
  })
}

test "new setups are numbered above a number of any size" {
  team = "setting A: a\nsetting B: x, y\nmachine Ann / PC\n"
  (highest, next) =
    each(("9223372036854775807", "9223372036854775808"), ("9".repeat(40), "1{"0".repeat(40)}"))
  line = "done {highest} Ann / PC: A = a, B = x\n"
  expect text_for(team + line, :saved_lines) == "{line}planned {next} Ann / PC: A = a, B = y\n"
}

test "says which saved setups are dropped, and why" with scenarios {
  input = """
    setting System (60 min): Windows, macOS
    setting Browser (5 min): Chrome, Firefox, Safari
    forbid System = Windows, Browser = Safari
    require Browser = Safari
    machine Ann / PC: System = Windows
    planned 1 Ann / PC: System = Windows, Browser = Chrome
    done 2 Ann / PC: System = Windows, Browser = Chrome
    done 3 Ann / PC: System = Windows, Browser = Safari
    done 4 Bo / Mac: System = macOS, Browser = Safari
    planned 5 Bo / Mac: System = macOS, Browser = Chrome
    planned 6 Bo / Mac: System = Windows, Browser = Safari
    planned 9 Ann / Old Dell: System = Windows, Browser = Firefox
    """

  stdout = """
    # Summary

    3 setups for 6 pairs of options:
      3 covered
      1 impossible, because of the forbidden combinations
      2 left uncovered, because no tester's machine can run them
    Setups done: 2 of 3. Pairs tested: 2 of 3.
    Dropped setup 1: it adds nothing.
    Dropped setup 3: it's forbidden.
    Dropped setup 5: its machine can't run it.
    Dropped setup 6: it's forbidden.
    Dropped setup 9: its machine can't run it.

    # Setups

    Setup  Tester  Machine  System   Browser
    2      Ann     PC       Windows  Chrome   (done)
    4      Bo      Mac      macOS    Safari   (done, required)
    10     Ann     PC       Windows  Firefox

    # Worksheet for Ann

    1 setup: about 30 min of testing and 5 min of reconfiguring.

    [ ] Setup 10 on PC, after 5 min of changes
        System   Windows
        Browser  Firefox  (change from Chrome)
        Notes:

    # Coverage

    System   Browser  Where
    Windows  Chrome   setup 2
    Windows  Firefox  setup 10
    Windows  Safari   impossible
    macOS    Chrome   left uncovered
    macOS    Firefox  left uncovered
    macOS    Safari   setup 4

    """

  with_tool(() => {
    expect run_command("-", input: input) == CommandResult { stdout }
  })
}

test "a worksheet goes by number, from its machine's highest done setup" with scenarios {
  input = """
    setting System (60 min): Windows, macOS
    setting Zoom (2 min): 100%, 200%
    testing 20 min
    machine Ann / Mac
    planned 12 Ann / Mac: System = macOS, Zoom = 200%
    done 7 Ann / Mac: System = macOS, Zoom = 100%
    planned 3 Ann / Mac: System = Windows, Zoom = 200%
    done 2 Ann / Mac: System = Windows, Zoom = 100%
    """

  stdout = """
    # Worksheet for Ann

    2 setups: about 40 min of testing and 2 h 2 min of reconfiguring.

    [ ] Setup 3 on Mac, after 1 h 2 min of changes
        System  Windows  (change from macOS)
        Zoom    200%     (change from 100%)
        Notes:

    [ ] Setup 12 on Mac, after 1 h of changes
        System  macOS  (change from Windows)
        Zoom    200%
        Notes:

    """

  with_tool(() => {
    expect run_command("- --tester Ann", input: input) == CommandResult { stdout }
  })
}

test "a machine's name ends at a lone #, and it doesn't start from a dropped setup" with scenarios {
  input = """
    setting System (60 min): Windows, macOS
    setting Zoom (2 min): 100%, 200%
    forbid System = macOS
    machine Ann / Lab PC # 2: Zoom = 100%
    done 1 Ann / Lab PC: System = Windows, Zoom = 100%
    done 2 Ann / Lab PC: System = macOS, Zoom = 200%

    """

  stdout = """
    # Worksheet for Ann

    1 setup: about 30 min of testing and 2 min of reconfiguring.

    [ ] Setup 3 on Lab PC, after 2 min of changes
        System  Windows
        Zoom    200%     (change from 100%)
        Notes:

    """

  with_tool(() => {
    expect run_command("- --tester Ann", input: input) == CommandResult { stdout }
  })
}

test "--tester refuses someone who is only named in a saved line" with scenarios {
  input = """
    setting System: Windows, macOS
    setting Zoom: 100%, 200%
    machine Ann / PC
    done 1 Di / iMac: System = macOS, Zoom = 100%

    """

  stderr = "combos: there's no tester called \"Di\", only Ann\n"
  with_tool(() => {
    expect run_command("- --tester Di", input: input) == CommandResult { exit_code: 2, stderr }
  })
}

test "a mistake in a saved line exits with 1, and prints no plan" with scenarios {
  team = "setting System: Windows, macOS\nsetting Zoom: 100%, 200%\nmachine Ann / PC\n"
  with_tool(() => {
    expect run_command("-", input: "{team}done 1 Ann / PC: System = Windows\n") == CommandResult {
      exit_code: 1,
      stderr: "combos: line 4: this setup needs an option of \"Zoom\"\n",
    }

    repeated = """
      planned 2 Ann / PC: System = Windows, Zoom = 100%
      done 2 Ann / PC: System = macOS, Zoom = 100%
      """

    expect run_command("-", input: team + repeated)
      == CommandResult { exit_code: 1, stderr: "combos: line 5: setup 2 is listed twice\n" }
  })
}
