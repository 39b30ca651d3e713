import random
import ./drawn_file
import ./model

const two_settings = "setting System: Windows, macOS, Linux\nsetting Reader: NVDA, VoiceOver\n"

fn mistake_in(text: Str) -> Text {
  _ = read_saved(read_team(text), text) catch mistake {
    return "{mistake.line_number else 0}: {mistake.message}"
  }

  "no mistake"
}

fn mistake_on_line_3(line: Str) -> Text { mistake_in("{two_settings}{line}\nmachine Ann / PC") }

test "reads every kind of line, in any order" {
  team = read_team("""
    # Our team
    forbid Reader = NVDA, System != Windows
    setting System (45 min): Windows, macOS, Linux  # slow to change
    setting Reader: NVDA, VoiceOver

    require Reader = VoiceOver
    machine Ann / Laptop: System = Linux | Windows
    machine Bo / Mac
    machine ann / Desktop: System != macOS | Linux
    testing 20 min
    """)

  expect team == Team {
    settings: [
      Setting { name: "System", options: ["Windows", "macOS", "Linux"], change_minutes: 45 },
      Setting { name: "Reader", options: ["NVDA", "VoiceOver"], change_minutes: 1 },
    ],
    forbidden: [
      [Condition { setting: 1, options: [0] }, Condition { setting: 0, options: [1, 2] }],
    ],
    required: [Requirement { line_number: 6, pattern: [Condition { setting: 1, options: [1] }] }],
    testers: ["Ann", "Bo"],
    machines: [
      Machine { tester: 0, name: "Laptop", runs: [Condition { setting: 0, options: [0, 2] }] },
      Machine { tester: 1, name: "Mac", runs: [] },
      Machine { tester: 0, name: "Desktop", runs: [Condition { setting: 0, options: [0] }] },
    ],
    test_minutes: 20,
  }
}

test "a team that's written out in any way is read back the same" (seed: Int) {
  file = drawn_file.write(each(model.demanding_team(seed), model.limited_team(seed)), seed)
  expect read_team(file.text) == file.team
}

test "a round that's written out in any way is read back the same" (seed: Int) {
  drawn_file.File { text, team, saved } =
    drawn_file.write_with_round(model.demanding_team(seed), seed)
  expect read_team(text) == team and read_saved(team, text) == saved
}

// Besides LF, Unicode says that these end a line, though editors differ on which to show that way.
const other_breaks: List<Text> = ["\r", "\u{b}", "\u{c}", "\u{85}", "\u{2028}", "\u{2029}"]

fn without_line_numbers(team: Team) -> Team {
  Team { ..team, required: team.required.map(each => Requirement { ..each, line_number: 0 }) }
}

test "no kind of line break makes a file mean another team" (seed: Int) {
  file = drawn_file.write(model.demanding_team(seed), seed)
  lines = file.text.lines()
  var rng = random.stream(seed, 5)
  number = rng.between(1, lines.size - 1)
  line_break = other_breaks[rng.below(other_breaks.size)]
  text = lines[..number].join("\n") + line_break + lines[number..].join("\n")

  // Next to a blank line, it makes no difference whether the line ends there.
  if lines[number - 1].is_blank() or lines[number].is_blank() {
    expect without_line_numbers(read_team(text)) == without_line_numbers(file.team)
  } else {
    expect mistake_in(text).starts_with("{number}: there's an unusual line break")
  }
}

test "names match whatever their case and spacing, in a file from Notepad" {
  team = read_team(
    "\u{feff}setting Thème: High Contrast #1, 4.5:1\r\nSetting\tB: x\r\n"
      + "machine A / PC: THÈME=high  contrast\t#1\r\n"
  )

  expect team.settings[0].options == ["High Contrast #1", "4.5:1"]
  expect team.machines[0].runs == [Condition { setting: 0, options: [0] }]
}

test "a no-break space is a space, in a time and around a comment's #" {
  team = read_team("{two_settings}setting Zoom (5\u{a0}min): 1, 2\u{a0}#\u{a0}or 4\nmachine A / PC")
  expect team.settings[2] == Setting { name: "Zoom", options: ["1", "2"], change_minutes: 5 }
}

test "a line that follows a lone CR isn't taken for part of the one above" {
  hidden = each("# Rules\rforbid System = Linux", "machine Bo / PC\rmachine Cy / PC")
  expect mistake_on_line_3(hidden)
    == "3: there's an unusual line break (U+000D) in this line, so retype it or remove it"
}

test "says what's wrong with a setting" {
  expect mistake_on_line_3("setting Zoom")
    == "3: expected a colon, as in \"setting Browser: Edge, Firefox\""
  expect mistake_on_line_3("setting system: a") == "3: the setting \"system\" is listed twice"
  expect mistake_on_line_3("setting Zoom: a, A") == "3: the option \"A\" is listed twice"
  expect mistake_on_line_3("setting Zoom: a,") == "3: the name of an option is missing"
  expect mistake_on_line_3("setting Zoom: a | b")
    == "3: the name of an option can't contain \"|\", as \"a | b\" does"
  expect mistake_on_line_3("setting Zoom: \u{1b}[2J")
    == "3: the name of an option can't contain a control character"
}

test "says what's wrong with a time" {
  expect mistake_on_line_3("setting Zoom (5 min: a")
    == "3: expected a time just before the colon, as in \"(5 min):\""
  expect mistake_on_line_3("setting Zoom (-5 min): a")
    == "3: expected whole minutes, as in \"5 min\", not \"-5 min\""
  expect mistake_on_line_3("testing 4294967296 min") == "3: \"4294967296 min\" is too long a time"
  expect mistake_on_line_3("testing 0 min") == "3: testing takes at least 1 min"
  expect mistake_on_line_3("testing 5 min\ntesting 6 min") == "4: the testing time is given twice"
}

test "reads a limit of any size, with either noun" {
  (digits, noun) = (each("1", "20", "9".repeat(40)), each("setup", "setups"))
  team = read_team("LIMIT {each("", "00")}{digits}\t{noun}  # a week\n{two_settings}machine A / PC")
  expect team.limit is some(limit) and "{limit}" == digits
}

test "says what's wrong with a limit" {
  wrong = each(
    "",
    "3",
    "setups",
    "0 setups",
    "-1 setups",
    "+1 setup",
    "1.5 setups",
    "1,000 setups",
    "two setups",
    "3setups",
    "3 Setups",
    "3 min",
    "3 setups each",
  )
  expect mistake_on_line_3("limit {wrong}")
    == "3: expected a whole number from 1 up, as in \"20 setups\", not \"{wrong}\""
  expect mistake_on_line_3("limit 3 setups\nlimit 3 setups") == "4: the limit is given twice"
}

test "a second testing time is reported before an earlier mistake, and a second limit after it" {
  wrong = each("forbid Zoom = 200%", "setting Zoom")
  expect mistake_on_line_3("{wrong}\ntesting 5 min\ntesting 6 min")
    == "5: the testing time is given twice"
  expect mistake_on_line_3("{wrong}\nlimit 3 setups\nlimit 4 setups") == mistake_on_line_3(wrong)
}

test "says what's wrong with a condition" {
  expect mistake_on_line_3("forbid") == "3: expected \"SETTING = OPTION\", not \"\""
  expect mistake_on_line_3("forbid Sistem = Linux") == "3: there's no setting called \"Sistem\""
  expect mistake_on_line_3("forbid Reader = JAWS")
    == "3: \"Reader\" has no option \"JAWS\", only NVDA, VoiceOver"
  expect mistake_on_line_3("forbid System = Linux, System = macOS")
    == "3: \"System\" is named twice, but a setup has only one of its options"
  expect mistake_on_line_3("forbid Reader != NVDA | VoiceOver")
    == "3: this leaves \"Reader\" with no option"
  expect mistake_on_line_3(each("require System = Linux | macOS", "require System != Linux"))
    == "3: a required setup can't use | or !=, so write a line for each setup"
}

test "says what's wrong with a machine" {
  expect mistake_on_line_3("machine PC")
    == "3: expected a tester and a machine, as in \"machine Ann / Laptop\""
  expect mistake_on_line_3("machine ANN / pc") == "4: the machine \"Ann / PC\" is listed twice"
  expect mistake_on_line_3("machine Bo / PC System = Linux")
    == "3: the name of a machine can't contain \"=\", as \"PC System = Linux\" does"
}

test "says what's wrong with the file as a whole" {
  expect mistake_on_line_3("ban Reader = NVDA")
    == "3: a line starts with setting, forbid, require, machine, testing, limit, done or planned,"
      + " not \"ban\""
  expect mistake_in(each("", "setting A: x\nmachine Ann / PC"))
    == "0: it takes at least two settings to make a pair"
  expect mistake_in(two_settings)
    == "0: nobody has a machine, so add a line such as \"machine Ann / Laptop\""
}

test "reads saved lines in any order, with a machine's names as it's listed or else as written" {
  text = """
    PLANNED 010 ann/pc: reader = nvda, system = LINUX
    {two_settings}
    done 9 ANN / old  dell: System = macOS, Reader = VoiceOver  # two bugs filed
    done 2 di / pc: System = Windows, Reader = NVDA
    machine Bo / Old Dell
    machine Ann / PC
    """

  expect read_saved(read_team(text), text) == [
    Job { ..model.done(2, 0, [0, 0]), place: :gone("di", "pc") },
    Job {
      ..model.done(9, 0, [1, 1]),
      place: :gone("Ann", "old dell"),
      comment: "# two bugs filed",
    },
    model.planned(10, 1, [2, 0]),
  ]
}

test "says what's wrong with a saved line's number or names" {
  setup = "System = Linux, Reader = NVDA"
  number = each("0", "-1", "+1", "1.5", "1st", "Ann")
  expect mistake_on_line_3("done {number} Ann / PC: {setup}")
    == "3: expected a setup's number, from 1 up, not \"{number}\""
  expect mistake_on_line_3("planned 2 Ann / PC: {setup}\ndone 02 Bo / Mac: {setup}")
    == "4: setup 2 is listed twice"
  expect mistake_on_line_3(each("done", "done 1 Ann / PC"))
    == "3: expected a colon, as in \"1 Ann / Laptop: System = Windows\""
  expect mistake_on_line_3("done 1 Ann: {setup}")
    == "3: expected a tester and a machine, as in \"1 Ann / Laptop\""
  expect mistake_on_line_3("done 1 / PC: {setup}") == "3: the name of a tester is missing"
}

test "says what's wrong with a saved line's options" {
  start = "planned 1 Ann / PC: System = Linux"
  expect mistake_on_line_3(start) == "3: this setup needs an option of \"Reader\""
  expect mistake_on_line_3("{start}, Reader = JAWS")
    == "3: \"Reader\" has no option \"JAWS\", only NVDA, VoiceOver"
  expect mistake_on_line_3("{start}, Reader = NVDA, System = Linux")
    == "3: \"System\" is named twice, but a setup has only one of its options"
  expect mistake_on_line_3("{start}, Reader = NVDA,")
    == "3: expected \"SETTING = OPTION\", not \"\""
  expect mistake_on_line_3("{start}, Reader {each("!= NVDA", "= NVDA | NVDA")}")
    == "3: a saved setup has one option of each setting, so it can't use | or !="
}
