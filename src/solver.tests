import random
import ./model
import ./parse

test "finds a setup just when trying them all does" (seed: Int, size: u8) {
  team = model.random_team(seed)
  var rng = random.stream(seed, 1)
  wanted = model.random_pattern(edit rng, team, size % 4)
  liked = team.settings.map(setting => rng.below(setting.options.size))

  for (found, all) in [
    (find_workable(team, wanted, liked), model.all_workable(team)),
    (find_testable(team, wanted, liked), model.all_testable(team)),
  ] {
    answers = all.filter(setup => model.fits(setup, wanted))
    if found is some(setup) { expect answers.has(setup) } else { expect answers.is_empty() }
  }
}

const chained_rules = """
  setting Reader: NVDA, JAWS
  setting System: Windows, macOS
  setting Browser: Edge, Safari
  setting Zoom: 100%, 200%
  forbid Reader = JAWS, System != Windows
  forbid Browser = Safari, System != macOS
  machine Ann / PC
  """

test "two rules together exclude JAWS with Safari" {
  wanted = [Condition { setting: 0, options: [1] }, Condition { setting: 2, options: [1] }]
  expect find_workable(parse.read_team(chained_rules), wanted, [0, 0, 0, 0]) is none
}

test "changes only what it has to" {
  jaws = [Condition { setting: 0, options: [1] }]
  expect find_workable(parse.read_team(chained_rules), jaws, [0, 1, 1, 1]) == [1, 0, 0, 1]
}

test "a contradiction is found quickly behind 60 unrelated choices" {
  var text = "machine Ann / PC\nsetting X: 0, 1\nsetting Y: 0, 1\n"
  for at in 0..60 {
    text.add("setting A{at}: 0, 1\nsetting B{at}: 0, 1\nforbid A{at} = 0, B{at} = 0\n")
  }

  for both in 0..4 { text.add("forbid X = {both / 2}, Y = {both % 2}\n") }
  expect find_workable(parse.read_team(text), [], List.filled(122, 0)) is none
}

test "uses the machine that needs the fewest changes" {
  team = parse.read_team("""
    setting System: Windows, Linux
    setting Zoom: 100%, 200%
    machine Ann / PC: System = Windows
    machine Bo / PC: System = Linux
    """)

  expect find_testable(team, [Condition { setting: 1, options: [1] }], [1, 0]) == [1, 1]
}
