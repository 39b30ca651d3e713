// Reads the printed plan back, and compares it with the model. A random team's names have no
// spaces.
import ./model

fn words_of(line: Str) -> List<Text> { line.words().map(word => "{word.trim_suffix(",")}") }

// The lines under a heading that aren't blank, as lists of words.
fn section(printed: Str, heading: Str) -> List<List<Text>> {
  (_, some(rest)) = printed.cut_text("# {heading}\n") else panic("no section {heading}")
  rest.cut('#').0.lines().filter(line => not line.is_blank()).map(line => words_of(line))
}

fn setup_named(team: Team, names: [Text]) -> List<Int> {
  List.filled_by(team.settings.size, at => {
    team.settings[at].options.find(names[at]) else panic("no option {names[at]}")
  })
}

test "the printed setups, worksheets, table and totals all agree with the model" (seed: Int) {
  team = model.demanding_team(seed)
  printed = whole_plan(team, plan.make_plan(team))

  rows = copy section(printed, "Setups")[1..]
  setups = rows.map(row => setup_named(team, row[3..]))
  model.expect_good_cover(team, setups)
  for at, row in rows {
    expect row[0] == "{at + 1}"
    expect team.machines.any(machine => {
      (team.testers[machine.tester], machine.name) == (row[1], row[2])
        and model.fits(setups[at], machine.runs)
    })
  }

  for required in team.required {
    expect rows.any(
      row => row.has("(required)") and model.fits(setup_named(team, row[3..]), required.pattern)
    )
  }

  for tester in team.testers {
    expect worksheet_rows(team, section(printed, "Worksheet for {tester}"))
      == rows.filter(row => row[1] == tester).map(row => [row[0]] + row[2..3 + team.settings.size])
  }

  table = section(printed, "Coverage").filter(row => row[2] != "Where")
  expect table.sorted() == expected_table(team, setups).sorted()

  summary = section(printed, "Summary")
  expect summary[0][0] == "{setups.size}" and summary[0][3] == "{table.size}"
  for at, word in ["setup", "impossible", "left"] {
    expect summary[at + 1][0] == "{table.count(row => row[2].starts_with(word))}"
  }
}

// Each row has a setup's number, its machine and its options.
fn worksheet_rows(team: Team, lines: [List<Text>]) -> List<List<Text>> {
  var rows = List<List<Text>>()
  for at, line in lines {
    if line[0] != "[" { continue }
    options = lines[at + 1..at + 1 + team.settings.size].map(words => words[1])
    rows.push([line[3], line[5]] + options)
  }

  rows
}

fn expected_table(team: Team, setups: [List<Int>]) -> List<List<Text>> {
  workable = model.pairs_in(model.all_workable(team))
  var table = List<List<Text>>()
  for (a, x, b, y) in model.pairs_in(model.all_workable(Team { ..team, forbidden: [] })) {
    var numbers = List<Text>()
    for at, setup in setups {
      if setup[a] == x and setup[b] == y { numbers.push("{at + 1}") }
    }

    status = match numbers.size {
      0 if workable.has((a, x, b, y)) => "left uncovered"
      0 => "impossible"
      1 => "setup"
      else => "setups"
    }

    table.push(words_of("s{a}o{x} s{b}o{y} {status}") + numbers)
  }

  table
}
