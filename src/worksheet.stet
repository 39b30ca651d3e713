// A tester's worksheet: their setups in order, each with what has to change to reach it.
import unicode
import ./setups { change_minutes }
import ./share { Job }
import ./team { Team }

// `jobs` is the whole plan's, so that a setup has the same number everywhere.
pub fn for_tester(team: Team, jobs: [Job], tester: Size) -> Text {
  var steps = "", count = 0, reconfiguring = 0
  for at, job in jobs {
    machine = team.machines[job.machine]
    if machine.tester != tester { continue }
    previous = jobs[..at].last_where(earlier => earlier.machine == job.machine)
    steps.add("\n[ ] Setup {at + 1} on {machine.name}")
    if previous is some(earlier) {
      minutes = change_minutes(team, earlier.setup, job.setup)
      steps.add(", after {time_text(minutes)} of changes")
      reconfiguring += minutes
    }

    steps.add("\n{option_table(team, job.setup, previous?.setup)}    Notes:\n")
    count += 1
  }

  heading = "# Worksheet for {team.testers[tester]}\n\n"
  if count == 0 {
    return "{heading}There's nothing for you to test in this plan.\n"
  }

  testing = time_text(count * team.test_minutes)
  times = "{testing} of testing and {time_text(reconfiguring)} of reconfiguring"
  "{heading}{count.with_noun("setup")}: about {times}.\n{steps}"
}

fn option_table(team: Team, setup: [Int], previous: [Int]?) -> Text {
  var rows = List<List<Text>>()
  for at, setting in team.settings {
    var row: List<Text> = ["    {setting.name}", setting.options[setup[at]]]
    if previous is some(before) and before[at] != setup[at] {
      row.push("(change from {setting.options[before[at]]})")
    }

    rows.push(row)
  }

  unicode.format_table(rows, [])
}

fn time_text(minutes: Int) -> Text {
  if minutes < 60 { return "{minutes} min" }
  if minutes % 60 == 0 { "{minutes / 60} h" } else { "{minutes / 60} h {minutes % 60} min" }
}
