// A tester's worksheet: their setups in order, each with what has to change to reach it.
import unicode
import ./jobs { Job }
import ./setups { change_minutes, minutes_between }
import ./team { Team, has_known_testers }

// Jobs are known by their positions in the whole plan.
data Step { job: Size, previous_job: Size?, change_minutes: Int }

data Worksheet { tester: Size, steps: List<Step>, testing_minutes: Int, reconfiguring_minutes: Int }

spec fn is_for(team: Team, job: Job, tester: Int) -> Bool {
  team.machines.get(job.machine) is some(machine) and machine.tester == tester
}

spec fn times_listed(sheet: Worksheet, job: Int) -> Int {
  sheet.steps.count(step => step.job == job)
}

// The step starts from the setup that was last on the same machine, if there was one.
spec fn is_true_step(team: Team, jobs: [Job], step: Step) -> Bool {
  job = jobs.get(step.job) else return false
  previous = step.previous_job
    else return step.change_minutes == 0
      and every at in 0..step.job { jobs[at].machine != job.machine }

  previous < step.job
    and jobs[previous].machine == job.machine
    and (every at in previous + 1..step.job { jobs[at].machine != job.machine })
    and step.change_minutes == minutes_between(team, jobs[previous].setup, job.setup)
}

pub fn for_tester(team: Team, jobs: [Job], tester: Size) -> Text {
  sheet_text(team, jobs, worksheet_for(team, jobs, tester))
}

pub fn for_everyone(team: Team, jobs: [Job]) -> List<Text> {
  proved require has_known_testers(team)
  proved require every job in jobs { job.machine < team.machines.size }

  // Each tester's text is the one that they get if they print theirs alone.
  claim result.size == team.testers.size
  claim every tester, text in result {
    if for_tester(team, jobs, tester) returns alone { text == alone }
  }

  all_worksheets(team, jobs).map(sheet => sheet_text(team, jobs, sheet))
}

fn all_worksheets(team: Team, jobs: [Job]) -> List<Worksheet> {
  proved require has_known_testers(team)
  proved require every job in jobs { job.machine < team.machines.size }

  // Each setup is on exactly one worksheet, and just once there.
  claim every at in 0..jobs.size { result.sum(sheet => times_listed(sheet, at)) == 1 }

  // Each tester has their own.
  claim result.size == team.testers.size
  claim every tester, sheet in result { sheet == worksheet_for(team, jobs, tester) }

  var sheets = List<Worksheet>()
  for tester in 0..team.testers.size {
    invariant every at, job in jobs {
      sheets.sum(sheet => times_listed(sheet, at))
        == if team.machines[job.machine].tester < tester { 1 } else { 0 }
    }

    sheets.push(worksheet_for(team, jobs, tester))
  }

  sheets
}

fn worksheet_for(team: Team, jobs: [Job], tester: Size) -> Worksheet {
  claim result.tester == tester

  // It has each of this tester's jobs once, in the plan's order, and nobody else's.
  claim every at, job in jobs {
    times_listed(result, at) == if is_for(team, job, tester) { 1 } else { 0 }
  }

  claim every at in 1..result.steps.size { result.steps[at - 1].job < result.steps[at].job }
  claim every step in result.steps { is_true_step(team, jobs, step) }
  claim result.testing_minutes == result.steps.size * team.test_minutes
  claim result.reconfiguring_minutes == result.steps.sum(step => step.change_minutes)

  var steps = List<Step>()
  for at, job in jobs {
    if team.machines[job.machine].tester == tester { steps.push(step_for(team, jobs, at)) }
  }

  Worksheet {
    tester,
    testing_minutes: steps.size * team.test_minutes,
    reconfiguring_minutes: steps.sum(step => step.change_minutes),
    steps,
  }
}

fn step_for(team: Team, jobs: [Job], at: Size) -> Step {
  claim result.job == at and is_true_step(team, jobs, result)

  job = jobs[at]
  previous = jobs[..at].find_last_where(earlier => earlier.machine == job.machine)
    else return Step { job: at, previous_job: none, change_minutes: 0 }

  minutes = change_minutes(team, jobs[previous].setup, job.setup)
  Step { job: at, previous_job: previous, change_minutes: minutes }
}

fn sheet_text(team: Team, jobs: [Job], sheet: Worksheet) -> Text {
  var text = "# Worksheet for {team.testers[sheet.tester]}\n\n"
  if sheet.steps.is_empty() {
    return text + "There's nothing for you to test in this plan.\n"
  }

  text.add("{sheet.steps.size.with_noun("setup")}: about {time_text(sheet.testing_minutes)}")
  text.add(" of testing and {time_text(sheet.reconfiguring_minutes)} of reconfiguring.\n")
  for step in sheet.steps { text.add(step_text(team, jobs, step)) }
  text
}

fn step_text(team: Team, jobs: [Job], step: Step) -> Text {
  job = jobs[step.job]
  previous = step.previous_job.map(at => jobs[at].setup[..])
  var text = "\n[ ] Setup {job.number} on {team.machines[job.machine].name}"
  if previous is not none {
    text.add(", after {time_text(step.change_minutes)} of changes")
  }

  "{text}\n{option_table(team, job.setup, previous)}    Notes:\n"
}

fn option_table(team: Team, setup: [Int], previous: [Int]?) -> Text {
  var rows = List<List<Text>>()
  for at, setting in team.settings {
    var row: List<Text> = ["    {setting.name}", setting.options[setup[at]]]
    if previous is some(before) and before[at] != setup[at] {
      row.push("(change from {setting.options[before[at]]})")
    }

    rows.push(row)
  }

  unicode.format_table(rows, [])
}

fn time_text(minutes: Int) -> Text {
  if minutes < 60 { return "{minutes} min" }
  if minutes % 60 == 0 { "{minutes / 60} h" } else { "{minutes / 60} h {minutes % 60} min" }
}
