// A tester's worksheet: their setups in order, each with what has to change to reach it.
import unicode
import ./jobs { Job, Place, has_machines }
import ./setups { change_minutes, minutes_between }
import ./team { Team, has_known_testers }

// Jobs are known by their positions in the whole plan.
data Step { job: Size, previous_job: Size?, change_minutes: Int }

data Worksheet { tester: Size, steps: List<Step>, testing_minutes: Int, reconfiguring_minutes: Int }

spec fn is_for(team: Team, job: Job, tester: Int) -> Bool {
  :listed(at) = job.place else return false
  not job.is_done and team.machines.get(at) is some(machine) and machine.tester == tester
}

spec fn times_listed(sheet: Worksheet, job: Int) -> Int {
  sheet.steps.count(step => step.job == job)
}

// Whether the machine has a job that's still to do among these positions.
spec fn has_work(jobs: [Job], place: Place, start: Int, end: Int) -> Bool {
  any at, job in jobs { start <= at < end and job.place == place and not job.is_done }
}

// Before the job at `until`, a machine has the last setup that it's to do before then. If there's
// none, it has its highest-numbered done setup, if it has one.
spec fn is_installed(jobs: [Job], place: Place, until: Int, installed: Size?) -> Bool {
  at = installed
    else return not has_work(jobs, place, 0, until)
      and every job in jobs { not (job.place == place and job.is_done) }

  job = jobs.get(at) else return false
  job.place == place
    and if job.is_done {
      not has_work(jobs, place, 0, until) and every later in at + 1..jobs.size {
        not (jobs[later].place == place and jobs[later].is_done)
      }
    } else {
      at < until and not has_work(jobs, place, at + 1, until)
    }
}

// The step starts from the setup that's on its machine by then, if that's known.
spec fn is_true_step(team: Team, jobs: [Job], step: Step) -> Bool {
  job = jobs.get(step.job) else return false
  is_installed(jobs, job.place, step.job, step.previous_job)
    and step.change_minutes
      == if step.previous_job is some(previous) {
        minutes_between(team, jobs[previous].setup, job.setup)
      } else {
        0
      }
}

pub fn for_tester(team: Team, jobs: [Job], tester: Size) -> Text {
  sheet_text(team, jobs, worksheet_for(team, jobs, tester))
}

pub fn for_everyone(team: Team, jobs: [Job]) -> List<Text> {
  proved require has_known_testers(team)
  proved require has_machines(team, jobs)

  // Each tester's text is the one that they get if they print theirs alone.
  claim result.size == team.testers.size
  claim every tester, text in result {
    if for_tester(team, jobs, tester) returns alone { text == alone }
  }

  all_worksheets(team, jobs).map(sheet => sheet_text(team, jobs, sheet))
}

// How long the tester's worksheet takes in all.
pub fn total_minutes(team: Team, jobs: [Job], tester: Size) -> Int {
  sheet = worksheet_for(team, jobs, tester)
  sheet.testing_minutes + sheet.reconfiguring_minutes
}

fn all_worksheets(team: Team, jobs: [Job]) -> List<Worksheet> {
  proved require has_known_testers(team)
  proved require has_machines(team, jobs)

  // A done setup is on no worksheet. Any other is on exactly one, and just once there.
  claim every at, job in jobs {
    result.sum(sheet => times_listed(sheet, at)) == if job.is_done { 0 } else { 1 }
  }

  // Each tester has their own.
  claim result.size == team.testers.size
  claim every tester, sheet in result { sheet == worksheet_for(team, jobs, tester) }

  var sheets = List<Worksheet>()
  for tester in 0..team.testers.size {
    invariant every at, job in jobs {
      is_listed =
        not job.is_done and job.place is :listed(machine) and team.machines[machine].tester < tester
      sheets.sum(sheet => times_listed(sheet, at)) == if is_listed { 1 } else { 0 }
    }

    sheets.push(worksheet_for(team, jobs, tester))
  }

  sheets
}

fn worksheet_for(team: Team, jobs: [Job], tester: Size) -> Worksheet {
  claim result.tester == tester

  // It has each job that this tester has left to do once, in the plan's order, and no other.
  claim every at, job in jobs {
    times_listed(result, at) == if is_for(team, job, tester) { 1 } else { 0 }
  }

  claim every at in 1..result.steps.size { result.steps[at - 1].job < result.steps[at].job }
  claim every step in result.steps { is_true_step(team, jobs, step) }
  claim result.testing_minutes == result.steps.size * team.test_minutes
  claim result.reconfiguring_minutes == result.steps.sum(step => step.change_minutes)

  var steps = List<Step>()
  for at, job in jobs {
    if not job.is_done
        and job.place is :listed(machine)
        and team.machines[machine].tester == tester {
      steps.push(step_for(team, jobs, at))
    }
  }

  Worksheet {
    tester,
    testing_minutes: steps.size * team.test_minutes,
    reconfiguring_minutes: steps.sum(step => step.change_minutes),
    steps,
  }
}

fn step_for(team: Team, jobs: [Job], at: Size) -> Step {
  claim result.job == at and is_true_step(team, jobs, result)

  job = jobs[at]
  previous = installed_before(jobs, job.place, at)
    else return Step { job: at, previous_job: none, change_minutes: 0 }

  minutes = change_minutes(team, jobs[previous].setup, job.setup)
  Step { job: at, previous_job: previous, change_minutes: minutes }
}

// The position of the job whose setup is on a machine once it has done its jobs before `until`.
pub fn installed_before(jobs: [Job], place: Place, until: Size) -> Size? {
  claim is_installed(jobs, place, until, result)

  jobs[..until].find_last_where(job => job.place == place and not job.is_done)
    else jobs.find_last_where(job => job.place == place and job.is_done)
}

fn sheet_text(team: Team, jobs: [Job], sheet: Worksheet) -> Text {
  var text = "# Worksheet for {team.testers[sheet.tester]}\n\n"
  if sheet.steps.is_empty() {
    return text + "There's nothing for you to test in this plan.\n"
  }

  text.add("{sheet.steps.size.with_noun("setup")}: about {time_text(sheet.testing_minutes)}")
  text.add(" of testing and {time_text(sheet.reconfiguring_minutes)} of reconfiguring.\n")
  for step in sheet.steps { text.add(step_text(team, jobs, step)) }
  text
}

fn step_text(team: Team, jobs: [Job], step: Step) -> Text {
  job = jobs[step.job]
  previous = step.previous_job.map(at => jobs[at].setup[..])
  var text = "\n[ ] Setup {job.number} on {job.names(team).1}"
  if previous is not none {
    text.add(", after {time_text(step.change_minutes)} of changes")
  }

  "{text}\n{option_table(team, job.setup, previous)}    Notes:\n"
}

fn option_table(team: Team, setup: [Int], previous: [Int]?) -> Text {
  var rows = List<List<Text>>()
  for at, setting in team.settings {
    var row: List<Text> = ["    {setting.name}", setting.options[setup[at]]]
    if previous is some(before) and before[at] != setup[at] {
      row.push("(change from {setting.options[before[at]]})")
    }

    rows.push(row)
  }

  unicode.format_table(rows, [])
}

fn time_text(minutes: Int) -> Text {
  if minutes < 60 { return "{minutes} min" }
  if minutes % 60 == 0 { "{minutes / 60} h" } else { "{minutes / 60} h {minutes % 60} min" }
}
