// A round is the jobs that a file has saved. This decides which of them leave the plan, and why.
import big
import ./draft { Draft }
import ./jobs { Job, Number, can_run, setups_in }
import ./setups { Setup, is_forbidden, matches, meets_all }
import ./team { Team }

pub table Reason | text: Str {
  forbidden      | "it's forbidden"
  cannot_run     | "its machine can't run it"
  spare          | "it adds nothing"
}

pub data Drop { job: Job, reason: Reason }

spec fn is_banned(team: Team, job: Job) -> Bool {
  any rule in team.forbidden { meets_all(job.setup, rule) }
}

spec fn is_usable(team: Team, job: Job) -> Bool {
  not is_banned(team, job) and (job.is_done or can_run(team, job))
}

pub spec fn usable_setups(team: Team, saved: [Job]) -> [Setup] {
  setups_in(saved.filter(job => is_usable(team, job)))
}

// Why a saved job has to go, whatever else is in the plan.
pub fn fault(team: Team, job: Job) -> Reason? {
  claim (result is none) == is_usable(team, job)

  if is_forbidden(team, job.setup) { return :forbidden }
  if job.is_done { return none }
  :listed(machine) = job.place else return :cannot_run
  if matches(job.setup, team.machines[machine].runs) { none } else { :cannot_run }
}

pub fn usable(team: Team, saved: [Job]) -> List<Job> {
  saved.filter(job => fault(team, job) is none)
}

// Leaves out the planned jobs that add nothing to the others and the new setups, from the highest
// number down.
pub fn without_spares(team: Team, usable_jobs: [Job], new_setups: [Setup]) -> List<Job> {
  if usable_jobs.is_empty() { return [] }
  var draft = Draft.new(team.settings, [])
  for job in usable_jobs { draft.add(job.setup) }
  for setup in new_setups { draft.add(setup) }

  // Removing a setup from the draft leaves those before it in their positions.
  var kept = List<Job>()
  for position, job in reverse usable_jobs {
    if not job.is_done and draft.is_spare(team, position) {
      _ = draft.remove(position)
    } else {
      kept.push(job)
    }
  }

  kept.reversed()
}

// The saved jobs that a finished plan doesn't have.
pub fn dropped(team: Team, saved: [Job], jobs: [Job]) -> List<Drop> {
  gone = saved.filter(job => not jobs.has(job))
  gone.map(job => Drop { job, reason: fault(team, job) else :spare })
}

// New jobs are numbered above this, even if its job is dropped.
pub fn highest_number(saved: [Job]) -> Number { saved.last()?.number else big.Integer.from_int(0) }
