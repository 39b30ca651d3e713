// A round is the jobs that a file has saved. This decides which of them a plan can still use.
import big
import ./jobs { Job, Number, can_run, setups_in }
import ./setups { Setup, is_forbidden, matches, meets_all }
import ./team { Team }

// Why a saved job is dropped.
pub table Reason | text: Str {
  forbidden      | "it's forbidden"
  cannot_run     | "its machine can't run it"
  spare          | "it adds nothing"
}

pub spec fn is_banned(team: Team, job: Job) -> Bool {
  any rule in team.forbidden { meets_all(job.setup, rule) }
}

pub spec fn is_usable(team: Team, job: Job) -> Bool {
  not is_banned(team, job) and (job.is_done or can_run(team, job))
}

pub spec fn usable_setups(team: Team, saved: [Job]) -> [Setup] {
  setups_in(saved.filter(job => is_usable(team, job)))
}

// Why a saved job has to go, whatever else is in the plan.
pub fn fault(team: Team, job: Job) -> Reason? {
  claim (result is none) == is_usable(team, job)
  claim if result is some(reason) {
    reason == if is_banned(team, job) { Reason.forbidden } else { :cannot_run }
  }

  if is_forbidden(team, job.setup) { return :forbidden }
  if job.is_done { return none }
  :listed(machine) = job.place else return :cannot_run
  if matches(job.setup, team.machines[machine].runs) { none } else { :cannot_run }
}

pub fn usable(team: Team, saved: [Job]) -> List<Job> {
  claim result == saved.filter(job => is_usable(team, job))

  saved.filter(job => fault(team, job) is none)
}

// New jobs are numbered above this, even if its job is dropped.
pub fn highest_number(saved: [Job]) -> Number { saved.last()?.number else big.Integer.from_int(0) }
