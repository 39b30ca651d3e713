// A round is the jobs that a file has saved. This decides which of them leave the plan, and why.
import big
import ./cover { is_met }
import ./coverage { is_covered }
import ./jobs { Job, Number, can_run, setups_in }
import ./pairs { Pair, has_pair, is_pair, pairs_of }
import ./setups { Setup, is_forbidden, matches, meets_all }
import ./team { Team }

pub table Reason | text: Str {
  forbidden      | "it's forbidden"
  cannot_run     | "its machine can't run it"
  spare          | "it adds nothing"
}

pub data Drop { job: Job, reason: Reason }

spec fn is_banned(team: Team, job: Job) -> Bool {
  any rule in team.forbidden { meets_all(job.setup, rule) }
}

spec fn is_usable(team: Team, job: Job) -> Bool {
  not is_banned(team, job) and (job.is_done or can_run(team, job))
}

pub spec fn usable_setups(team: Team, saved: [Job]) -> [Setup] {
  setups_in(saved.filter(job => is_usable(team, job)))
}

// The setup meets a `require` line or has a pair that none of the others does.
pub spec fn adds_to(team: Team, others: [Setup], setup: [Int]) -> Bool {
  (any required in team.required {
    meets_all(setup, required.pattern) and not is_met(others, required)
  })
    or any pair: Pair {
      is_pair(team.settings, pair) and has_pair(setup, pair) and not is_covered(others, pair)
    }
}

// It's planned, it takes no number that the file has used, and the saved jobs leave room for it.
spec fn may_be_added(team: Team, saved: [Job], job: Job) -> Bool {
  not job.is_done
    and (every earlier in saved { earlier.number.value() < job.number.value() })
    and adds_to(team, usable_setups(team, saved), job.setup)
}

spec fn may_be_dropped(team: Team, setups: [Setup], job: Job) -> Bool {
  not is_usable(team, job) or (not job.is_done and not adds_to(team, setups, job.setup))
}

// A plan's jobs are just the saved ones, unchanged, apart from those that may be added or dropped.
pub spec fn goes_on_from(team: Team, saved: [Job], jobs: [Job]) -> Bool {
  (every job in jobs { saved.has(job) or may_be_added(team, saved, job) })
    and every job in saved { jobs.has(job) or may_be_dropped(team, setups_in(jobs), job) }
}

// The reason applies, and no earlier one does.
spec fn is_true_reason(team: Team, jobs: [Job], job: Job, reason: Reason) -> Bool {
  match reason {
    :forbidden => is_banned(team, job)
    :cannot_run => not is_banned(team, job) and not job.is_done and not can_run(team, job)
    :spare => not is_banned(team, job)
      and not job.is_done
      and can_run(team, job)
      and not adds_to(team, setups_in(jobs), job.setup)
  }
}

// Each saved job is either in the plan or reported, and never both. Each report is true.
pub spec fn are_true_drops(team: Team, saved: [Job], jobs: [Job], drops: [Drop]) -> Bool {
  drops.map(drop => drop.job) == saved.filter(job => not jobs.has(job))
    and every drop in drops { is_true_reason(team, jobs, drop.job, drop.reason) }
}

// Why a saved job has to go, whatever else is in the plan.
pub fn fault(team: Team, job: Job) -> Reason? {
  claim (result is none) == is_usable(team, job)
  claim if result is some(reason) {
    reason == if is_banned(team, job) { Reason.forbidden } else { :cannot_run }
  }

  if is_forbidden(team, job.setup) { return :forbidden }
  if job.is_done { return none }
  :listed(machine) = job.place else return :cannot_run
  if matches(job.setup, team.machines[machine].runs) { none } else { :cannot_run }
}

pub fn usable(team: Team, saved: [Job]) -> List<Job> {
  claim result == saved.filter(job => is_usable(team, job))

  saved.filter(job => fault(team, job) is none)
}

pub fn check_changes(team: Team, saved: [Job], jobs: [Job]) -> Bool {
  claim result == goes_on_from(team, saved, jobs)

  (before, after) = (usable(team, saved).map(job => job.setup), jobs.map(job => job.setup))
  jobs.all(job => saved.has(job) or check_added(team, saved, before, job))
    and saved.all(job => jobs.has(job) or check_dropped(team, after, job))
}

fn check_added(team: Team, saved: [Job], before: [Setup], job: Job) -> Bool {
  proved require before == usable_setups(team, saved)
  claim result == may_be_added(team, saved, job)

  not job.is_done
    and saved.all(earlier => earlier.is_before(job))
    and check_adds(team, before, job.setup)
}

fn check_dropped(team: Team, after: [Setup], job: Job) -> Bool {
  claim result == may_be_dropped(team, after, job)

  fault(team, job) is not none or (not job.is_done and not check_adds(team, after, job.setup))
}

fn check_adds(team: Team, others: [Setup], setup: [Int]) -> Bool {
  claim result == adds_to(team, others, setup)

  pairs_of(team.settings, setup).any(pair => not others.any(other => pair.is_in(other)))
    or team.required.any(required => {
      matches(setup, required.pattern) and not others.any(other => matches(other, required.pattern))
    })
}

// The saved jobs that a finished plan doesn't have.
pub fn dropped(team: Team, saved: [Job], jobs: [Job]) -> List<Drop> {
  proved require goes_on_from(team, saved, jobs)
  claim are_true_drops(team, saved, jobs, result)

  gone = saved.filter(job => not jobs.has(job))
  gone.map(job => Drop { job, reason: fault(team, job) else :spare })
}

// New jobs are numbered above this, even if its job is dropped.
pub fn highest_number(saved: [Job]) -> Number { saved.last()?.number else big.Integer.from_int(0) }
