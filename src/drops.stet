// Lists the saved jobs that a finished plan doesn't have, each with its reason.
import ./jobs { Job, can_run, setups_in }
import ./round { Reason, is_banned }
import ./rules { adds_to, goes_on_from }
import ./team { Team }

pub data Drop { job: Job, reason: Reason }

// The reason applies, and no earlier one does.
spec fn is_true_reason(team: Team, jobs: [Job], job: Job, reason: Reason) -> Bool {
  match reason {
    :forbidden => is_banned(team, job)
    :cannot_run => not is_banned(team, job) and not job.is_done and not can_run(team, job)
    :spare => not is_banned(team, job)
      and not job.is_done
      and can_run(team, job)
      and not adds_to(team, setups_in(jobs), job.setup)
  }
}

// Each saved job is either in the plan or reported, and never both. Each report is true.
pub spec fn are_true_drops(team: Team, saved: [Job], jobs: [Job], drops: [Drop]) -> Bool {
  drops.map(drop => drop.job) == saved.filter(job => not jobs.has(job))
    and every drop in drops { is_true_reason(team, jobs, drop.job, drop.reason) }
}

pub fn dropped(team: Team, saved: [Job], jobs: [Job]) -> List<Drop> {
  proved require goes_on_from(team, saved, jobs)
  claim are_true_drops(team, saved, jobs, result)

  gone = saved.filter(job => not jobs.has(job))
  gone.map(job => Drop { job, reason: round.fault(team, job) else :spare })
}
