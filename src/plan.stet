// Makes the plan. The searches only propose one, and the checks here decide whether it's printed.
part steady

import ./cover { can_be_tested, is_met, is_true_refusal }
import ./coverage { Entry, is_true_account }
import ./jobs { Job, setups_in }
import ./round { Drop, adds_to, are_true_drops, goes_on_from, usable_setups }
import ./rules {
  check_good, has_all_testable, is_good, is_needed, is_only_to_meet_a_line, only_match,
}
import ./selection { Selection }
import ./setups { is_testable }
import ./share
import ./team { Team, is_below_limit, is_within_limit }

// An entry knows a setup by the position of its job.
pub data Plan { jobs: List<Job>, entries: List<Entry>, dropped: List<Drop> }

// Only saved jobs and required setups can take a plan past its limit.
spec fn heeds_limit(team: Team, saved: [Job], jobs: [Job]) -> Bool {
  is_within_limit(team, jobs.size) or every at, job in jobs {
    saved.has(job) or is_only_to_meet_a_line(team, setups_in(jobs), at)
  }
}

// The saved jobs have to be in order.
pub fn make_plan(team: Team, saved: [Job]) -> Plan {
  claim succeeds == every required in team.required {
    is_met(usable_setups(team, saved), required) or can_be_tested(team, required.pattern)
  }

  claim if fails mistake { is_true_refusal(team, usable_setups(team, saved), mistake) }
  claim if succeeds {
    is_true_account(team, setups_in(result.jobs), result.entries)
  }

  claim if succeeds {
    is_good(team, result.jobs) and goes_on_from(team, saved, result.jobs)
  }

  claim if succeeds { are_true_drops(team, saved, result.jobs, result.dropped) }
  claim if succeeds { heeds_limit(team, saved, result.jobs) }

  // A plan that has been saved comes back as it was.
  claim if is_good(team, saved) {
    succeeds and result.jobs == saved and result.dropped.is_empty()
  }

  usable = round.usable(team, saved)
  wanted = cover.choose_setups(team, usable.map(job => job.setup))
  Selection { kept, new_setups } = selection.select(team, usable, wanted)
  jobs = kept + share.share_out(team, kept, new_setups, round.highest_number(saved))
  plan = checked_plan(team, saved, jobs) else panic("the search proposed a plan that breaks a rule")
  proof required_are_possible(team, saved, plan.jobs)
  prove if is_good(team, saved) and has_all_testable(team, setups_in(saved)) {
    plan.jobs == saved
  } by {
    a_complete_round_needs_no_change(team, saved, plan.jobs)
  }

  plan
}

// The job that meets a `require` line is either a usable saved one, or one that can be tested.
proof fn required_are_possible(team: Team, saved: [Job], jobs: [Job]) {
  require is_good(team, jobs), goes_on_from(team, saved, jobs)
  claim every required in team.required {
    is_met(usable_setups(team, saved), required) or can_be_tested(team, required.pattern)
  }

  prove every job in jobs {
    if job.is_done {
      usable_setups(team, saved).has(job.setup)
    } else {
      is_testable(team, job.setup)
    }
  }
}

fn checked_plan(team: Team, saved: [Job], jobs: List<Job>) -> Plan? {
  claim if result is some(plan) { is_true_account(team, setups_in(plan.jobs), plan.entries) }
  claim if result is some(plan) { plan.jobs == jobs }
  claim if result is some(plan) { are_true_drops(team, saved, jobs, plan.dropped) }
  claim (result is not none)
    == (is_good(team, jobs)
      and goes_on_from(team, saved, jobs)
      and heeds_limit(team, saved, jobs)
      and is_steady(team, saved, jobs))

  entries = try check_good(team, jobs)
  passes = round.check_changes(team, saved, jobs)
    and check_limit(team, saved, jobs)
    and (team.has_room(saved.size) or jobs == saved or check_good(team, saved) is none)
  if not passes { return none }
  Plan { dropped: round.dropped(team, saved, jobs), jobs, entries }
}

fn check_limit(team: Team, saved: [Job], jobs: [Job]) -> Bool {
  claim result == heeds_limit(team, saved, jobs)

  if team.allows(jobs.size) { return true }
  setups = jobs.map(job => job.setup)
  for at, job in jobs {
    if saved.has(job) { continue }
    if not team.required.any(required => only_match(setups, required.pattern) == at) {
      return false
    }
  }

  true
}
