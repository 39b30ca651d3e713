// Makes the plan. The searches only propose one, and the checks here decide whether it's printed.
part steady

import ./cover { can_be_tested, is_met, is_true_refusal }
import ./coverage { Entry, is_covered, is_true_account, is_untestable }
import ./jobs { Job, can_run, is_in_order, setups_in }
import ./pairs { Pair, has_pair, is_pair }
import ./round { Drop, adds_to, are_true_drops, goes_on_from, usable_setups }
import ./selection { Selection }
import ./setups { Setup, is_testable, is_workable, matches, meets_all }
import ./share
import ./team { Condition, Team, is_below_limit, is_within_limit }

// An entry knows a setup by the position of its job.
pub data Plan { jobs: List<Job>, entries: List<Entry>, dropped: List<Drop> }

spec fn is_allowed(team: Team, job: Job) -> Bool {
  is_workable(team, job.setup) and (job.is_done or can_run(team, job))
}

spec fn has_all_required(team: Team, setups: [Setup]) -> Bool {
  every required in team.required {
    any setup in setups { meets_all(setup, required.pattern) }
  }
}

spec fn is_only_match(setups: [Setup], at: Int, pattern: [Condition]) -> Bool {
  every other, setup in setups { meets_all(setup, pattern) == (other == at) }
}

spec fn is_only_holder(setups: [Setup], at: Int, pair: Pair) -> Bool {
  every other, setup in setups { has_pair(setup, pair) == (other == at) }
}

spec fn is_required(team: Team, setups: [Setup], at: Int) -> Bool {
  any required in team.required { is_only_match(setups, at, required.pattern) }
}

// Without this setup, the plan would lose a required setup or a pair.
spec fn is_needed(team: Team, setups: [Setup], at: Int) -> Bool {
  is_required(team, setups, at) or any pair: Pair {
    is_pair(team.settings, pair) and is_only_holder(setups, at, pair)
  }
}

spec fn has_all_testable(team: Team, setups: [Setup]) -> Bool {
  every pair: Pair {
    if is_pair(team.settings, pair) { is_covered(setups, pair) or is_untestable(team, pair) }
  }
}

spec fn is_good(team: Team, jobs: [Job]) -> Bool {
  is_in_order(jobs)
    and (every job in jobs { is_allowed(team, job) })
    and has_all_required(team, setups_in(jobs))
    and (every at, job in jobs { job.is_done or is_needed(team, setups_in(jobs), at) })
    and (has_all_testable(team, setups_in(jobs)) or not is_below_limit(team, jobs.size))
}

// Only saved jobs and required setups can take a plan past its limit.
spec fn heeds_limit(team: Team, saved: [Job], jobs: [Job]) -> Bool {
  is_within_limit(team, jobs.size)
    or every at, job in jobs { saved.has(job) or is_required(team, setups_in(jobs), at) }
}

// The saved jobs have to be in order.
pub fn make_plan(team: Team, saved: [Job]) -> Plan {
  claim succeeds == every required in team.required {
    is_met(usable_setups(team, saved), required) or can_be_tested(team, required.pattern)
  }

  claim if fails mistake { is_true_refusal(team, usable_setups(team, saved), mistake) }
  claim if succeeds {
    is_true_account(team, setups_in(result.jobs), result.entries)
  }

  claim if succeeds {
    is_good(team, result.jobs) and goes_on_from(team, saved, result.jobs)
  }

  claim if succeeds { are_true_drops(team, saved, result.jobs, result.dropped) }
  claim if succeeds { heeds_limit(team, saved, result.jobs) }

  // A plan that has been saved comes back as it was.
  claim if is_good(team, saved) {
    succeeds and result.jobs == saved and result.dropped.is_empty()
  }

  usable = round.usable(team, saved)
  wanted = cover.choose_setups(team, usable.map(job => job.setup))
  Selection { kept, new_setups } = selection.select(team, usable, wanted)
  jobs = kept + share.share_out(team, kept, new_setups, round.highest_number(saved))
  plan = checked_plan(team, saved, jobs) else panic("the search proposed a plan that breaks a rule")
  proof required_are_possible(team, saved, plan.jobs)
  prove if is_good(team, saved) and has_all_testable(team, setups_in(saved)) {
    plan.jobs == saved
  } by {
    a_complete_round_needs_no_change(team, saved, plan.jobs)
  }

  plan
}

// The job that meets a `require` line is either a usable saved one, or one that can be tested.
proof fn required_are_possible(team: Team, saved: [Job], jobs: [Job]) {
  require is_good(team, jobs), goes_on_from(team, saved, jobs)
  claim every required in team.required {
    is_met(usable_setups(team, saved), required) or can_be_tested(team, required.pattern)
  }

  prove every job in jobs {
    if job.is_done {
      usable_setups(team, saved).has(job.setup)
    } else {
      is_testable(team, job.setup)
    }
  }
}

fn checked_plan(team: Team, saved: [Job], jobs: List<Job>) -> Plan? {
  claim if result is some(plan) { is_true_account(team, setups_in(plan.jobs), plan.entries) }
  claim if result is some(plan) { plan.jobs == jobs }
  claim if result is some(plan) { are_true_drops(team, saved, jobs, plan.dropped) }
  claim (result is not none)
    == (is_good(team, jobs)
      and goes_on_from(team, saved, jobs)
      and heeds_limit(team, saved, jobs)
      and is_steady(team, saved, jobs))

  entries = try checked_entries(team, jobs)
  passes = round.check_changes(team, saved, jobs)
    and check_limit(team, saved, jobs)
    and (team.has_room(saved.size) or jobs == saved or checked_entries(team, saved) is none)
  if not passes { return none }
  Plan { dropped: round.dropped(team, saved, jobs), jobs, entries }
}

fn checked_entries(team: Team, jobs: [Job]) -> List<Entry>? {
  claim if result is some(entries) { is_true_account(team, setups_in(jobs), entries) }
  claim (result is not none) == is_good(team, jobs)

  if not check_order(jobs) or not jobs.all(job => check_job(team, job)) { return none }
  setups = jobs.map(job => job.setup)
  entries = coverage.account(team, setups)
  passes = check_required(team, setups)
    and check_needed(team, jobs, entries)
    and (check_complete(entries) or not team.has_room(jobs.size))
  if passes { entries } else { none }
}

fn check_complete(entries: [Entry]) -> Bool {
  claim every team: Team {
    every setups: List<Setup> {
      if is_true_account(team, setups, entries) { result == has_all_testable(team, setups) }
    }
  }

  entries.all(entry => entry.status is not :left_out)
}

fn check_order(jobs: [Job]) -> Bool {
  claim result == is_in_order(jobs)

  for at in 1..jobs.size {
    if not jobs[at - 1].is_before(jobs[at]) { return false }
  }

  true
}

fn check_job(team: Team, job: Job) -> Bool {
  claim result == is_allowed(team, job)

  if job.setup.size != team.settings.size { return false }
  for at, setting in team.settings {
    if not 0 <= job.setup[at] < setting.options.size { return false }
  }

  round.fault(team, job) is none
}

fn check_required(team: Team, setups: [Setup]) -> Bool {
  claim result == has_all_required(team, setups)

  team.required.all(required => setups.any(setup => matches(setup, required.pattern)))
}

fn check_needed(team: Team, jobs: [Job], entries: [Entry]) -> Bool {
  proved require is_true_account(team, setups_in(jobs), entries)
  claim result == every at, job in jobs { job.is_done or is_needed(team, setups_in(jobs), at) }

  setups = jobs.map(job => job.setup)
  var needed = Set<Int>()
  for done, entry in entries {
    invariant every at in needed { is_needed(team, setups, at) }
    invariant every earlier in entries[..done] {
      every at in 0..setups.size {
        if is_only_holder(setups, at, earlier.pair) { needed.has(at) }
      }
    }

    // An entry with two positions has two different holders.
    prove if entry.status is :covered(positions) and positions.size > 1 {
      positions[0] < positions[1] and positions.has(positions[0]) and positions.has(positions[1])
    }

    if entry.status is :covered(positions) and positions.size == 1 { _ = needed.add(positions[0]) }
  }

  for done, required in team.required {
    invariant every at in needed { is_needed(team, setups, at) }
    invariant every pair: Pair {
      every at in 0..setups.size {
        if is_pair(team.settings, pair) and is_only_holder(setups, at, pair) { needed.has(at) }
      }
    }

    invariant every earlier in team.required[..done] {
      every at in 0..setups.size {
        if is_only_match(setups, at, earlier.pattern) { needed.has(at) }
      }
    }

    if only_match(setups, required.pattern) is some(at) { _ = needed.add(at) }
  }

  for at, job in jobs {
    if not job.is_done and not needed.has(at) { return false }
  }

  true
}

fn check_limit(team: Team, saved: [Job], jobs: [Job]) -> Bool {
  claim result == heeds_limit(team, saved, jobs)

  if team.allows(jobs.size) { return true }
  setups = jobs.map(job => job.setup)
  for at, job in jobs {
    if saved.has(job) { continue }
    if not team.required.any(required => only_match(setups, required.pattern) == at) {
      return false
    }
  }

  true
}

fn only_match(setups: [Setup], pattern: [Condition]) -> Size? {
  claim if result is some(at) { is_only_match(setups, at, pattern) }
  claim every at in 0..setups.size {
    if is_only_match(setups, at, pattern) { result == at }
  }

  first = try setups.find_where(setup => matches(setup, pattern))
  if setups.find_last_where(setup => matches(setup, pattern)) == first { first } else { none }
}
