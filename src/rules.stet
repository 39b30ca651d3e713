// What makes a list of jobs a good plan. Each rule is a spec function, and is followed by a check
// that's named after it, and is proved to refuse just what breaks it.
part consequences, round_rules

import ./cover { can_be_tested }
import ./coverage { Entry, is_covered, is_true_account, is_untestable }
import ./jobs { Job, can_run, check_in_order, is_in_order, setups_in }
import ./pairs { Pair, has_pair, is_pair, pairs_of }
import ./round { is_usable, usable_setups }
import ./setups { Setup, is_met, is_testable, is_workable, matches, meets_all }
import ./team { Condition, Team, is_below_limit, is_within_limit }

pub spec fn is_good(team: Team, jobs: [Job]) -> Bool {
  is_in_order(jobs)
    and (every job in jobs { is_allowed(team, job) })
    and has_all_required(team, setups_in(jobs))
    and are_all_needed(team, jobs)
    and (has_all_testable(team, setups_in(jobs)) or not is_below_limit(team, jobs.size))
}

// If the jobs are good, this returns their coverage, which would be slow to work out again.
pub fn check_good(team: Team, jobs: [Job]) -> List<Entry>? {
  claim if result is some(entries) { is_true_account(team, setups_in(jobs), entries) }
  claim (result is not none) == is_good(team, jobs)

  if not check_in_order(jobs) or not jobs.all(job => check_allowed(team, job)) { return none }
  setups = jobs.map(job => job.setup)
  entries = coverage.account(team, setups)
  passes = check_all_required(team, setups)
    and check_all_needed(team, jobs, entries)
    and (check_all_testable(entries) or not team.has_room(jobs.size))
  if passes { entries } else { none }
}

spec fn is_allowed(team: Team, job: Job) -> Bool {
  is_workable(team, job.setup) and (job.is_done or can_run(team, job))
}

fn check_allowed(team: Team, job: Job) -> Bool {
  claim result == is_allowed(team, job)

  if job.setup.size != team.settings.size { return false }
  for at, setting in team.settings {
    if not 0 <= job.setup[at] < setting.options.size { return false }
  }

  round.fault(team, job) is none
}

spec fn has_all_required(team: Team, setups: [Setup]) -> Bool {
  every required in team.required {
    any setup in setups { meets_all(setup, required.pattern) }
  }
}

fn check_all_required(team: Team, setups: [Setup]) -> Bool {
  claim result == has_all_required(team, setups)

  team.required.all(required => setups.any(setup => matches(setup, required.pattern)))
}

pub spec fn has_all_testable(team: Team, setups: [Setup]) -> Bool {
  every pair: Pair {
    if is_pair(team.settings, pair) { is_covered(setups, pair) or is_untestable(team, pair) }
  }
}

fn check_all_testable(entries: [Entry]) -> Bool {
  claim every team: Team {
    every setups: List<Setup> {
      if is_true_account(team, setups, entries) { result == has_all_testable(team, setups) }
    }
  }

  entries.all(entry => entry.status is not :left_out)
}

spec fn is_only_match(setups: [Setup], at: Int, pattern: [Condition]) -> Bool {
  every other, setup in setups { meets_all(setup, pattern) == (other == at) }
}

fn only_match(setups: [Setup], pattern: [Condition]) -> Size? {
  claim if result is some(at) { is_only_match(setups, at, pattern) }
  claim every at in 0..setups.size {
    if is_only_match(setups, at, pattern) { result == at }
  }

  first = try setups.find_where(setup => matches(setup, pattern))
  if setups.find_last_where(setup => matches(setup, pattern)) == first { first } else { none }
}

spec fn is_only_to_meet_a_line(team: Team, setups: [Setup], at: Int) -> Bool {
  any required in team.required { is_only_match(setups, at, required.pattern) }
}

spec fn is_only_holder(setups: [Setup], at: Int, pair: Pair) -> Bool {
  every other, setup in setups { has_pair(setup, pair) == (other == at) }
}

// Without this setup, the plan would lose a required setup or a pair.
spec fn is_needed(team: Team, setups: [Setup], at: Int) -> Bool {
  is_only_to_meet_a_line(team, setups, at) or any pair: Pair {
    is_pair(team.settings, pair) and is_only_holder(setups, at, pair)
  }
}

spec fn are_all_needed(team: Team, jobs: [Job]) -> Bool {
  every at, job in jobs { job.is_done or is_needed(team, setups_in(jobs), at) }
}

fn check_all_needed(team: Team, jobs: [Job], entries: [Entry]) -> Bool {
  proved require is_true_account(team, setups_in(jobs), entries)
  claim result == are_all_needed(team, jobs)

  setups = jobs.map(job => job.setup)
  var needed = Set<Int>()
  for index, entry in entries {
    invariant every at in needed { is_needed(team, setups, at) }
    invariant every earlier in entries[..index] {
      every at in 0..setups.size {
        if is_only_holder(setups, at, earlier.pair) { needed.has(at) }
      }
    }

    // An entry with two positions has two different holders.
    prove if entry.status is :covered(positions) and positions.size > 1 {
      positions[0] < positions[1] and positions.has(positions[0]) and positions.has(positions[1])
    }

    if entry.status is :covered(positions) and positions.size == 1 { _ = needed.add(positions[0]) }
  }

  for index, required in team.required {
    invariant every at in needed { is_needed(team, setups, at) }
    invariant every pair: Pair {
      every at in 0..setups.size {
        if is_pair(team.settings, pair) and is_only_holder(setups, at, pair) { needed.has(at) }
      }
    }

    invariant every earlier in team.required[..index] {
      every at in 0..setups.size {
        if is_only_match(setups, at, earlier.pattern) { needed.has(at) }
      }
    }

    if only_match(setups, required.pattern) is some(at) { _ = needed.add(at) }
  }

  for at, job in jobs {
    if not job.is_done and not needed.has(at) { return false }
  }

  true
}
