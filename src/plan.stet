// Makes the plan. The searches only propose one, and the rules' checks decide whether it's printed.
import ./cover { can_be_tested, is_true_refusal }
import ./coverage { Entry, is_true_account }
import ./drops { Drop, are_true_drops }
import ./jobs { Job, setups_in }
import ./round { usable_setups }
import ./rules { goes_on_from, has_all_testable, heeds_limit, is_good, is_steady }
import ./selection { Selection }
import ./setups { is_met }
import ./share
import ./team { Team }

// An entry knows a setup by the position of its job.
pub data Plan { jobs: List<Job>, entries: List<Entry>, dropped: List<Drop> }

// The saved jobs have to be in order.
pub fn make_plan(team: Team, saved: [Job]) -> Plan {
  claim succeeds == every required in team.required {
    is_met(usable_setups(team, saved), required) or can_be_tested(team, required.pattern)
  }

  claim if fails mistake { is_true_refusal(team, usable_setups(team, saved), mistake) }
  claim if succeeds {
    is_true_account(team, setups_in(result.jobs), result.entries)
  }

  claim if succeeds {
    is_good(team, result.jobs) and goes_on_from(team, saved, result.jobs)
  }

  claim if succeeds { are_true_drops(team, saved, result.jobs, result.dropped) }
  claim if succeeds { heeds_limit(team, saved, result.jobs) }

  // A plan that has been saved comes back as it was.
  claim if is_good(team, saved) {
    succeeds and result.jobs == saved and result.dropped.is_empty()
  }

  usable = round.usable(team, saved)
  wanted = cover.choose_setups(team, usable.map(job => job.setup))
  Selection { kept, new_setups } = selection.select(team, usable, wanted)
  jobs = kept + share.share_out(team, kept, new_setups, round.highest_number(saved))
  plan = checked_plan(team, saved, jobs) else panic("the search proposed a plan that breaks a rule")
  proof rules.required_are_possible(team, saved, plan.jobs)
  prove if is_good(team, saved) and has_all_testable(team, setups_in(saved)) {
    plan.jobs == saved
  } by {
    rules.a_complete_round_needs_no_change(team, saved, plan.jobs)
  }

  plan
}

fn checked_plan(team: Team, saved: [Job], jobs: List<Job>) -> Plan? {
  claim if result is some(plan) { is_true_account(team, setups_in(plan.jobs), plan.entries) }
  claim if result is some(plan) { plan.jobs == jobs }
  claim if result is some(plan) { are_true_drops(team, saved, jobs, plan.dropped) }
  claim (result is not none)
    == (is_good(team, jobs)
      and goes_on_from(team, saved, jobs)
      and heeds_limit(team, saved, jobs)
      and is_steady(team, saved, jobs))

  entries = try rules.check_good(team, jobs)
  passes = rules.check_goes_on_from(team, saved, jobs)
    and rules.check_heeds_limit(team, saved, jobs)
    and rules.check_steady(team, saved, jobs)
  if not passes { return none }
  Plan { dropped: drops.dropped(team, saved, jobs), jobs, entries }
}
