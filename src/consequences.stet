// What follows from the rules: a plan exists only if its `require` lines can be met, and once it's
// saved, planning again leaves it as it is, however much of it is done by then.
part of rules

// The job that meets a `require` line is either a usable saved one, or one that can be tested.
pub proof fn required_are_possible(team: Team, saved: [Job], jobs: [Job]) {
  require is_good(team, jobs), goes_on_from(team, saved, jobs)
  claim every required in team.required {
    is_met(usable_setups(team, saved), required) or can_be_tested(team, required.pattern)
  }

  prove every job in jobs {
    if job.is_done {
      usable_setups(team, saved).has(job.setup)
    } else {
      is_testable(team, job.setup)
    }
  }
}

// They're the same jobs, except that some planned ones may now be done.
spec fn is_progress(before: [Job], after: [Job]) -> Bool {
  before.size == after.size and every at, job in before {
    after[at] == job or after[at] == Job { ..job, is_done: true }
  }
}

// `make_plan` returns only good jobs, and leaves good saved ones alone. This joins the two.
pub proof fn marking_done_keeps_a_plan_good(team: Team, jobs: [Job], saved: [Job]) {
  require is_good(team, jobs), is_progress(jobs, saved)
  claim is_good(team, saved)
}

pub proof fn a_complete_round_needs_no_change(team: Team, saved: [Job], jobs: [Job]) {
  require is_good(team, saved), is_good(team, jobs), goes_on_from(team, saved, jobs)
  require has_all_testable(team, setups_in(saved))
  claim jobs == saved

  // The saved jobs lack nothing, so none may be added. Each is done or needed, so none may go.
  prove usable_setups(team, saved) == setups_in(saved)
  prove every job in jobs { saved.has(job) }
  prove every at in 0..saved.size { jobs.has(saved[at]) } by {
    nothing_is_dropped(team, saved, jobs, at)
  }

  same_members_sorted(jobs, saved, (a, b) => a.number.value() < b.number.value())
}

proof fn nothing_is_dropped(team: Team, saved: [Job], jobs: [Job], at: Int) {
  require 0 <= at < saved.size
  require every job in jobs { saved.has(job) }
  claim if is_needed(team, setups_in(saved), at) and not jobs.has(saved[at]) {
    adds_to(team, setups_in(jobs), saved[at].setup)
  }
}
