// How a plan may differ from the saved round. Here too, each rule is followed by its check.
part of rules

// A plan's jobs are just the saved ones, unchanged, apart from those that may be added or dropped.
pub spec fn goes_on_from(team: Team, saved: [Job], jobs: [Job]) -> Bool {
  (every job in jobs { saved.has(job) or may_be_added(team, saved, job) })
    and every job in saved { jobs.has(job) or may_be_dropped(team, setups_in(jobs), job) }
}

pub fn check_goes_on_from(team: Team, saved: [Job], jobs: [Job]) -> Bool {
  claim result == goes_on_from(team, saved, jobs)

  (before, after) = (round.usable(team, saved).map(job => job.setup), jobs.map(job => job.setup))
  jobs.all(job => saved.has(job) or check_may_be_added(team, saved, before, job))
    and saved.all(job => jobs.has(job) or check_may_be_dropped(team, after, job))
}

// It's planned, it takes no number that the file has used, and the saved jobs leave room for it.
spec fn may_be_added(team: Team, saved: [Job], job: Job) -> Bool {
  not job.is_done
    and (every earlier in saved { earlier.number.value() < job.number.value() })
    and adds_to(team, usable_setups(team, saved), job.setup)
}

fn check_may_be_added(team: Team, saved: [Job], before: [Setup], job: Job) -> Bool {
  proved require before == usable_setups(team, saved)
  claim result == may_be_added(team, saved, job)

  not job.is_done
    and saved.all(earlier => earlier.is_before(job))
    and check_adds_to(team, before, job.setup)
}

spec fn may_be_dropped(team: Team, setups: [Setup], job: Job) -> Bool {
  not is_usable(team, job) or (not job.is_done and not adds_to(team, setups, job.setup))
}

fn check_may_be_dropped(team: Team, after: [Setup], job: Job) -> Bool {
  claim result == may_be_dropped(team, after, job)

  round.fault(team, job) is not none
    or (not job.is_done and not check_adds_to(team, after, job.setup))
}

// The setup meets a `require` line or has a pair that none of the others does.
pub spec fn adds_to(team: Team, others: [Setup], setup: [Int]) -> Bool {
  (any required in team.required {
    meets_all(setup, required.pattern) and not is_met(others, required)
  })
    or any pair: Pair {
      is_pair(team.settings, pair) and has_pair(setup, pair) and not is_covered(others, pair)
    }
}

fn check_adds_to(team: Team, others: [Setup], setup: [Int]) -> Bool {
  claim result == adds_to(team, others, setup)

  pairs_of(team.settings, setup).any(pair => not others.any(other => pair.is_in(other)))
    or team.required.any(required => {
      matches(setup, required.pattern) and not others.any(other => matches(other, required.pattern))
    })
}

// Only saved jobs and required setups can take a plan past its limit.
pub spec fn heeds_limit(team: Team, saved: [Job], jobs: [Job]) -> Bool {
  is_within_limit(team, jobs.size) or every at, job in jobs {
    saved.has(job) or is_only_to_meet_a_line(team, setups_in(jobs), at)
  }
}

pub fn check_heeds_limit(team: Team, saved: [Job], jobs: [Job]) -> Bool {
  claim result == heeds_limit(team, saved, jobs)

  if team.allows(jobs.size) { return true }
  setups = jobs.map(job => job.setup)
  for at, job in jobs {
    if saved.has(job) { continue }
    if not team.required.any(required => only_match(setups, required.pattern) == at) {
      return false
    }
  }

  true
}

// A good saved round that fills the limit or passes it is never changed.
pub spec fn is_steady(team: Team, saved: [Job], jobs: [Job]) -> Bool {
  is_below_limit(team, saved.size) or jobs == saved or not is_good(team, saved)
}

pub fn check_steady(team: Team, saved: [Job], jobs: [Job]) -> Bool {
  claim result == is_steady(team, saved, jobs)

  team.has_room(saved.size) or jobs == saved or check_good(team, saved) is none
}
