// A job is a setup that has a number and a machine. A plan lists its jobs by number.
import big
import ./setups { Setup, meets_all }
import ./team { Team }

// The file may give a number of any size, and there's always one above it for a new setup.
pub type Number = big.Integer

// One of the team's machines, or the names of one that the file no longer lists.
pub type Place = listed(Size) | gone(tester: Text, machine: Text)

pub data Job {
  number: Number,
  is_done: Bool = false,
  place: Place,
  setup: Setup,
  comment: Text = "",  // The one on its saved line, if any, from the # on.
}

// The tester's name, and then the machine's.
pub fn Job.names(self, team: Team) -> (Text, Text) {
  match @place {
    :listed(at) => (team.testers[team.machines[at].tester], team.machines[at].name)
    :gone(tester, machine) => (tester, machine)
  }
}

pub spec fn has_machines(team: Team, jobs: [Job]) -> Bool {
  every job in jobs {
    job.is_done or (job.place is :listed(machine) and machine < team.machines.size)
  }
}

pub spec fn can_run(team: Team, job: Job) -> Bool {
  job.place is :listed(machine)
    and machine < team.machines.size
    and meets_all(job.setup, team.machines[machine].runs)
}

pub spec fn setups_in(jobs: [Job]) -> [Setup] { jobs.map(job => job.setup) }

// No number is used twice, either.
pub spec fn is_in_order(jobs: [Job]) -> Bool {
  every at, job in jobs {
    every earlier in 0..at { jobs[earlier].number.value() < job.number.value() }
  }
}

pub fn check_in_order(jobs: [Job]) -> Bool {
  claim result == is_in_order(jobs)

  for at in 1..jobs.size {
    if not jobs[at - 1].is_before(jobs[at]) { return false }
  }

  true
}

pub fn Job.is_before(self, other: Job) -> Bool {
  claim result == (@number.value() < other.number.value())

  @number.compare(other.number) < 0
}

pub fn by_number(take jobs: List<Job>) -> List<Job> {
  proved require jobs.all_distinct(job => job.number)
  claim is_in_order(result) and is_permutation(result, old jobs)

  jobs.sort_with((a, b) => a.is_before(b))

  // Different numbers have different values, so the sort has no ties.
  prove every a in jobs {
    every b in jobs {
      (a.number == b.number) == (a.number.value() == b.number.value())
    }
  } by {
    a.number.equals_by_value(b.number)
  }

  jobs
}
