import big
import ./model
import ./parse

// Works out each tester's minutes from scratch.
fn loads_of(team: Team, jobs: [Job]) -> List<Int> {
  var loads = List.filled(team.testers.size, 0)
  for at, job in jobs {
    if job.is_done { continue }
    edit load = loads[team.machines[model.machine_of(job)].tester]
    load += team.test_minutes
    previous = jobs[..at].last_where(other => other.place == job.place and not other.is_done)
      else jobs.last_where(other => other.place == job.place and other.is_done)
      else continue
    for index, setting in team.settings {
      if previous.setup[index] != job.setup[index] { load += setting.change_minutes }
    }
  }

  loads
}

fn score_of(team: Team, jobs: [Job]) -> Int { loads_of(team, jobs).sum(load => load * load) }

// Tries every machine and every place after its kept jobs for each setup that's left.
fn best_score(team: Team, kept: [Job], jobs: [Job], left: [Setup]) -> Int {
  setup = left.first() else return score_of(team, kept + jobs)
  var best = Int.max_value()
  for machine, each_machine in team.machines {
    if not model.fits(setup, each_machine.runs) { continue }
    for at in 0..=jobs.size {
      if at < jobs.size and model.machine_of(jobs[at]) != machine { continue }
      more = jobs[..at] + [model.planned(1, machine, setup)] + jobs[at..]
      best = min(best, best_score(team, kept, more, left[1..]))
    }
  }

  best
}

fn shared_out(team: Team, kept: [Job], setups: [Setup]) -> List<Job> {
  kept + share_out(team, kept, setups, big.Integer.from_int(kept.size))
}

// Half the time they're all on one machine, so that its tester has far more to do than the others.
fn some_kept(team: Team, seed: Int, count: Int) -> List<Job> {
  var rng = random.stream(seed, 6), kept = List<Job>()
  workable = model.all_workable(team)
  machine_count = if rng.chance(0.5) { 1 } else { team.machines.size }
  for number in 1..=count {
    setup = rng.choice(workable) else break
    kept.push(Job {
      ..model.planned(number, rng.below(machine_count), setup),
      is_done: rng.chance(0.4),
    })
  }

  kept
}

fn some_setups(team: Team, seed: Int, count: Int) -> List<Setup> {
  var rng = random.stream(seed, 1)
  rng.sample(model.all_testable(team), count)
}

test "each setup goes to one machine that can run it" (seed: Int, count: u8) {
  team = model.random_team(seed)
  setups = some_setups(team, seed, count % 8)
  jobs = shared_out(team, [], setups)
  expect jobs.map(job => job.setup).sorted() == setups.sorted()
  expect jobs.all(job => model.fits(job.setup, team.machines[model.machine_of(job)].runs))
  expect jobs
    .map(job => (team.machines[model.machine_of(job)].tester, model.machine_of(job)))
    .is_sorted()
}

test "the running loads are the real ones, after changes of every kind" (seed: Int, count: u8) {
  team = model.random_team(seed)
  setups = some_setups(team, seed, 12)
  if setups.is_empty() { return }
  kept = some_kept(team, seed, count % 8)
  problem = Problem(team, kept, setups)
  var rng = random.new(seed)
  schedule = anneal(problem, first_schedule(problem), 100.0, edit rng)
  expect schedule.loads
    == loads_of(team, kept + schedule.jobs(problem, big.Integer.from_int(kept.size)))
}

test "finds the best schedule for 100 small teams" {
  for seed in 0..100 {
    team = model.random_team(seed)
    setups = some_setups(team, seed, 5)
    expect (seed, score_of(team, shared_out(team, [], setups)))
      == (seed, best_score(team, [], [], setups))
  }
}

test "finds the best schedule for 100 small teams that have kept jobs" {
  for seed in 0..100 {
    team = model.random_team(seed)
    (kept, setups) = (some_kept(team, seed, 1 + seed % 40), some_setups(team, seed, 1 + seed % 4))
    expect (seed, score_of(team, shared_out(team, kept, setups)))
      == (seed, best_score(team, kept, [], setups))
  }
}

fn dual_boot_loads(machines: Str, windows_count: Int, linux_count: Int) -> List<Int> {
  team = parse.read_team("""
    setting Zoom: 1, 2, 3, 4, 5, 6, 7, 8, 9, 10, 11
    setting System (60 min): Windows, Linux
    {machines}
    """)

  setups: List<Setup> = List.filled_by(windows_count + linux_count, at => [
    at % 11,
    if at < windows_count { 0 } else { 1 },
  ])
  loads_of(team, shared_out(team, [], setups)).sorted()
}

test "one machine is reinstalled just once" {
  // 10 setups use both systems, and there are 9 zoom changes between them.
  expect dual_boot_loads("machine Ann / PC", 5, 5) == [10 * 30 + 60 + 9]
}

test "a slightly uneven share is chosen over a reinstall" {
  expect dual_boot_loads("machine Ann / PC\nmachine Bo / PC", 11, 9) == [9 * 30 + 8, 11 * 30 + 10]
}

test "a reinstall is chosen over a very uneven share" {
  expect dual_boot_loads("machine Ann / PC\nmachine Bo / PC", 10, 1)
    == [6 * 30 + 5, 5 * 30 + 60 + 4]
}
