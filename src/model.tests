// Random teams for tests, and slow, obvious answers about them that use none of the program's code.
import big
import random
import ./jobs { Job }
import ./team { Condition, Machine, Pattern, Requirement, Setting, Team }

// It has 2 to 5 settings of 1 to 4 options, and requires no setups.
pub fn random_team(seed: Int) -> Team {
  var rng = random.new(seed), team = Team { test_minutes: rng.choice([u32(1), 30, 200]) else 1 }
  for at in 0..rng.between(2, 5) {
    options = List.filled_by(rng.between(1, 4), option => "s{at}o{option}")
    change_minutes = rng.choice([u32(0), 1, 10, 60]) else 0
    team.settings.push(Setting { name: "s{at}", options, change_minutes })
  }

  for _ in 0..rng.below(7) {
    size = if rng.chance(0.1) { 1 } else { rng.between(2, 3) }
    team.forbidden.push(random_pattern(edit rng, team, size))
  }

  for tester in 0..rng.between(1, 3) {
    team.testers.push("t{tester}")
    for at in 0..rng.between(1, 2) {
      size = rng.below(3)
      team.machines.push(Machine {
        tester,
        name: "m{at}",
        runs: random_pattern(edit rng, team, size),
      })
    }
  }

  team
}

// Like random_team, with up to 4 required setups. Some leave settings open, and some may be equal.
pub fn demanding_team(seed: Int) -> Team {
  var rng = random.stream(seed, 2), team = random_team(seed)
  testable = all_testable(team)
  for line_number in 0..rng.below(5) {
    setup = rng.choice(testable) else break
    all = List.filled_by(setup.size, at => Condition { setting: at, options: [setup[at]] })
    size = if rng.chance(0.5) { all.size } else { rng.between(1, all.size) }
    team.required.push(Requirement { line_number, pattern: rng.sample(all, size) })
  }

  team
}

// Like demanding_team, with 1 or 2 more required setups that take no notice of rules or machines.
pub fn hopeful_team(seed: Int) -> Team {
  var rng = random.stream(seed, 4), team = demanding_team(seed)
  for line_number in 100..100 + rng.between(1, 2) {
    size = rng.between(1, team.settings.size)
    pattern = random_pattern(edit rng, team, size)
      .map(condition => Condition { ..condition, options: [condition.options[0]] })
    team.required.push(Requirement { line_number, pattern })
  }

  rng.shuffle(edit team.required)
  team
}

// Five settings of three options, and 9 to 12 `require` lines that each ask for one option. A setup
// meets several, and it's a puzzle to find the fewest that meet them all.
pub fn fussy_team(seed: Int) -> Team {
  var rng = random.stream(seed, 12)
  settings =
    List.filled_by(5, at => Setting { name: "s{at}", options: ["a", "b", "c"], change_minutes: 1 })
  lines = List.filled_by(15, at => {
    Requirement { line_number: at, pattern: [Condition { setting: at / 3, options: [at % 3] }] }
  })

  count = rng.between(9, 12)
  required = rng.sample(lines, count)
  machine = Machine { tester: 0, name: "PC", runs: [] }
  Team { settings, required, testers: ["Ann"], machines: [machine], test_minutes: 30 }
}

pub fn with_limit(team: Team, limit: Int) -> Team {
  Team { ..team, limit: big.Integer.from_int(limit) }
}

// Like demanding_team, with a limit that its plan would often pass.
pub fn limited_team(seed: Int) -> Team {
  var rng = random.stream(seed, 10)
  with_limit(demanding_team(seed), rng.between(1, 12))
}

// Four or five settings of two options, and no rules. Its setups often make each other spare.
pub fn switches_team(seed: Int) -> Team {
  var rng = random.stream(seed, 11)
  settings = List.filled_by(rng.between(4, 5), at => {
    Setting { name: "s{at}", options: ["off", "on"], change_minutes: 1 }
  })

  machine = Machine { tester: 0, name: "PC", runs: [] }
  team = Team { settings, testers: ["Ann"], machines: [machine], test_minutes: 30 }
  with_limit(team, rng.between(4, 6))
}

const comments: List<Text> = [
  "#",
  "# forbid Zoom != 10 | 100, a: b",
  "#\t Zoë:  #41, # 42,",
  "#\u{a0}#",
]

// Up to 23 saved jobs, in order. They take little notice of rules or machines, and some are equal.
pub fn random_round(team: Team, seed: Int) -> List<Job> {
  var rng = random.stream(seed, 7), saved = List<Job>(), number = 0
  (all, testable) = (all_workable(Team { ..team, forbidden: [] }), all_testable(team))
  share_done = rng.float()
  for _ in 0..rng.below(if rng.chance(0.5) { 6 } else { 24 }) {
    number += rng.between(1, 3)
    setup = rng.choice(if rng.chance(0.3) { all } else { testable }) else continue
    var job = planned(number, rng.below(team.machines.size), setup)
    job.is_done = rng.chance(share_done)
    if rng.chance(0.1) { job.place = :gone("Di", "iMac") }
    if rng.chance(0.1) { job.place = :gone(team.testers[0], "Old Dell") }
    if rng.chance(0.5) { job.comment = comments[rng.below(comments.size)] }
    saved.push(job)
  }

  saved
}

pub fn random_pattern(edit rng: random.Rng, team: Team, size: Int) -> Pattern {
  var pattern = List<Condition>()
  for setting in rng.sample(List.filled_by(team.settings.size, at => at), size) {
    all = List.filled_by(team.settings[setting].options.size, at => at)
    count = rng.between(1, max(all.size - 1, 1))
    pattern.push(Condition { setting, options: rng.sample(all, count).sorted() })
  }

  pattern
}

pub fn planned(number: Int, machine: Size, setup: [Int]) -> Job {
  Job { number: big.Integer.from_int(number), place: :listed(machine), setup }
}

pub fn done(number: Int, machine: Size, setup: [Int]) -> Job {
  Job { ..planned(number, machine, setup), is_done: true }
}

pub fn machine_of(job: Job) -> Size {
  :listed(machine) = job.place else panic("setup {job.number} is on no listed machine")
  machine
}

pub fn fits(setup: [Int], pattern: [Condition]) -> Bool {
  for condition in pattern {
    if condition.options.count(option => option == setup[condition.setting]) == 0 { return false }
  }

  true
}

pub fn all_workable(team: Team) -> List<List<Int>> {
  var all: List<List<Int>> = [[]]
  for setting in team.settings {
    all = all.flat_map(start => List.filled_by(setting.options.size, option => start + [option]))
  }

  all.filter(setup => team.forbidden.count(rule => fits(setup, rule)) == 0)
}

pub fn all_testable(team: Team) -> List<List<Int>> {
  all_workable(team).filter(setup => team.machines.any(machine => fits(setup, machine.runs)))
}

// Each is (setting, option, later setting, option).
pub fn pairs_in(setups: [List<Int>]) -> Set<(Int, Int, Int, Int)> {
  var found = Set<(Int, Int, Int, Int)>()
  for setup in setups {
    for second in 0..setup.size {
      for first in 0..second { _ = found.add((first, setup[first], second, setup[second])) }
    }
  }

  found
}

// The setups can be tested. With the saved ones, they have all that's required and every pair that
// can be tested, and would lose some of that without any one of them. `room` is how many more
// setups a limit allows. At 0 they may lack pairs, and below 0 each of them has to be required.
pub fn expect_good_cover(
  team: Team,
  setups: [List<Int>],
  saved: [List<Int>] = [],
  room: Int? = none,
) {
  testable = all_testable(team)
  all = saved + setups
  expect setups.all(setup => testable.has(setup))
  expect has_required(team, all)
  expect pairs_in(all) == pairs_in(saved + testable) or (room is some(left) and left <= 0)

  for at in 0..setups.size {
    others = saved + setups[..at] + setups[at + 1..]
    expect pairs_in(others).size < pairs_in(all).size or not has_required(team, others)
    if room is some(left) and left < 0 { expect not has_required(team, others) }
  }
}

pub fn has_required(team: Team, setups: [List<Int>]) -> Bool {
  team.required.all(required => setups.any(setup => fits(setup, required.pattern)))
}

// Whether adding up to `room` of the choices to the setups would meet every `require` line.
pub fn can_meet_required(team: Team, setups: [List<Int>], choices: [List<Int>], room: Int) -> Bool {
  if room < 0 { return false }
  unmet = team.required.first_where(
    required => not setups.any(setup => fits(setup, required.pattern))
  ) else return true

  choices.any(choice => {
    fits(choice, unmet.pattern) and can_meet_required(team, setups + [choice], choices, room - 1)
  })
}

fn runs(team: Team, job: Job) -> Bool {
  job.place is :listed(machine) and fits(job.setup, team.machines[machine].runs)
}

// The setups of the saved jobs that are done and aren't forbidden.
pub fn done_setups(team: Team, saved: [Job]) -> List<List<Int>> {
  workable = all_workable(team)
  saved.filter(job => job.is_done and workable.has(job.setup)).map(job => job.setup)
}

// Those that add nothing and aren't done go, from the highest number down.
fn without_spares(team: Team, jobs: [Job]) -> List<Job> {
  var left = copy jobs
  pair_count = pairs_in(jobs.map(job => job.setup)).size
  for job in jobs.reversed() {
    others = left.filter(other => other != job)
    setups = others.map(other => other.setup)
    if not job.is_done and pairs_in(setups).size == pair_count and has_required(team, setups) {
      left = others
    }
  }

  left
}

fn usable_jobs(team: Team, saved: [Job]) -> List<Job> {
  workable = all_workable(team)
  saved.filter(job => workable.has(job.setup) and (job.is_done or runs(team, job)))
}

// The saved jobs that would stay if there were no new ones.
pub fn staying_alone(team: Team, saved: [Job]) -> List<Job> {
  usable = usable_jobs(team, saved)
  met = team.required.filter(required => usable.any(job => fits(job.setup, required.pattern)))
  without_spares(Team { ..team, required: met }, usable)
}

// The jobs are a right plan for this round. Returns its "Dropped" lines.
pub fn expect_good_round(team: Team, saved: [Job], jobs: [Job]) -> List<Text> {
  workable = all_workable(team)
  var usable = usable_jobs(team, saved)

  added = jobs.filter(job => not saved.has(job))
  room = team.limit.map(limit => (limit.to_int() else panic("too large")) - jobs.size)

  // Spare jobs may only go in another order if the plan fits, and wouldn't in the usual one.
  if room is some(left) and 0 <= left < without_spares(team, usable + added).size - jobs.size {
    setups = jobs.map(job => job.setup)
    expect pairs_in(setups) == pairs_in(setups + usable.map(job => job.setup))
    usable.retain(job => job.is_done or jobs.has(job))
  }

  // The new jobs are just what's missing, as far as there's room, and go in worksheet order.
  expect_good_cover(team, added.map(job => job.setup), usable.map(job => job.setup), room)
  highest = saved.map(job => job.number.to_int() else panic("too large")).max() else 0
  for at, job in added {
    expect job == planned(highest + 1 + at, machine_of(job), job.setup) and runs(team, job)
  }

  expect added.map(job => team.machines[machine_of(job)].tester).is_sorted()

  expect jobs == without_spares(team, usable + added)
  saved.filter(job => not jobs.has(job)).map(job => {
    reason = if not workable.has(job.setup) {
      "it's forbidden"
    } else if not runs(team, job) {
      "its machine can't run it"
    } else {
      "it adds nothing"
    }

    "Dropped setup {job.number}: {reason}."
  })
}
