// Gives each new setup to a machine, and puts them in order after that machine's kept jobs.
//
// A tester's load is their time spent testing and reconfiguring. We look for the least sum of the
// loads' squares, which rewards both less reconfiguring and a more even share. The search is
// simulated annealing: it makes random changes, and accepts fewer bad ones as it goes on.
import random
import ./jobs { Job, Number }
import ./setups { Setup, change_minutes, matches }
import ./team { Team }
import ./worksheet

const steps_per_setup = 1_000
const max_steps_per_round = 1_000_000
const rounds = 8

// In minutes. At this temperature, a change that wastes one is hardly ever made.
const coldest = 0.1

// Setups are known here by their positions in `setups`.
type Problem {
  team: read Team,
  setups: List<Setup>,  // The new ones, and then those that machines start from.
  new_count: Size,
  starts: List<Int?>,     // For each machine, what's on it after its kept jobs, if that's known.
  kept_loads: List<Int>,  // For each tester, the minutes of the kept jobs that aren't done.
}

fn Problem.new(team: Team, kept: [Job], new_setups: [Setup]) -> Problem {
  var setups = copy new_setups, starts = List<Int?>()
  for machine in 0..team.machines.size {
    if worksheet.installed_before(kept, :listed(machine), kept.size) is some(at) {
      starts.push(setups.size)
      setups.push(kept[at].setup)
    } else {
      starts.push(none)
    }
  }

  kept_loads = List.filled_by(team.testers.size, at => worksheet.total_minutes(team, kept, at))
  Problem { team, setups, new_count: new_setups.size, starts, kept_loads }
}

type Schedule {
  routes: List<List<Int>>,  // For each machine, its new setups in order.
  loads: List<Int>,         // For each tester, in minutes.
}

// A part of a machine's route. It may be empty.
data Stretch { machine: Size, start: Int, end: Int }

// Each setup has to run on some machine. The new jobs are numbered from one above `highest`: by
// tester, then by machine, and then in the order to do them.
pub fn share_out(team: Team, kept: [Job], setups: [Setup], highest: Number) -> List<Job> {
  if setups.is_empty() { return [] }
  problem = Problem(team, kept, setups)
  var best = first_schedule(problem)
  var rng = random.new(1)  // The seed is fixed, so that a file always gives the same plan.

  // A hot round can move reinstalls between testers, and a cool one tidies up the details.
  slowest = team.settings.map(setting => setting.change_minutes).max() else panic("no settings")
  for round in 0..rounds {
    heat = F64(max(slowest, team.test_minutes)) / F64(1 << round)
    attempt = anneal(problem, best, max(heat, coldest), edit rng)
    if attempt.score() < best.score() { best = attempt }
  }

  best.jobs(problem, highest)
}

fn Schedule.jobs(self, problem: Problem, highest: Number) -> List<Job> {
  var jobs = List<Job>()
  for machine in positions(@routes.size).sorted_by(at => problem.team.machines[at].tester) {
    for position in @routes[machine] {
      number = highest.add_int(jobs.size + 1)
      jobs.push(Job { number, place: :listed(machine), setup: problem.setups[position] })
    }
  }

  jobs
}

// Sorts the setups by their slowest settings, and gives each to whoever would finish it first.
fn first_schedule(problem: Problem) -> Schedule {
  team = problem.team
  slowest_first =
    positions(team.settings.size).sorted_by(at => -Int(team.settings[at].change_minutes))
  keys =
    problem.setups[..problem.new_count].map(setup => slowest_first.map(setting => setup[setting]))

  var routes = List.filled(team.machines.size, List<Int>())
  var loads = copy problem.kept_loads
  for position in positions(keys.size).sorted_by(at => keys[at][..]) {
    able = positions(team.machines.size).filter(machine => problem.can_run(machine, [position]))
    offers = able.map(machine => {
      extra =
        problem.minutes_for(routes[machine].last() else problem.starts[machine], [position], none)
      (loads[team.machines[machine].tester] + extra, machine)
    })

    (load, chosen) = offers.min() else panic("some machine can run each setup")
    routes[chosen].push(position)
    loads[team.machines[chosen].tester] = load
  }

  Schedule { routes, loads }
}

fn positions(count: Size) -> List<Int> { List.filled_by(count, at => at) }

fn anneal(
  problem: Problem,
  take schedule: Schedule,
  hottest: F64,
  edit rng: random.Rng,
) -> Schedule {
  steps = min(steps_per_setup * problem.new_count, max_steps_per_round)
  cooling = (coldest / hottest).pow(1.0 / F64(steps))

  // One more minute on an average load adds about this much to the score.
  score_per_minute = 2.0 * F64(schedule.loads.sum()) / F64(schedule.loads.size)
  var temperature = hottest
  for _ in 0..steps {
    tolerance = -(1.0 - rng.float()).ln() * temperature * score_per_minute
    one = schedule.random_stretch(edit rng)
    other = schedule.random_stretch(edit rng)
    if one.machine != other.machine {
      schedule.try_trade(problem, one, other, tolerance)
    } else if one.end < other.start {
      schedule.try_move(problem, one, other.start, tolerance)
    } else {
      schedule.try_reversal(problem, one, tolerance)
    }

    temperature *= cooling
  }

  schedule
}

fn Problem.can_run(self, machine: Size, part: [Int]) -> Bool {
  part.all(position => matches(@setups[position], @team.machines[machine].runs))
}

// The setup at this place in a machine's route. The one that it starts from is at -1.
fn Problem.setup_at(self, machine: Size, route: [Int], place: Int) -> Int? {
  if place < 0 { @starts[machine] } else { route.get(place) }
}

// Nothing is counted after a machine's last setup, or before its first if it has no start.
fn Problem.gap(self, from: Int?, to: Int?) -> Int {
  if from is some(a) and to is some(b) { change_minutes(@team, @setups[a], @setups[b]) } else { 0 }
}

// The time from the end of one setup to the start of another, if `part` is done between them.
fn Problem.minutes_for(self, before: Int?, part: [Int], after: Int?) -> Int {
  var total = part.size * @team.test_minutes, previous = before
  for position in part {
    total += @gap(previous, position)
    previous = position
  }

  total + @gap(previous, after)
}

fn Schedule.score(self) -> F64 { @loads.sum(load => F64(load) * F64(load)) }

// How much the score rises if a tester's load grows by this many minutes.
fn Schedule.rise(self, tester: Size, minutes: Int) -> F64 {
  F64(minutes) * F64(2 * @loads[tester] + minutes)
}

// Most stretches are short, since those are the likeliest to fit somewhere else.
fn Schedule.random_stretch(self, edit rng: random.Rng) -> Stretch {
  machine = rng.below(@routes.size)
  size = @routes[machine].size
  length = rng.between(0, if rng.chance(0.75) { min(size, 1) } else { size })
  start = rng.between(0, size - length)
  Stretch { machine, start, end: start + length }
}

// Two machines trade a stretch each.
fn Schedule.try_trade(edit self, problem: Problem, one: Stretch, other: Stretch, tolerance: F64) {
  if not problem.can_run(one.machine, @part(other)) { return }
  if not problem.can_run(other.machine, @part(one)) { return }
  one_extra = @extra_minutes(problem, one, @part(other))
  other_extra = @extra_minutes(problem, other, @part(one))
  one_tester = problem.team.machines[one.machine].tester
  other_tester = problem.team.machines[other.machine].tester
  rise = if one_tester == other_tester {
    @rise(one_tester, one_extra + other_extra)
  } else {
    @rise(one_tester, one_extra) + @rise(other_tester, other_extra)
  }

  if rise > tolerance { return }
  (one_route, other_route) = (@spliced(one, @part(other)), @spliced(other, @part(one)))
  @routes[one.machine] = one_route
  @routes[other.machine] = other_route
  @loads[one_tester] += one_extra
  @loads[other_tester] += other_extra
}

fn Schedule.part(self, stretch: Stretch) -> [Int] {
  @routes[stretch.machine][stretch.start..stretch.end]
}

// How much longer the route takes with `part` in place of the stretch.
fn Schedule.extra_minutes(self, problem: Problem, stretch: Stretch, part: [Int]) -> Int {
  route = @routes[stretch.machine]
  (before, after) =
    (problem.setup_at(stretch.machine, route, stretch.start - 1), route.get(stretch.end))
  problem.minutes_for(before, part, after) - problem.minutes_for(before, @part(stretch), after)
}

fn Schedule.spliced(self, stretch: Stretch, part: [Int]) -> List<Int> {
  route = @routes[stretch.machine]
  route[..stretch.start] + part + route[stretch.end..]
}

// A machine puts off a stretch until just before the setup that's now at `until`.
fn Schedule.try_move(edit self, problem: Problem, stretch: Stretch, until: Int, tolerance: F64) {
  Stretch { machine, start, end } = stretch
  if start == end { return }
  removed = @gaps(problem, machine, [(start - 1, start), (end - 1, end), (until - 1, until)])
  added = @gaps(problem, machine, [(start - 1, end), (until - 1, start), (end - 1, until)])
  tester = problem.team.machines[machine].tester
  if @rise(tester, added - removed) > tolerance { return }

  edit route = @routes[machine]
  route[start..end].reverse()
  route[end..until].reverse()
  route[start..until].reverse()
  @loads[tester] += added - removed
}

// A machine does a stretch backward. A change takes as long either way, so only the ends matter.
fn Schedule.try_reversal(edit self, problem: Problem, stretch: Stretch, tolerance: F64) {
  Stretch { machine, start, end } = stretch
  if end - start < 2 { return }
  removed = @gaps(problem, machine, [(start - 1, start), (end - 1, end)])
  added = @gaps(problem, machine, [(start - 1, end - 1), (start, end)])
  tester = problem.team.machines[machine].tester
  if @rise(tester, added - removed) > tolerance { return }

  @routes[machine][start..end].reverse()
  @loads[tester] += added - removed
}

// The total time to go from each first place in a route to the second.
fn Schedule.gaps(self, problem: Problem, machine: Size, places: [(Int, Int)]) -> Int {
  route = @routes[machine]
  places.sum(((from, to)) => problem.gap(problem.setup_at(machine, route, from), route.get(to)))
}
