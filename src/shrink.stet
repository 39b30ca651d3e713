// Shortens a complete list of setups. It drops one, changes the others until they have the pairs
// that were lost, and goes on until that fails. The list that it returns is the last complete one.
import random
import ./draft { Draft }
import ./pairs { Pair, each_changed_pair, each_pair_in }
import ./setups { Setup, is_forbidden, matches }
import ./solver
import ./team { Team }

// Effort is counted in steps and not in seconds, so that the plan doesn't depend on the computer.
// Running out only leaves the list longer than it might have been.
const steps_per_pair = 100
const max_work = 200_000_000        // A step costs one for each option of each setup.
const max_solver_work = 20_000_000  // After this, the search goes on without the solver.

type Search {
  draft: Draft,
  missing: List<Pair> = [],

  // How much each pair matters, by its slot. It rises while a pair is missing, so that the search
  // gives up easy pairs for hard ones and doesn't go around in circles.
  weights: List<Int>,
  work: Int = 0,
  solver_work: Int = 0,
  rng: random.Rng,
}

data Change { position: Size, setup: Setup, cost: Int }

pub fn shorten(team: Team, saved: [Setup], take draft: Draft, take rng: random.Rng) -> List<Setup> {
  var best = copy draft.setups
  fewest = fewest_possible(team, saved, best)
  patience = steps_per_pair * draft.new_pair_count()
  var search = Search { weights: List.filled(draft.tally.slot_count(), 1), draft, rng }
  while best.size > fewest and search.drop_one() and search.repair(team, patience) {
    search.draft.prune()
    best = copy search.draft.setups
  }

  best
}

// A setup has only one pair of any two settings, so no list with the same new pairs is shorter.
fn fewest_possible(team: Team, saved: [Setup], setups: [Setup]) -> Int {
  var fewest = 0
  for second in 0..team.settings.size {
    for first in 0..second {
      had = Set.of(saved.map(setup => (setup[first], setup[second])))
      added = Set.of(setups.map(setup => (setup[first], setup[second]))).difference(had)
      fewest = max(fewest, added.size)
    }
  }

  fewest
}

// Returns false if every setup is required.
fn Search.drop_one(edit self) -> Bool {
  positions = List.filled_by(@draft.setups.size, at => at)
  optional = positions.filter(at => @draft.keeps_required(at, none))
  position = optional.min_by(at => @draft.sole_pairs(at)) else return false
  dropped = @draft.remove(position)
  each_pair_in(dropped, pair => {
    if not @draft.tally.has(pair) { @missing.push(pair) }
  })

  true
}

// Returns whether all the missing pairs were found a place within this many steps.
fn Search.repair(edit self, team: Team, patience: Int) -> Bool {
  var last_changed: Size? = none
  for _ in 0..patience {
    pair = @rng.choice(@missing) else return true
    @work += @draft.setups.size * team.settings.size
    if @work > max_work { return false }

    change = @cheapest_change(team, pair, last_changed)
    last_changed = change?.position
    if change is some(chosen) { @apply(chosen) }
    @weights[@draft.tally.slot(pair.first, pair.second)] += 1
  }

  @missing.is_empty()
}

// Finds the setup that loses least by taking this pair. The one at `resting` is left alone, so that
// a step can't just undo the one before it.
fn Search.cheapest_change(edit self, team: Team, pair: Pair, resting: Size?) -> Change? {
  var best: Change? = none, candidate = List<Int>()
  count = @draft.setups.size
  start = @rng.below(count)
  for offset in 0..count {
    position = (start + offset) % count
    if position == resting { continue }
    candidate.clear()
    candidate.extend(@draft.setups[position])
    candidate[pair.first.setting] = pair.first.option
    candidate[pair.second.setting] = pair.second.option

    // The rules may need other settings to change too. That takes the solver, which is slow, so
    // only one setup gets the chance in each step.
    if offset == 0 and @solver_work < max_solver_work and not can_test(team, candidate) {
      @solver_work += team.machines.size * team.settings.size * team.forbidden.size
      candidate = solver.find_testable(team, pair.pattern(), candidate)
        else panic("a missing pair came from a testable setup")
    }

    cost = @cost_of(@draft.setups[position], candidate)
    if best is some(known) and known.cost <= cost { continue }
    if can_test(team, candidate) and @draft.keeps_required(position, candidate) {
      best = Change { position, setup: candidate, cost }
    }
  }

  best
}

fn can_test(team: Team, setup: [Int]) -> Bool {
  team.machines.any(machine => matches(setup, machine.runs)) and not is_forbidden(team, setup)
}

// The weight of the pairs that would be lost, less that of those that would be gained.
fn Search.cost_of(self, before: [Int], after: [Int]) -> Int {
  var cost = 0
  each_changed_pair(before, after, (lost, gained) => {
    if @draft.tally.count(lost.first, lost.second) == 1 { cost += @weight(lost) }
    if not @draft.tally.has(gained) { cost -= @weight(gained) }
  })

  cost
}

fn Search.weight(self, pair: Pair) -> Int { @weights[@draft.tally.slot(pair.first, pair.second)] }

fn Search.apply(edit self, change: Change) {
  before = @draft.swap_in(change.position, change.setup)
  @missing.retain(pair => not @draft.tally.has(pair))
  each_changed_pair(before, change.setup, (lost, _) => {
    if not @draft.tally.has(lost) { @missing.push(lost) }
  })
}
