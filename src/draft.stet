// A list of setups that's being worked on, with a count of how many of them have each pair. The
// counts also include the saved setups, which aren't in the list, since they can't be changed.
import ./pairs { Choice, Pair }
import ./setups { Setup, matches }
import ./team { Setting, Team }

pub type Draft {
  pub readonly setups: List<Setup> = [],

  // All the options are numbered in one sequence, and these are where each setting's begin.
  starts: List<Int>,
  option_count: Int,
  counts: List<u32>,  // Indexed by `slot`.
  saved_pair_count: Int = 0,
}

pub fn Draft.new(settings: [Setting], saved: [Setup]) -> Draft {
  var starts = List<Int>(), option_count = 0
  for setting in settings {
    starts.push(option_count)
    option_count += setting.options.size
  }

  counts = List.filled(option_count * option_count, u32(0))
  var draft = Draft { starts, option_count, counts }
  for setup in saved {
    each_pair_in(setup, pair => {
      if not draft.has(pair) { draft.saved_pair_count += 1 }
      draft.counts[draft.slot(pair.first, pair.second)] += 1
    })
  }

  draft
}

// A number for the pair that these two choices make, in either order.
pub fn Draft.slot(self, a: Choice, b: Choice) -> Int {
  (one, other) = (@starts[a.setting] + a.option, @starts[b.setting] + b.option)
  min(one, other) * @option_count + max(one, other)
}

pub fn Draft.slot_count(self) -> Int { @counts.size }

// How many different pairs the setups have that no saved one does.
pub fn Draft.new_pair_count(self) -> Int { @counts.count(count => count > 0) - @saved_pair_count }

pub fn Draft.count(self, a: Choice, b: Choice) -> Int { @counts[@slot(a, b)] }

pub fn Draft.has(self, pair: Pair) -> Bool { @count(pair.first, pair.second) > 0 }

pub fn Draft.add(edit self, take setup: Setup) {
  each_pair_in(setup, pair => @counts[@slot(pair.first, pair.second)] += 1)
  @setups.push(setup)
}

// The last setup takes the place of the one that's removed.
pub fn Draft.remove(edit self, position: Size) -> Setup {
  setup = @setups.swap_remove(position)
  each_pair_in(setup, pair => @counts[@slot(pair.first, pair.second)] -= 1)
  setup
}

// Returns the setup that was there.
pub fn Draft.swap_in(edit self, position: Size, setup: Setup) -> Setup {
  before = replace(edit @setups[position], setup)
  each_changed_pair(before, setup, (lost, gained) => {
    @counts[@slot(lost.first, lost.second)] -= 1
    @counts[@slot(gained.first, gained.second)] += 1
  })

  before
}

// How many pairs no other setup has.
pub fn Draft.sole_pairs(self, position: Size) -> Int {
  var total = 0
  each_pair_in(@setups[position], pair => {
    if @count(pair.first, pair.second) == 1 { total += 1 }
  })

  total
}

// Whether the required setups would all still be there if this one were replaced, or removed.
pub fn Draft.keeps_required(self, team: Team, position: Size, replacement: [Int]?) -> Bool {
  for required in team.required {
    if not matches(@setups[position], required.pattern) { continue }
    if replacement is some(setup) and matches(setup, required.pattern) { continue }
    if @setups.count(setup => matches(setup, required.pattern)) == 1 { return false }
  }

  true
}

pub fn Draft.is_spare(self, team: Team, position: Size) -> Bool {
  @sole_pairs(position) == 0 and @keeps_required(team, position, none)
}

// Removes setups until each one that's left is required or has a pair of its own. One pass is
// enough, since removing a setup can't make another less needed. Those before `start` all stay.
pub fn Draft.prune(edit self, team: Team, start: Size = 0) {
  for position in reverse start..@setups.size {
    if @is_spare(team, position) { _ = @remove(position) }
  }
}

pub fn each_pair_in(setup: [Int], visit: fn(Pair)) {
  for first in 0..setup.size {
    for second in first + 1..setup.size { visit(pair_at(setup, first, second)) }
  }
}

// Visits each pair that `before` has and `after` doesn't, with the pair that takes its place.
pub fn each_changed_pair(before: [Int], after: [Int], visit: fn(Pair, Pair)) {
  for changed in 0..before.size {
    if before[changed] == after[changed] { continue }
    for other in 0..before.size {
      // If both settings changed, the pair is visited from the earlier one.
      if other <= changed and before[other] != after[other] { continue }
      (first, second) = (min(changed, other), max(changed, other))
      visit(pair_at(before, first, second), pair_at(after, first, second))
    }
  }
}

fn pair_at(setup: [Int], first: Size, second: Size) -> Pair {
  Pair {
    first: Choice { setting: first, option: setup[first] },
    second: Choice { setting: second, option: setup[second] },
  }
}
