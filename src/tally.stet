// Counts how many setups have each pair.
import ./pairs { Choice, Pair, each_changed_pair, each_pair_in }
import ./setups { Setup }
import ./team { Setting }

pub type Tally {
  // All the options are numbered in one sequence, and these are where each setting's begin.
  starts: List<Int>,
  option_count: Int,
  counts: List<u32>,  // Indexed by `slot`.
}

pub fn Tally.new(settings: [Setting], setups: [Setup]) -> Tally {
  var starts = List<Int>(), option_count = 0
  for setting in settings {
    starts.push(option_count)
    option_count += setting.options.size
  }

  counts = List.filled(option_count * option_count, u32(0))
  var tally = Tally { starts, option_count, counts }
  for setup in setups { tally.add(setup) }
  tally
}

// A number for the pair that these two choices make, in either order.
pub fn Tally.slot(self, a: Choice, b: Choice) -> Int {
  (one, other) = (@starts[a.setting] + a.option, @starts[b.setting] + b.option)
  min(one, other) * @option_count + max(one, other)
}

pub fn Tally.slot_count(self) -> Int { @counts.size }

pub fn Tally.count(self, a: Choice, b: Choice) -> Int { @counts[@slot(a, b)] }

pub fn Tally.has(self, pair: Pair) -> Bool { @count(pair.first, pair.second) > 0 }

// How many different pairs the setups have.
pub fn Tally.pair_count(self) -> Int { @counts.count(count => count > 0) }

// How many pairs of this setup no other one has. It has to be among those that are counted.
pub fn Tally.sole_pairs(self, setup: [Int]) -> Int {
  var total = 0
  each_pair_in(setup, pair => {
    if @count(pair.first, pair.second) == 1 { total += 1 }
  })

  total
}

pub fn Tally.add(edit self, setup: [Int]) {
  each_pair_in(setup, pair => @counts[@slot(pair.first, pair.second)] += 1)
}

pub fn Tally.remove(edit self, setup: [Int]) {
  each_pair_in(setup, pair => @counts[@slot(pair.first, pair.second)] -= 1)
}

pub fn Tally.change(edit self, before: [Int], after: [Int]) {
  each_changed_pair(before, after, (lost, gained) => {
    @counts[@slot(lost.first, lost.second)] -= 1
    @counts[@slot(gained.first, gained.second)] += 1
  })
}
