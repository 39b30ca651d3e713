// A pair is an option of one setting together with an option of a later one.
import ./setups { meets_all }
import ./team { Condition, Pattern, Setting }

pub data Choice { setting: Size, option: Int }
pub data Pair { first: Choice, second: Choice }

pub spec fn is_pair(settings: [Setting], pair: Pair) -> Bool {
  pair.first.setting < pair.second.setting < settings.size
    and 0 <= pair.first.option < settings[pair.first.setting].options.size
    and 0 <= pair.second.option < settings[pair.second.setting].options.size
}

pub spec fn has_pair(setup: [Int], pair: Pair) -> Bool {
  setup.get(pair.first.setting) == pair.first.option
    and setup.get(pair.second.setting) == pair.second.option
}

pub fn Pair.is_in(self, setup: [Int]) -> Bool {
  claim result == has_pair(setup, self)

  setup[@first.setting] == @first.option and setup[@second.setting] == @second.option
}

pub fn Pair.pattern(self) -> Pattern {
  claim every setup: List<Int> { meets_all(setup, result) == has_pair(setup, self) }

  [
    Condition { setting: @first.setting, options: [@first.option] },
    Condition { setting: @second.setting, options: [@second.option] },
  ]
}

// The pairs of the same two settings are next to each other.
pub fn all_pairs(settings: [Setting]) -> List<Pair> {
  claim every pair: Pair {
    result.count_of(pair) == if is_pair(settings, pair) { 1 } else { 0 }
  }

  var pairs = List<Pair>()
  for first in 0..settings.size {
    for second in first + 1..settings.size {
      invariant every pair: Pair {
        is_visited = pair.first.setting < first
          or (pair.first.setting == first and pair.second.setting < second)
        pairs.count_of(pair) == if is_pair(settings, pair) and is_visited { 1 } else { 0 }
      }

      pairs.append(pairs_between(settings, first, second))
    }
  }

  pairs
}

fn pairs_between(settings: [Setting], first: Size, second: Size) -> List<Pair> {
  require first < second < settings.size
  claim every pair: Pair {
    is_between = pair.first.setting == first and pair.second.setting == second
    result.count_of(pair) == if is_pair(settings, pair) and is_between { 1 } else { 0 }
  }

  var pairs = List<Pair>()
  for left in 0..settings[first].options.size {
    for right in 0..settings[second].options.size {
      invariant every pair: Pair {
        is_visited = pair.first.setting == first
          and pair.second.setting == second
          and (pair.first.option < left
            or (pair.first.option == left and pair.second.option < right))
        pairs.count_of(pair) == if is_pair(settings, pair) and is_visited { 1 } else { 0 }
      }

      pairs.push(Pair {
        first: Choice { setting: first, option: left },
        second: Choice { setting: second, option: right },
      })
    }
  }

  pairs
}

pub fn pairs_of(settings: [Setting], setup: [Int]) -> List<Pair> {
  require setup.size == settings.size
  require every at, setting in settings { 0 <= setup[at] < setting.options.size }
  claim every pair: Pair {
    result.has(pair) == (is_pair(settings, pair) and has_pair(setup, pair))
  }

  var pairs = List<Pair>()
  for first in 0..setup.size {
    for second in first + 1..setup.size {
      invariant every pair: Pair {
        is_visited = pair.first.setting < first
          or (pair.first.setting == first and pair.second.setting < second)
        pairs.has(pair) == (is_pair(settings, pair) and has_pair(setup, pair) and is_visited)
      }

      pairs.push(Pair {
        first: Choice { setting: first, option: setup[first] },
        second: Choice { setting: second, option: setup[second] },
      })
    }
  }

  pairs
}

pub fn each_pair_in(setup: [Int], visit: fn(Pair)) {
  for first in 0..setup.size {
    for second in first + 1..setup.size { visit(pair_at(setup, first, second)) }
  }
}

// Visits each pair that `before` has and `after` doesn't, with the pair that takes its place.
pub fn each_changed_pair(before: [Int], after: [Int], visit: fn(Pair, Pair)) {
  for changed in 0..before.size {
    if before[changed] == after[changed] { continue }
    for other in 0..before.size {
      // If both settings changed, the pair is visited from the earlier one.
      if other <= changed and before[other] != after[other] { continue }
      (first, second) = (min(changed, other), max(changed, other))
      visit(pair_at(before, first, second), pair_at(after, first, second))
    }
  }
}

fn pair_at(setup: [Int], first: Size, second: Size) -> Pair {
  Pair {
    first: Choice { setting: first, option: setup[first] },
    second: Choice { setting: second, option: setup[second] },
  }
}
