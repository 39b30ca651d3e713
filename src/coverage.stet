// Accounts for every pair, given a list of setups.
import ./pairs { Pair, all_pairs, has_pair, is_pair }
import ./setups { Setup, is_testable, is_workable }
import ./solver
import ./team { Team }

pub type Status =
  | covered(List<Int>)  // The positions of the setups that have the pair.
  | impossible
  | no_machine
  | left_out  // A machine could run it. Only a limit lets a plan have such a pair.

pub data Entry { pair: Pair, status: Status }

spec fn is_possible(team: Team, pair: Pair) -> Bool {
  any setup: Setup { is_workable(team, setup) and has_pair(setup, pair) }
}

pub spec fn is_untestable(team: Team, pair: Pair) -> Bool {
  every setup: Setup { not (is_testable(team, setup) and has_pair(setup, pair)) }
}

spec fn is_increasing(positions: [Int]) -> Bool {
  every at in 1..positions.size { positions[at - 1] < positions[at] }
}

pub spec fn is_covered(setups: [Setup], pair: Pair) -> Bool {
  any setup in setups { has_pair(setup, pair) }
}

pub spec fn is_right(team: Team, setups: [Setup], entry: Entry) -> Bool {
  is_held = is_covered(setups, entry.pair)
  match entry.status {
    :covered(positions) => is_held and is_increasing(positions) and every at: Int {
      positions.has(at) == (0 <= at < setups.size and has_pair(setups[at], entry.pair))
    }
    :impossible => not is_held and not is_possible(team, entry.pair)
    :no_machine => not is_held and is_possible(team, entry.pair) and is_untestable(team, entry.pair)
    :left_out => not is_held and not is_untestable(team, entry.pair)
  }
}

// Every pair has exactly one entry, and each entry tells the truth.
pub spec fn is_true_account(team: Team, setups: [Setup], entries: [Entry]) -> Bool {
  listed = entries.map(entry => entry.pair)
  (every pair: Pair {
    listed.count_of(pair) == if is_pair(team.settings, pair) { 1 } else { 0 }
  }) and every entry in entries { is_right(team, setups, entry) }
}

pub fn account(team: Team, setups: [Setup]) -> List<Entry> {
  claim is_true_account(team, setups, result)

  all_pairs(team.settings).map(pair => entry_for(team, setups, pair))
}

fn entry_for(team: Team, setups: [Setup], pair: Pair) -> Entry {
  claim result.pair == pair and is_right(team, setups, result)

  var positions = List<Int>()
  for position, setup in setups {
    if pair.is_in(setup) { positions.push(position) }
  }

  if not positions.is_empty() { return Entry { pair, status: :covered(positions) } }

  // A limit can leave out most pairs, and a search is much quicker from a setup that's allowed.
  liked = setups.first() else List.filled(team.settings.size, 0)
  example = solver.find_workable(team, pair.pattern(), liked)
    else return Entry { pair, status: :impossible }

  can_test = team.machines.any(machine => {
    solver.find_workable(team, machine.runs + pair.pattern(), example) is not none
  })

  Entry { pair, status: if can_test { :left_out } else { :no_machine } }
}

pub data Totals { covered: Int, impossible: Int, no_machine: Int, left_out: Int }

// Each count is said in terms of the setups and the rules, and not of the entries' labels.
spec fn are_true_totals(team: Team, setups: [Setup], entries: [Entry], totals: Totals) -> Bool {
  totals.covered == entries.count(entry => is_covered(setups, entry.pair))
    and totals.impossible == entries.count(
      entry => not is_covered(setups, entry.pair) and not is_possible(team, entry.pair)
    )
    and totals.no_machine == entries.count(entry => {
      not is_covered(setups, entry.pair)
        and is_possible(team, entry.pair)
        and is_untestable(team, entry.pair)
    })
    and totals.left_out == entries.count(
      entry => not is_covered(setups, entry.pair) and not is_untestable(team, entry.pair)
    )
}

pub fn totals(entries: [Entry]) -> Totals {
  claim result.covered + result.impossible + result.no_machine + result.left_out == entries.size
  claim every team: Team {
    every setups: List<Setup> {
      if is_true_account(team, setups, entries) { are_true_totals(team, setups, entries, result) }
    }
  }

  Totals {
    covered: entries.count(entry => entry.status is :covered(_)),
    impossible: entries.count(entry => entry.status is :impossible),
    no_machine: entries.count(entry => entry.status is :no_machine),
    left_out: entries.count(entry => entry.status is :left_out),
  }
}
