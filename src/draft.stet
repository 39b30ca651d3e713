// A list of setups that's being worked on, with a count of how many of them have each pair. The
// counts also include the saved setups, which aren't in the list, since they can't be changed.
import ./setups { Setup, matches }
import ./tally { Tally }
import ./team { Setting, Team }

pub type Draft {
  pub readonly setups: List<Setup> = [],
  pub readonly tally: Tally,
  saved_pair_count: Int,
}

pub fn Draft.new(settings: [Setting], saved: [Setup]) -> Draft {
  tally = Tally(settings, saved)
  Draft { saved_pair_count: tally.pair_count(), tally }
}

// How many different pairs the setups have that no saved one does.
pub fn Draft.new_pair_count(self) -> Int { @tally.pair_count() - @saved_pair_count }

pub fn Draft.add(edit self, take setup: Setup) {
  @tally.add(setup)
  @setups.push(setup)
}

// The last setup takes the place of the one that's removed.
pub fn Draft.remove(edit self, position: Size) -> Setup {
  setup = @setups.swap_remove(position)
  @tally.remove(setup)
  setup
}

// Returns the setup that was there.
pub fn Draft.swap_in(edit self, position: Size, setup: Setup) -> Setup {
  before = replace(edit @setups[position], setup)
  @tally.change(before, setup)
  before
}

// How many pairs no other setup has.
pub fn Draft.sole_pairs(self, position: Size) -> Int { @tally.sole_pairs(@setups[position]) }

// Whether the required setups would all still be there if this one were replaced, or removed.
pub fn Draft.keeps_required(self, team: Team, position: Size, replacement: [Int]?) -> Bool {
  for required in team.required {
    if not matches(@setups[position], required.pattern) { continue }
    if replacement is some(setup) and matches(setup, required.pattern) { continue }
    if @setups.count(setup => matches(setup, required.pattern)) == 1 { return false }
  }

  true
}

pub fn Draft.is_spare(self, team: Team, position: Size) -> Bool {
  @sole_pairs(position) == 0 and @keeps_required(team, position, none)
}

// Removes setups until each one that's left is required or has a pair of its own. One pass is
// enough, since removing a setup can't make another less needed. Those before `start` all stay.
pub fn Draft.prune(edit self, team: Team, start: Size = 0) {
  for position in reverse start..@setups.size {
    if @is_spare(team, position) { _ = @remove(position) }
  }
}
