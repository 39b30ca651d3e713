// A list of new setups that's being worked on. The saved setups can't be changed, so they're never
// in the list. A draft only knows which pairs they have, and which `require` lines they leave
// unmet.
import ./setups { Setup, matches, unmet_lines }
import ./tally { Tally }
import ./team { Requirement, Team }

pub type Draft {
  pub readonly setups: List<Setup> = [],
  pub readonly tally: Tally,                // Of the saved setups and the new ones.
  pub readonly to_meet: List<Requirement>,  // The lines that are left to the new ones.
  saved_pair_count: Int,
}

pub fn Draft.new(team: Team, saved: [Setup]) -> Draft {
  tally = Tally(team.settings, saved)
  Draft { to_meet: unmet_lines(team, saved), saved_pair_count: tally.pair_count(), tally }
}

// How many different pairs the setups have that no saved one does.
pub fn Draft.new_pair_count(self) -> Int { @tally.pair_count() - @saved_pair_count }

pub fn Draft.add(edit self, take setup: Setup) {
  @tally.add(setup)
  @setups.push(setup)
}

// The last setup takes the place of the one that's removed.
pub fn Draft.remove(edit self, position: Size) -> Setup {
  setup = @setups.swap_remove(position)
  @tally.remove(setup)
  setup
}

// Returns the setup that was there.
pub fn Draft.swap_in(edit self, position: Size, setup: Setup) -> Setup {
  before = replace(edit @setups[position], setup)
  @tally.change(before, setup)
  before
}

// How many pairs no other setup has.
pub fn Draft.sole_pairs(self, position: Size) -> Int { @tally.sole_pairs(@setups[position]) }

// Whether the required setups would all still be there if this one were replaced, or removed.
pub fn Draft.keeps_required(self, position: Size, replacement: [Int]?) -> Bool {
  for required in @to_meet {
    if not matches(@setups[position], required.pattern) { continue }
    if replacement is some(setup) and matches(setup, required.pattern) { continue }
    if @setups.count(setup => matches(setup, required.pattern)) == 1 { return false }
  }

  true
}

fn Draft.is_spare(self, position: Size) -> Bool {
  @sole_pairs(position) == 0 and @keeps_required(position, none)
}

// Removes setups until each one that's left is required or has a pair of its own. One pass is
// enough, since removing a setup can't make another less needed.
pub fn Draft.prune(edit self) {
  for position in reverse 0..@setups.size {
    if @is_spare(position) { _ = @remove(position) }
  }
}
