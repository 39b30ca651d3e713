// What a team tells us: its options, the combinations that can't exist, the setups that it insists
// on and its testers' machines. Settings, options and testers are known by their positions.
import big

pub type Minutes = u32

pub data Setting { name: Text, options: List<Text>, change_minutes: Minutes }

// Holds if the setting has any one of these options.
pub data Condition { setting: Size, options: List<Int> }

// A setup matches a pattern if it meets all of the pattern's conditions.
pub type Pattern = List<Condition>

pub data Requirement { line_number: Int, pattern: Pattern }

pub data Machine { tester: Size, name: Text, runs: Pattern }

pub data Team {
  settings: List<Setting> = [],
  forbidden: List<Pattern> = [],
  required: List<Requirement> = [],
  testers: List<Text> = [],
  machines: List<Machine> = [],
  test_minutes: Minutes,       // How long it takes to test one setup, once it's ready.
  limit: big.Integer? = none,  // How many setups there's time for.
}

// Whether a plan of this many setups is within the limit.
pub spec fn is_within_limit(team: Team, count: Int) -> Bool {
  team.limit is not some(limit) or count <= limit.value()
}

pub fn Team.allows(self, count: Int) -> Bool {
  claim result == is_within_limit(self, count)

  @limit is not some(limit) or big.Integer.from_int(count).compare(limit) <= 0
}

// Whether a plan of this many setups has room for one more.
pub spec fn is_below_limit(team: Team, count: Int) -> Bool {
  team.limit is not some(limit) or count < limit.value()
}

pub fn Team.has_room(self, count: Int) -> Bool {
  claim result == is_below_limit(self, count)

  @allows(count + 1)
}

pub spec fn has_known_testers(team: Team) -> Bool {
  every machine in team.machines { machine.tester < team.testers.size }
}

// A mistake in the team's file. It has no line number if the mistake is that something is missing.
pub data Mistake { line_number: Int?, message: Text }
