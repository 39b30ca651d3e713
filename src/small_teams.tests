// The teams that tests with handwritten setups share. A setup of theirs looks like [0, 1, 1].
import ./parse
import ./team { Team }

// The other lines start at line 4, and have to include a machine.
pub fn three_switches(other_lines: Str) -> Team {
  parse.read_team("setting A: 0, 1\nsetting B: 0, 1\nsetting C: 0, 1\n{other_lines}")
}

// Machine 0 can run anything.
pub fn one_tester(rules: Str) -> Team { three_switches("machine Ann / PC\n{rules}") }

// Machine 1 can only run setups that have A = 1.
pub fn two_testers(rules: Str) -> Team { one_tester("machine Bo / PC: A = 1\n{rules}") }
