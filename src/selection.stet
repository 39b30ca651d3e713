// Decides which setups a plan has, within the team's limit.
import ./draft { Draft }
import ./jobs { Job }
import ./setups { Setup, matches, unmet_lines }
import ./tally { Tally }
import ./team { Pattern, Team }

// Each line doubles the work of finding the fewest setups that meet them all. README.md gives this.
const max_exact_lines = 12

pub data Selection { kept: List<Job>, new_setups: List<Setup> }

// Keeps the saved jobs that aren't spare beside these new setups.
fn Selection.new(team: Team, usable: [Job], new_setups: [Setup]) -> Selection {
  Selection { kept: without_spares(team, usable, new_setups), new_setups }
}

fn Selection.size(self) -> Int { @kept.size + @new_setups.size }

// Leaves out the planned jobs that add nothing to the others and the new setups, from the highest
// number down.
fn without_spares(team: Team, usable: [Job], new_setups: [Setup]) -> List<Job> {
  if usable.is_empty() { return [] }
  var tally = Tally(team.settings, new_setups), left = copy usable
  for job in usable { tally.add(job.setup) }
  for position, job in reverse usable {
    if job.is_done or tally.sole_pairs(job.setup) > 0 { continue }
    if meets_a_line_alone(team, job, left, new_setups) { continue }
    tally.remove(job.setup)
    left.remove(position)
  }

  left
}

// Whether this job, which is among the jobs, meets a `require` line that nothing else does.
fn meets_a_line_alone(team: Team, job: Job, jobs: [Job], new_setups: [Setup]) -> Bool {
  team.required.any(required => {
    matches(job.setup, required.pattern)
      and jobs.count(each => matches(each.setup, required.pattern)) == 1
      and not new_setups.any(setup => matches(setup, required.pattern))
  })
}

// Going by pairs alone, a cut may leave out a setup that meets several `require` lines, and then
// need one for each. So the later strategies favor a few setups that meet all the lines together.
// They're tried in this order, since favoring setups can lose more pairs.
//
// The last picks its setups purely to make the plan fit. If the plan still doesn't, the pairs were
// given up in vain, so that cut is thrown away even if it's the shortest.
table Strategy | may_pass_limit: Bool {
  by_pairs     | true
  greedy       | true
  most_room    | false
}

// `wanted` has all that the usable saved jobs lack.
pub fn select(team: Team, usable: [Job], wanted: [Setup]) -> Selection {
  saved_alone = Selection(team, usable, [])
  is_round_full = not team.has_room(saved_alone.size())
  saved = usable.map(job => job.setup)
  unmet = unmet_lines(team, saved).map(required => required.pattern)

  // If a new setup could push its way into a full round, a plan would change once it was saved.
  if is_round_full and unmet.is_empty() { return saved_alone }

  whole = Selection(team, usable, wanted)
  if team.allows(whole.size()) { return whole }

  var too_long = List<Selection>()
  for strategy in Strategy.all {
    favored: List<Setup> = match strategy {
      :by_pairs => []
      :greedy => meet_greedily(unmet, wanted)
      :most_room if unmet.size > max_exact_lines => continue
      :most_room => swap_for_room(team, usable, wanted, unmet, meet_with_fewest(unmet, wanted))
    }

    cut = cut_down(team, usable, rank(team, saved, wanted, favored), is_round_full)
    if team.allows(cut.size()) { return cut }
    if strategy.may_pass_limit { too_long.push(cut) }
  }

  too_long.min_by(cut => cut.size()) else panic("the first strategy always gives a cut")
}

// Leaves out new setups from the end of the ranking, until the plan fits or only the required ones
// are left.
fn cut_down(team: Team, usable: [Job], ranking: Ranking, is_round_full: Bool) -> Selection {
  // A full round gets here if it lacks a required setup. It starts with just those, or other new
  // setups could make planned jobs spare and take their places.
  var count = if is_round_full { ranking.required_count } else { ranking.setups.size }

  // A planned job is only spare beside the new setups that stay, so that's decided at each step.
  var selection = Selection(team, usable, ranking.setups[..count])
  while count > ranking.required_count and not team.allows(selection.size()) {
    count -= 1
    selection = Selection(team, usable, ranking.setups[..count])
  }

  // Two planned jobs can turn spare at once, and that may leave room to put setups back.
  while count < ranking.setups.size and team.has_room(selection.size()) {
    count += 1
    selection = Selection(team, selection.kept, ranking.setups[..count])
  }

  selection
}

// The new setups, with the required ones first. Of the others, the last loses the fewest pairs, and
// so does each earlier one once those after it have gone.
data Ranking { setups: List<Setup>, required_count: Size }

// The favored setups are some of the wanted ones, and only go once no other can.
fn rank(team: Team, saved: [Setup], wanted: [Setup], favored: [Setup] = []) -> Ranking {
  others = wanted.filter(setup => not favored.has(setup))
  var draft = Draft(team, saved), left_out = List<Setup>()
  for setup in favored + others { draft.add(setup) }
  for start in [favored.size, 0] {
    while least_needed(draft, start) is some(position) { left_out.push(draft.remove(position)) }
  }

  Ranking { required_count: draft.setups.size, setups: draft.setups + left_out.reversed() }
}

// The setups before `start` have to stay, and so does the only one that meets a `require` line.
fn least_needed(draft: Draft, start: Size) -> Size? {
  var best: (Int, Size)? = none
  for position in start..draft.setups.size {
    lost = draft.sole_pairs(position)
    if best is some((fewest, _)) and fewest <= lost { continue }
    if draft.keeps_required(position, none) { best = (lost, position) }
  }

  best?.1
}

// Meets the lines quickly, each time with the setup that meets the most. Fewer setups might do.
fn meet_greedily(lines: [Pattern], wanted: [Setup]) -> List<Setup> {
  var unmet = copy lines, chosen = List<Setup>()
  while not unmet.is_empty() {
    best = wanted.max_by(setup => unmet.count(pattern => matches(setup, pattern)))
      else panic("a wanted setup meets each line that's left")

    unmet.retain(pattern => not matches(best, pattern))
    chosen.push(best)
  }

  chosen
}

// Meets the lines with as few setups as possible, by finding the fewest for every set of the lines
// in turn. A set has a bit for each of its lines.
fn meet_with_fewest(lines: [Pattern], wanted: [Setup]) -> List<Setup> {
  require lines.size <= max_exact_lines

  met = wanted.map(setup => {
    List.filled_by(lines.size, at => if matches(setup, lines[at]) { 1 << at } else { 0 }).sum()
  })

  positions = List.filled_by(wanted.size, at => at)
  var fewest: List<List<Int>> = [[]]
  for set in 1..(1 << lines.size) {
    useful = positions.filter(at => (set & met[at]) != 0)
    best =
      useful.min_by(at => fewest[set & ~met[at]].size) else panic("a wanted setup meets each line")

    fewest.push(fewest[set & ~met[best]] + [best])
  }

  fewest[fewest.size - 1].map(at => wanted[at])
}

// A setup that makes a planned job spare takes no room. So each chosen one in turn is swapped for
// the wanted setup that leaves the plan shortest, with the lines all still met.
fn swap_for_room(
  team: Team,
  usable: [Job],
  wanted: [Setup],
  lines: [Pattern],
  take chosen: List<Setup>,
) -> List<Setup> {
  for at in 0..chosen.size {
    others = chosen[..at] + chosen[at + 1..]
    left = lines.filter(line => not others.any(setup => matches(setup, line)))
    choices = wanted.filter(setup => left.all(line => matches(setup, line)))
    chosen[at] = choices.min_by(setup => Selection(team, usable, others[..] + [setup]).size())
      else panic("the chosen setup is one of the choices")
  }

  chosen
}
