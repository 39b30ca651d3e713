// Decides which setups a plan has, within the team's limit.
import ./cover
import ./draft { Draft }
import ./jobs { Job }
import ./round
import ./setups { Setup, matches }
import ./team { Team }

pub data Selection { kept: List<Job>, new_setups: List<Setup> }

// Keeps the saved jobs that aren't spare beside these new setups.
fn Selection.new(team: Team, usable: [Job], new_setups: [Setup]) -> Selection {
  Selection { kept: round.without_spares(team, usable, new_setups), new_setups }
}

fn Selection.size(self) -> Int { @kept.size + @new_setups.size }

// `wanted` has all that the usable saved jobs lack.
pub fn select(team: Team, usable: [Job], wanted: [Setup]) -> Selection {
  whole = Selection(team, usable, wanted)
  if team.allows(whole.size()) { return whole }

  var cut = cut_down(team, usable, rank(team, usable, wanted))
  if not team.allows(cut.size()) {
    // A setup that met several `require` lines may have gone, and left one needed for each.
    favored = few_for_required(team, usable, wanted)
    shorter = cut_down(team, usable, rank(team, usable, wanted, favored))
    if shorter.size() < cut.size() { cut = shorter }
  }

  completed = cut.completed(team) else return cut

  // Spare setups go in the usual order, unless the rest wouldn't fit.
  usual = Selection(team, usable, needed_beside(team, usable, completed.new_setups))
  if team.allows(usual.size()) { usual } else { completed }
}

fn needed_beside(team: Team, usable: [Job], new_setups: [Setup]) -> List<Setup> {
  var draft = round.draft_of(team, usable, new_setups)
  draft.prune(team, start: usable.size)
  draft.setups[usable.size..]
}

// The new setups, with the required ones first. Of the others, the last loses the fewest pairs, and
// so does each earlier one once those after it have gone.
data Ranking { setups: List<Setup>, required_count: Size }

// The favored setups are some of the wanted ones, and only go once no other can.
fn rank(team: Team, usable: [Job], wanted: [Setup], favored: [Setup] = []) -> Ranking {
  others = wanted.filter(setup => not favored.has(setup))
  var draft = round.draft_of(team, usable, favored + others), left_out = List<Setup>()
  for start in [usable.size + favored.size, usable.size] {
    while least_needed(team, draft, start) is some(position) {
      left_out.push(draft.remove(position))
    }
  }

  required = draft.setups[usable.size..]
  Ranking { setups: required + left_out.reversed(), required_count: required.size }
}

// The setups before `start` have to stay, and so does the only one that meets a `require` line.
fn least_needed(team: Team, draft: Draft, start: Size) -> Size? {
  var best: (Int, Size)? = none
  for position in start..draft.setups.size {
    lost = draft.sole_pairs(position)
    if best is some((fewest, _)) and fewest <= lost { continue }
    if draft.keeps_required(team, position, none) { best = (lost, position) }
  }

  best?.1
}

// Meets the `require` lines that no saved job does, each time with the setup that meets the most.
fn few_for_required(team: Team, usable: [Job], wanted: [Setup]) -> List<Setup> {
  var unmet = team.required.map(required => required.pattern), chosen = List<Setup>()
  unmet.retain(pattern => not usable.any(job => matches(job.setup, pattern)))
  while not unmet.is_empty() {
    best = wanted.max_by(setup => unmet.count(pattern => matches(setup, pattern)))
      else panic("a wanted setup meets each line that's left")

    unmet.retain(pattern => not matches(best, pattern))
    chosen.push(best)
  }

  chosen
}

fn cut_down(team: Team, usable: [Job], ranking: Ranking) -> Selection {
  // If a new setup could push its way into a full round, a plan would change once it was saved.
  is_full = not team.allows(round.without_spares(team, usable, []).size + 1)
  var count = if is_full { ranking.required_count } else { ranking.setups.size }

  // A planned job is only spare beside the new setups that stay, so that's decided at each step.
  var selection = Selection(team, usable, ranking.setups[..count])
  while count > ranking.required_count and not team.allows(selection.size()) {
    count -= 1
    selection = Selection(team, usable, ranking.setups[..count])
  }

  // Two planned jobs can turn spare at once, and that may leave room to put setups back.
  while count < ranking.setups.size and team.allows(selection.size() + 1) {
    count += 1
    selection = Selection(team, selection.kept, ranking.setups[..count])
  }

  selection
}

// Once these are saved, the setups that they lack may make so many of them spare that the whole
// plan fits. Saving mustn't change a plan, so that one is looked for now.
fn Selection.completed(self, team: Team) -> Selection? {
  lacking = cover.choose_setups(team, @kept.map(job => job.setup) + @new_setups) catch _ {
    panic("a required setup was left out")
  }

  whole = Selection { ..self, new_setups: @new_setups + lacking }
  whole.thinned(team, whole.size())
}

// Removes spare setups from before `end`, so that none is spare and the rest fit. Marking a job
// done changes which ones go, so this tries every choice, from the highest position down.
fn Selection.thinned(self, team: Team, end: Size) -> Selection? {
  draft = round.draft_of(team, @kept, @new_setups)
  not_done = List.filled_by(@size(), at => at).filter(at => @kept.get(at)?.is_done != true)
  spares = not_done.filter(at => draft.is_spare(team, at))
  choices = spares.filter(at => at < end)
  if not team.allows(@size() - choices.size) { return none }
  if spares.is_empty() { return self }

  for position in choices.reversed() {
    if @without(position).thinned(team, position) is some(found) { return found }
  }

  none
}

// The new setups' positions follow the kept jobs'.
fn Selection.without(self, position: Size) -> Selection {
  var rest = copy self
  if position < @kept.size {
    _ = rest.kept.remove(position)
  } else {
    _ = rest.new_setups.remove(position - @kept.size)
  }

  rest
}
