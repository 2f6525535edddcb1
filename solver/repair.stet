// Looks for a trajectory with less of a breach, whatever it costs. As in the search for a cheaper
// one, approximations only propose it, and a simulation decides.

import ./approximation { Approximation, approximate }
import ./backward { Proposal, are_gains_for }
import ./confined { propose_repair }
import ./errors { Error }
import ./matrices { Matrix }
import ./search { Level, Revision, enough_of_saving, follow, level_after, max_halvings }
import ./simulation { Trajectory }
import ./systems { System }

// At level 0, a repair makes almost any change that cuts the breach. Each later level is a hundred
// times as reluctant, and the last hardly moves.
const last_level = 9

fn eagerness_at(level: Level) -> F64 { 100.0.powi(4 - level) }

// A cut of less than this fraction of the breach may only be rounding.
const negligible_cut = 1e-10

// `gains` are those of the last revision, if there was one.
pub data Repair<n, m> { path: Trajectory<n, m>, gains: List<Matrix<m, n>>? }

// Revises the guess until it has no breach, or no more of that can be cut.
pub fn repair<S: System<n, m>, n, m>(
  system: S,
  take guess: Trajectory<n, m>,
  max_revisions: Size,
) -> Repair<n, m> fails Error {
  var path = guess, level: Level = 0, gains: List<Matrix<m, n>>? = none
  for _ in 0..max_revisions {
    if path.breach == 0.0 { break }
    model = approximate(system, path)

    // Reluctance that an earlier trajectory needed mustn't hide what this one could gain.
    var found = mend_from_level(system, path, model, level)
    if found is none and level > 0 { found = mend_from_level(system, path, model, 0) }
    revised = found else break
    (path, gains, level) = (revised.path, revised.gains, min(revised.next_level, last_level))
  }

  Repair { path, gains }
}

fn mend_from_level<S: System<n, m>, n, m>(
  system: S,
  path: Trajectory<n, m>,
  model: Approximation<n, m>,
  first_level: Level,
) -> Revision<n, m>? {
  corridor = try model.corridor
  for level in first_level..=last_level {
    proposal = propose_repair(path, model, corridor, path.breach, eagerness_at(level)) else continue
    if proposal.saving <= negligible_cut * path.breach { break }
    nearer = try_mending(system, path, proposal) else continue
    return Revision {
      next_level: level_after(level, path.breach - nearer.breach, proposal.saving),
      path: nearer,
      gains: proposal.gains,
    }
  }

  none
}

// Simulates the proposal at shrinking sizes, and returns the trial that cuts the breach most.
fn try_mending<S: System<n, m>, n, m>(
  system: S,
  path: Trajectory<n, m>,
  proposal: Proposal<n, m>,
) -> Trajectory<n, m>? {
  var best: Trajectory<n, m>? = none
  for halvings in 0..=max_halvings {
    size = 0.5.powi(halvings)
    trial = follow(system, path, proposal.gains, proposal.nudges, size) catch _ { continue }
    cut = path.breach - trial.breach
    if cut <= negligible_cut * path.breach { continue }
    if trial.breach < (best?.breach else path.breach) { best = trial }
    if cut >= enough_of_saving * size * proposal.saving { break }
  }

  best
}
