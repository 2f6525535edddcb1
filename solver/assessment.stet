// Judges the path that a search ended at, and works out the gains that its plan is returned with.

import ./approximation { Approximation }
import ./changes { are_gains_for }
import ./feedback { steady_gains }
import ./matrices { Matrix }
import ./proposals { best_proposal, damping_at, last_damping_level, negligible_saving }
import ./simulation { Trajectory }

// Up to this much damping only makes up for a flat cost, or for errors in the derivatives.
const slight_damping = 1e-6

// Errors in the derivatives can promise a saving of up to this fraction. One steep term can make
// that far more than the tolerance, so it's only written off once no trial has borne it out.
const false_saving = 1e-18

// The same goes for what could only be saved by giving up the margin inside a state's limits.
const margin_saving = 1e-7

pub data Assessment<n, m> { gains: List<Matrix<m, n>>, is_minimum: Bool }

// Says that no amount of damping gives a proposal.
pub spec fn overflows<n, m>(path: Trajectory<n, m>, model: Approximation<n, m>) -> Bool {
  model.stages.size == path.inputs.size and every level in 0..=last_damping_level {
    best_proposal(path, model, damping_at(level)) is none
  }
}

// Returns the plan's gains, and whether the path is a minimum. Both go by the proposal that has the
// least damping, since damping weakens gains. With no limits on the states, the gains are that
// proposal's own. With limits, `steady_gains` works them out again so that a drift stays small, and
// the proposal's own are only used if that can't be done.
//
// Returns none if every proposal overflows. `was_tried` says that `revise` has found nothing
// cheaper than this path.
pub fn assess<n, m>(
  path: Trajectory<n, m>,
  model: Approximation<n, m>,
  tolerance: F64,
  was_tried: Bool,
) -> Assessment<n, m>? {
  require model.stages.size == path.inputs.size

  claim (result is none) == overflows(path, model)
  claim if result is some(assessment) { are_gains_for(assessment.gains, path) }

  unreal = if model.corridor is none { false_saving } else { margin_saving }
  for level in 0..=last_damping_level {
    damping = damping_at(level)
    best = best_proposal(path, model, damping) else continue
    saving = best.proposal().saving
    is_settled = saving <= negligible_saving(path.cost, model.cost_scale, tolerance)
      or (was_tried and saving <= unreal * model.cost_scale)
    gains = match take best {
      :plain(proposal) => proposal.change.gains
      :confined(found) =>
        steady_gains(path, model, found.springs, damping) else found.proposal.change.gains
    }

    return Assessment { gains, is_minimum: is_settled and damping <= slight_damping }
  }

  none
}
