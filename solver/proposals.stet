// Chooses the proposal for a level of damping, and says when its saving is too small to matter.

import ./approximation { Approximation }
import ./backward { Proposal, propose }
import ./confined { Confined, propose_within }
import ./simulation { Trajectory }

// Level 0 is no damping. Level 1 is barely more than rounding, and each later level has ten times
// as much as the one before. The last is about as much as a float can hold.
pub const last_damping_level = 320
pub type DampingLevel = Int where 0 <= it <= last_damping_level

// Rounding the states hides a saving that's less than this fraction of the cost's scale. It ends
// the search when the best cost is 0, which no relative tolerance would.
const resolution = 1e-30

pub fn damping_at(level: DampingLevel) -> F64 {
  if level == 0 { 0.0 } else { 10.0.powi(level - 15) }
}

pub type BestProposal<n, m> = plain(Proposal<n, m>) | confined(Confined<n, m>)

pub fn BestProposal.proposal<n, m>(self) -> read Proposal<n, m> {
  match self {
    :plain(proposal) => proposal
    :confined(confined) => confined.proposal
  }
}

// Heeds the limits on the states if there are any. If that can't be worked out, a proposal that
// ignores them is still worth a trial, and still has gains.
pub fn best_proposal<n, m>(
  path: Trajectory<n, m>,
  model: Approximation<n, m>,
  damping: F64,
) -> BestProposal<n, m>? {
  require model.stages.size == path.inputs.size

  if model.corridor is some(corridor)
      and propose_within(path, model, corridor, damping, :held) is some(found) {
    return :confined(found)
  }

  :plain(try propose(path, model, damping))
}

pub fn negligible_saving(cost: F64, cost_scale: F64, tolerance: F64) -> F64 {
  max(tolerance * cost.abs(), resolution * cost_scale)
}
