// Proposes a saving that keeps the states within their limits, or adds nothing to their breach, as
// far as the approximation can tell.

import ./approximation { Approximation }
import ./backward { Proposal }
import ./changes { are_gains_for }
import ./corridor { Corridor }
import ./interior { minimize_between }
import ./matrices { dot }
import ./regulator { Link }
import ./scaled { Scaled }
import ./simulation { Trajectory }
import ./walls { Aim, accuracy, held_inputs, walls_of }

// Rounding can put a move out by this fraction of its scale, and what that would save isn't real.
const blur = 1e-14

// Damping that takes less than this fraction off a saving hardly changes the proposal.
const idle_share = 0.1

// One steep term can make the cost's scale far more than the whole cost. The accuracy then goes by
// the cost, but by no less than this fraction of the scale, since the cost may be 0.
const least_cost_share = 1e-8

// An input that's pressed against its limit gets a spring this stiff, so that it can't move.
pub const holding_spring = 1e100

// How a change treats the places that are outside their limits.
pub type Outside =
  | held       // None of them may get further out.
  | traded     // One may, if that brings others in by as much.
  | untouched  // Only the inputs after the last of them may change.

// A proposal that heeds the limits on the states.
pub data Confined<n, m> {
  proposal: Proposal<n, m>,
  springs: List<[F64; n + m]>,  // How firmly each step's state and input are held in place.
  idle_damping: F64,            // Damping up to this much would leave nearly all of the saving.
}

// Returns the cheapest change that doesn't add to the breach.
pub fn propose_within<n, m>(
  path: Trajectory<n, m>,
  model: Approximation<n, m>,
  corridor: Corridor<n>,
  damping: F64,
  outside: Outside,
) -> Confined<n, m>? {
  claim if result is some(found) { found.proposal.change.nudges.size == path.inputs.size }
  claim if result is some(found) { are_gains_for(found.proposal.change.gains, path) }

  scaled = Scaled.new(model, corridor)
  var links = scaled.links_with_costs(damping)
  fineness = accuracy * (path.cost.abs() / model.cost_scale).clamp(least_cost_share, 1.0)
  aim = Aim { demand: if outside == :traded { :tradable } else { :no_further_out } }
  var walls = walls_of(scaled, path, path.states, aim)

  var fixed_steps = 0
  if outside == :untouched and path.outside.last() is some(last) {
    fixed_steps = last.time - path.start_time
  }

  // With nothing to gain or to reach, these steps' moves come to exactly 0.
  for k in 0..fixed_steps { links[k] = Link.blank() }
  walls.retain(wall => wall.step > fixed_steps or (wall.step == fixed_steps and wall.index >= n))
  found = try minimize_between(links, walls, 1.0, fineness)

  var saving = 0.0, cost_of_damping = 0.0
  for k, move in found.moves {
    saving -= dot(links[k].slope, move) + dot(links[k].curvature.times(move), move) / 2.0
    for slope in links[k].slope { saving -= blur * slope.abs() }
    for i in n..n + m { cost_of_damping += move[i] * move[i] / 2.0 }
  }

  held = held_inputs(walls, found, fineness)
  change = try scaled.change_from(path, found, held)
  proposal = Proposal { change, saving: saving * model.cost_scale }
  if not proposal.saving.is_finite() { return none }

  var springs = take found.springs
  for wall in held { springs[wall.step][wall.index] = holding_spring }
  Confined { proposal, springs, idle_damping: idle_share * saving / cost_of_damping }
}
