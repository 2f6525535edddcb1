// Proposes a change that cuts the breach, whatever it costs, as far as the approximation can tell.

import ./approximation { Approximation }
import ./changes { Change, are_gains_for }
import ./corridor { Corridor }
import ./interior { minimize_between }
import ./scaled { Scaled }
import ./simulation { Trajectory }
import ./walls { Aim, accuracy, held_inputs, slight_margin, walls_of }

// An input that moves no state by this fraction of its scale may have no real effect at all.
const least_effect = 1e-6

// A roomy repair aims inside the limits by this fraction of how far it has to go.
const roomy_share = 0.01

// Margins add up along a path, so a state that's outside by up to this much may only be there
// because others keep theirs. One that's further out isn't worth a try with no margin.
const margin_reach = 1e4 * slight_margin

// What's asked of a repair.
pub data Request {
  excess: F64,      // How much to take off the breach.
  eagerness: F64,   // Less of it makes the change smaller and safer.
  may_clear: Bool,  // Says that the whole breach might go in this one change.

  // These places only have to get no further out. Each is a time and a part.
  spared: Set<(Int, Int)> = Set(),
}

// A change, and how much the approximation expects it to cut the breach.
pub data Mend<n, m> { change: Change<n, m>, cut: F64 }

// Returns a small change that takes the excess off the breach, or as much of it as it can.
pub fn propose_repair<n, m>(
  path: Trajectory<n, m>,
  model: Approximation<n, m>,
  corridor: Corridor<n>,
  request: Request,
) -> Mend<n, m>? {
  claim if result is some(mend) { are_gains_for(mend.change.gains, path) }

  var furthest = 0.0
  for excursion in path.outside {
    scale = corridor.scale.get(excursion.part) else panic("an excursion is in a part of the state")
    furthest = max(furthest, excursion.distance / scale)
  }

  excess = request.excess
  reach = min(furthest, excess / corridor.unit)

  // If the whole breach can go, aiming well inside allows for how the system curves.
  if request.may_clear {
    roomy =
      repair_with(path, model, corridor, request, reach, max(roomy_share * reach, slight_margin))
    if (roomy?.cut else 0.0) >= excess { return roomy }
  }

  slight = repair_with(path, model, corridor, request, reach, slight_margin)
  if (slight?.cut else 0.0) >= excess / 2.0 or reach > margin_reach { return slight }

  // What's left may be the margin's own doing, where a state has to be exactly at its limit.
  exact = repair_with(path, model, corridor, request, reach, 0.0)
  if (exact?.cut else 0.0) >= excess / 2.0 { exact } else { slight }
}

fn repair_with<n, m>(
  path: Trajectory<n, m>,
  model: Approximation<n, m>,
  corridor: Corridor<n>,
  request: Request,
  distance: F64,
  margin: F64,
) -> Mend<n, m>? {
  claim if result is some(mend) { are_gains_for(mend.change.gains, path) }

  scaled = Scaled.with_input_scale(model, corridor, effective_scale(model, corridor))
  var links = scaled.free_links()
  for edit link in links {
    for i in 0..n + m { link.curvature.add_spring(i, 1.0) }
  }

  reach = distance + margin
  fineness = accuracy * reach * reach
  aim = Aim { demand: :inside, price: request.eagerness * reach, margin }
  var walls = walls_of(scaled, path, path.states, aim)
  for edit wall in walls {
    if wall.room < 0.0 and request.spared.has((path.start_time + wall.step, wall.index)) {
      wall.room = 0.0
    }
  }

  found = try minimize_between(links, walls, reach, fineness)

  var left = 0.0
  for k, limits in corridor.limits {
    for j, x in path.states[k + 1] {
      move = found.moves[k + 1][j] * corridor.scale[j]
      left += max(limits.low[j] - x - move, 0.0) + max(x - limits.high[j] + move, 0.0)
    }
  }

  change = try scaled.change_from(path, found, held_inputs(walls, found, fineness))
  cut = path.breach - left
  if cut.is_finite() { Mend { change, cut } } else { none }
}

// Stretches each input's scale until it would move some state by that state's own. Otherwise a
// weak input would seem too dear to use, and a repair would crawl.
fn effective_scale<n, m>(model: Approximation<n, m>, corridor: Corridor<n>) -> [F64; m] {
  var scale = model.input_scale
  for i in 0..m {
    var effect = least_effect
    for stage in model.stages {
      for j in 0..n {
        effect = max(effect, stage.motion[j][n + i].abs() * scale[i] / corridor.scale[j])
      }
    }

    scale[i] /= min(effect, 1.0)
  }

  scale
}
