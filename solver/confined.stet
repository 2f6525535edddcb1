// Proposes changes that keep the states within their limits, as far as the approximation can tell.
//
// A limit on one state bears on every input before it, so unlike a limit on an input, it can't be
// dealt with a step at a time. The whole problem is solved at once, with each number divided by
// its scale.

import ./approximation { Approximation, Quadratic }
import ./backward { Proposal }
import ./changes { Change, are_gains_for }
import ./corridor { Corridor }
import ./interior { Solution, Wall, minimize_between, solid }
import ./matrices { all_finite, dot, joined, part }
import ./regulator { Link }
import ./simulation { Trajectory }
import ./squares { Squares }

// A limit allows nothing for rounding, so a state is aimed this fraction of its scale inside it.
pub const slight_margin = 1e-9

// A breach is charged this many times what a change of its size usually costs.
pub const breach_price = 1e6

// What each limit may add to the cost by pushing from a distance, as a fraction of the cost's
// scale.
pub const accuracy = 1e-15

// Rounding can put a move out by this fraction of its scale, and what that would save isn't real.
const blur = 1e-14

// An input that moves no state by this fraction of its scale may have no real effect at all.
const least_effect = 1e-6

// Damping that takes less than this fraction off a saving hardly changes the proposal.
const idle_share = 0.1

// How a change treats the places that are outside their limits.
pub type Outside =
  | held       // None of them may get further out.
  | traded     // One may, if that brings others in by as much.
  | untouched  // Only the inputs after the last of them may change.

// A proposal that heeds the limits on the states.
pub data Confined<n, m> {
  proposal: Proposal<n, m>,
  springs: List<[F64; n + m]>,  // How firmly each step's state and input are held in place.
  idle_damping: F64,            // Damping up to this much would leave nearly all of the saving.
}

// Returns the cheapest change that doesn't add to the breach.
pub fn propose_within<n, m>(
  path: Trajectory<n, m>,
  model: Approximation<n, m>,
  corridor: Corridor<n>,
  damping: F64,
  outside: Outside,
) -> Confined<n, m>? {
  claim if result is some(found) { found.proposal.change.nudges.size == path.inputs.size }
  claim if result is some(found) { are_gains_for(found.proposal.change.gains, path) }

  scale = joined(corridor.scale, model.input_scale)
  var links = links_with_costs(model, scale, damping)

  // One steep term can make the cost's scale far more than the whole cost.
  fineness = accuracy * (path.cost.abs() / model.cost_scale).clamp(1e-8, 1.0)
  var walls = walls_of(
    path,
    path.states,
    corridor,
    scale,
    breach_price,
    slight_margin,
    (room, inset) => {
      // A state that's already within the margin may stay there, or the breach could grow
      // elsewhere.
      if room < 0.0 and outside == :traded { room } else { max(room - inset, 0.0) }
    },
  )

  var fixed_steps = 0
  if outside == :untouched and path.outside.last() is some(last) {
    fixed_steps = last.time - path.start_time
  }

  // With nothing to gain or to reach, these steps' moves come to exactly 0.
  for k in 0..fixed_steps { links[k] = Link.blank() }
  walls.retain(wall => wall.step > fixed_steps or (wall.step == fixed_steps and wall.index >= n))
  found = try minimize_between(links, walls, 1.0, fineness)

  var saving = 0.0, cost_of_damping = 0.0
  for k, move in found.moves {
    saving -= dot(links[k].slope, move) + dot(links[k].curvature.times(move), move) / 2.0
    for slope in links[k].slope { saving -= blur * slope.abs() }
    for i in n..n + m { cost_of_damping += move[i] * move[i] / 2.0 }
  }

  held = held_inputs(walls, found, fineness)
  change = try change_from(path, scale, found, held)
  proposal = Proposal { change, saving: saving * model.cost_scale }
  if not proposal.saving.is_finite() { return none }

  var springs = take found.springs
  for wall in held { springs[wall.step][wall.index] = solid }
  Confined { proposal, springs, idle_damping: idle_share * saving / cost_of_damping }
}

// What's asked of a repair.
pub data Request {
  excess: F64,      // How much to take off the breach.
  eagerness: F64,   // Less of it makes the change smaller and safer.
  may_clear: Bool,  // Says that the whole breach might go in this one change.

  // These places only have to get no further out. Each is a time and a part.
  spared: Set<(Int, Int)> = Set(),
}

// A change, and how much the approximation expects it to cut the breach.
pub data Mend<n, m> { change: Change<n, m>, cut: F64 }

// Returns a small change that takes the excess off the breach, or as much of it as it can.
pub fn propose_repair<n, m>(
  path: Trajectory<n, m>,
  model: Approximation<n, m>,
  corridor: Corridor<n>,
  request: Request,
) -> Mend<n, m>? {
  claim if result is some(mend) { are_gains_for(mend.change.gains, path) }

  var furthest = 0.0
  for excursion in path.outside {
    scale = corridor.scale.get(excursion.part) else panic("an excursion is in a part of the state")
    furthest = max(furthest, excursion.distance / scale)
  }

  excess = request.excess
  reach = min(furthest, excess / corridor.unit)

  // If the whole breach can go, aiming well inside allows for how the system curves.
  if request.may_clear {
    roomy = repair_with(path, model, corridor, request, reach, max(0.01 * reach, slight_margin))
    if (roomy?.cut else 0.0) >= excess { return roomy }
  }

  slight = repair_with(path, model, corridor, request, reach, slight_margin)
  if (slight?.cut else 0.0) >= excess / 2.0 or reach > 1e4 * slight_margin { return slight }

  // What's left may be the margin's own doing, where a state has to be exactly at its limit.
  exact = repair_with(path, model, corridor, request, reach, 0.0)
  if (exact?.cut else 0.0) >= excess / 2.0 { exact } else { slight }
}

fn repair_with<n, m>(
  path: Trajectory<n, m>,
  model: Approximation<n, m>,
  corridor: Corridor<n>,
  request: Request,
  distance: F64,
  margin: F64,
) -> Mend<n, m>? {
  claim if result is some(mend) { are_gains_for(mend.change.gains, path) }

  scale = joined(corridor.scale, effective_scale(model, corridor))
  var links = scaled_links(model, scale)
  for edit link in links {
    for i in 0..n + m { link.curvature.add_spring(i, 1.0) }
  }

  reach = distance + margin
  fineness = accuracy * reach * reach
  price = request.eagerness * reach
  var walls =
    walls_of(path, path.states, corridor, scale, price, margin, (room, inset) => room - inset)
  for edit wall in walls {
    if wall.room < 0.0 and request.spared.has((path.start_time + wall.step, wall.index)) {
      wall.room = 0.0
    }
  }

  found = try minimize_between(links, walls, reach, fineness)

  var left = 0.0
  for k, limits in corridor.limits {
    for j, x in path.states[k + 1] {
      move = found.moves[k + 1][j] * scale[j]
      left += max(limits.low[j] - x - move, 0.0) + max(x - limits.high[j] + move, 0.0)
    }
  }

  change = try change_from(path, scale, found, held_inputs(walls, found, fineness))
  cut = path.breach - left
  if cut.is_finite() { Mend { change, cut } } else { none }
}

// Stretches each input's scale until it would move some state by that state's own. Otherwise a
// weak input would seem too dear to use, and a repair would crawl.
fn effective_scale<n, m>(model: Approximation<n, m>, corridor: Corridor<n>) -> [F64; m] {
  var scale = model.input_scale
  for i in 0..m {
    var effect = least_effect
    for stage in model.stages {
      for j in 0..n {
        effect = max(effect, stage.motion[j][n + i].abs() * scale[i] / corridor.scale[j])
      }
    }

    scale[i] /= min(effect, 1.0)
  }

  scale
}

// Returns a link that costs nothing for each step, and one more to hold the last state.
fn scaled_links<n, m>(model: Approximation<n, m>, scale: [F64; n + m]) -> List<Link<n, m>> {
  var links = List.filled(model.stages.size + 1, Link<n, m>.blank())
  for k, stage in model.stages {
    for j in 0..n {
      for i in 0..n + m {
        links[k].motion[j][i] = stage.motion[j][i] * scale[i] / scale[j]
      }
    }
  }

  links
}

// Like `scaled_links`, with the model's costs and the damping.
pub fn links_with_costs<n, m>(
  model: Approximation<n, m>,
  scale: [F64; n + m],
  damping: F64,
) -> List<Link<n, m>> {
  var links = scaled_links(model, scale)
  for k, stage in model.stages {
    set_cost(edit links[k], stage.cost, scale, model.cost_scale)
    for i in n..n + m { links[k].curvature.add_spring(i, damping) }
  }

  set_cost(edit links[model.stages.size], model.final_cost, scale, model.cost_scale)
  links
}

fn set_cost<n, m, k>(edit link: Link<n, m>, cost: Quadratic<k>, scale: [F64; n + m], unit: F64) {
  var curvature = [[0.0; n + m]; n + m]
  for i in 0..k {
    link.slope[i] = cost.slope[i] * scale[i] / unit
    for j in 0..k {
      curvature[i][j] = cost.curvature[i][j] * scale[i] * scale[j] / unit
    }
  }

  link.curvature = Squares.of(curvature)
}

// Returns a wall for each end that's near enough to matter. `aim` is given the room that a state
// has and the margin that suits it, both for its scale, and returns the room that its wall should
// leave it.
pub fn walls_of<n, m>(
  path: Trajectory<n, m>,
  states: [[F64; n]],
  corridor: Corridor<n>,
  scale: [F64; n + m],
  price: F64,
  margin: F64,
  aim: fn(F64, F64) -> F64,
) -> List<Wall> {
  var walls = List<Wall>()
  for k, limits in corridor.limits {
    for j, x in states[k + 1] {
      (low, high) = (limits.low[j], limits.high[j])

      // A margin mustn't be lost to rounding, or fill a narrow range.
      least = if margin > 0.0 { 16.0 * F64.epsilon() * x.abs() / scale[j] } else { 0.0 }
      inset = min(max(margin, least), (high - low) / scale[j] / 4.0)
      for (sign, distance) in [(1.0, x - low), (-1.0, high - x)] {
        room = aim(distance / scale[j], inset)
        walls.push(Wall {
          step: k + 1,
          index: j,
          sign,
          room,
          price: price * scale[j] / corridor.unit,
        })
      }
    }

    for i, x in path.inputs[k] {
      (low, high) = (path.limits.low[i], path.limits.high[i])

      // An input that can't move has no effect in the approximation, so it stays where it is.
      if low == high { continue }
      for (sign, distance) in [(1.0, x - low), (-1.0, high - x)] {
        walls.push(Wall {
          step: k,
          index: n + i,
          sign,
          room: distance / scale[n + i],
          price: solid,
          gap: (high - low) / scale[n + i],
        })
      }
    }
  }

  walls.retain(wall => wall.room < 1e100)
  walls
}

// Returns the walls that an input is pressed against.
pub fn held_inputs<n, m>(walls: [Wall], found: Solution<n, m>, fineness: F64) -> List<Wall> {
  var held = List<Wall>()
  for w, wall in walls {
    if wall.index < n or found.forces[w] < 1e3 * fineness.sqrt() { continue }
    held.push(wall)
  }

  held
}

// Puts a solution back in the user's units.
pub fn change_from<n, m>(
  path: Trajectory<n, m>,
  scale: [F64; n + m],
  found: Solution<n, m>,
  held: [Wall],
) -> Change<n, m>? {
  require every wall in held { n <= wall.index < n + m }

  claim if result is some(change) { change.nudges.size == path.inputs.size }
  claim if result is some(change) { are_gains_for(change.gains, path) }

  steps = path.inputs.size
  var nudges = List.filled(steps, [0.0; m]), gains = List.filled(steps, [[0.0; n]; m])
  for k in 0..steps {
    move = found.moves[k]
    for i, row in found.regulator.gain(k) {
      // The gain will add its own share of the move, once the state has moved.
      nudges[k][i] = (move[n + i] - dot(row, part<n>(move, 0))) * scale[n + i]
      for j in 0..n { gains[k][i][j] = row[j] * scale[n + i] / scale[j] }
    }
  }

  // A wall only brings an input close to its limit. One that's held goes right there, and stays.
  for wall in held {
    (k, i) = (wall.step, wall.index - n)
    limit = if wall.sign > 0.0 { path.limits.low[i] } else { path.limits.high[i] }
    nudges[k][i] = (limit - path.inputs[k][i]) * (1.0 + 4.0 * F64.epsilon())
    gains[k][i] = [0.0; n]
  }

  is_finite =
    nudges.all(nudge => all_finite(nudge)) and gains.all(gain => gain.all(row => all_finite(row)))
  if is_finite { Change { nudges, gains } } else { none }
}
