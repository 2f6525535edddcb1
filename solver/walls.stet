// Turns the limits on the states and the inputs into walls, for the interior point method.

import ./interior { Solution, Wall, solid }
import ./scaled { Scaled }
import ./simulation { Trajectory }

// A limit allows nothing for rounding, so a state is aimed this fraction of its scale inside it.
pub const slight_margin = 1e-9

// A breach is charged this many times what a change of its size usually costs.
const breach_price = 1e6

// What each limit may add to the cost by pushing from a distance, as a fraction of the cost's
// scale.
pub const accuracy = 1e-15

// A wall with this much room, for its scale, is never reached. It's left out, along with the
// infinite ones, before it can make the numbers overflow.
const out_of_reach = 1e100

// At a solution, each wall's force times its slack is about the accuracy. So both are about the
// root of that for an input which only touches its limit. One is held if the force is this many
// times more.
const holding_force = 1e3

// What the walls ask of each state.
pub type Demand =
  | inside          // It should be inside its limits by the margin.
  | no_further_out  // One that's outside, or in the margin, may stay where it is.
  | tradable        // One in the margin may stay, but one that's outside pays for its distance.

// How the walls on the states are set. Those on the inputs are solid, and right at their limits.
pub data Aim { demand: Demand, price: F64 = breach_price, margin: F64 = slight_margin }

// Returns a wall for each end that's near enough to matter, measured from the path's inputs and
// from these states.
pub fn walls_of<n, m>(
  scaled: Scaled<n, m>,
  path: Trajectory<n, m>,
  states: [[F64; n]],
  aim: Aim,
) -> List<Wall> {
  scale = scaled.scale
  var walls = List<Wall>()
  for k, limits in scaled.corridor.limits {
    for j, x in states[k + 1] {
      (low, high) = (limits.low[j], limits.high[j])

      // A margin mustn't be lost to rounding, or fill a narrow range.
      least = if aim.margin > 0.0 { 16.0 * F64.epsilon() * x.abs() / scale[j] } else { 0.0 }
      inset = min(max(aim.margin, least), (high - low) / scale[j] / 4.0)
      for (sign, distance) in [(1.0, x - low), (-1.0, high - x)] {
        room = room_left(aim.demand, distance / scale[j], inset)
        walls.push(Wall {
          step: k + 1,
          index: j,
          sign,
          room,
          price: aim.price * scale[j] / scaled.corridor.unit,
        })
      }
    }

    for i, x in path.inputs[k] {
      (low, high) = (path.limits.low[i], path.limits.high[i])

      // An input that can't move has no effect in the approximation, so it stays where it is.
      if low == high { continue }
      for (sign, distance) in [(1.0, x - low), (-1.0, high - x)] {
        walls.push(Wall {
          step: k,
          index: n + i,
          sign,
          room: distance / scale[n + i],
          price: solid,
          gap: (high - low) / scale[n + i],
        })
      }
    }
  }

  walls.retain(wall => wall.room < out_of_reach)
  walls
}

// Returns the room that a wall leaves a state, given the room that it has and the margin that suits
// it.
fn room_left(demand: Demand, room: F64, inset: F64) -> F64 {
  match demand {
    :inside => room - inset
    :tradable if room < 0.0 => room

    // Pushing a state out of the margin could make the breach grow elsewhere.
    :no_further_out | :tradable => max(room - inset, 0.0)
  }
}

// Returns the walls that an input is pressed against, in a solution that was found to this
// accuracy.
pub fn held_inputs<n, m>(walls: [Wall], found: Solution<n, m>, fineness: F64) -> List<Wall> {
  var held = List<Wall>()
  for w, wall in walls {
    if wall.index < n or found.forces[w] < holding_force * fineness.sqrt() { continue }
    held.push(wall)
  }

  held
}
