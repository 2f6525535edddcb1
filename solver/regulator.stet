// Minimizes a convex quadratic cost along linear steps, with no limits. The slow part only depends
// on the curvatures, so it's done once for any number of slopes.

import ./matrices { Matrix, add_scaled, dot, part, plus_transposed_vector }
import ./squares { Squares }

// One step. Its coordinates are the n of the state, and then the m of the input.
pub data Link<n, m> { motion: Matrix<n, n + m>, slope: [F64; n + m], curvature: Squares<n + m> }

// It costs nothing, and leads nowhere.
pub fn Link.blank<n, m>() -> Link<n, m> {
  flat = Squares.of([[0.0; n + m]; n + m])
  Link { motion: [[0.0; n + m]; n], slope: [0.0; n + m], curvature: flat }
}

// Each step's curvature, with that of all the later steps. The rows for its inputs say how each
// follows the coordinates before it, and the rows for its state are what's left once they do.
pub type Regulator<n, m> { to_go: List<Squares<n + m>> }

// springs[k][i] is added to the curvature of coordinate i at step k. An input's has to be above 0.
pub fn Regulator.new<n, m>(links: [Link<n, m>], springs: [[F64; n + m]]) -> Regulator<n, m> {
  var to_go = links.map(link => link.curvature)
  for k in reverse 0..links.size {
    var here = to_go[k]
    for i in 0..n + m { here.add_spring(i, springs[k][i]) }
    if k + 1 < links.size {
      for i in 0..n {
        row = plus_transposed_vector(
          [0.0; n + m],
          links[k].motion,
          part<n>(to_go[k + 1].rows[i], 0),
        )
        here.add(to_go[k + 1].weights[i], row)
      }
    }

    to_go[k] = here
  }

  Regulator { to_go }
}

// Returns the best move of each step's state and input, if these are the slopes. The first state
// stays where it is.
pub fn Regulator.moves<n, m>(
  self,
  links: [Link<n, m>],
  take slopes: List<[F64; n + m]>,
) -> List<[F64; n + m]> {
  var moves = slopes, slope_to_go = [0.0; n]
  for k in reverse 0..links.size {
    var slope = plus_transposed_vector(moves[k], links[k].motion, slope_to_go)
    for i in reverse n..n + m {
      moves[k][i] = -slope[i] / @to_go[k].weights[i]
      add_scaled(edit slope, -slope[i], @to_go[k].rows[i])
    }

    slope_to_go = part<n>(slope, 0)
  }

  var state = [0.0; n]
  for k, link in links {
    moves[k] = @respond(k, state, part<m>(moves[k], n))
    for j in 0..n { state[j] = dot(link.motion[j], moves[k]) }
  }

  moves
}

// Returns how far each input moves at step k, for a unit of drift in each part of the state.
pub fn Regulator.gain<n, m>(self, k: Int) -> Matrix<m, n> {
  var gain = [[0.0; n]; m]
  for j in 0..n {
    var drift = [0.0; n]
    drift[j] = 1.0
    response = @respond(k, drift, [0.0; m])
    for i in 0..m { gain[i][j] = response[n + i] }
  }

  gain
}

// Returns how the cost from step k on curves with coordinate i, if that step's others stay put.
pub fn Regulator.curvature<n, m>(self, k: Int, i: Int) -> F64 {
  var total = 0.0
  for which, row in @to_go[k].rows { total += @to_go[k].weights[which] * row[i] * row[i] }
  total
}

// Returns the state's move and the input's, given what each input would do if nothing else moved.
fn Regulator.respond<n, m>(self, k: Int, state: [F64; n], alone: [F64; m]) -> [F64; n + m] {
  var move = [0.0; n + m]
  for j in 0..n { move[j] = state[j] }
  for i in 0..m { move[n + i] = alone[i] - dot(@to_go[k].rows[n + i], move) }
  move
}
