// A change to a trajectory's inputs, which is what every kind of proposal comes down to.

import ./matrices { Matrix }
import ./simulation { Trajectory }

// At step k, it adds nudges[k] + gains[k] × (how far the state has moved) to the input.
pub data Change<n, m> { nudges: List<[F64; m]>, gains: List<Matrix<m, n>> }

// Says that there's a gain for each of the path's steps, and that they're all finite.
pub spec fn are_gains_for<n, m>(gains: [Matrix<m, n>], path: Trajectory<n, m>) -> Bool {
  gains.size == path.inputs.size and every gain in gains {
    every row in gain {
      every x in row { x.is_finite() }
    }
  }
}
