// Finds the best inputs for a linear system, without any of the solver's code.

import ilqr { Limits }
import ./checks { replay }
import ./drawn { Linear }

// Moves one input at a time to the bottom of its parabola, until none of them moves. Each step has
// its own limits.
pub fn slow_best_inputs(
  system: Linear,
  limits: [Limits<2>],
  start: [F64; 2],
  start_time: Int,
) -> List<[F64; 2]> {
  var inputs = List.filled(limits.size, [0.0, 0.0])
  loop {
    var largest_move = 0.0
    for k, allowed in limits {
      for i in 0..2 {
        before = inputs[k][i]
        var costs = List<F64>()
        for value in [-1.0, 0.0, 1.0] {
          inputs[k][i] = value
          costs.push(replay(system, start, inputs, start_time).1)
        }

        bottom = (costs[0] - costs[2]) / (2.0 * (costs[0] + costs[2] - 2.0 * costs[1]))
        inputs[k][i] = bottom.clamp(allowed.low[i], allowed.high[i])
        largest_move = max(largest_move, (inputs[k][i] - before).abs())
      }
    }

    if largest_move < 1e-9 { return inputs }
  }
}
