import ./approximation { approximate }
import ./bounds { Limits }
import ./simulation { steer }
import ./systems { System }

// Its step is linear and its costs are quadratic, so its approximation is exact.
data Drift {}

Drift is System<1, 1> {
  fn step(self, _time: Int, state: [F64; 1], input: [F64; 1]) -> [F64; 1] { [state[0] + input[0]] }

  fn cost(self, _time: Int, state: [F64; 1], input: [F64; 1]) -> F64 {
    state[0].powi(2) + input[0].powi(2)
  }

  fn final_cost(self, _time: Int, state: [F64; 1]) -> F64 { state[0].powi(2) }
}

fn at_rest(limit: F64) -> Trajectory<1, 1> {
  steer(Drift {}, Limits.new([-limit], [limit]), [10.0], 0, 2, (_, _) => [0.0])
}

fn proposal_from_rest(limit: F64) -> Proposal<1, 1>? {
  path = at_rest(limit)
  propose(path, approximate(Drift {}, path), 0.0)
}

test "a proposal matches the Riccati recursion, worked out by hand" {
  // The cost to go is x², then 1.5 x², then 1.6 x². Doing nothing costs 300.
  found = proposal_from_rest(100.0) else panic("it has a minimum")
  expect found.change.gains[1][0][0].is_near(-0.5, 1e-5)
    and found.change.gains[0][0][0].is_near(-0.6, 1e-5)
  expect found.change.nudges[1][0].is_near(-5.0, 1e-4)
    and found.change.nudges[0][0].is_near(-6.0, 1e-4)
  expect found.saving.is_near(300.0 - 160.0, 1e-3)
}

test "an input that's stopped by its limit has no gain" {
  found = proposal_from_rest(1.0) else panic("it has a minimum")
  expect found.change.nudges == [[-1.0], [-1.0]] and found.change.gains == [[[0.0]], [[0.0]]]
  expect found.saving.is_near(300.0 - (101.0 + 82.0 + 64.0), 1e-3)
}

test "a cost that curves downward only gets a proposal with damping" {
  path = at_rest(100.0)
  var model = approximate(Drift {}, path)
  for edit stage in model.stages { stage.cost.curvature[1][1] = -6.0 }
  expect propose(path, model, 0.0) is none
  found = propose(path, model, 1.0) else panic("it's damped")
  expect found.saving > 0.0 and found.change.nudges.all(nudge => -1.0 < nudge[0] < 0.0)
}
