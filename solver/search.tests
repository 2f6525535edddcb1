import ./approximation { approximate }
import ./bounds { Limits }
import ./simulation { steer }

// Its best input is the one that takes it halfway to 0.
data Drift {}

Drift is System<1, 1> {
  fn step(self, _time: Int, state: [F64; 1], input: [F64; 1]) -> [F64; 1] { [state[0] + input[0]] }
  fn cost(self, _time: Int, _state: [F64; 1], input: [F64; 1]) -> F64 { input[0].powi(2) }
  fn final_cost(self, _time: Int, state: [F64; 1]) -> F64 { state[0].powi(2) }
}

fn at_rest(start: F64) -> Trajectory<1, 1> {
  steer(Drift {}, Limits.unlimited(), [start], 0, 1, (_, _) => [0.0])
}

test "heavy damping from an earlier revision doesn't end the search" {
  path = at_rest(10.0)
  revised =
    revise(Drift {}, path, approximate(Drift {}, path), 100, 1e-9, 0.0) else panic("it can gain")
  expect revised.revision.path.cost.is_near(50.0, 1e-6)
}

test "a path with no slope isn't called a minimum if its cost curves downward" {
  path = at_rest(0.0)
  var model = approximate(Drift {}, path)
  expect assess(path, model, 1e-9, was_tried: true)?.is_minimum == true
  model.stages[0].cost.curvature[1][1] = -6.0
  expect assess(path, model, 1e-9, was_tried: true)?.is_minimum == false
}

type Steps = Int where 1 <= it <= 20
type Room = Int where 0 <= it <= 2

test "a shake moves every input that isn't fixed, wherever it is in its range" (
  below: Room,
  above: Room,
  steps: Steps,
) {
  limits = Limits.new([-F64(below)], [F64(above)])
  path = steer(Drift {}, limits, [0.0], 0, steps, (_, _) => [0.0])
  for [input] in shaken(Drift {}, path, List.filled(steps, [[0.0]])).inputs {
    expect (input != 0.0) == (below + above > 0) and input.abs() <= 0.01
  }
}
