import ./approximation { approximate }
import ./bounds { Limits }
import ./halving { Halving, at_rest }
import ./simulation { steer }

test "heavy damping from an earlier revision doesn't end the search" {
  path = at_rest(10.0)
  revised = revise(Halving {}, path, approximate(Halving {}, path), 100, 1e-9, 0.0)
    else panic("it can gain")
  expect revised.revision.path.cost.is_near(50.0, 1e-6)
}

type Steps = Int where 1 <= it <= 20
type Room = Int where 0 <= it <= 2

test "a shake moves every input that isn't fixed, wherever it is in its range" (
  below: Room,
  above: Room,
  steps: Steps,
) {
  limits = Limits.new([-F64(below)], [F64(above)])
  path = steer(Halving {}, limits, [0.0], 0, steps, (_, _) => [0.0])
  for [input] in shaken(Halving {}, path, List.filled(steps, [[0.0]])).inputs {
    expect (input != 0.0) == (below + above > 0) and input.abs() <= 0.01
  }
}
