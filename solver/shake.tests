import ./bounds { Limits }
import ./halving { Halving }

type Steps = Int where 1 <= it <= 20
type Room = Int where 0 <= it <= 2

test "a shake moves every input that isn't fixed, wherever it is in its range" (
  below: Room,
  above: Room,
  steps: Steps,
) {
  limits = Limits.new([-F64(below)], [F64(above)])
  path = steer(Halving {}, limits, [0.0], 0, steps, (_, _) => [0.0])
  for [input] in shaken(Halving {}, path, List.filled(steps, [[0.0]])).inputs {
    expect (input != 0.0) == (below + above > 0) and input.abs() <= 0.01
  }
}
