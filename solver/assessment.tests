import ./approximation { approximate }
import ./halving { Halving, at_rest }

test "a path with no slope isn't called a minimum if its cost curves downward" {
  path = at_rest(0.0)
  var model = approximate(Halving {}, path)
  expect assess(path, model, 1e-9, was_tried: true)?.is_minimum == true
  model.stages[0].cost.curvature[1][1] = -6.0
  expect assess(path, model, 1e-9, was_tried: true)?.is_minimum == false
}
