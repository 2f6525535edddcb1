import ./approximation { approximate }
import ./halving { Halving, at_rest }

test "heavy damping from an earlier revision doesn't end the search" {
  path = at_rest(10.0)
  revised = revise(Halving {}, path, approximate(Halving {}, path), 100, 1e-9, 0.0)
    else panic("it can gain")
  expect revised.revision.path.cost.is_near(50.0, 1e-6)
}
