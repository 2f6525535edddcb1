const infinity = F64.infinity()

const anywhere = Region {
  low: [-infinity; 2],
  high: [infinity; 2],
  scale: [1.0; 2],
  reach: [1.0; 2],
}

fn wave(point: [F64; 2]) -> F64 {
  [x, y] = point
  x.sin() * y.exp()
}

test "estimates match the true derivatives, in the middle of a region and in its corners" {
  [x, y] = [each(0.5, 1.0, 1.5), each(-1.0, 0.0, 1.0)]
  region = Region { ..anywhere, low: [0.5, -1.0], high: [1.5, 1.0] }
  found = quadratic([x, y], region, point => {
    expect 0.5 <= point[0] <= 1.5 and -1.0 <= point[1] <= 1.0
    wave(point)
  })

  (sine, cosine) = (x.sin() * y.exp(), x.cos() * y.exp())
  expect found.slope[0].is_near(cosine, 1e-7) and found.slope[1].is_near(sine, 1e-7)

  tolerance = if x == 1.0 and y == 0.0 { 1e-6 } else { 1e-3 }
  for i, row in [[-sine, cosine], [cosine, sine]] {
    for j, exact in row { expect found.curvature[i][j].is_near(exact, tolerance) }
  }
}

test "a Jacobian has a row for each result" {
  found = jacobian([2.0, 3.0], anywhere, ([x, y]) => [x * y, x * x, 5.0 * y])
  for i, row in [[3.0, 2.0], [4.0, 0.0], [0.0, 5.0]] {
    for j, exact in row { expect found[i][j].is_near(exact, 1e-9) }
  }
}

test "a linear function has no curvature at all" {
  base = each(1000.0, -1000.0)
  found = quadratic([0.3, 0.7], anywhere, ([x, y]) => base + 0.1 * x + 3.3 * y)
  expect found.curvature == [[0.0; 2]; 2]
}

test "a coordinate that's huge for its scale is still moved" {
  far = each(1e20, -1e20)
  expect jacobian([far, 0.0], anywhere, ([x, _]) => [2.0 * x]) == [[2.0, 0.0]]
}

test "a function is probed on the side where it's finite" {
  found = jacobian([0.0, 0.0], anywhere, ([x, y]) => [3.0 * x.sqrt().powi(2) + (-y).sqrt().powi(2)])
  expect found[0][0].is_near(3.0, 1e-9) and found[0][1].is_near(-1.0, 1e-9)
}

test "a function that's only finite in a narrow range is probed within it" {
  found = jacobian([0.0, 0.0], anywhere, ([x, _]) => [2.0 * x + 0.0 * (1e-5 - x.abs()).sqrt()])
  expect found[0][0].is_near(2.0, 1e-9)
}

test "a corner that isn't finite gives way to the opposite one" {
  found = quadratic([0.0, 0.0], anywhere, ([x, y]) => 3.0 * x * y + 0.0 * (1.5e-4 - x - y).sqrt())
  expect found.curvature[0][1].is_near(3.0, 1e-9)
}

test "a coordinate that can't move has no slope" {
  region = Region { low: [1.0, -9.0], high: [1.0, 9.0], scale: [0.0, 1.0], reach: [0.0, 1.0] }
  found = quadratic([1.0, 0.0], region, wave)
  expect found.slope[0] == 0.0 and found.curvature[0] == [0.0, 0.0]
  expect found.slope[1].is_near(1.0.sin(), 1e-7)
}

test "a large constant doesn't hide the curvature, even at the edge of the region" {
  region = Region { ..anywhere, low: [0.0, 0.0], high: [1.0, 1.0] }
  found =
    quadratic([each(0.0, 0.1, 0.5, 1.0), 0.3], region, ([x, y]) => 1e9 + (x - 2.0 * y).powi(2))
  for i, row in [[2.0, -4.0], [-4.0, 8.0]] {
    for j, exact in row { expect found.curvature[i][j].is_near(exact, 1e-4) }
  }
}

// The penalty is met by one wide probe, by both, or only at their corner.
test "a penalty that only wide probes reach is left out" {
  which = each(0..3)
  found = quadratic([0.0, 0.0], anywhere, ([x, y]) => {
    excess = [x - 0.1, x.abs() - 0.1, x + y - 0.4][which]
    1.0 + max(excess, 0.0).powi(2)
  })

  expect found.slope == [0.0; 2] and found.curvature == [[0.0; 2]; 2]
}

test "a slope isn't taken from probes that are too wide for it" {
  found = quadratic([0.0, 0.0], anywhere, ([x, _]) => 1.0 + x.sin())
  expect found.slope[0].is_near(1.0, 1e-8)
}
