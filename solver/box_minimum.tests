type Small = Int where -5 <= it <= 5
type Room = Int where 0 <= it <= 3

test "holding one coordinate moves the best value of the other" {
  // With no box, the minimum is at (4, -2).
  found = minimize([[2.0, 1.0], [1.0, 2.0]], [-6.0, 0.0], [-9.0, -9.0], [1.0, 9.0])
    else panic("it curves upward")

  expect found.point == [1.0, -0.5]
  expect found.response([5.0, 1.0]) == [0.0, -0.5]
}

test "curving downward only matters for a coordinate that's free" {
  curvature = [[-1.0, 0.0], [0.0, 2.0]]
  expect minimize(curvature, [1.0, 2.0], [0.0, -9.0], [1.0, 9.0])?.point == [0.0, -1.0]
  expect minimize(curvature, [1.0, 2.0], [-1.0, -9.0], [1.0, 9.0]) is none
}

test "the minimum agrees with slow descent along one coordinate at a time" (
  root: [[Small; 4]; 4],
  tilt: [Small; 4],
  below: [Room; 4],
  above: [Room; 4],
) {
  var curvature = [[0.0; 4]; 4], slope = [0.0; 4], low = [0.0; 4], high = [0.0; 4]
  for i in 0..4 {
    for j in 0..4 {
      curvature[i][j] = F64(root.sum(row => row[i] * row[j]) + Int(i == j))
    }

    (slope[i], low[i], high[i]) = (F64(7 * tilt[i]), F64(-below[i]), F64(above[i]))
  }

  var slow = [0.0; 4]
  for _ in 0..3000 {
    for i in 0..4 {
      var slope_here = slope[i]
      for j in 0..4 { slope_here += curvature[i][j] * slow[j] }
      slow[i] = (slow[i] - slope_here / curvature[i][i]).clamp(low[i], high[i])
    }
  }

  found = minimize(curvature, slope, low, high) else panic("it curves upward")
  for i in 0..4 { expect found.point[i].is_near(slow[i], 1e-9) }
}
