type Small = Int where -5 <= it <= 5

test "a convex cost is left exactly as it is, even if it's flat in some directions" {
  curvature = [[1.0, -1.0, 0.0], [-1.0, 1.0, 0.0], [0.0, 0.0, 0.0]]
  expect nearest_convex(curvature, [1.0, 5.0, 1.0]) == curvature
}

test "the scale decides how a saddle's curvature is shared out" {
  found = nearest_convex([[0.0, 2.0], [2.0, 0.0]], [1.0, 10.0])
  for i, row in [[10.0, 1.0], [1.0, 0.1]] {
    for j, exact in row { expect found[i][j].is_near(exact, 1e-12) }
  }
}

test "just the negative eigenvalues are removed" (eigenvalues: [Small; 4], mirror: [Small; 4]) {
  // The rows of a reflection are at right angles, so they can serve as eigenvectors.
  length_squared = F64(max(mirror.sum(x => x * x), 1))
  var whole = [[0.0; 4]; 4], positive = [[0.0; 4]; 4]
  for which, eigenvalue in eigenvalues {
    axis = List.filled_by(
      4,
      i => F64(Int(i == which)) - 2.0 * F64(mirror[i] * mirror[which]) / length_squared,
    )
    for i in 0..4 {
      for j in 0..4 {
        whole[i][j] += F64(eigenvalue) * (axis[i] * axis[j])
        positive[i][j] += F64(max(eigenvalue, 0)) * (axis[i] * axis[j])
      }
    }
  }

  found = nearest_convex(whole, [1.0; 4])
  for i in 0..4 {
    for j in 0..4 { expect found[i][j].is_near(positive[i][j], 1e-4) }
  }
}
