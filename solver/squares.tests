type Small = Int where -3 <= it <= 3

fn floats(row: [Small; 3]) -> [F64; 3] { [F64(row[0]), F64(row[1]), F64(row[2])] }

test "squares stand for the curvature that was put in, even if it's flat in some directions" (
  first: [[Small; 3]; 2],
  later: [[Small; 3]; 2],
  at: [Small; 3],
) {
  var curvature = [[0.0; 3]; 3], product = [0.0; 3]
  for row in first {
    for i in 0..3 { add_scaled(edit curvature[i], F64(row[i]), floats(row)) }
    add_scaled(edit product, dot(floats(row), floats(at)), floats(row))
  }

  var squares = Squares.of(curvature)
  for row in later {
    squares.add(2.0, floats(row))
    add_scaled(edit product, 2.0 * dot(floats(row), floats(at)), floats(row))
  }

  for i, x in squares.times(floats(at)) { expect x.is_near(product[i], 1e-9) }
}

test "a stiff spring doesn't round away a soft one" {
  // Once z[1] follows z[0] to keep the stiff one at rest, only the soft ones are left.
  var squares = Squares.of([[1.0, 0.0], [0.0, 2.0]])
  squares.add(1e25, [3.0, 1.0])
  expect squares.weights[0].is_near(1.0 + 2.0 * 9.0, 1e-12)
}
