// x moves by u, and both cost their square. It starts at 10, and is left there.
fn drift() -> List<Link<1, 1>> {
  curvature = Squares.of([[2.0, 0.0], [0.0, 2.0]])
  List.filled(3, Link<1, 1> { motion: [[1.0, 1.0]], slope: [20.0, 0.0], curvature })
}

test "the moves and gains match the Riccati recursion, worked out by hand" {
  regulator = Regulator.new(drift(), List.filled(3, [0.0, 0.0]))
  moves = regulator.moves(drift(), drift().map(link => link.slope))
  for k, (state, input, gain) in [(0.0, -6.0, -0.6), (-6.0, -2.0, -0.5), (-8.0, 0.0, 0.0)] {
    expect moves[k][0].is_near(state, 1e-12) and moves[k][1].is_near(input, 1e-12)
    expect regulator.gain(k)[0][0].is_near(gain, 1e-12)
  }
}

test "a stiff state is steered back to, by the last input before it that isn't stiffer" {
  regulator = Regulator.new(drift(), [[0.0, 0.0], [0.0, 1e40], [1e20, 0.0]])
  expect regulator.gain(0)[0][0].is_near(-1.0, 1e-12) and regulator.gain(1)[0][0].abs() < 1e-12
}

test "two inputs share a job by what each costs" {
  first = Link<1, 2> { motion: [[1.0; 3]], slope: [0.0; 3], curvature: Squares.of([[0.0; 3]; 3]) }
  regulator = Regulator.new([first, first], [[0.0, 1.0, 3.0], [1e25, 1.0, 1.0]])
  [[cheap], [dear]] = regulator.gain(0)
  expect cheap.is_near(-0.75, 1e-12) and dear.is_near(-0.25, 1e-12)
}
