const infinity = F64.infinity()

test "the first notch that's negative, infinite or NaN is refused" {
  bad = each(-0.5, -5e-324, infinity, -infinity, F64.nan())
  expect check_notches([1.0, bad, -1.0]) fails :bad_notch(1)
}

expect check_notches([0.0, -0.0, 5e-324, F64.max_value()]) succeeds
expect "{Error.bad_notch(1)}" == "the notch of input 1 is negative, infinite or NaN"

test "an input goes to the nearest multiple, and from halfway to the one further from 0" {
  sign = each(1.0, -1.0)
  (input, setting) = each((0.5, 0.5), (0.7, 0.5), (0.8, 1.0), (0.25, 0.5), (1.25, 1.5))
  expect nearest_setting(sign * input, 0.5) == sign * setting
}

test "an input that's short of the first halfway goes to 0, and never to -0" {
  input = each(-0.1, -0.0, -5e-324, 0.25.nextafter(0.0), -(0.25.nextafter(0.0)))
  expect nearest_setting(input, each(0.5, 1e300)).bits() == 0
}

test "a notch of 0, or one that's too fine for floats, leaves an input alone" {
  input = each(0.0776, -3.0, F64.max_value())
  expect nearest_setting(input, each(0.0, -0.0, 3e-20, 5e-324)) == input
}

test "rounding doesn't hide an input that isn't finite" {
  notch = each(0.0, 0.5)
  expect nearest_setting(F64.nan(), notch).is_nan()
  expect nearest_setting(-infinity, notch) == -infinity
}
