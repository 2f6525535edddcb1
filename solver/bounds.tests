const infinity = F64.infinity()

test "limits that hold no finite number are refused" {
  (low, high) = each(
    (1.0, 0.0),
    (F64.nan(), 1.0),
    (0.0, F64.nan()),
    (infinity, infinity),
    (-infinity, -infinity),
  )
  expect Limits.new([0.0, low], [1.0, high]) fails :bad_limits(1)
}

test "each input is moved to the nearest end of its own range" {
  limits = Limits.new([-1.0, 2.0, 0.0], [1.0, 2.0, infinity])
  expect limits.nearest([0.5, 2.0, 1e300]) == [0.5, 2.0, 1e300]
  expect limits.nearest([7.0, 7.0, -7.0]) == [1.0, 2.0, 0.0]
  expect limits.nearest([-infinity, infinity, -infinity]) == [-1.0, 2.0, 0.0]
}

test "a NaN or an unlimited infinity has no nearest input" {
  expect Limits.new([-1.0], [1.0]).nearest([F64.nan()]) is none
  expect Limits<1>.unlimited().nearest([each(infinity, -infinity)]) is none
}
