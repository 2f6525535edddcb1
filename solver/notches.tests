const infinity = F64.infinity()

test "the first notch that's negative, infinite or NaN is refused" {
  bad = each(-0.5, -5e-324, infinity, -infinity, F64.nan())
  expect check_notches([1.0, bad, -1.0]) fails :bad_notch(1)
}

expect check_notches([0.0, -0.0, 5e-324, F64.max_value()]) succeeds

fn unlimited_setting(input: F64, notch: F64) -> F64 {
  nearest_setting(input, notch, -infinity, infinity)
}

test "an input goes to the nearest multiple, and from halfway to the one further from 0" {
  sign = each(1.0, -1.0)
  (input, setting) = each((0.5, 0.5), (0.7, 0.5), (0.8, 1.0), (0.25, 0.5), (1.25, 1.5))
  expect unlimited_setting(sign * input, 0.5) == sign * setting
}

test "an input that's short of the first halfway goes to 0, and never to -0" {
  input = each(-0.1, -0.0, -5e-324, 0.25.nextafter(0.0), -(0.25.nextafter(0.0)))
  expect unlimited_setting(input, each(0.5, 1e300)).bits() == 0
}

test "a notch of 0, or one that's too fine for floats, leaves an input alone" {
  input = each(0.0776, -3.0, F64.max_value())
  expect unlimited_setting(input, each(0.0, -0.0, 3e-20, 5e-324)) == input
}

test "rounding doesn't hide an input that isn't finite" {
  notch = each(0.0, 0.5)
  expect unlimited_setting(F64.nan(), notch).is_nan()
  expect unlimited_setting(-infinity, notch) == -infinity
}

test "a multiple that's beyond a limit gives way to the nearest one within" {
  expect nearest_setting(each(0.95, 1.0, 7.0, infinity), 0.6, 0.0, 1.0) == 0.6
  expect nearest_setting(each(-0.95, -1.0, -7.0, -infinity), 0.6, -1.0, 0.0) == -0.6
  expect nearest_setting(0.1, 0.5, 0.1, 2.0) == 0.5
  expect nearest_setting(-0.3, 0.5, -0.3, each(-0.0, 2.0)).bits() == 0
}

test "a limit that's a multiple but for float error is a setting" {
  expect 3.0 * 0.1 > 0.3 and nearest_setting(0.29, 0.1, 0.0, 0.3) == 0.3
  expect 3.0 * 0.3 < 0.9 and nearest_setting(0.91, 0.3, 0.9, 2.0) == 0.9
  expect nearest_setting(0.34, 0.1, 0.0, 0.3 - 1e-12) == 0.2
}

test has_setting {
  0.5, 0.1, 0.4              => false
  0.25, 0.3, 0.3             => false
  0.1, 0.3, 0.3              => true
  0.1, -0.3, -0.3            => true
  0.1, 0.25, 0.3 - 1e-12     => false
  0.0, 0.3, 0.3              => true
  5e-324, 0.3, 0.3           => true
  1e308, -infinity, infinity => true
  1e308, 1e-300, 1.0         => false
  1e308, 1.6e308, infinity   => false
}

test "a multiple that overflows is only replaced if there's a limit" {
  expect nearest_setting(1.6e308, 1e308, 0.0, F64.max_value()) == 1e308
  expect unlimited_setting(1.6e308, 1e308) == infinity
}

type Units = Int where -40 <= it <= 40
type Positive = Int where 1 <= it <= 40

// Tries every multiple from low to high, in whole numbers.
fn slow_setting(wanted: Int, notch: Int, low: Int, high: Int) -> Int? {
  var settings = List<Int>()
  for x in low..=high {
    if x % notch == 0 { settings.push(x) }
  }

  settings.min_by(x => ((x - wanted).abs(), -x.abs()))
}

test "the setting is the nearest of all the multiples within the limits" (
  wanted: Units,
  notch: Positive,
  ends: [Units; 2],
) {
  (low, high) = (min(ends[0], ends[1]), max(ends[0], ends[1]))
  unit = each(0.125, 2.0.powi(1000), 5e-324)
  setting =
    nearest_setting(F64(wanted) * unit, F64(notch) * unit, F64(low) * unit, F64(high) * unit)
  best = slow_setting(wanted, notch, low, high)
  expect has_setting(F64(notch) * unit, F64(low) * unit, F64(high) * unit) == (best is not none)
  if best is some(whole) { expect setting.bits() == (F64(whole) * unit).bits() }
}

test "no top or bottom setting is lost, for any notch in thousandths" {
  for thousandths in 1..=1000 {
    for count in 1..=100 {
      (notch, end) = (F64(thousandths) / 1000.0, F64(count * thousandths) / 1000.0)
      expect has_setting(notch, end, end)
      expect nearest_setting(end, notch, 0.0, end).is_near(end, 1e-13)
      expect nearest_setting(end, notch, end, infinity).is_near(end, 1e-13)
    }
  }
}
