// Rounds an input to the settings that a machine has, which are the whole multiples of a notch.

import ./bounds { Limits }
import ./errors { Error }

// From here on, neighboring multiples are closer together than neighboring floats.
const most_notches = 9_007_199_254_740_992.0  // 2^53

pub spec fn is_notch(notch: F64) -> Bool { 0.0 <= notch < F64.infinity() }

// Says that this is the position of the first notch that's negative, infinite or NaN.
pub spec fn is_first_bad<m>(notches: [F64; m], at: Int) -> Bool {
  0 <= at < m and not is_notch(notches[at]) and every i in 0..at { is_notch(notches[i]) }
}

// Says that the input is a whole multiple of the notch, but for float error.
pub spec fn is_multiple(input: F64, notch: F64) -> Bool {
  count = input / notch
  count.abs() >= 1e15 or (count.round() * notch - input).abs() <= 1e-14 * input.abs()
}

pub fn check_notches<m>(notches: [F64; m]) fails Error {
  claim succeeds == every i in 0..m { is_notch(notches[i]) }
  claim if fails problem { problem is :bad_notch(at) and is_first_bad(notches, at) }

  for i, notch in notches {
    if not (notch.is_finite() and notch >= 0.0) { fail :bad_notch(i) }
  }
}

// Says that this is the position of the first input whose limits hold no multiple of its notch.
pub spec fn is_first_unset<m>(notches: [F64; m], limits: Limits<m>, at: Int) -> Bool {
  0 <= at < m
    and not has_setting(notches[at], limits.low[at], limits.high[at])
    and every i in 0..at { has_setting(notches[i], limits.low[i], limits.high[i]) }
}

pub fn check_settings<m>(notches: [F64; m], limits: Limits<m>) fails Error {
  claim succeeds == every i in 0..m { has_setting(notches[i], limits.low[i], limits.high[i]) }
  claim if fails problem {
    problem is :no_setting(at) and is_first_unset(notches, limits, at)
  }

  for i, notch in notches {
    if not has_setting(notch, limits.low[i], limits.high[i]) { fail :no_setting(i) }
  }
}

// Says that some finite multiple of the notch is from low to high, or that the notch is 0.
pub fn has_setting(notch: F64, low: F64, high: F64) -> Bool {
  claim if notch == 0.0 { result }

  if notch == 0.0 { return true }

  // If any multiple fits, so does one that's beside the allowed input nearest to 0.
  count = (0.0.clamp(low, high) / notch).round()
  if count.abs() >= most_notches { return true }
  [count - 1.0, count, count + 1.0].any(
    near => (near * notch).is_finite() and fits(near * notch, low, high)
  )
}

pub fn nearest_settings<m>(wanted: [F64; m], notches: [F64; m], limits: Limits<m>) -> [F64; m] {
  claim every i in 0..m {
    identical(result[i], nearest_setting(wanted[i], notches[i], limits.low[i], limits.high[i]))
  }

  var input = wanted
  for i in 0..m {
    input[i] = nearest_setting(wanted[i], notches[i], limits.low[i], limits.high[i])
  }

  input
}

// Returns the multiple of the notch that's nearest to the wanted input, of those from low to high.
// `has_setting` says if there are any. With a notch of 0, any input is a setting. A NaN, or an
// infinity that has no limit, is returned as it is.
pub fn nearest_setting(wanted: F64, notch: F64, low: F64, high: F64) -> F64 {
  claim if low <= high and not result.is_nan() { low <= result <= high }
  claim if notch == 0.0 { result == wanted.clamp(low, high) or wanted.is_nan() }
  claim if notch > 0.0 { not identical(result, -0.0) }

  // The limits only have a say if the nearest multiple is outside them.
  spec notches_from_zero = (wanted.clamp(low, high) / notch).round()

  claim if notch > 0.0
      and notches_from_zero.abs() < 1e15
      and low <= notches_from_zero * notch <= high {
    result == notches_from_zero * notch
  }

  // Whatever the limits are, rounding never moves an input by more than a notch.
  tested claim if 0.0 < notch <= 1e300 and low <= wanted <= high and wanted.abs() <= 1e300 {
    (result - wanted).abs() <= notch + 1e-14 * (notch + wanted.abs())
  }

  input = wanted.clamp(low, high)
  if notch == 0.0 { return input }
  count = (input / notch).round()
  if not (count.abs() < most_notches) { return input }

  nearest = count * notch
  inward = (if nearest > high { count - 1.0 } else { count + 1.0 }) * notch
  setting = if fits(nearest, low, high) { nearest } else { inward }
  setting.clamp(low, high) + 0.0  // Adding 0 turns -0 into 0.
}

// Says that a multiple is from low to high, but for float error. 3 × 0.1 is just above 0.3, and a
// pump with that notch and that limit mustn't lose its top setting.
fn fits(multiple: F64, low: F64, high: F64) -> Bool {
  within = multiple.clamp(low, high)
  multiple == within or (multiple - within).abs() <= 4.0 * F64.epsilon() * within.abs()
}
