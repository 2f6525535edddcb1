// Rounds an input to the settings that a machine has, which are the whole multiples of a notch.

import ./errors { Error }

// From here on, neighboring multiples are closer together than neighboring floats.
const most_notches = 9_007_199_254_740_992.0  // 2^53

pub fn check_notches<m>(notches: [F64; m]) fails Error {
  for i, notch in notches {
    if not (notch.is_finite() and notch >= 0.0) { fail :bad_notch(i) }
  }
}

// Returns the multiple of the notch that's nearest to the wanted input, of those from low to high.
// If there are none, it returns one of those ends. With a notch of 0, any input is a setting. A
// NaN, or an infinity that has no limit, is returned as it is.
pub fn nearest_setting(wanted: F64, notch: F64, low: F64, high: F64) -> F64 {
  input = wanted.clamp(low, high)
  if notch == 0.0 { return input }
  count = (input / notch).round()
  if not (count.abs() < most_notches) { return input }

  nearest = count * notch
  inward = (if nearest > high { count - 1.0 } else { count + 1.0 }) * notch
  setting = if fits(nearest, low, high) or not fits(inward, low, high) { nearest } else { inward }
  setting.clamp(low, high) + 0.0  // Adding 0 turns -0 into 0.
}

// Says that a multiple is from low to high, but for float error. 3 × 0.1 is just above 0.3, and a
// pump with that notch and that limit mustn't lose its top setting.
fn fits(multiple: F64, low: F64, high: F64) -> Bool {
  within = multiple.clamp(low, high)
  multiple == within or (multiple - within).abs() <= 4.0 * F64.epsilon() * within.abs()
}
