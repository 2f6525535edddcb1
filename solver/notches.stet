// Rounds an input to the settings that a machine has, which are the whole multiples of a notch.

import ./errors { Error }

// From here on, neighboring multiples are closer together than neighboring floats.
const most_notches = 9_007_199_254_740_992.0  // 2^53

pub fn check_notches<m>(notches: [F64; m]) fails Error {
  for i, notch in notches {
    if not (notch.is_finite() and notch >= 0.0) { fail :bad_notch(i) }
  }
}

// Returns the multiple of the notch that's nearest to the input. With a notch of 0, any input is a
// setting. One that isn't finite is returned as it is.
pub fn nearest_setting(input: F64, notch: F64) -> F64 {
  if notch == 0.0 { return input }
  count = (input / notch).round()
  if not (count.abs() < most_notches) { return input }

  count * notch + 0.0  // Adding 0 turns -0 into 0.
}
