// The range that each input has to stay in.

import ./errors { Error }

pub type Limits<m> { pub readonly low: [F64; m], pub readonly high: [F64; m] }
  claim every i in 0..m { has_finite_number(@low[i], @high[i]) }

// Both ends are included. An infinite end means no limit, and equal ends fix the input.
pub fn Limits.new<m>(low: [F64; m], high: [F64; m]) -> Limits<m> fails Error {
  claim succeeds == every i in 0..m { has_finite_number(low[i], high[i]) }
  claim if succeeds { identical(result.low, low) and identical(result.high, high) }

  for i in 0..m {
    if not has_finite_number(low[i], high[i]) { fail :bad_limits(i) }
  }

  Limits { low, high }
}

pub fn Limits.unlimited<m>() -> Limits<m> {
  Limits { low: [-F64.infinity(); m], high: [F64.infinity(); m] }
}

fn has_finite_number(low: F64, high: F64) -> Bool {
  low <= high and low < F64.infinity() and high > -F64.infinity()
}

pub spec fn Limits.allows<m>(self, input: [F64; m]) -> Bool {
  every i in 0..m { input[i].is_finite() and @low[i] <= input[i] <= @high[i] }
}

// Returns the allowed input that's nearest to the one that's wanted. A NaN has none, and nor does
// an infinity on a side that has no limit.
pub fn Limits.nearest<m>(self, wanted: [F64; m]) -> [F64; m]? {
  claim if result is some(input) { @allows(input) }
  claim if result is some(input) {
    every i in 0..m { input[i] == wanted[i].clamp(@low[i], @high[i]) }
  }

  claim (result is not none) == every i in 0..m { wanted[i].clamp(@low[i], @high[i]).is_finite() }
  claim if wanted.all(x => x.is_finite()) { result is not none }
  claim if @allows(wanted) { result is some(input) and identical(input, wanted) }

  var input = wanted
  for i in 0..m {
    if wanted[i] < @low[i] { input[i] = @low[i] }
    if wanted[i] > @high[i] { input[i] = @high[i] }
    if not input[i].is_finite() { return none }
  }

  input
}
