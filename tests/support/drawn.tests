// The numbers, limits and systems that generated tests draw.

import ilqr { Limits, StateLimits, System }

pub type Small = Int where -4 <= it <= 4
pub type Width = Int where 0 <= it <= 4
pub type Steps = Int where 0 <= it <= 5
pub type StartTime = Int where 0 <= it <= 4
pub type Digits = Int where 0 <= it <= 8

pub fn limits_from(low: [Small; 2], width: [Width; 2], offset: [F64; 2]) -> Limits<2> {
  ends = [F64(low[0]) / 2.0 - offset[0], F64(low[1]) / 2.0 - offset[1]]
  Limits.new(ends, [ends[0] + F64(width[0]), ends[1] + F64(width[1])])
}

// The ends are unrelated to the systems' numbers, so that a limit never leaves just no room.
pub data Band { low: Small?, width: Width? }

pub fn limits_of(bands: [Band; 2]) -> StateLimits<2> {
  var limits = StateLimits<2> {}
  for j, band in bands {
    base = F64(band.low else 0) / 2.0 - [0.5, 0.3][j].sqrt()
    if band.low is not none { limits.low[j] = base }
    if band.width is some(width) { limits.high[j] = base + F64(width) + 0.2.sqrt() }
  }

  limits
}

// Puts any floats in order, and leaves out the limit if they have none.
pub fn ordered(ends: [[F64; 2]; 2]) -> StateLimits<2> {
  var limits = StateLimits<2> {}
  for j, [a, b] in ends {
    if a < b or b < a { (limits.low[j], limits.high[j]) = (min(a, b), max(a, b)) }
  }

  limits
}

// A linear system with a convex quadratic cost, which has just one minimum. The cost ties the
// inputs to each other and to the state. The step and both costs change with time.
pub data Linear { motions: [[[Small; 4]; 2]; 3], mix: [Small; 4], target: [Small; 2], drift: Small }

pub fn weighted(weights: [Small; 4], state: [F64; 2], input: [F64; 2]) -> F64 {
  var total = 0.0
  for i, x in [state[0], state[1], input[0], input[1]] { total += F64(weights[i]) / 4.0 * x }
  total
}

pub Linear is System<2, 2> {
  fn step(self, time: Int, state: [F64; 2], input: [F64; 2]) -> [F64; 2] {
    motion = @motions[time % 3]
    [weighted(motion[0], state, input), weighted(motion[1], state, input)]
  }

  fn cost(self, time: Int, state: [F64; 2], input: [F64; 2]) -> F64 {
    (weighted(@mix, state, input) - F64(time)).powi(2) + input[0].powi(2) + 2.0 * input[1].powi(2)
  }

  fn final_cost(self, time: Int, state: [F64; 2]) -> F64 {
    (state[0] - F64(@target[0])).powi(2) + (state[1] - F64(@target[1] + @drift * time)).powi(2)
  }
}

// It settles by itself, and its step and its costs are bounded and gentle wherever it goes.
pub data Calm { shape: [Small; 4] }

pub Calm is System<2, 2> {
  fn step(self, _time: Int, state: [F64; 2], input: [F64; 2]) -> [F64; 2] {
    [0.5 * state[0].tanh() + input[0].tanh(), 0.5 * state[0].sin() - input[1].tanh()]
  }

  fn cost(self, _time: Int, state: [F64; 2], input: [F64; 2]) -> F64 {
    weighted(@shape, state, [input[0].tanh(), input[1].tanh()]).sin()
  }

  fn final_cost(self, _time: Int, state: [F64; 2]) -> F64 { weighted(@shape, state, state).cos() }
}
