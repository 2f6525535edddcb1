// How each refusal reads.

import ilqr { Error }

expect "{Error.bad_limits(1)}" == "no finite number is within the limits of input 1"
expect "{Error.input_not_finite(4)}" == "the input at time 4 isn't finite"
expect "{Error.state_not_finite(4)}" == "the state at time 4 isn't finite"
expect "{Error.cost_not_finite(4)}" == "the cost at time 4 isn't finite"
expect "{Error.bad_scale(4)}" == "the state's scale at time 4 isn't finite and above 0"
expect "{Error.no_gains}" == "the system is so sensitive along the path that its gains overflow"

expect "{Error.bad_state_limits(3, 0)}"
  == "at time 3, the low end for part 0 of the state isn't below its high end"

expect "{Error.bad_notch(1)}" == "the notch of input 1 is negative, infinite or NaN"
expect "{Error.no_setting(1)}" == "the limits of input 1 hold no multiple of its notch"
