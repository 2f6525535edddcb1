// Why a call was refused.

// A time is the number that the system's functions were given for that step.
pub type Error =
  | bad_limits(Int)        // No finite number is within the limits of the input at this position.
  | input_not_finite(Int)  // The input for this time is NaN, or is infinite and has no limit.
  | state_not_finite(Int)  // The state at this time holds a NaN or an infinity.
  | cost_not_finite(Int)   // The total cost became NaN or infinite at this time.
  | bad_scale(Int)         // The system's state_scale wasn't finite and above 0 at this time.
  | no_gains               // The system is so sensitive along the path that its gains overflow.

  // At this time, the low end for this part of the state isn't below its high end, or one is NaN.
  | bad_state_limits(Int, Int)
  | bad_notch(Int)   // The notch of the input at this position is negative, infinite or NaN.
  | no_setting(Int)  // The limits of the input at this position hold no multiple of its notch.

Error is Shown {
  fn text(self) -> Text {
    match self {
      :bad_limits(input) => "no finite number is within the limits of input {input}"
      :input_not_finite(time) => "the input at time {time} isn't finite"
      :state_not_finite(time) => "the state at time {time} isn't finite"
      :cost_not_finite(time) => "the cost at time {time} isn't finite"
      :bad_scale(time) => "the state's scale at time {time} isn't finite and above 0"
      :no_gains => "the system is so sensitive along the path that its gains overflow"
      :bad_state_limits(time, part) =>
        "at time {time}, the low end for part {part} of the state isn't below its high end"
      :bad_notch(input) => "the notch of input {input} is negative, infinite or NaN"
      :no_setting(input) => "the limits of input {input} hold no multiple of its notch"
    }
  }
}
