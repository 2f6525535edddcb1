// Heats a water tank in time for the morning, in the hours when power is cheap. It makes a plan,
// and then runs the night three ways on a tank that loses more heat than the plan expects.

import ilqr { Limits, Plan, StateLimits, System }

const hours = 12
const start = [30.0]
const target = 60.0

// Cents for a kilowatt-hour, for each hour from 19:00.
const prices = [32.0, 30.0, 26.0, 18.0, 12.0, 10.0, 9.0, 9.0, 11.0, 16.0, 24.0, 30.0]

// Its state is the water's temperature in °C, and its input is the heater's power in kW.
data Tank { heat_loss: F64 }

Tank is System<1, 1> {
  fn step(self, _hour: Int, state: [F64; 1], input: [F64; 1]) -> [F64; 1] {
    [state[0] + 4.0 * input[0] - @heat_loss * (state[0] - 15.0).abs().pow(1.25)]
  }

  // Drawing a lot of power at once costs extra.
  fn cost(self, hour: Int, _state: [F64; 1], input: [F64; 1]) -> F64 {
    prices[hour] * input[0] + 3.0 * input[0].powi(2)
  }

  fn final_cost(self, _hour: Int, _state: [F64; 1]) -> F64 { 0.0 }

  // It has to be hot by morning, and can be anything until then.
  fn state_limits(self, hour: Int) -> StateLimits<1> {
    if hour == hours { StateLimits { low: [target] } } else { StateLimits {} }
  }
}

const expected = Tank { heat_loss: 0.008 }
const actual = Tank { heat_loss: 0.012 }

// Runs the actual tank through the night, and returns its temperature in the morning.
fn morning_temperature<E>(heater: fn(Int, [F64; 1]) -> [F64; 1] fails E) -> F64 fails E {
  var state = start
  for hour in 0..hours { state = actual.step(hour, state, heater(hour, state)) }
  state[0]
}

fn print_plan(plan: Plan<1, 1>) {
  Console.print("time   price  water  heater")
  for hour, [power] in plan.path.inputs {
    price = prices[hour].to_fixed(0).pad_start(4)
    water = plan.path.states[hour][0].to_fixed(1)
    bar = "#".repeat((power * 10.0).round().to_int() else panic("an input is finite"))
    Console.print(
      "{((19 + hour) % 24).zero_pad(2)}:00  {price}c  {water}°  {power.to_fixed(2)} kW {bar}".trim_end()
    )
  }

  Console.print("07:00         {plan.path.states[hours][0].to_fixed(1)}°")
}

fn main() {
  limits = Limits.new([0.0], [2.0])
  plan = ilqr.solve(expected, limits, start, List.filled(hours, [0.0]))
  print_plan(plan)
  for excursion in plan.path.outside {
    Console.print("That's {excursion.distance.to_fixed(1)}° short of the target.")
  }

  bare = morning_temperature((hour, _) => plan.path.inputs[hour])
  corrected = morning_temperature((hour, state) => plan.input_at(hour, state))

  // The deadline doesn't move, so each new plan covers just the hours that are left.
  replanned = morning_temperature((hour, state) => {
    ilqr.solve(expected, limits, state, plan.path.inputs[hour..], start_time: hour).path.inputs[0]
  })

  Console.print("\nIf the tank loses half as much heat again, by morning it reaches")
  Console.print("  {bare.to_fixed(1)}° with the planned inputs")
  Console.print("  {corrected.to_fixed(1)}° with their corrections")
  Console.print("  {replanned.to_fixed(1)}° with a new plan each hour")
  Console.print("A limit is kept by the plan, so a tank that may drift needs a margin.")
}
