import ./squares { Squares }

// x moves by u, which costs price × u + ½ bend × u². The last link only holds the last state.
fn purchases(prices: [F64], bend: F64) -> List<Link<1, 1>> {
  curvature = Squares.of([[0.0, 0.0], [0.0, bend]])
  (prices + [0.0]).map(price => Link<1, 1> { motion: [[1.0, 1.0]], slope: [0.0, price], curvature })
}

// Keeps each input from 0 to 1, and asks for an amount by the end.
fn order(steps: Int, amount: F64, price: F64) -> List<Wall> {
  var walls: List<Wall> = [Wall { step: steps, index: 0, sign: 1.0, room: -amount, price }]
  for step in 0..steps {
    walls.push(Wall { step, index: 1, sign: 1.0, room: 0.0, price: solid })
    walls.push(Wall { step, index: 1, sign: -1.0, room: 1.0, price: solid })
  }

  walls
}

fn solved(links: [Link<1, 1>], walls: [Wall]) -> Solution<1, 1> {
  minimize_between(links, walls, 1.0, 1e-13) else panic("it has an answer")
}

type Price = Int where -5 <= it <= 9
type Halves = Int where -2 <= it <= 14

test "an order is bought at the cheapest steps, as far as they go and it's worth it" (
  whole_prices: [Price; 6],
  halves: Halves,
  is_urgent: Bool,
) {
  (prices, amount) = (whole_prices.map(price => F64(price)), F64(halves) / 2.0)
  fine = if is_urgent { 1e6 } else { 4.5 }
  var missing = max(amount, 0.0), best = 0.0
  for price in whole_prices.sorted() {
    bought = if price < 0 { 1.0 } else if F64(price) < fine { min(missing, 1.0) } else { 0.0 }
    best += F64(price) * bought
    missing = max(missing - bought, 0.0)
  }

  moves = solved(purchases(prices, 0.0), order(6, amount, fine)).moves
  var cost = 0.0
  for k, price in prices {
    expect -1e-12 <= moves[k][1] <= 1.0 + 1e-12
    cost += price * moves[k][1]
  }

  expect cost.is_near(best, 1e-9) and max(amount - moves[6][0], 0.0).is_near(missing, 1e-9)
}

test "a wall's force is what one more unit would cost, and the gains steer back to it" {
  found = solved(purchases([1.0, 2.0], 4.0), order(2, 1.25, 1e6))
  expect found.moves[0][1].is_near(0.75, 1e-9) and found.moves[1][1].is_near(0.5, 1e-9)
  expect found.forces[0].is_near(4.0, 1e-9) and found.forces[1..].all(force => force < 1e-9)
  expect found.regulator.gain(0)[0][0].is_near(-0.5, 1e-9)
  expect found.regulator.gain(1)[0][0].is_near(-1.0, 1e-9)
}

test "numbers that overflow give no answer" {
  expect minimize_between(purchases([1e308, 1e308], 0.0), order(2, 1e308, 1e6), 1.0, 1e-13) is none
}
