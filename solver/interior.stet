// Minimizes a convex quadratic cost along linear steps, between walls, by Mehrotra's interior point
// method.
//
// Each wall pushes from a distance, and that softness is taken away over a few dozen rounds,
// however many walls end up in the way. Trying them one by one would crawl when the cost is a plain
// price.

import ./matrices { add_scaled, all_finite }
import ./regulator { Link, Regulator }

// Coordinate `index` of step `step` should keep room + sign × move at 0 or more. It may go through,
// at `price` for each unit, so there's an answer even if the walls can't all be kept. `gap` is how
// far it is from a solid wall on the other side.
pub data Wall { step: Int, index: Int, sign: F64, room: F64, price: F64, gap: F64 = F64.infinity() }

// The price of a wall that always has to be kept.
pub const solid = 1e100

// `forces` say how hard each wall pushes, and each that does has a stiff spring. The regulator was
// made with those springs.
pub data Solution<n, m> {
  moves: List<[F64; n + m]>,
  forces: List<F64>,
  springs: List<[F64; n + m]>,
  regulator: Regulator<n, m>,
}

// It takes 10 to 40 rounds. The count only stops rounding from making it go on for ever.
const max_rounds = 200

// A round goes this fraction of the way to where a slack or a force would be 0.
const boldness = 0.995

// How a wall stands. At the answer, slack - depth is its room, force + spare is its price, and
// slack × force and depth × spare are both 0. The average of those products is the softness.
data Contact { slack: F64, force: F64, depth: F64, spare: F64 }

// `reach` is a typical move. The softness is brought down to `accuracy`, which is about how much
// each wall then adds to the cost. Returns none if it can't be, if the numbers overflow, or if
// there are no walls.
pub fn minimize_between<n, m>(
  links: [Link<n, m>],
  walls: [Wall],
  reach: F64,
  accuracy: F64,
) -> Solution<n, m>? {
  require every wall in walls { 0 <= wall.index < n + m }

  if walls.is_empty() { return none }

  var softness = reach * reach
  for wall in walls {
    if wall.price < solid { softness = max(softness, wall.price * reach) }
  }

  // The contacts don't match the rooms at first, and each round makes up a share of the difference.
  var contacts = walls.map(wall => first_contact(wall, reach, softness))
  var mismatches =
    List.filled_by(walls.size, w => walls[w].room + contacts[w].depth - contacts[w].slack)
  var moves = List.filled(links.size, [0.0; n + m])
  for round in 0..max_rounds {
    // A slight spring on everything keeps a move that costs nothing from running away.
    var springs = List.filled(links.size, [max(softness, accuracy) / reach / reach; n + m])
    for w, wall in walls { springs[wall.step][wall.index] += contacts[w].stiffness() }
    regulator = Regulator.new(links, springs)
    if round > 0 and softness <= 2.0 * accuracy {
      return Solution { moves, forces: contacts.map(contact => contact.force), springs, regulator }
    }

    var slopes = links.map(link => link.slope)
    for k, link in links {
      add_scaled(edit slopes[k], 1.0, link.curvature.times(moves[k]))
    }

    // A trial with no softness shows how much of it can go, and how the products will bend.
    aims = List.filled(walls.size, (0.0, 0.0))
    trial = newton_step(links, regulator, slopes, walls, contacts, mismatches, aims)
    share = room_for(contacts, trial.changes)
    left = softness_after(contacts, trial.changes, share) / softness
    target = max(softness * left.powi(3), accuracy)
    bent_aims = trial.changes.map(change => {
      (target - share * change.slack * change.force, target - share * change.depth * change.spare)
    })

    step = newton_step(links, regulator, slopes, walls, contacts, mismatches, bent_aims)
    if not step.moves.all(move => all_finite(move)) { return none }
    var size = min(boldness * room_for(contacts, step.changes), 1.0)

    // A step that adds softness overshoots, and taking all of it can make the rounds go in circles.
    if softness_after(contacts, step.changes, size) > softness { size /= 2.0 }
    softness = softness_after(contacts, step.changes, size)
    for k, move in step.moves { add_scaled(edit moves[k], size, move) }
    for w, change in step.changes {
      contacts[w] = contacts[w].plus(size, change)
      mismatches[w] *= 1.0 - size
    }
  }

  none
}

fn first_contact(wall: Wall, reach: F64, softness: F64) -> Contact {
  // With far more slack than there's room for, the first rounds would count on moves that can't be
  // made, and give up the softness that the later ones need.
  slack = max(wall.room.abs(), min(reach, wall.gap))
  lesser = min(softness / slack, wall.price / 2.0)
  greater = wall.price - lesser
  is_through = wall.room < 0.0 and wall.price < solid
  (force, spare) = if is_through { (greater, lesser) } else { (lesser, greater) }
  Contact { slack: softness / force, force, depth: softness / spare, spare }
}

// How fast the force grows as the coordinate moves toward the wall.
fn Contact.stiffness(self) -> F64 { 1.0 / (@slack / @force + @depth / @spare) }

fn Contact.plus(self, size: F64, change: Contact) -> Contact {
  Contact {
    slack: @slack + size * change.slack,
    force: @force + size * change.force,
    depth: @depth + size * change.depth,
    spare: @spare + size * change.spare,
  }
}

data Step<n, m> { moves: List<[F64; n + m]>, changes: List<Contact> }

// Returns the step that would bring each contact's two products to its aims, if they were linear.
fn newton_step<n, m>(
  links: [Link<n, m>],
  regulator: Regulator<n, m>,
  cost_slopes: [[F64; n + m]],
  walls: [Wall],
  contacts: [Contact],
  mismatches: [F64],
  aims: [(F64, F64)],
) -> Step<n, m> {
  require every wall in walls { 0 <= wall.index < n + m }

  // First, how each contact would change if its force stayed the same, and then if nothing moved.
  var changes = List<Contact>(), slopes = copy cost_slopes
  changes.reserve(walls.size)
  for w, wall in walls {
    contact = contacts[w]
    slack = aims[w].0 / contact.force - contact.slack
    depth = aims[w].1 / contact.spare - contact.depth
    force = contact.stiffness() * (slack - depth - mismatches[w])
    changes.push(Contact { slack, force, depth, spare: 0.0 })
    slopes[wall.step][wall.index] -= wall.sign * (contact.force + force)
  }

  moves = regulator.moves(links, slopes)
  for w, wall in walls {
    (contact, change) = (contacts[w], changes[w])
    force = change.force - contact.stiffness() * wall.sign * moves[wall.step][wall.index]
    changes[w] = Contact {
      slack: change.slack - force * (contact.slack / contact.force),
      force,
      depth: change.depth + force * (contact.depth / contact.spare),
      spare: -force,
    }
  }

  Step { moves, changes }
}

// Returns how much of these changes can be made, up to all of them and a little more, before some
// part of a contact falls to 0.
fn room_for(contacts: [Contact], changes: [Contact]) -> F64 {
  var fastest = boldness
  for w, contact in contacts {
    change = changes[w]
    fastest = max(fastest, max(-change.slack / contact.slack, -change.force / contact.force))
    fastest = max(fastest, max(-change.depth / contact.depth, -change.spare / contact.spare))
  }

  1.0 / fastest
}

fn softness_after(contacts: [Contact], changes: [Contact], size: F64) -> F64 {
  var total = 0.0
  for w, contact in contacts {
    after = contact.plus(size, changes[w])
    total += after.slack * after.force + after.depth * after.spare
  }

  total / F64(2 * contacts.size)
}
