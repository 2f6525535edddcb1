// What the repair of a breach and the search for a cheaper path share. In both, an approximation
// only proposes a change, and a simulated trial of it decides.

import ./changes { Change }
import ./errors { Error }
import ./matrices { Matrix, add_scaled }
import ./simulation { Trajectory, steer }
import ./systems { System }

// A proposal is tried at its full size, and then halved up to this many times.
pub const max_halvings = 10

// A trial that makes this fraction of the expected progress bears the approximation out.
const enough_progress = 0.25

// `gains` are the ones that the path was simulated with.
pub data Revision<n, m> { path: Trajectory<n, m>, gains: List<Matrix<m, n>> }

// Simulates the path again, with a multiple of each nudge added to its input. The gains make up
// for how that moves the later states.
pub fn follow<S: System<n, m>, n, m>(
  system: S,
  path: Trajectory<n, m>,
  change: Change<n, m>,
  size: F64,
) -> Trajectory<n, m> fails Error {
  claim if succeeds { result.replays_on(system) and result.is_alternative_to(path) }

  steer(system, path.limits, path.states[0], path.start_time, path.inputs.size, (k, state) => {
    var input = path.corrected(k, change.gains[k], state)
    add_scaled(edit input, size, change.nudges[k])
    input
  })
}

// Says that a trial of this size made enough of the progress that was expected at full size.
pub fn bears_out(progress: F64, expected: F64, size: F64 = 1.0) -> Bool {
  progress >= enough_progress * size * expected
}

// Returns the level of caution for the next revision to start at, from 0 to `last`. One that fell
// short shows that the approximation was trusted too far. Lowering the level even then makes the
// search crawl along a steep penalty.
pub fn level_after(level: Int, last: Int, fell_short: Bool) -> Int {
  if fell_short { min(level + 1, last) } else { max(level - 1, 0) }
}
