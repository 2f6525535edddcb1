// Searches again from beside a plan, since a search that ends by itself can't be trusted. An input
// can have no slope even where it's at its worst, as a fan that's off does, or the torque on a
// hanging pendulum.

part of plans

// A shake moves each input by up to this fraction of its scale.
const shake_size = 0.01

// Like `optimize`, but shakes the plan if the options allow it, and keeps a second plan that's
// better by more than the tolerance.
pub fn optimize_with_shake<S: System<n, m>, n, m>(
  system: S,
  first: Trajectory<n, m>,
  options: Options,
) -> Plan<n, m> fails Error {
  claim if succeeds { result.comes_from(first) }
  claim if succeeds and options.max_revisions == 0 { identical(result.path, first) }
  claim if succeeds { result.costs.size <= options.max_revisions + 1 }
  claim if succeeds and first.replays_on(system) { result.path.replays_on(system) }
  claim if fails problem and first.replays_on(system) { may_refuse(system, first, problem) }

  // The first search decides whether it succeeds, and the second can only improve on that.
  claim succeeds == optimize(system, first, options.max_revisions, options.tolerance) succeeds
  claim if succeeds
      and optimize(system, first, options.max_revisions, options.tolerance) returns plain {
    result.keeps_or_beats(plain, options)
  }

  Options { max_revisions, tolerance, shake } = options
  plan = optimize(system, first, max_revisions, tolerance)
  has_revision_to_spare = plan.costs.size <= max_revisions
  if not (shake and has_revision_to_spare) { return plan }

  // The first plan stands if the system isn't finite beside it, or has no scale or gains there.
  beside = shaken(system, plan.path, plan.gains) catch _ { return plan }
  other = optimize(system, beside, max_revisions, tolerance) catch _ { return plan }
  if saves_enough(plan.path.breach, other.path.breach, tolerance) {
    return Plan { ..other, costs: [other.path.cost] }
  }

  if other.path.breach > plan.path.breach { return plan }
  if not saves_enough(plan.path.cost, other.path.cost, tolerance) { return plan }
  Plan { ..other, costs: plan.costs + [other.path.cost] }
}

// Returns a trajectory beside the path, with no pattern in how its inputs differ. The seed is
// fixed, so that a problem always has the same answer.
fn shaken<S: System<n, m>, n, m>(
  system: S,
  path: Trajectory<n, m>,
  gains: [Matrix<m, n>],
) -> Trajectory<n, m> fails Error {
  claim if succeeds { result.replays_on(system) and result.is_alternative_to(path) }

  var rng = random.new(1)
  var shakes = List.filled(path.inputs.size, input_scales_of(system, path).typical)
  for k, input in path.inputs {
    for i in 0..m {
      shake = shakes[k][i] * shake_size * (2.0 * rng.float() - 1.0)

      // A limit would cancel a shake toward it, and leave the input where it was.
      fits = path.limits.low[i] <= input[i] + shake <= path.limits.high[i]
      shakes[k][i] = if fits { shake } else { -shake }
    }
  }

  follow(system, path, Change { nudges: shakes, gains }, 1.0)
}

fn saves_enough(before: F64, after: F64, tolerance: Tolerance) -> Bool {
  claim if result { after < before }

  before - after > tolerance * before.abs()
}

// Says that this is exactly the plan that was found with no shake. Or else a shake was allowed, and
// either it cut the breach by more than the tolerance and began the costs again, or it added one
// revision that saved more than the tolerance, with no more of a breach.
pub spec fn Plan.keeps_or_beats<n, m>(self, plain: Plan<n, m>, options: Options) -> Bool {
  may_shake = options.shake and plain.costs.size <= options.max_revisions
  is_cheaper = @path.cost < plain.path.cost
    and plain.path.cost - @path.cost > options.tolerance * plain.path.cost.abs()
  is_nearer = @path.breach < plain.path.breach
    and plain.path.breach - @path.breach > options.tolerance * plain.path.breach.abs()

  identical(self, plain)
    or (may_shake and is_nearer and identical(@costs, [@path.cost]))
    or (may_shake
      and is_cheaper
      and @path.breach <= plain.path.breach
      and identical(@costs, plain.costs + [@path.cost]))
}
