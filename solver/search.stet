// Drives the search. It repairs a guess that has a breach (repair.stet), makes it cheaper one
// revision at a time (revisions.stet), and judges where that ended (assessment.stet). shake.stet
// may then run it once more.
//
// This is a part so that no other module can make a Plan.

part of plans

pub type Tolerance = F64 where 0.0 <= it <= 1.0

pub data Options {
  // The search ends after this many accepted revisions, and so does the repair of a guess that has
  // a breach. With 0, the guess only gets its gains.
  max_revisions: Size = 500,

  // It also ends when a revision is expected to save no more than this fraction of the cost.
  tolerance: Tolerance = 1e-9,

  // A search that ends with a revision to spare is followed by a shake and one more search, in case
  // an input is stuck. Turn this off to save that time, or to stay at the minimum that was found.
  shake: Bool = true,
}

// Repairs the trajectory if it has a breach, and then makes it cheaper.
fn optimize<S: System<n, m>, n, m>(
  system: S,
  take first: Trajectory<n, m>,
  max_revisions: Size,
  tolerance: Tolerance,
) -> Plan<n, m> fails Error {
  claim if succeeds { result.comes_from(old first) }
  claim if succeeds { result.costs.size <= max_revisions + 1 }
  claim if succeeds and (old first).replays_on(system) { result.path.replays_on(system) }
  claim if fails problem and (old first).replays_on(system) {
    may_refuse(system, old first, problem)
  }

  claim if succeeds and max_revisions == 0 { identical(result.path, old first) }

  Repair { path, gains } = repair(system, first, max_revisions)
  descend(system, path, gains, max_revisions, tolerance)
}

// Revises the trajectory until there's no more to save, or no revision left. `first_gains` are the
// ones that led to it, if it was repaired.
fn descend<S: System<n, m>, n, m>(
  system: S,
  take first: Trajectory<n, m>,
  take first_gains: List<Matrix<m, n>>?,
  max_revisions: Size,
  tolerance: Tolerance,
) -> Plan<n, m> fails Error {
  proved require if first_gains is some(gains) { are_gains_for(gains, first) }

  claim if succeeds { result.descends_from(old first) }
  claim if succeeds { result.costs.size <= max_revisions + 1 }
  claim if succeeds and (old first).replays_on(system) { result.path.replays_on(system) }
  claim if fails problem and (old first).replays_on(system) {
    may_refuse(system, old first, problem)
  }

  claim if fails :no_gains { old first_gains is none }

  var descent = Descent.new(system, first, first_gains)

  // A path that has run away is started afresh, and that counts as the first revision.
  if max_revisions > 0
      and revise_afresh(system, descent.path) is some(afresh)
      and afresh.path.cost < descent.path.cost
      and afresh.path.breach <= descent.allowed_breach {
    descent.accept(system, afresh)
  }

  var level: DampingLevel = 0
  for _ in descent.revisions()..max_revisions {
    invariant descent.path.is_alternative_to(old first) and descent.path.cost <= (old first).cost
    invariant descent.path.breach <= (old first).breach
    invariant descent.allowed_breach <= (old first).breach
    invariant if descent.gains is some(gains) {
      are_gains_for(gains, descent.path)
    } else {
      identical(descent.path, old first)
        and old first_gains is none
        and approximate(system, old first) returns current
        and identical(current, descent.model)
    }

    cheaper = revise(system, descent.path, descent.model, level, tolerance, descent.allowed_breach)
      else break
    level = cheaper.next_level()
    descent.accept(system, cheaper.revision)
  }

  has_run_out = descent.revisions() >= max_revisions
  Descent { path, model, gains, costs, .. } = take descent

  // A cost that has no minimum is followed until its derivatives overflow. The plan is still valid,
  // with the gains that led to it.
  assessment = assess(path, model, tolerance, was_tried: not has_run_out)
    else Assessment { gains: gains else fail :no_gains, is_minimum: false }
  outcome: Outcome = if has_run_out and not assessment.is_minimum {
    :out_of_revisions
  } else if path.breach > 0.0 {
    :outside_limits
  } else if assessment.is_minimum {
    :converged
  } else {
    :stalled
  }

  Plan { path, gains: assessment.gains, outcome, costs }
}

// If a revision happens to cut the breach, later ones may only add this fraction back, which allows
// for rounding.
const breach_leeway = 1e-6

// How far the search for a cheaper path has got.
data Descent<n, m> {
  path: Trajectory<n, m>,
  model: Approximation<n, m>,
  gains: List<Matrix<m, n>>?,  // These led to the path. A guess has none.
  costs: List<F64>,
  allowed_breach: F64,
}

fn Descent.new<n, m, S: System<n, m>>(
  system: S,
  take path: Trajectory<n, m>,
  take gains: List<Matrix<m, n>>?,
) -> Descent<n, m> fails Error {
  model = approximate(system, path)
  Descent { costs: [path.cost], allowed_breach: path.breach, path, model, gains }
}

fn Descent.revisions<n, m>(self) -> Int { @costs.size - 1 }

fn Descent.accept<n, m, S: System<n, m>>(edit self, system: S, take revision: Revision<n, m>)
    fails Error {
  Revision { path, gains } = take revision
  (@path, @gains) = (path, gains)
  @allowed_breach = min(@allowed_breach, @path.breach * (1.0 + breach_leeway))
  @costs.push(@path.cost)
  @model = approximate(system, @path)
}

// Says that the search began at this trajectory, and either kept it or found a cheaper one with no
// more of a breach.
pub spec fn Plan.descends_from<n, m>(self, first: Trajectory<n, m>) -> Bool {
  is_kept_or_cheaper = if @costs.size == 1 {
    identical(@path, first)
  } else {
    @path.cost < first.cost and @path.breach <= first.breach
  }

  is_kept_or_cheaper and identical(@costs[0], first.cost) and @path.is_alternative_to(first)
}

// Says that the plan is no worse than this trajectory. Unless it has less of a breach, it descends
// from it.
pub spec fn Plan.comes_from<n, m>(self, first: Trajectory<n, m>) -> Bool {
  @descends_from(first) or (@path.breach < first.breach and @path.is_alternative_to(first))
}

// Says that a search from this trajectory may end with this error. Either its own gains overflow,
// or the system's scale is bad on a trajectory that's at least as good.
pub spec fn may_refuse<S: System<n, m>, n, m>(
  system: S,
  first: Trajectory<n, m>,
  problem: Error,
) -> Bool {
  match problem {
    :no_gains => approximate(system, first) returns model and overflows(first, model)
    :bad_scale(_) => any path: Trajectory<n, m> {
      path.replays_on(system)
        and path.is_alternative_to(first)
        and path.is_as_good_as(first)
        and not has_scales(system, path)
    }
    else => false
  }
}
