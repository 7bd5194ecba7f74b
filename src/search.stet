// Where an elimination ends depends on where it starts, so this runs many and keeps the best.
import parallel
import random
import ./acceptance { Margin, Rule, Standard }
import ./elimination { Elimination }
import ./given
import ./grouping { Table }
import ./refusal { Refusal }
import ./shapes { Degree, Shape }
import ./starting
import ./symmetric { Symmetric }

// Only this many attempts are held in memory at once.
const default_batch_size = 256

pub type Attempts = Int where it >= 0
type BatchSize = Int where it >= 1

pub data Request { shape: Shape, degree: Degree, attempts: Attempts, seed: Int, margin: Margin }

// What became of the given rule, whether or not it won.
pub data GivenResult { points: Size, adjustment: F64?, ended_with: Size }

// `sizes` has the final point count of each attempt that found a starting rule.
pub type Outcome {
  pub readonly best: Elimination,
  pub readonly sizes: List<Size>,
  pub readonly given: GivenResult? = none,
}
  claim @sizes.has(@best.rule.points.size) or @given?.ended_with == @best.rule.points.size
  claim every size in @sizes { @best.rule.points.size <= size }
  claim if @given is some(own) { @best.rule.points.size <= own.ended_with <= own.points }

// Each attempt has its own random numbers, so the number of cores changes nothing.
fn attempt(standard: Standard, basis: Symmetric, seed: Int, number: Int) -> Elimination? {
  claim if result is some(done) { done.rule.meets(standard) }

  // It's left out only for want of a starting rule.
  claim if result is none { starting.generous_rule returned none }

  var rng = random.stream(seed, number)
  start = try starting.generous_rule(standard, basis, edit rng)
  elimination.eliminate(standard, basis, start, :attempt)
}

fn refuse_if_too_small(request: Request, table: Table) {
  if table.rows.size < request.shape.fewest_points(request.degree) {
    fail Refusal.unsolved(request.degree)
  }
}

// Returns the outcome of the given rule alone, before any attempt.
fn from_table(standard: Standard, basis: Symmetric, table: Table) -> Outcome {
  given.Start { rule, adjustment } = given.start(standard, basis, table)
  best = elimination.eliminate(standard, basis, rule, :given(table.groups))
  own = GivenResult { points: table.rows.size, adjustment, ended_with: best.rule.points.size }
  Outcome { best, sizes: [], given: own }
}

// Of two rules of one size, the better one keeps further from the boundary.
fn is_better(rule: Rule, other: Rule) -> Bool {
  if rule.points.size != other.points.size { return rule.points.size < other.points.size }
  rule.clearance() > other.clearance()
}

fn Outcome.add(edit self, take done: Elimination) {
  claim @sizes == old @sizes + [(old done).rule.points.size]
  claim identical(@best, old @best) or identical(@best, old done)
  claim identical(@given, old @given)

  @sizes.push(done.rule.points.size)
  if is_better(done.rule, @best.rule) { @best = done }
}

// Adds an attempt that found a rule, which starts the outcome if there's none yet.
fn record(edit outcome: Outcome?, take done: Elimination) {
  if edit outcome is some(so_far) {
    so_far.add(done)
  } else {
    outcome = Outcome { sizes: [done.rule.points.size], best: done }
  }
}

// True if the attempt found no rule, or the outcome has one that's at least as small.
spec fn accounts_for(outcome: Outcome?, ended: Elimination?) -> Bool {
  done = ended else return true
  outcome is some(kept) and kept.best.rule.points.size <= done.rule.points.size
}

// Makes the attempts a batch at a time on all the cores, and records them in order.
fn make_attempts(
  edit outcome: Outcome?,
  standard: Standard,
  basis: Symmetric,
  request: Request,
  batch_size: BatchSize,
) {
  proved require if outcome is some(so_far) { so_far.best.rule.meets(standard) }

  claim if outcome is some(kept) { kept.best.rule.meets(standard) }

  // What became of a given rule is kept, and no attempt is overlooked.
  claim identical(outcome?.given, (old outcome)?.given)
  claim every number in 0..request.attempts {
    accounts_for(outcome, attempt(standard, basis, request.seed, number))
  }

  for first in 0..request.attempts by batch_size {
    invariant every number in 0..first {
      accounts_for(outcome, attempt(standard, basis, request.seed, number))
    }

    batch = parallel.filled_by(min(batch_size, request.attempts - first), offset => {
      attempt(standard, basis, request.seed, first + offset)
    })

    for at, ended in take batch {
      invariant every number in 0..first + at {
        accounts_for(outcome, attempt(standard, basis, request.seed, number))
      }

      record(edit outcome, take ended else continue)
    }
  }
}

// True if no rule of this degree has so few points.
spec fn are_too_few(points: Int, shape: Shape, degree: Int) -> Bool {
  k = degree / 2
  match shape {
    :triangle => points < (k + 1) * (k + 2) / 2
    :tetrahedron => points < (k + 1) * (k + 2) * (k + 3) / 6
  }
}

// Returns none if no rule was given and no attempt found one. If the given rule can't be solved, it
// fails before making any attempt.
pub fn run(
  request: Request,
  table: Table? = none,
  batch_size: BatchSize = default_batch_size,
) -> Outcome? {
  claim if succeeds and result is some(outcome) {
    outcome.best.rule.shape == request.shape and outcome.best.rule.degree == request.degree
  }

  // The margin that was asked for holds from the starting rule on, whether that's found or given.
  claim if succeeds and result is some(outcome) {
    outcome.best.start.margin == request.margin and outcome.best.rule.margin == request.margin
  }

  // A given rule is never passed over, and the rule that's kept has no more points than it has
  // rows.
  claim if fails { table is not none }
  claim if succeeds and table is some(typed) {
    result is some(outcome)
      and outcome.best.rule.points.size <= typed.rows.size
      and outcome.given?.points == typed.rows.size
  }

  claim if succeeds and table is none and result is some(outcome) { outcome.given is none }

  // A table that's too small is refused before any polynomial is built, which can take minutes. Any
  // other is given its chance.
  claim if table is some(typed) {
    if are_too_few(typed.rows.size, request.shape, request.degree) {
      fails Refusal.unsolved(request.degree)
        and Standard.new never called
        and Symmetric.new never called
    } else {
      given.start called
    }
  }

  // No attempt is overlooked, even after one that found nothing.
  claim if succeeds {
    every number in 0..request.attempts {
      accounts_for(
        result,
        attempt(
          Standard(request.shape, request.degree, request.margin),
          Symmetric(request.shape, request.degree),
          request.seed,
          number,
        ),
      )
    }
  }

  if table is some(typed) { refuse_if_too_small(request, typed) }

  standard = Standard(request.shape, request.degree, request.margin)
  basis = Symmetric(request.shape, request.degree)
  var outcome: Outcome? = none
  if table is some(typed) { outcome = from_table(standard, basis, typed) }
  make_attempts(edit outcome, standard, basis, request, batch_size)
  outcome
}
