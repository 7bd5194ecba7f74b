// Where an elimination ends depends on where it starts, so this runs many and keeps the best.
import parallel
import random
import ./acceptance { Rule, Standard }
import ./elimination { Elimination }
import ./shapes { Degree, Shape }
import ./starting
import ./symmetric { Symmetric }

// Only this many attempts are held in memory at once.
const default_batch_size = 256

pub type Attempts = Int where it >= 1

pub data Request { shape: Shape, degree: Degree, attempts: Attempts, seed: Int }

// `sizes` has the final point count of each attempt that found a starting rule.
pub type Outcome { pub readonly best: Elimination, pub readonly sizes: List<Size> }
  claim @sizes.has(@best.rule.points.size)
  claim every size in @sizes { @best.rule.points.size <= size }

// Each attempt has its own random numbers, so the number of cores changes nothing.
fn attempt(standard: Standard, basis: Symmetric, seed: Int, number: Int) -> Elimination? {
  claim if result is some(done) {
    done.rule.shape == standard.shape and done.rule.degree == standard.degree
  }

  // It's left out only for want of a starting rule.
  claim if result is none { starting.generous_rule returned none }

  var rng = random.stream(seed, number)
  elimination.eliminate(standard, basis, try starting.generous_rule(standard, basis, edit rng))
}

// Of two rules of one size, the better one keeps further from the boundary.
fn is_better(rule: Rule, other: Rule) -> Bool {
  if rule.points.size != other.points.size { return rule.points.size < other.points.size }
  rule.clearance() > other.clearance()
}

fn Outcome.add(edit self, take done: Elimination) {
  claim @sizes == old @sizes + [(old done).rule.points.size]
  claim identical(@best, old @best) or identical(@best, old done)

  @sizes.push(done.rule.points.size)
  if is_better(done.rule, @best.rule) { @best = done }
}

// True if the attempt found no rule, or the outcome has one that's at least as small.
spec fn accounts_for(outcome: Outcome?, ended: Elimination?) -> Bool {
  done = ended else return true
  outcome is some(kept) and kept.best.rule.points.size <= done.rule.points.size
}

// Returns none if no attempt found a starting rule.
pub fn run(request: Request, batch_size: Attempts = default_batch_size) -> Outcome? {
  claim if result is some(outcome) {
    outcome.best.rule.shape == request.shape and outcome.best.rule.degree == request.degree
  }

  // No attempt is overlooked, even after one that found nothing.
  claim every number in 0..request.attempts {
    accounts_for(
      result,
      attempt(
        Standard(request.shape, request.degree),
        Symmetric(request.shape, request.degree),
        request.seed,
        number,
      ),
    )
  }

  standard = Standard(request.shape, request.degree)
  basis = Symmetric(request.shape, request.degree)
  var outcome: Outcome? = none
  for first in 0..request.attempts by batch_size {
    invariant every number in 0..first {
      accounts_for(outcome, attempt(standard, basis, request.seed, number))
    }

    batch = parallel.filled_by(min(batch_size, request.attempts - first), offset => {
      attempt(standard, basis, request.seed, first + offset)
    })

    for at, ended in take batch {
      invariant every number in 0..first + at {
        accounts_for(outcome, attempt(standard, basis, request.seed, number))
      }

      done = take ended else continue
      if edit outcome is some(so_far) {
        so_far.add(done)
      } else {
        outcome = Outcome { sizes: [done.rule.points.size], best: done }
      }
    }
  }

  outcome
}
