// Makes the generous rule that a search starts from. A group never changes its kind, so the rule
// needs plenty of every kind that the final rule might want.
import math
import random
import ./acceptance { Rule, Standard }
import ./region { Region }
import ./shapes { Group, Kind, Shape }
import ./solver
import ./symmetric { Symmetric }

const candidates_per_group = 16

// The first try nearly always solves. Each later one has this many times as many groups.
const growth = 1.25
const tries = 6

// Returns about two to four times as many groups of this kind as the best known rules have. Groups
// that lie on a line grow in number with the degree, and those on a plane with its square.
fn generous_count(kind: Kind, basis: Symmetric, scale: F64) -> Size {
  span = F64(basis.degree() + 1)
  count = match kind {
    :s3 | :s4 => return 1  // There's only one centroid.
    :s21 => 1.5 * span
    :s31 | :s22 => 0.9 * span
    :s211 => 0.12 * span * span
    :s111 | :s1111 => 1.8 * F64(basis.size()) / F64(kind.value_count)
  }

  (scale * count).ceil().to_int(1, 1 << 32) else panic("the degree limits the count")
}

// Returns the kind of each group in a starting rule, after this many have failed to solve.
fn kinds_to_try(shape: Shape, basis: Symmetric, failures: Size) -> List<Kind> {
  shape.kinds().flat_map(kind => {
    // At the lowest degrees, the counts are so small that rounding can swallow their growth.
    least = if kind == shape.general_kind() { failures + 1 } else { 1 }
    List.filled(max(generous_count(kind, basis, growth.powi(failures)), least), kind)
  })
}

// Returns a place that's the same for all of a group's points. The square roots stretch the region
// near the boundary, where a rule's points have to be denser.
fn landmark(group: Group) -> [F64; 4] {
  var place = shapes.sorted(group.coordinates())
  for edit value in place { value = value.sqrt() }
  place
}

fn squared_gap(place: [F64; 4], others: [[F64; 4]]) -> F64 {
  var least = F64.infinity()
  for other in others {
    var gap = 0.0
    for axis in 0..4 { gap += (place[axis] - other[axis]).powi(2) }
    least = min(least, gap)
  }

  least
}

// Places each group at the emptiest of a few random places. Searches from an even spread end with
// far fewer points than those from a purely random one.
fn scattered(kinds: [Kind], edit rng: random.Rng) -> List<Group> {
  var groups = List<Group>(), taken = List<[F64; 4]>()
  for kind in kinds {
    candidates = List.filled_by(candidates_per_group, _ => symmetric.random_group(kind, edit rng))
    best = candidates.max_by(group => squared_gap(landmark(group), taken))
      else panic("there are candidates")
    taken.push(landmark(best))
    groups.push(best)
  }

  groups
}

// Guesses the weights from the Christoffel function, which is what a Gauss rule's would be.
fn guess_weights(edit groups: [Group], basis: Symmetric) {
  for edit group in groups {
    kernel = math.sum_of(basis.evaluate(group.coordinates()), jet => jet[0] * jet[0])
    group.weight = 1.0 / (kernel * F64(group.kind.size))
  }

  total = math.sum_of(groups, group => group.total_weight())
  for edit group in groups { group.weight /= total }
}

// Returns none if no try could be solved to the standard.
pub fn generous_rule(standard: Standard, basis: Symmetric, edit rng: random.Rng) -> Rule? {
  claim if result is some(rule) { rule.meets(standard) }

  // Each try is sized for the failures so far, and it gives up only after six were refused.
  claim before kinds_to_try(_, _, so_far) { so_far == solver.solve.calls.size }
  claim if result is none { solver.solve.calls.size == 6 }
  claim if result is none { Standard.accept never returned _ }

  region = Region(standard.margin)
  for failures in 0..tries {
    var groups = scattered(kinds_to_try(standard.shape, basis, failures), edit rng)
      .map(group => region.outer(group))
    guess_weights(edit groups, basis)
    return standard.accept(solver.solve(basis, groups, standard.margin)) catch _ { continue }
  }

  none
}
