// The solver's steps shrink to nothing at the margin, so a value that starts there stays there,
// even if the solution is far away. Nor can it part two values that are all but equal, since by
// symmetry it makes no odds which is the larger. A given rule can have such values, so before its
// groups are refused, they're loosened and solved again.
import ./acceptance { Rule, Standard }
import ./region { Region }
import ./shapes { Group }
import ./solver
import ./spacing
import ./symmetric { Symmetric }

// Both of these are in units of `edge_spacing`, and were tuned on degrees 1 to 13. A value within
// `nearness` of the margin may be stuck, and the shifts are tried in turn.
const nearness = 0.01
const shifts = [0.02, 0.2, 2.0]

const stuck_gap = 1e-7  // Two values that are this close may be stuck together.
const last_bits = 1e-14

// Returns about how far from a face a rule of this degree has its outermost points.
fn edge_spacing(standard: Standard) -> F64 { 1.0 / F64(standard.degree + 1).powi(2) }

// True if the value is this close to an earlier one, which puts the group all but on a mirror.
fn has_twin(group: Group, at: Size, gap: F64) -> Bool {
  group.values[..at].any(earlier => earlier.is_near(group.values[at], gap))
}

// True if the solver may be unable to move this one of the group's values.
fn is_stuck(standard: Standard, group: Group, at: Size) -> Bool {
  group.values[at] - standard.margin < nearness * edge_spacing(standard)
    or has_twin(group, at, stuck_gap)
}

pub fn may_be_stuck(standard: Standard, group: Group) -> Bool {
  for at in 0..group.kind.value_count {
    if is_stuck(standard, group, at) { return true }
  }

  false
}

fn are_alike(a: Group, b: Group) -> Bool {
  (first, second) = (a.coordinates().sorted_by(v => v), b.coordinates().sorted_by(v => v))
  [0, 1, 2, 3].all(at => first[at].is_near(second[at], last_bits))
}

// True if a value is nearer to the margin than the solver leaves one, or if two groups, or two of a
// group's values, differ only in their last bits. A found rule is seldom like that.
pub fn are_pinned(standard: Standard, groups: [Group]) -> Bool {
  least = standard.margin + Region(standard.margin).least_gap(standard.shape)
  for index, group in groups {
    if groups[..index].any(earlier => are_alike(earlier, group)) { return true }
    for at, value in group.values[..group.kind.value_count] {
      if value < least or has_twin(group, at, last_bits) { return true }
    }
  }

  false
}

// Each value moves by a different amount, so that two that were stuck together end up apart.
fn loosened(standard: Standard, group: Group, shift: F64) -> Group {
  claim result.kind == group.kind

  region = Region(standard.margin)
  var inner = region.inner(group)
  for at, edit value in inner.values[..group.kind.value_count] {
    if is_stuck(standard, group, at) {
      value += shift * edge_spacing(standard) * (1.0 + 0.5 * F64(at))
    }
  }

  region.settled(inner)
}

// Returns none if no group may be stuck, or loosening doesn't help.
pub fn solve_loosened(standard: Standard, basis: Symmetric, groups: [Group]) -> Rule? {
  claim if result is some(rule) {
    rule.shape == standard.shape
      and rule.degree == standard.degree
      and rule.margin == standard.margin
      and shapes.kinds_of(rule.groups) == shapes.kinds_of(groups)
  }

  if not groups.any(group => may_be_stuck(standard, group)) { return none }
  for shift in shifts {
    start = groups.map(group => loosened(standard, group, shift))
    solved = solver.solve(basis, start, standard.margin)
    return standard.accept(spacing.separated(solved)) catch _ { continue }
  }

  none
}
