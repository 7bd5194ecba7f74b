// Groups that have a solution can still be refused, if solving rounds two points to one place or
// can't move a stuck value. To repair them is to part those points, and to loosen those values.
//
// A given table that has to be solved always gets repairs. `elimination.efforts` says when a
// removal does.
import ./acceptance { Rule, Standard }
import ./loosening
import ./parting
import ./region { Region }
import ./shapes { Group }
import ./solver
import ./symmetric { Symmetric }

// Values that are this close differ only in their last bits.
const last_bits = 1e-14

fn are_alike(a: Group, b: Group) -> Bool {
  (first, second) = (shapes.sorted(a.coordinates()), shapes.sorted(b.coordinates()))
  [0, 1, 2, 3].all(at => first[at].is_near(second[at], last_bits))
}

// True if two groups, or two of a group's values, differ only in their last bits, or if a value is
// nearer to the margin than the solver leaves one. A found rule often has a stuck value, but it's
// seldom degenerate.
pub fn are_degenerate(standard: Standard, groups: [Group]) -> Bool {
  least = standard.margin + Region(standard.margin).least_gap(standard.shape)
  for index, group in groups {
    if groups[..index].any(earlier => are_alike(earlier, group)) { return true }
    for at, value in group.values[..group.kind.value_count] {
      if value < least or group.has_twin(at, last_bits) { return true }
    }
  }

  false
}

fn accept_parted(standard: Standard, take solved: List<Group>) -> Rule? {
  standard.accept(parting.parted(solved)) catch _ { none }
}

// Returns a rule of `solved`, which is what the solver made of the groups. If that's refused even
// with its points parted, the groups are loosened and solved again.
pub fn rule_from(
  standard: Standard,
  basis: Symmetric,
  groups: [Group],
  take solved: List<Group>,
) -> Rule? {
  proved require shapes.kinds_of(solved) == shapes.kinds_of(groups)

  claim if result is some(rule) {
    rule.meets(standard) and shapes.kinds_of(rule.groups) == shapes.kinds_of(groups)
  }

  if accept_parted(standard, solved) is some(rule) { return rule }
  if not loosening.have_stuck_value(standard, groups) { return none }
  for shift in loosening.shifts {
    start = groups.map(group => loosening.loosened(standard, group, shift))
    return accept_parted(standard, solver.solve(basis, start, standard.margin)) else continue
  }

  none
}
