// The solver's steps shrink to nothing at the margin, so a value that starts there stays there,
// even if the solution is far away. Nor can it part two values that are all but equal, since by
// symmetry it makes no odds which is the larger. Such values are stuck, and this moves them to
// where the solver can work on them.
import ./acceptance { Standard }
import ./region { Region }
import ./shapes { Group }

// Both of these are in units of `edge_spacing`, and were tuned on degrees 1 to 13. A value within
// `nearness` of the margin may be stuck, and the shifts are tried in turn.
const nearness = 0.01
pub const shifts = [0.02, 0.2, 2.0]

const stuck_gap = 1e-7  // Two values that are this close may be stuck together.

// Returns about how far from a face a rule of this degree has its outermost points.
fn edge_spacing(standard: Standard) -> F64 { 1.0 / F64(standard.degree + 1).powi(2) }

// True if the solver may be unable to move this one of the group's values.
fn is_stuck(standard: Standard, group: Group, at: Size) -> Bool {
  group.values[at] - standard.margin < nearness * edge_spacing(standard)
    or group.has_twin(at, stuck_gap)
}

pub fn have_stuck_value(standard: Standard, groups: [Group]) -> Bool {
  for group in groups {
    for at in 0..group.kind.value_count {
      if is_stuck(standard, group, at) { return true }
    }
  }

  false
}

// Each value moves by a different amount, so that two that were stuck together end up apart.
pub fn loosened(standard: Standard, group: Group, shift: F64) -> Group {
  claim result.kind == group.kind

  region = Region(standard.margin)
  var inner = region.inner(group)
  for at, edit value in inner.values[..group.kind.value_count] {
    if is_stuck(standard, group, at) {
      value += shift * edge_spacing(standard) * (1.0 + 0.5 * F64(at))
    }
  }

  region.settled(inner)
}
