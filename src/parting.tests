import random
import ./acceptance { Standard }
import ./helpers { inexact_groups }
import ./shapes { Shape }

test "groups that repeat no point aren't changed" (shape: Shape, seed: u8) {
  var rng = random.new(seed)
  groups = inexact_groups(shape, edit rng)
  expect parted(groups) == groups
}

test "groups that are all at the centroid, or all at the margin, are parted by a few bits" (
  shape: Shape,
  copies: [Bool; 12],
) {
  (margin, kinds) = (0.125, shape.kinds())
  is_at_margin = each(false, true)
  var groups = List<Group>()
  for at, is_wanted in copies {
    kind = kinds[(at + 1) % kinds.size]
    if at > 0 and not is_wanted { continue }
    var values = [0.0; 4]
    values[..kind.value_count].fill(1.0 / F64(shape.corners))
    if is_at_margin and kind.value_count > 1 {
      values[..kind.value_count].fill(margin)
      values[1] += (1.0 - F64(shape.corners) * margin) / F64(kind.repeats(1))
    }

    groups.push(Group { kind, values, weight: 1.0 })
  }

  points = F64(shapes.points_of(groups).size)
  for edit group in groups { group.weight /= points }
  rule = Standard(shape, 1, margin).accept(parted(groups))
  for index, group in rule.groups {
    expect group.kind == groups[index].kind and group.weight == groups[index].weight
    for at, value in group.values { expect value.is_near(groups[index].values[at], 1e-13) }
  }
}
