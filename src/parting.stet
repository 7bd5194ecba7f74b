// Moves groups by a few bits, to part the points that solving has rounded to one place.
import ./shapes { Group, Kind, PositionBits }

// This is the gap between the doubles just under 1, so it moves any coordinate.
const step = F64.epsilon() / 2.0

// A group that had to move further than this many steps would spoil the rule.
const most_steps = 1000

fn positions_of(group: Group) -> List<PositionBits> {
  group.points().map(point => point.position_bits())
}

// Raises each value by a different amount, at the cost of the largest. So the coordinates still add
// up to 1, and none that's at the margin goes under it.
fn nudged(take group: Group, steps: Size) -> Group {
  claim result.kind == (old group).kind

  kind = group.kind
  if kind.value_count == 1 {
    // The centroid can only be rounded another way, so it goes up and down in turn.
    (bits, away) = (group.values[0].bits(), u64(steps.ceil_div(2)))
    group.values[0] = F64.from_bits(if steps % 2 == 1 { bits + away } else { bits - away })
    return group
  }

  largest =
    group.values[..kind.value_count].find_max_by(value => value) else panic("a group has values")
  for at in 0..kind.value_count {
    if at == largest { continue }
    rise = step * F64(steps * (at + 1))
    group.values[at] += rise
    group.values[largest] -= rise * F64(kind.repeats(at)) / F64(kind.repeats(largest))
  }

  group
}

// Returns the group with the least nudge that gives each of its points a place of its own. If none
// does, the standard will refuse it.
fn clear_of(taken: Set<PositionBits>, group: Group) -> Group {
  claim result.kind == group.kind

  for steps in 0..=most_steps {
    moved = nudged(group, steps)
    positions = positions_of(moved)
    if Set.of(positions).size == positions.size
        and not positions.any(position => taken.has(position)) {
      return moved
    }
  }

  group
}

// Points that differ only in their last bits can be rounded to one place, whether they're in one
// group or in two. This parts them again, and changes nothing if no point is repeated.
pub fn parted(take groups: List<Group>) -> List<Group> {
  claim shapes.kinds_of(result) == shapes.kinds_of(old groups)

  var taken = Set<PositionBits>()
  for kind in Kind.all {  // The centroid is first, since it has the least room to move.
    for edit group in groups {
      if group.kind != kind { continue }
      group = clear_of(taken, group)
      taken.extend(positions_of(group))
    }
  }

  groups
}
