// The part of the shape that the search works in, which is a smaller shape with the same center. A
// group's inner values are its barycentric coordinates in that, so they're 0 at a wide margin, and
// the solver approaches the margin just as it would a face.
import ./acceptance { Margin, default_margin }
import ./shapes { Group, Shape }

// An inner value this far past the margin can't be rounded under it or onto a face, even when it's
// worked out as 1 - x - y - z. More would shut out a rule that has a point just at the margin.
const slack = 2e-15

// Next to a wide margin there are few doubles to choose from. So each of a group's values stops at
// its own distance, or two that are pressed against it would round to one, and repeat points.
const staggered_slack = [slack, 1.5 * slack, 2.0 * slack, 2.5 * slack]

// Values bounce off this multiple of a narrow margin, so that normalizing their group can't take
// them under the margin itself. Any factor a little over 1 would do, but another would change the
// reports. Where the margin is so small that this leaves less than `slack`, that's used instead.
const narrow_headroom = 1.001

// `inset` is the barycentric coordinate of the region's faces, and `least` is the smallest that the
// solver may leave each of a group's inner values.
pub type Region { inset: F64, least: [F64; 4] }

// Points seldom reach a margin as narrow as the default. So the region is then the whole shape, and
// they just bounce off the margin.
pub fn Region.new(margin: Margin) -> Region {
  if margin > default_margin { return Region { inset: margin, least: staggered_slack } }
  Region { inset: 0.0, least: [max(narrow_headroom * margin, margin + slack); 4] }
}

// Returns the length of the region's edges, as a share of the shape's.
pub fn Region.scale(self, shape: Shape) -> F64 { 1.0 - F64(shape.corners) * @inset }

// The solver leaves no coordinate this close to the margin, even after rounding.
pub fn Region.least_gap(self, shape: Shape) -> F64 { @scale(shape) * slack / 2.0 }

pub fn Region.inner(self, take group: Group) -> Group {
  claim result.kind == (old group).kind

  scale = @scale(group.kind.shape)
  for edit value in group.values[..group.kind.value_count] { value = (value - @inset) / scale }
  group
}

// Undoes `inner`.
pub fn Region.outer(self, take group: Group) -> Group {
  claim result.kind == (old group).kind

  scale = @scale(group.kind.shape)
  for edit value in group.values[..group.kind.value_count] { value = @inset + scale * value }
  group
}

// Returns the group for some inner values that needn't add up to 1. It reflects any that's too
// small for the standard, which would refuse the whole rule for it. Clamping could make two of a
// group's values equal, and so repeat its points.
pub fn Region.settled(self, take group: Group) -> Group {
  claim result.kind == (old group).kind

  total = group.coordinates().sum()
  for at, edit value in group.values[..group.kind.value_count] {
    least = @least[at] * total
    if value < least { value = 2.0 * least - value }
  }

  group.normalize()
  @outer(group)
}
