// What a rule has to meet to be accepted. The search only proposes groups, and `Standard.accept` is
// the one way to make a Rule of them.
import ./monomials { Monomials }
import ./orthonormal { Orthonormal }
import ./shapes { Coordinates, Degree, Group, Point, Shape }

pub const tolerance = 1e-12

// The least that a barycentric coordinate may be.
pub type Margin = F64 where 0.0 <= it <= 0.2

// This is large enough that a point stays inside when it's mapped to a real element and rounded.
pub const default_margin = 1e-9

// The polynomials that must integrate correctly, and how far the points must keep from the faces.
pub type Standard {
  pub readonly shape: Shape,
  pub readonly degree: Degree,
  pub readonly margin: Margin,
  monomials: Monomials,
  orthonormal: Orthonormal,
}
  claim @monomials.degree == @degree and @orthonormal.degree == @degree
  claim identical(@monomials, Monomials(@shape, @degree))
  claim identical(@orthonormal, Orthonormal(@shape, @degree))

pub fn Standard.new(shape: Shape, degree: Degree, margin: Margin) -> Standard {
  Standard {
    shape,
    degree,
    margin,
    monomials: Monomials(shape, degree),
    orthonormal: Orthonormal(shape, degree),
  }
}

// Each list of errors has one for each degree, from 0.
pub type Rule {
  pub readonly shape: Shape,
  pub readonly degree: Degree,
  pub readonly margin: Margin,
  pub readonly groups: List<Group>,
  pub readonly points: List<Point>,
  pub readonly monomial_errors: List<F64>,
  pub readonly orthonormal_errors: List<F64>,
}
  // Groups are whole, and belong to this shape.
  claim every group in @groups { group.kind.shape == @shape }
  claim shapes.are_points_of(@groups, @points)
  claim identical(@points, shapes.points_of(@groups))
  claim @points.size == shapes.kinds_of(@groups).sum(kind => kind.size)

  // Weights are positive, and points are strictly inside.
  claim every point in @points { point.weight > 0.0 }
  claim every point in @points { is_strictly_inside(@shape, point.coordinates) }
  claim every point in @points { keeps_its_distance(@shape, @margin, point.coordinates) }

  // No two points have the same x, y and z.
  claim have_different_places(@points)

  // The errors are those of these very points, and all of them pass.
  claim identical(@monomial_errors, Monomials(@shape, @degree).errors(@points))
  claim identical(@orthonormal_errors, Orthonormal(@shape, @degree).errors(@points))
  claim @monomial_errors.size == @degree + 1 and @orthonormal_errors.size == @degree + 1
  claim every error in @monomial_errors { error <= 1e-12 }
  claim every error in @orthonormal_errors { error <= 1e-12 }

// True if the rule was accepted for the standard's shape, degree and margin.
pub spec fn Rule.meets(self, standard: Standard) -> Bool {
  @shape == standard.shape and @degree == standard.degree and @margin == standard.margin
}

// Every symmetry of the shape carries each point to one of the same weight. Both measures of error
// skip polynomials on the strength of that.
pub proof fn rule_is_symmetric(rule: Rule, point: Point, image: Point) {
  require any listed in rule.points { identical(listed, point) }
  require shapes.is_reordering(rule.shape, image.coordinates, point.coordinates)
  require identical(image.weight, point.weight)

  claim any listed in rule.points { identical(listed, image) }
}

// The coordinates that the Groups table shows keep the margin, as the points do.
pub proof fn groups_keep_the_margin(rule: Rule, index: Size) {
  require index < rule.groups.size

  claim keeps_its_distance(rule.shape, rule.margin, rule.groups[index].coordinates())

  group = rule.groups[index]
  prove group.has(Point { coordinates: group.coordinates(), weight: group.weight })
}

// Returns the largest of the rule's errors, of either sort.
pub fn Rule.error(self) -> F64 {
  claim every error in @monomial_errors { error <= result }
  claim every error in @orthonormal_errors { error <= result }
  claim @monomial_errors.has(result) or @orthonormal_errors.has(result)

  (@monomial_errors + @orthonormal_errors).max() else panic("degree 0 is always measured")
}

// Returns the smallest barycentric coordinate of any point.
pub fn Rule.clearance(self) -> F64 {
  claim every point in @points {
    every corner in 0..@shape.corners { result <= point.coordinates[corner] }
  }

  claim any point in @points {
    any corner in 0..@shape.corners { result == point.coordinates[corner] }
  }

  @points.flat_map(point => copy point.coordinates[..@shape.corners]).min()
    else panic("an empty rule isn't exact")
}

// The test that a simulation code would make, on the x, y and z that it's given.
spec fn is_strictly_inside(shape: Shape, at: Coordinates) -> Bool {
  (x, y, z) = (at[1], at[2], at[3])
  match shape {
    :triangle => x > 0.0 and y > 0.0 and x + y < 1.0
    :tetrahedron => x > 0.0 and y > 0.0 and z > 0.0 and x + y + z < 1.0
  }
}

spec fn keeps_its_distance(shape: Shape, margin: F64, at: Coordinates) -> Bool {
  at[0] >= margin
    and at[1] >= margin
    and at[2] >= margin
    and (if shape is :triangle { at[3] == 0.0 } else { at[3] >= margin })
    and (at[0] + at[1] + at[2] + at[3] - 1.0).abs() <= 1e-15
}

spec fn have_different_places(points: [Point]) -> Bool {
  points.all_distinct(point => (point.coordinates[1], point.coordinates[2], point.coordinates[3]))
}

// A margin of 0 doesn't see to this, and nor does one so small that x + y + z can round to 1.
pub fn is_off_the_faces(shape: Shape, at: Coordinates) -> Bool {
  at[1] > 0.0
    and at[2] > 0.0
    and (shape is :triangle or at[3] > 0.0)
    and at[1] + at[2] + at[3] < 1.0
}

fn is_well_inside(shape: Shape, margin: Margin, at: Coordinates) -> Bool {
  claim if result {
    is_strictly_inside(shape, at) and keeps_its_distance(shape, margin, at)
  }

  is_fourth_valid = match shape {
    :triangle => at[3] == 0.0
    :tetrahedron => margin <= at[3] <= 1.0
  }

  margin <= at[0] <= 1.0
    and margin <= at[1] <= 1.0
    and margin <= at[2] <= 1.0
    and is_fourth_valid
    and is_off_the_faces(shape, at)
    and (at[0] + at[1] + at[2] + at[3] - 1.0).abs() <= 1e-15
}

fn are_distinct(points: [Point]) -> Bool {
  claim if result and every point in points {
    point.coordinates[1] > 0.0 and point.coordinates[2] > 0.0 and point.coordinates[3] >= 0.0
  } {
    have_different_places(points)
  }

  Set.of(points.map(point => point.position_bits())).size == points.size
}

pub type Flaw = wrong_shape | weight_not_positive | not_inside | repeated_point | inexact

pub fn Standard.accept(self, take groups: List<Group>) -> Rule {
  claim if succeeds { result.meets(self) }
  claim if succeeds { identical(result.groups, old groups) }

  // Each test asks for what's good, so that a NaN fails it.
  if not groups.all(group => group.kind.shape == @shape) { fail Flaw.wrong_shape }
  points = shapes.points_of(groups)
  if not points.all(point => point.weight > 0.0) { fail Flaw.weight_not_positive }
  if not points.all(point => is_well_inside(@shape, @margin, point.coordinates)) {
    fail Flaw.not_inside
  }

  if not are_distinct(points) { fail Flaw.repeated_point }

  monomial_errors = @monomials.errors(points)
  orthonormal_errors = @orthonormal.errors(points)
  if not monomial_errors.all(error => error <= tolerance) { fail Flaw.inexact }
  if not orthonormal_errors.all(error => error <= tolerance) { fail Flaw.inexact }

  Rule {
    shape: @shape,
    degree: @degree,
    margin: @margin,
    groups,
    points,
    monomial_errors,
    orthonormal_errors,
  }
}
