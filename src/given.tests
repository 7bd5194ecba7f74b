import random
import ./acceptance { default_margin }
import ./elimination
import ./helpers { default_standard, exact_places, inexact_groups, typed, typed_exactly }
import ./published
import ./reading
import ./shapes { Degree, Shape }

fn start_from(
  shape: Shape,
  degree: Degree,
  contents: Str,
  margin: acceptance.Margin = default_margin,
) -> Start {
  table = Table(shape, reading.rows_in(shape, contents, margin))
  start(Standard(shape, degree, margin), Symmetric(shape, degree), table)
}

fn numbers_of(shape: Shape, point: Point) -> List<F64> { point.position(shape) + [point.weight] }

test "numbers that pass aren't changed, at their own degree or a lower one" {
  shape = each(Shape.all)
  groups = published.of_degree_5(shape)
  begun = start_from(shape, each(5, 2), typed_exactly(shape, shapes.points_of(groups)))
  expect begun.adjustment is none and begun.rule.groups == groups
}

test "a rounded rule gets its digits back, and the adjustment is the largest change to a row" (
  shape: Shape,
  seed: u8,
) {
  var points = shapes.points_of(published.of_degree_5(shape)), rng = random.new(seed)
  rng.shuffle(edit points)
  scale = each(1.0, 1.0005, 1.0 / F64(shape.per_cube))
  scaled = points.map(point => Point { ..point, weight: scale * point.weight })
  contents = typed(shape, scaled, each(8, 9, 11))
  begun = start_from(shape, 5, contents)
  expect begun.rule.points.size == points.size

  var largest = 0.0
  for index, line in contents.lines() {
    var row = line.words().map(word => word.to_float() else panic("that's not a number"))
    if scale < 1.0 { row[shape.corners - 1] *= F64(shape.per_cube) }
    solved = begun.rule.points.first_where(point => change(point, points[index]) < 1e-13)
      else panic("a published point is missing")
    for at, number in numbers_of(shape, solved) { largest = max(largest, (number - row[at]).abs()) }
  }

  expect begun.adjustment == largest and largest > 0.0
}

test "a table that's a bit short of symmetric is adjusted, though its groups would pass" {
  third = "0.3333333333333333"
  contents = "0.25 0.25 {third}\n0.25 0.5 {third}\n0.5000000000000001 0.25 {third}"
  expect start_from(:triangle, 1, contents).adjustment is some(moved) and 0.0 < moved < 1e-15
}

test "a group that's just at the margin passes, or is solved inside it" {
  third = "0.3333333333333333"
  rest = "1e-9 1e-9 {third}\n1e-9 0.999999998 {third}\n"
  expect start_from(:triangle, 1, rest + "0.999999998 1e-9 {third}").adjustment is none

  // The first coordinates round to less than the margin, and the rule is exact with no step.
  last_row = "0.999999998 1e-9 0.33333333333333337"
  expect start_from(:triangle, 1, rest + last_row).adjustment is some(moved) and moved < 1e-11
}

test "a rounded rule is solved again, though its only solution is all but at the margin" {
  // The smallest coordinate is 0.05971587178976982.
  (places, margin) = each((10, 0.0597158717), (13, 0.0597158717897), (14, 0.05971587178976))
  contents = typed(:triangle, shapes.points_of(published.radon()), places)
  begun = start_from(:triangle, 5, contents, margin)
  expect begun.adjustment is some(moved) and moved < 1e-10 and begun.rule.clearance() >= margin
}

test "a rule whose rows meet the margin is refused if its solution doesn't" {
  rows = "0.17 0.17 0.3333\n0.17 0.66 0.3333\n0.66 0.17 0.3333"
  expect start_from(:triangle, 2, rows, 0.166).rule.clearance().is_near(1.0 / 6.0, 1e-15)
  expect start_from(:triangle, 2, rows, 0.167) fails Refusal.unsolved(2)
}

test "a graded rule that's solved again isn't pushed out to the default margin" {
  rows = "1e-11 1e-11 0.3333\n1e-11 0.99999999998 0.3333\n0.99999999998 1e-11 0.3333"
  expect start_from(:triangle, 1, rows, each(0.0, 1e-12, 1e-11)).rule
    .clearance()
    .is_near(1e-11, 1e-13)
}

test "groups that can't reach the degree are refused" {
  contents = typed(:triangle, shapes.points_of(published.radon()), each(9, exact_places))
  expect start_from(:triangle, 6, contents) fails Refusal.unsolved(6)
}

// Returns a table whose rows are each within a few bits of one of the groups' points, as a script
// would write it. A group may be split into a larger kind, and may get twins.
fn blurred(shape: Shape, groups: [shapes.Group], weight_factor: F64, edit rng: random.Rng) -> Text {
  var points = List<Point>()
  for group in groups {
    var added = List<Point>()
    for _ in 0..=rng.below(3) {
      var first = Point { coordinates: group.coordinates(), weight: group.weight }
      for edit value in first.coordinates[..shape.corners] {
        value = F64.from_bits(value.bits() + u64(rng.below(3)) - 1)
      }

      twin = shapes.Group.through(shape, first).points()
      if twin.all(new => added.all(had => new.position(shape) != had.position(shape))) {
        added.append(twin)
      }
    }

    weight = weight_factor * group.total_weight() / F64(added.size)
    points.append(added.map(point => Point { ..point, weight }))
  }

  typed_exactly(shape, points)
}

test "a table that's right but for its last bits and its weights' sum is only adjusted by that" (
  shape: Shape,
  seed: u16,
) {
  var rng = random.new(seed)
  contents = blurred(shape, published.of_degree_5(shape), 1.0 + 1e-9, edit rng)
  margin = each(1e-9, 0.0, 0.04)
  expect start_from(shape, 5, contents, margin).adjustment is some(moved) and moved < 1e-9
}

// Any one group is a rule of degree 1.
test "no group is kept for the sake of another's last bits" (shape: Shape, seed: u16) {
  var rng = random.new(seed)
  var groups = inexact_groups(shape, edit rng)
  for edit group in groups { group.weight = 1.0 / F64(groups.size * group.kind.size) }
  if each(false, true) {  // These are all near the corners.
    for edit group in groups {
      group.values[group.kind.value_count - 1] *= 1e3
      group.normalize()
    }
  }

  contents = blurred(shape, groups, 1.0, edit rng)
  given = Table(shape, reading.rows_in(shape, contents, default_margin)).groups
  start = start_from(shape, 1, contents).rule
  done =
    elimination.eliminate(default_standard(shape, 1), Symmetric(shape, 1), start, :given(given))
  expect done.rule.groups.size == 1
}
