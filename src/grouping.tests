import random
import ./acceptance { default_margin }
import ./helpers { typed, typed_exactly }

fn table_of(shape: Shape, contents: Str) -> Table {
  Table(shape, reading.rows_in(shape, contents, default_margin))
}

// Returns a group of each kind, with weights that add up to 1, and no two numbers close.
fn spread_out(shape: Shape) -> List<Group> {
  shape.kinds().map(kind => {
    var group = Group { kind, values: [0.0; 4], weight: 1.0 / F64(kind.size * shape.kinds().size) }
    for at in 0..kind.value_count { group.values[at] = F64([7, 2, 23, 11][at]).sqrt() }
    group.normalize()
    group
  })
}

fn shuffled_points(groups: [Group], seed: u8) -> List<Point> {
  var points = shapes.points_of(groups), rng = random.new(seed)
  rng.shuffle(edit points)
  points
}

fn kinds_in(groups: [Group]) -> List<shapes.Kind> { groups.map(group => group.kind) }

test "rounded rows in any order become one point each, in groups as they first appear" (
  shape: Shape,
  seed: u8,
) {
  points = shuffled_points(spread_out(shape), seed)
  given = table_of(shape, typed(shape, points, places: 9))

  var kinds = List<shapes.Kind>()
  for point in points { kinds.push_unique(Group.through(shape, point).kind) }
  expect kinds_in(given.groups) == kinds

  expect given.sources.sorted() == List.filled_by(points.size, index => index)
  for at, point in shapes.points_of(given.groups) {
    source = points[given.sources[at]]
    expect gap(point.coordinates, source.coordinates) < 2e-9
    expect point.weight.is_near(source.weight, 1e-9)
  }
}

test "a point that's missing, repeated, moved or of another weight is refused, in its group" (
  shape: Shape,
  seed: u8,
) {
  var points = shuffled_points(spread_out(shape), seed)
  at = points.find_where(point => Group.through(shape, point).kind.size > 1) else panic("no group")
  var kinds = points.map(point => Group.through(shape, point).kind)
  (kind, weight) = (kinds[at], points[at].weight)
  (damage, expected) = each(
    ("drop", refusal.Asymmetry.missing),
    ("move", refusal.Asymmetry.missing),
    ("repeat", refusal.Asymmetry.repeated),
    ("weigh", refusal.Asymmetry.other_weight),
  )
  match damage {
    "drop" => {
      points.remove(at)
      kinds.remove(at)
    }
    "move" => points[at].coordinates[1] += 3e-7
    "repeat" => {
      points.push(points[at])
      kinds.push(kind)
    }
    else => points[at].weight = weight + 3e-7
  }

  total = points.sum(point => point.weight)
  for edit point in points { point.weight /= total }
  _ = table_of(shape, typed(shape, points, places: each(9, 25))) catch refused {
    expect refused is :not_symmetric(line, flaw) and flaw == expected and kinds[line - 1] == kind
    return
  }

  panic("it wasn't refused")
}

test "a rule that can only be turned isn't symmetric" {
  expect table_of(:triangle, "0.1 0.3 0.3333\n0.3 0.6 0.3333\n0.6 0.1 0.3333") fails :not_symmetric(
    1,
    :missing,
  )
}

test "coordinates and weights count as equal up to 1e-7, and no further" {
  rest = "0.2 0.2 0.3333333\n0.2 0.6 0.3333333\n"
  expect kinds_in(table_of(:triangle, rest + "0.6000001 0.2 0.3333334").groups) == [:s21]
  expect table_of(:triangle, rest + "0.60000011 0.2 0.3333333") fails :not_symmetric(1, :missing)
  expect table_of(:triangle, rest + "0.6 0.2 0.33333341") fails :not_symmetric(1, :other_weight)
}

test "numbers that are only close through a third aren't equal, whichever comes first" (seed: u8) {
  var lines = each(
    ["0.2 0.2 0.33333325", "0.2 0.6 0.33333333", "0.6 0.2 0.33333341"],
    ["0.2 0.2 0.3333", "0.2 0.60000008 0.3333", "0.59999992 0.2 0.3333"],
  )
  var rng = random.new(seed)
  rng.shuffle(edit lines)
  expect table_of(:triangle, lines.join("\n")) fails :not_symmetric(_, _)
}

test "a group that's given twice is repeated, whatever its weights" {
  (first, second) = each(("0.1667", "0.1667"), ("0.1333", "0.2"))
  rows = "0.2 0.2 W\n0.2 0.6 W\n0.6 0.2 W\n"
  expect table_of(
    :triangle,
    rows.replace("W", first) + rows.replace("W", second),
  ) fails :not_symmetric(4, :repeated)
}

// A group within a few steps of the centroid. With so few values, groups often share some.
data Crowded { kind: u8, steps: [u8; 4] }

// Returns those of the groups that repeat no point, all of one weight.
fn crowded_groups(shape: Shape, wanted: [Crowded], step: F64) -> List<Group> {
  var groups = List<Group>(), places = List<List<F64>>()
  for crowded in [Crowded { kind: 0, steps: [0; 4] }] + wanted {
    kind = shape.kinds()[Int(crowded.kind) % shape.kinds().size]
    var group = Group { kind, values: [0.0; 4], weight: 1.0 }
    for at in 0..kind.value_count {
      group.values[at] = 1.0 / F64(shape.corners) + step * F64(Int(crowded.steps[at]) % 5 - 2)
    }

    added = group.points().map(point => copy point.position(shape))
    is_new = added.all(place => (places + added).count(other => other == place) == 1)
    if is_new and group.coordinates().sum().is_near(1.0, 1e-15) {
      groups.push(group)
      places.append(added)
    }
  }

  if groups.is_empty() { return spread_out(shape) }
  for edit group in groups { group.weight = 1.0 / F64(places.size) }
  groups
}

test "an exact table keeps its groups and its numbers, however close its points" (
  shape: Shape,
  wanted: List<Crowded>,
  seed: u8,
) {
  groups = crowded_groups(shape, wanted, step: each(F64.epsilon() / 4.0, 1e-12, 1e-8, 0.01))
  expect table_of(shape, typed_exactly(shape, shapes.points_of(groups))).groups == groups

  // In another order, rows that are only bits apart may make up other groups just as exactly.
  points = shuffled_points(groups, seed)
  given = table_of(shape, typed_exactly(shape, points))
  expect given.sources.sorted() == List.filled_by(points.size, index => index)
  for at, point in shapes.points_of(given.groups) {
    source = points[given.sources[at]]
    expect point.position(shape) == source.position(shape) and point.weight == source.weight
  }
}

test "a row that two groups could have goes to the one that leaves no row out" (seed: u8) {
  (a, next, b, other) = (0.25, 0.25 + F64.epsilon(), 0.5, 0.5 + F64.epsilon())
  groups = [
    Group { kind: :s111, values: [a, next, b, 0.0], weight: 1.0 / 9.0 },
    Group { kind: :s21, values: [a, other, 0.0, 0.0], weight: 1.0 / 9.0 },
  ]
  given = table_of(:triangle, typed_exactly(:triangle, shuffled_points(groups, seed)))
  expect given.groups.map(group => group.kind.size).sorted() == [3, 6]
}

test "close points are repeated ones, once a single row isn't exact" {
  near = "0.2 0.2 0.1666\n0.2 0.6 0.1666\n0.6 0.2 0.1666\n"
    + "0.20000001 0.20000001 0.1666\n0.20000001 0.59999998 0.1666\n0.59999998 0.20000001 0.1666"
  expect kinds_in(table_of(:triangle, near).groups) == [:s21, :s21]
  expect table_of(:triangle, near + "0001") fails :not_symmetric(4, :repeated)
}
