fn sample(kind: Kind) -> Group { Group { kind, values: [1.0, 2.0, 4.0, 8.0], weight: 0.5 } }

test "a group lists each order of its coordinates" {
  expect sample(:s21).points().map(point => point.coordinates)
    == [[1.0, 1.0, 2.0, 0.0], [1.0, 2.0, 1.0, 0.0], [2.0, 1.0, 1.0, 0.0]]
}

test "a group has as many different points as its kind says" {
  kind = each(Kind.all)
  points = sample(kind).points()
  expect points.size == kind.size
  expect points.all(point => points.count(other => other == point) == 1)
  expect Set.of(kind.pattern.bytes).size == kind.value_count
}

test "swapping two corners carries a group onto itself" {
  kind = each(Kind.all)
  points = sample(kind).points()
  for point in points {
    for corner in 1..kind.shape.corners {
      var mirrored = copy point
      mirrored.coordinates.swap(0, corner)
      expect points.has(mirrored)
    }
  }
}

test "normalized coordinates add up to 1" {
  var group = sample(each(Kind.all))
  group.normalize()
  expect group.points().all(point => point.coordinates.sum().is_near(1.0, 1e-15))
}

test "a group is found again from any of its points, and from its first with the same values" {
  kind = each(Kind.all)
  var group = Group { kind, values: [0.0; 4], weight: 0.5 }
  for at in 0..kind.value_count { group.values[at] = [0.2, 0.1, 0.4, 0.3][at] }
  points = group.points()
  expect Group.through(kind.shape, points[0]) == group
  for point in points {
    again = Group.through(kind.shape, point)
    expect again.kind == kind and points.all(each => again.points().has(each))
  }
}

test "a rule needs a point for each monomial of up to half its degree" {
  (shape, degree) = (each(Shape.all), each(0, 1, 2, 3, 10, 101, 500))
  var monomials = 0
  for a in 0..=degree / 2 {
    for b in 0..=degree / 2 - a {
      monomials += if shape is :triangle { 1 } else { degree / 2 - a - b + 1 }
    }
  }

  expect shape.fewest_points(degree) == monomials
}
