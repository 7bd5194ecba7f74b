import ./published

test dimension {
  :triangle, 0     => 1
  :triangle, 5     => 5
  :triangle, 20    => 44
  :tetrahedron, 5  => 6
  :tetrahedron, 10 => 23
}

test "each polynomial has one value on all of a group's points" (seed: u8) {
  (shape, degree) = each((Shape.triangle, 16), (Shape.tetrahedron, 8))
  basis = Symmetric(shape, degree)
  var rng = random.new(seed)
  group = random_group(shape.general_kind(), edit rng)
  expected = basis.evaluate(group.coordinates())
  expect expected.size == dimension(shape, degree)
  expect expected[0][0].is_near(1.0, 1e-15)
  for point in group.points() {
    for number, jet in basis.evaluate(point.coordinates) {
      expect jet[0].is_near(expected[number][0], 1e-11)
    }
  }
}

test "a rule's error on these is its error on all polynomials" {
  shape = each(Shape.all)
  groups = published.of_degree_5(shape)
  basis = Symmetric(shape, 12)
  var misses = List.filled(basis.size(), 0.0)
  misses[0] = -1.0
  for group in groups {
    for number, jet in basis.evaluate(group.coordinates()) {
      misses[number] += F64(group.kind.size) * group.weight * jet[0]
    }
  }

  expected = Orthonormal(shape, 12).errors(shapes.points_of(groups))[12]
  expect math.dot(misses, misses).sqrt().is_near(expected, 1e-12)
}
