import ./helpers { default_standard }

type SmallDegree = Int where 0 <= it <= 7

test "the starting rule has every kind of group, and unknowns to spare" (
  shape: Shape,
  degree: SmallDegree,
  seed: u8,
) {
  basis = Symmetric(shape, degree)
  var rng = random.new(seed)
  rule =
    generous_rule(default_standard(shape, degree), basis, edit rng) else panic("no starting rule")
  expect shape.kinds().all(kind => rule.groups.any(group => group.kind == kind))
  expect rule.groups.sum(group => group.kind.value_count) >= 2 * basis.size()
}

test "there's no starting rule if the solver can't meet the standard" {
  var rng = random.new(1)
  expect generous_rule(default_standard(:triangle, 9), Symmetric(:triangle, 2), edit rng) is none
}

// At degree 2, no rule keeps further than 1/6 from a triangle's sides, or 0.1382 from a
// tetrahedron's faces.
test "there's a starting rule for a margin that's nearly the widest possible, and none past it" {
  (shape, nearly, past) = each((Shape.triangle, 0.1666, 0.1667), (Shape.tetrahedron, 0.138, 0.139))
  basis = Symmetric(shape, 2)
  var rng = random.new(each(0..4))
  expect generous_rule(Standard(shape, 2, nearly), basis, edit rng) is some(rule)
    and rule.clearance() >= nearly
  expect generous_rule(Standard(shape, 2, past), basis, edit rng) is none
}

test "each try has more groups than the last" {
  shape = each(Shape.all)
  basis = Symmetric(shape, each(0..=10))
  for failures in 1..6 {
    expect kinds_to_try(shape, basis, failures).size > kinds_to_try(shape, basis, failures - 1).size
  }
}
