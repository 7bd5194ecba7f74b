test "values that are pressed against a wide margin stay apart, and all but reach it" {
  margin = each(2e-9, 0.012, 0.2)
  var values = [0.0; 4]
  values[each(0..4)] = 1.0
  group = Region(margin).settled(Group { kind: :s1111, values, weight: 1.0 })
  expect Set.of(group.values.map(value => value.bits())).size == 4
  expect group.values.count(value => margin < value <= margin + 1.1e-14) == 3
}
