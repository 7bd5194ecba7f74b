import ./helpers { default_standard }
import ./shapes { Group, Shape }

fn crowded_among(shape: Shape, places: [Coordinates]) -> Size? {
  var groups = places.map(coordinates => Group.through(shape, Point { coordinates, weight: 1.0 }))
  points = F64(shapes.points_of(groups).size)
  for edit group in groups { group.weight /= points }
  first_crowded_group(default_standard(shape, 1).accept(groups))
}

test "of two groups whose points all but coincide, the earlier is named" {
  (gap, expected) = each((9.9e-6, some(1)), (1.01e-5, none))
  places = [
    [0.2, 0.2, 0.6, 0.0],
    [0.1, 0.2, 0.7, 0.0],
    [0.1, 0.3, 0.6, 0.0],
    [0.1 + gap, 0.2 - gap, 0.7, 0.0],
  ]
  expect crowded_among(:triangle, places) == expected
}

test "only x, y and z have to be close, and all of them do" {
  base = [0.1, 0.2, 0.3, 0.4]
  expect crowded_among(:tetrahedron, [base, [0.099973, 0.200009, 0.300009, 0.400009]]) == 0
  expect crowded_among(:tetrahedron, [base, [0.1, 0.2, 0.300011, 0.399989]]) is none
}
