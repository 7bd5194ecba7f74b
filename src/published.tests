// Two classical rules of degree 5, for the other tests to use as a reference.
import ./shapes { Group, Shape }

// Radon's 7 points on the triangle.
pub fn radon() -> List<Group> {
  root = F64(15).sqrt()
  (near, far) = ((6.0 - root) / 21.0, (6.0 + root) / 21.0)
  [
    Group { kind: :s3, values: [1.0 / 3.0, 0.0, 0.0, 0.0], weight: 9.0 / 40.0 },
    Group {
      kind: :s21,
      values: [near, 1.0 - 2.0 * near, 0.0, 0.0],
      weight: (155.0 - root) / 1200.0,
    },
    Group { kind: :s21, values: [far, 1.0 - 2.0 * far, 0.0, 0.0], weight: (155.0 + root) / 1200.0 },
  ]
}

// Walkington's 14 points on the tetrahedron.
pub fn walkington() -> List<Group> {
  (a, b, c) = (0.3108859192633006, 0.09273525031089123, 0.04550370412564965)
  [
    Group { kind: :s31, values: [a, 1.0 - 3.0 * a, 0.0, 0.0], weight: 0.11268792571801585 },
    Group { kind: :s31, values: [b, 1.0 - 3.0 * b, 0.0, 0.0], weight: 0.07349304311636195 },
    Group { kind: :s22, values: [c, 0.5 - c, 0.0, 0.0], weight: 0.042546020777081466 },
  ]
}

pub fn of_degree_5(shape: Shape) -> List<Group> {
  match shape {
    :triangle => radon()
    :tetrahedron => walkington()
  }
}
