// Rules for the other tests to use: two classical ones of degree 5 as a reference, and poor ones.
import printf
import random
import ./shapes { Group, Point, Shape }
import ./symmetric

// Radon's 7 points on the triangle.
pub fn radon() -> List<Group> {
  root = F64(15).sqrt()
  (near, far) = ((6.0 - root) / 21.0, (6.0 + root) / 21.0)
  [
    Group { kind: :s3, values: [1.0 / 3.0, 0.0, 0.0, 0.0], weight: 9.0 / 40.0 },
    Group {
      kind: :s21,
      values: [near, 1.0 - 2.0 * near, 0.0, 0.0],
      weight: (155.0 - root) / 1200.0,
    },
    Group { kind: :s21, values: [far, 1.0 - 2.0 * far, 0.0, 0.0], weight: (155.0 + root) / 1200.0 },
  ]
}

// Walkington's 14 points on the tetrahedron.
pub fn walkington() -> List<Group> {
  (a, b, c) = (0.3108859192633006, 0.09273525031089123, 0.04550370412564965)
  [
    Group { kind: :s31, values: [a, 1.0 - 3.0 * a, 0.0, 0.0], weight: 0.11268792571801585 },
    Group { kind: :s31, values: [b, 1.0 - 3.0 * b, 0.0, 0.0], weight: 0.07349304311636195 },
    Group { kind: :s22, values: [c, 0.5 - c, 0.0, 0.0], weight: 0.042546020777081466 },
  ]
}

pub fn of_degree_5(shape: Shape) -> List<Group> {
  match shape {
    :triangle => radon()
    :tetrahedron => walkington()
  }
}

// Returns a group of each kind, at a random place and with a random weight.
pub fn inexact(shape: Shape, edit rng: random.Rng) -> List<Group> {
  shape.kinds().map(kind => {
    place = symmetric.random_group(kind, edit rng)
    Group { ..place, weight: 0.5 * rng.float() / F64(kind.size) }
  })
}

// Returns the points as a paper would print them, a row to a line.
pub fn typed(shape: Shape, points: [Point], places: Size) -> Text {
  points
    .map(point => {
      numbers = point.position(shape) + [point.weight]
      numbers.map(number => printf.format_double(number, 'f', places)).join(" ")
    })
    .join("\n")
}
