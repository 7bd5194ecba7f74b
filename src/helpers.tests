// What the tests of several modules share.
import printf
import random
import ./acceptance { Standard, default_margin }
import ./shapes { Degree, Group, Point, Shape }
import ./symmetric

// With this many places, any number from 1e-14 up reads back as itself.
pub const exact_places = 30

pub fn default_standard(shape: Shape, degree: Degree) -> Standard {
  Standard(shape, degree, default_margin)
}

// Returns the points as a paper would print them, a row to a line.
pub fn typed(shape: Shape, points: [Point], places: Size) -> Text {
  points
    .map(point => {
      numbers = point.position(shape) + [point.weight]
      numbers.map(number => printf.format_double(number, 'f', places)).join(" ")
    })
    .join("\n")
}

pub fn typed_exactly(shape: Shape, points: [Point]) -> Text { typed(shape, points, exact_places) }

// Returns a triangle's group at (a, a, 1 - 2a).
pub fn on_medians(a: F64, weight: F64) -> Group {
  Group { kind: :s21, values: [a, 1.0 - 2.0 * a, 0.0, 0.0], weight }
}

// Returns a group of each kind, at a random place and with a random weight.
pub fn inexact_groups(shape: Shape, edit rng: random.Rng) -> List<Group> {
  shape.kinds().map(kind => {
    place = symmetric.random_group(kind, edit rng)
    Group { ..place, weight: 0.5 * rng.float() / F64(kind.size) }
  })
}

pub fn factorial(n: Int) -> F64 {
  if n == 0 { 1.0 } else { F64(n) * factorial(n - 1) }
}
