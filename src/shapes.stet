// The two shapes, and the ways that a group of points can be symmetric in them.
part proofs/orders

// The shape's area or volume is 1 / `per_cube`.
pub table Shape | corners: Int | per_cube: Int {
  triangle      | 3            | 2
  tetrahedron   | 4            | 6
}

// The limit is that of double precision: soon after it, a monomial's integral underflows.
pub type Degree = Int where 0 <= it <= 500

// A rule needs a point for each independent polynomial of half its degree. With fewer, one of those
// would be 0 at every point, and its square would seem to have an integral of 0.
pub fn Shape.fewest_points(self, degree: Degree) -> Size {
  half = degree / 2
  match self {
    :triangle => (half + 1) * (half + 2) / 2
    :tetrahedron => (half + 1) * (half + 2) * (half + 3) / 6
  }
}

// Barycentric coordinates, one for each corner. In a triangle, the fourth is 0.
pub type Coordinates = [F64; 4]

// Returns the coordinates from the smallest up, which is the same for all of a group's points.
pub fn sorted(take coordinates: Coordinates) -> Coordinates {
  coordinates.sort_by(value => value)
  coordinates
}

// A kind of group is named for how often its coordinates repeat, so s211 is (a, a, b, c). The
// pattern says which of a group's values each coordinate takes, and `size` is how many different
// orders it has.
pub table Kind | shape: Shape | size: Int | value_count: Int | pattern: Str {
  s3           | :triangle    | 1         | 1                | "aaa"
  s21          | :triangle    | 3         | 2                | "aab"
  s111         | :triangle    | 6         | 3                | "abc"
  s4           | :tetrahedron | 1         | 1                | "aaaa"
  s31          | :tetrahedron | 4         | 2                | "aaab"
  s22          | :tetrahedron | 6         | 2                | "aabb"
  s211         | :tetrahedron | 12        | 3                | "aabc"
  s1111        | :tetrahedron | 24        | 4                | "abcd"
}

// Returns the shape's kinds of group, from the smallest to the largest.
pub fn Shape.kinds(self) -> List<Kind> { Kind.all.filter(kind => kind.shape == self) }

// Returns the largest kind, whose points are on no mirror of the shape.
pub table Shape.general_kind(self) -> Kind {
  :triangle    => :s111
  :tetrahedron => :s1111
}

// Returns which of a group's values goes to this corner, in the group's first point.
fn Kind.value_at(self, corner: Int) -> Int { Int(@pattern[corner] - 'a') }

// Returns how many of a point's coordinates take this one of the group's values.
pub fn Kind.repeats(self, value: Int) -> Int {
  @pattern.bytes.count(letter => letter - 'a' == value)
}

// Returns every different order of a pattern's letters, which have to be sorted.
fn orders_of(pattern: Str) -> List<Text> {
  if pattern.is_empty() { return [""] }

  var orders = List<Text>()
  for at in 0..pattern.size {
    if at > 0 and pattern[at] == pattern[at - 1] { continue }
    for rest in orders_of("{pattern[..at]}{pattern[at + 1..]}") {
      orders.push("{pattern[at..at + 1]}{rest}")
    }
  }

  orders
}

const orders_by_kind: List<List<Text>> = Kind.all.map(kind => orders_of(kind.pattern))

pub data Point { coordinates: Coordinates, weight: F64 }

// Returns x, y and perhaps z, in the shape whose corners are the origin and the unit vectors.
pub fn Point.position(self, shape: Shape) -> [F64] { @coordinates[1..shape.corners] }

// A position as the key of a Map or a Set, which a float can't be.
pub data PositionBits { x: u64, y: u64, z: u64 }

// The first coordinate is left out, since it isn't printed with a point. A triangle's z has the
// same bits whether it's 0 or -0.
pub fn Point.position_bits(self) -> PositionBits {
  PositionBits {
    x: @coordinates[1].bits(),
    y: @coordinates[2].bits(),
    z: @coordinates[3].abs().bits(),
  }
}

// The points that the shape's symmetries carry into each other. They share one weight, which is
// each point's and not their total. Only the first `kind.value_count` values are used.
pub data Group { kind: Kind, values: [F64; 4], weight: F64 }

// Returns the group that has a point at exactly this place. Its values are the most repeated first,
// and otherwise in the place's order, so a group's first point gives that very group back.
pub fn Group.through(shape: Shape, point: Point) -> Group {
  place = point.coordinates[..shape.corners]
  var different = List<F64>()
  for value in place { different.push_unique(value) }
  different.sort_by(value => -place.count(other => other == value))

  var values = [0.0; 4]
  for at, value in different { values[at] = value }
  most_repeats = place.count(value => value == values[0])
  kind = shape.kinds()
      .first_where(kind => kind.value_count == different.size and kind.repeats(0) == most_repeats)
    else panic("each way for coordinates to repeat has a kind")
  Group { kind, values, weight: point.weight }
}

fn Group.coordinates_in(self, order: Str) -> Coordinates {
  claim identical(result, @place(order))

  var coordinates = [0.0; 4]
  for corner, letter in order.bytes { coordinates[corner] = @values[Int(letter - 'a')] }
  coordinates
}

// Returns the coordinates of the group's first point.
pub fn Group.coordinates(self) -> Coordinates { @coordinates_in(@kind.pattern) }

// True if one of the shape's symmetries carries one place to the other.
pub spec fn is_reordering(shape: Shape, a: Coordinates, b: Coordinates) -> Bool {
  is_permutation(a, b) and (shape is :tetrahedron or identical(a[3], b[3]))
}

pub fn Group.points(self) -> List<Point> {
  claim result.size == @kind.size
  claim every point in result { identical(point.weight, @weight) }

  // The points are all the orders of the group's coordinates, and nothing else.
  claim every point in result {
    is_reordering(@kind.shape, point.coordinates, @coordinates())
  }

  claim every at: Coordinates {
    if is_reordering(@kind.shape, at, @coordinates()) {
      any point in result { identical(point.coordinates, at) }
    }
  }

  proof rows_are_the_reorderings(self)
  orders_by_kind[Int(@kind)].map(order => Point {
    coordinates: @coordinates_in(order),
    weight: @weight,
  })
}

pub fn Group.total_weight(self) -> F64 { F64(@kind.size) * @weight }

// True if this one of the values is within `gap` of an earlier one, which puts the group all but on
// a mirror.
pub fn Group.has_twin(self, at: Size, gap: F64) -> Bool {
  @values[..at].any(earlier => earlier.is_near(@values[at], gap))
}

// Scales the values so that each point's coordinates add up to 1.
pub fn Group.normalize(edit self) {
  total = @coordinates().sum()
  for edit value in @values { value /= total }
}

// Returns how the first point moves as one value grows, and the group is normalized again.
pub fn Group.direction(self, value: Int) -> Coordinates {
  repeats = F64(@kind.repeats(value))
  var direction = @coordinates()
  for corner in 0..@kind.shape.corners {
    growth = if @kind.value_at(corner) == value { 1.0 } else { 0.0 }
    direction[corner] = growth - repeats * direction[corner]
  }

  direction
}

pub spec fn kinds_of(groups: [Group]) -> [Kind] { groups.map(group => group.kind) }

// True if the point is at some order of the group's coordinates, and has the group's weight.
pub spec fn Group.has(self, point: Point) -> Bool {
  is_reordering(@kind.shape, point.coordinates, @coordinates()) and identical(point.weight, @weight)
}

// True if these are all of the groups' points, and there are no others.
pub spec fn are_points_of(groups: [Group], points: [Point]) -> Bool {
  (every point in points {
    any group in groups { group.has(point) }
  })
    and every group in groups {
      every point: Point {
        if group.has(point) {
          any listed in points { identical(listed, point) }
        }
      }
    }
}

pub fn points_of(groups: [Group]) -> List<Point> {
  claim result.size == kinds_of(groups).sum(kind => kind.size)
  claim are_points_of(groups, result)

  var points = List<Point>()
  for group in groups { points.append(group.points()) }

  points
}
