// Finds the points of a rule that all but coincide, which the command warns of.
import ./acceptance { Rule }
import ./shapes { Coordinates, Point }

// Points all but coincide if they differ by less than this in each of x, y and z.
const least_difference = 1e-5

// No two of a rule's points have the same x, y and z, so a point at another place is another point.
fn all_but_coincide(a: Coordinates, b: Coordinates) -> Bool {
  claim if result {
    (every axis in 1..4 { (a[axis] - b[axis]).abs() < 1e-5 })
      and any axis in 1..4 { a[axis] != b[axis] }
  }

  (a[1] - b[1]).abs() < least_difference
    and (a[2] - b[2]).abs() < least_difference
    and (a[3] - b[3]).abs() < least_difference
    and (a[1] != b[1] or a[2] != b[2] or a[3] != b[3])
}

fn has_neighbor(point: Point, points: [Point]) -> Bool {
  points.any(other => all_but_coincide(point.coordinates, other.coordinates))
}

// Returns the index of the first group with a point that all but coincides with another, which may
// be its own or another group's.
pub fn first_crowded_group(rule: Rule) -> Size? {
  claim if result is some(first) {
    first < rule.groups.size
      and any point in rule.groups[first].points() { has_neighbor(point, rule.points) }
  }

  claim every earlier in 0..(result else rule.groups.size) {
    every point in rule.groups[earlier].points() { not has_neighbor(point, rule.points) }
  }

  // If there's none, any two points are 1e-5 apart in x, y or z.
  claim if result is none {
    every a in rule.points {
      every b in rule.points {
        (every axis in 1..4 { a.coordinates[axis] == b.coordinates[axis] }) or any axis in 1..4 {
          not ((a.coordinates[axis] - b.coordinates[axis]).abs() < 1e-5)
        }
      }
    }
  }

  rule.groups.find_where(group => group.points().any(point => has_neighbor(point, rule.points)))
}
