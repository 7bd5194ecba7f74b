// Finds the symmetric groups that the rows of a given rule make up.
import ./clustering
import ./exact_groups { Found }
import ./reading { Row }
import ./refusal { Refusal }
import ./shapes { Coordinates, Group, Point, Shape }

// Coordinates or weights that differ by no more than this count as equal.
const closeness = 1e-7 + reading.rounding

// `sources` has the index of the row that each of the groups' points stands for.
pub type Table {
  pub readonly rows: List<Row>,
  pub readonly groups: List<Group>,
  pub readonly sources: List<Size>,
}
  // Each row is exactly one point, and each point is a row.
  claim @sources.size == shapes.kinds_of(@groups).sum(kind => kind.size)
  claim @sources.size == @rows.size and @sources.all_distinct(source => source)
  claim every source in @sources { source < @rows.size }
  claim every index in 0..@rows.size { @sources.has(index) }

// Returns the largest difference in any coordinate.
fn gap(a: Coordinates, b: Coordinates) -> F64 {
  var largest = 0.0
  for corner in 0..4 { largest = max(largest, (a[corner] - b[corner]).abs()) }
  largest
}

// Returns the number that they all stand for, or none unless they all count as equal.
fn common_value(copies: [F64]) -> F64? {
  (low, high) = (try copies.min(), try copies.max())
  if high - low <= closeness { (low + high) / 2.0 } else { none }
}

// Returns the group of some rows that have about the same coordinates, each in its own order.
fn group_of(shape: Shape, rows: [Row], members: [Size]) -> Found {
  first = rows[members[0]]
  values = members.flat_map(member => copy rows[member].point.coordinates[..shape.corners])
  var point = first.point
  for edit value in point.coordinates[..shape.corners] {
    value = common_value(values.filter(other => other.is_near(value, closeness)))
      else fail Refusal.not_symmetric(first.line, :missing)
  }

  places = Group.through(shape, point).points().map(each => each.coordinates)
  var taken_by: List<Size?> = List.filled(places.size, none)
  for member in members {
    row = rows[member]
    nearest = places.find_min_by(place => gap(place, row.point.coordinates))
      else panic("a group has points")
    if taken_by[nearest] is not none { fail Refusal.not_symmetric(row.line, :repeated) }
    taken_by[nearest] = member
  }

  sources = taken_by.map(member => member else fail Refusal.not_symmetric(first.line, :missing))
  point.weight = common_value(members.map(member => rows[member].point.weight))
    else fail Refusal.not_symmetric(first.line, :other_weight)
  Found { group: Group.through(shape, point), sources }
}

// Groups the rows, counting numbers that are close as equal. A row leaves its cluster once it's in
// a group.
fn close_groups(
  shape: Shape,
  rows: [Row],
  sorted_places: [Coordinates],
  take clusters: List<List<Size>>,
) -> List<Found> {
  var cluster_of = List.filled(rows.size, 0)
  for number, cluster in clusters {
    for index in cluster { cluster_of[index] = number }
  }

  // The rows are taken in order, so that the first fault is the one that's named.
  var found = List<Found>()
  for first in 0..rows.size {
    edit ungrouped = clusters[cluster_of[first]]
    if ungrouped.first() != first { continue }
    members =
      ungrouped.filter(index => gap(sorted_places[index], sorted_places[first]) <= closeness)
    found.push(group_of(shape, rows, members))
    ungrouped.retain(index => not members.has(index))
  }

  found
}

fn groups_in(shape: Shape, rows: [Row]) -> List<Found> {
  sorted_places = rows.map(row => shapes.sorted(row.point.coordinates))
  clusters = clustering.clusters_of(sorted_places, closeness)
  exact_groups.find(shape, rows, clusters) else close_groups(shape, rows, sorted_places, clusters)
}

// The groups are in the order of their first rows.
pub fn Table.new(shape: Shape, take rows: List<Row>) -> Table {
  claim if succeeds { identical(result.rows, old rows) }

  found = groups_in(shape, rows)
  groups = found.map(each => each.group)
  sources = found.flat_map(each => copy each.sources)
  is_one_to_one = shapes.points_of(groups).size == rows.size
    and sources.size == rows.size
    and sources.all(source => source < rows.size)
    and Set.of(sources).size == sources.size
  if not is_one_to_one { panic("each row is in exactly one group") }

  proof pigeonhole_in_range(sources, source => source, 0, rows.size)
  Table { rows, groups, sources }
}
