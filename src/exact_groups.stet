// Finds the groups of a table that's symmetric to the last bit, however close its points are.
//
// A row lacks its first coordinate, and 1 - x - y - z would round. But swapping the first two
// corners carries the row to one with the same y and z, whose x is just that coordinate.
import ./reading { Row }
import ./shapes { Group, Shape }

// A little more than the standard allows, so that the order of adding them up doesn't matter.
const coordinate_sum_tolerance = 2e-15

// A group, and the index of the row for each of its points.
pub data Found { group: Group, sources: List<Size> }

// The rows' indexes, by the bits of their y and z, and then of their x.
type RowsByPosition = Map<(u64, u64), Map<u64, Size>>

// Of two rows at one place, only the later is kept. So the other is left without a group.
fn rows_by_position(rows: [Row], cluster: [Size]) -> RowsByPosition {
  var positions = RowsByPosition()
  for index in cluster {
    bits = rows[index].point.position_bits()
    positions.get_or_insert((bits.y, bits.z), Map()).put(bits.x, index)
  }

  positions
}

// Returns none unless each of the group's points is a row.
fn rows_of(group: Group, rows: [Row], positions: RowsByPosition) -> List<Size>? {
  var sources = List<Size>()
  for point in group.points() {
    bits = point.position_bits()
    source = try (try positions.get((bits.y, bits.z))).get(bits.x)
    if rows[source].point.weight != point.weight { return none }
    sources.push(source)
  }

  sources
}

// Returns the whole groups that a row could be in. There's more than one only if some coordinates
// differ in just their last bits. The last is the one to try first.
fn choices_for(shape: Shape, rows: [Row], positions: RowsByPosition, index: Size) -> List<Found> {
  var point = rows[index].point, choices = List<Found>()
  bits = point.position_bits()
  for _, partner in positions.get((bits.y, bits.z)) else panic("every row's y and z are listed") {
    point.coordinates[0] = rows[partner].point.coordinates[1]
    if not point.coordinates.sum().is_near(1.0, coordinate_sum_tolerance) { continue }
    group = Group.through(shape, point)
    sources = rows_of(group, rows, positions) else continue
    if sources.has(index) { choices.push(Found { group, sources }) }
  }

  // A report has each group's rows together and in order, and has to read back as those groups.
  choices.sort_by(choice => choice.sources == List.filled_by(choice.sources.size, at => index + at))
  choices
}

// Returns groups that have each of the cluster's rows exactly once, if any do.
fn cover(shape: Shape, rows: [Row], cluster: [Size], edit is_free: [Bool]) -> List<Found>? {
  positions = rows_by_position(rows, cluster)

  // Beside each group that's been chosen are the other choices for its first row.
  var chosen = List<(Found, List<Found>)>()
  while cluster.first_where(index => is_free[index]) is some(index) {
    var choices = choices_for(shape, rows, positions, index)
    choices.retain(choice => choice.sources.all(source => is_free[source]))
    while choices.is_empty() {
      (undone, others) = try chosen.pop()
      for source in undone.sources { is_free[source] = true }
      choices = others
    }

    next = choices.remove(choices.size - 1)
    for source in next.sources { is_free[source] = false }
    chosen.push((next, choices))
  }

  chosen.map(step => step.0)
}

// Returns groups that have each row exactly once, in the order of their first rows, if any do. No
// group may span two clusters, so a dead end in one never undoes the choices in another.
pub fn find(shape: Shape, rows: [Row], clusters: [List<Size>]) -> List<Found>? {
  var found = List<Found>(), is_free = List.filled(rows.size, true)
  for cluster in clusters { found.append(try cover(shape, rows, cluster, edit is_free)) }
  found.sort_by_int(each => each.sources.min() else panic("a group has points"))
  found
}
