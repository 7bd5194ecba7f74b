// Sorts rows into small sets that can be grouped apart from each other. That saves comparing each
// row with all the rest.
import math
import ./shapes { Coordinates }

// No simple sum of these is 0, so the points of a regular grid get different keys.
const factors = [1.0, 0.7548776662466927, 0.5698402909980532, 0.4301597090019468]

// Returns each place's index, in exactly one list and in order. Two places are in the same list if
// they're within `closeness` in every coordinate, and others may be too.
pub fn clusters_of(places: [Coordinates], closeness: F64) -> List<List<Size>> {
  var keyed = List.filled_by(places.size, index => (math.dot(places[index], factors), index))
  keyed.sort_by(entry => entry.0)

  // The factors add up to less than 3, which leaves room for rounding.
  var clusters = List<List<Size>>(), last_key = -F64.infinity()
  for (key, index) in keyed {
    if key - last_key > 3.0 * closeness { clusters.push([]) }
    clusters[clusters.size - 1].push(index)
    last_key = key
  }

  for edit cluster in clusters { cluster.sort() }
  clusters
}
