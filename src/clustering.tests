test "each place is in one cluster, with every place that's close to it" (steps: List<[u8; 4]>) {
  var places = List.filled(steps.size, [0.25; 4])
  for index, edit place in places {
    for corner, step in steps[index] { place[corner] += 0.5e-7 * F64(step % 8) }
  }

  found = clusters_of(places, 1.001e-7)
  expect found.flat_map(cluster => copy cluster).sorted()
    == List.filled_by(places.size, index => index)
  for cluster in found {
    expect cluster.is_sorted()
    for index, place in places {
      is_close = cluster.any(member => {
        [0, 1, 2, 3].all(corner => places[member][corner].is_near(place[corner], 1.001e-7))
      })

      expect cluster.has(index) or not is_close
    }
  }
}
