// Why `orders_by_kind` has every order of a group's coordinates, and nothing else. The table is
// small, so these go through its rows.
part of shapes

spec fn Group.value_in(self, order: Str, corner: Int) -> F64 {
  letter = order.get(corner) else return 0.0
  @values.get(letter - 'a') else 0.0
}

// What `coordinates_in` returns, without its loop.
spec fn Group.place(self, order: Str) -> Coordinates {
  [@value_in(order, 0), @value_in(order, 1), @value_in(order, 2), @value_in(order, 3)]
}

spec fn one_if_same(a: F64, b: F64) -> Int {
  if identical(a, b) { 1 } else { 0 }
}

// `count_of` and `is_permutation`, written out for four items, which is far quicker to search.
spec fn tally(at: Coordinates, value: F64) -> Int {
  one_if_same(at[0], value)
    + one_if_same(at[1], value)
    + one_if_same(at[2], value)
    + one_if_same(at[3], value)
}

spec fn have_same_tallies(a: Coordinates, b: Coordinates) -> Bool {
  tally(a, a[0]) == tally(b, a[0])
    and tally(a, a[1]) == tally(b, a[1])
    and tally(a, a[2]) == tally(b, a[2])
    and tally(a, a[3]) == tally(b, a[3])
}

proof fn tally_is_count(at: Coordinates) {
  claim every value: F64 { at.count_of(value) == tally(at, value) }
}

proof fn tallies_decide(a: Coordinates, b: Coordinates) {
  claim is_permutation(a, b) == have_same_tallies(a, b)

  tally_is_count(a)
  tally_is_count(b)
}

proof fn row_is_a_reordering(group: Group, row: Int) {
  require 0 <= row < orders_by_kind[Int(group.kind)].size

  claim is_reordering(
    group.kind.shape,
    group.place(orders_by_kind[Int(group.kind)][row]),
    group.place(group.kind.pattern),
  )

  (at, first) = (group.place(orders_by_kind[Int(group.kind)][row]), group.place(group.kind.pattern))
  tallies_decide(at, first)
  prove have_same_tallies(at, first)
}

// Returns where the value is among the four, passing over two places that are taken.
spec fn source_of(values: [F64; 4], value: F64, taken: Int, also_taken: Int) -> Int {
  if identical(values[0], value) and taken != 0 and also_taken != 0 { return 0 }
  if identical(values[1], value) and taken != 1 and also_taken != 1 { return 1 }
  if identical(values[2], value) and taken != 2 and also_taken != 2 { return 2 }
  3
}

proof fn general_kind_has_a_row(group: Group, i: Int, j: Int, k: Int, l: Int) {
  require 0 <= i < 4, 0 <= j < 4, 0 <= k < 4, 0 <= l < 4
  require i != j, i != k, i != l, j != k, j != l, k != l

  claim any order in orders_by_kind[Int(Kind.s1111)] {
    identical(group.place(order), [
      group.values[i],
      group.values[j],
      group.values[k],
      group.values[l],
    ])
  }
}

proof fn reordering_has_a_row(group: Group, at: Coordinates) {
  require is_reordering(group.kind.shape, at, group.place(group.kind.pattern))

  claim any order in orders_by_kind[Int(group.kind)] { identical(group.place(order), at) }

  tallies_decide(at, group.place(group.kind.pattern))

  // The other kinds have few enough rows that the prover finds the right one.
  if group.kind is :s1111 {
    prove have_same_tallies(at, group.values)
    i = source_of(group.values, at[0], -1, -1)
    j = source_of(group.values, at[1], i, -1)
    k = source_of(group.values, at[2], i, j)
    l = 6 - i - j - k
    general_kind_has_a_row(group, i, j, k, l)
    prove identical(at, [group.values[i], group.values[j], group.values[k], group.values[l]])
  }
}

proof fn rows_are_the_reorderings(group: Group) {
  claim every row in 0..orders_by_kind[Int(group.kind)].size {
    is_reordering(
      group.kind.shape,
      group.place(orders_by_kind[Int(group.kind)][row]),
      group.place(group.kind.pattern),
    )
  } by {
    row_is_a_reordering(group, row)
  }

  claim every at: Coordinates {
    if is_reordering(group.kind.shape, at, group.place(group.kind.pattern)) {
      any order in orders_by_kind[Int(group.kind)] { identical(group.place(order), at) }
    }
  } by {
    reordering_has_a_row(group, at)
  }
}
