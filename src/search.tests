fn outcome_of(request: Request, batch_size: Attempts = 4) -> Outcome {
  run(request, batch_size) else panic("no rule was found")
}

// The sizes are those of Witherden and Vincent (2015).
test "low degrees reach the smallest sizes that have been published" {
  (shape, sizes) =
    each((Shape.triangle, [1, 1, 3, 6, 6, 7, 12]), (Shape.tetrahedron, [1, 1, 4, 8, 14, 14, 24]))
  degree = each(0..7)
  outcome = outcome_of(Request { shape, degree, attempts: 4, seed: 1 })
  expect outcome.best.rule.points.size == sizes[degree]
}

type Few = Int where 1 <= it <= 5

test "the outcome is the best of the attempts, however they're batched" (
  seed: Int,
  attempts: Few,
  batch_size: Few,
) {
  (standard, basis) = (Standard(:triangle, 7), Symmetric(:triangle, 7))
  each_alone = List.filled_by(attempts, number => {
    attempt(standard, basis, seed, number) else panic("no starting rule")
  })

  outcome = outcome_of(Request { shape: :triangle, degree: 7, attempts, seed }, batch_size)
  expect outcome.sizes == each_alone.map(done => done.rule.points.size)
  expect outcome.best == each_alone.min_by(done => (done.rule.points.size, -done.rule.clearance()))
}

test "another seed starts from another rule" {
  request = Request { shape: :triangle, degree: 3, attempts: 1, seed: 1 }
  expect outcome_of(request).best.start != outcome_of(Request { ..request, seed: 2 }).best.start
}
