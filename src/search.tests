import random
import ./acceptance { default_margin }
import ./helpers { default_standard, on_medians, typed_exactly }
import ./published
import ./reading

fn default_request(shape: Shape, degree: Degree, attempts: Attempts, seed: Int) -> Request {
  Request { shape, degree, attempts, seed, margin: default_margin }
}

fn outcome_of(request: Request, batch_size: BatchSize = 4) -> Outcome {
  run(request, none, batch_size) else panic("no rule was found")
}

// The sizes are those of Witherden and Vincent (2015).
test "low degrees reach the smallest sizes that have been published" {
  (shape, sizes) =
    each((Shape.triangle, [1, 1, 3, 6, 6, 7, 12]), (Shape.tetrahedron, [1, 1, 4, 8, 14, 14, 24]))
  degree = each(0..7)
  outcome = outcome_of(default_request(shape, degree, attempts: 4, seed: 1))
  expect outcome.best.rule.points.size == sizes[degree]
}

type Few = Int where 1 <= it <= 5

test "the outcome is the best of the attempts, however they're batched" (
  seed: Int,
  attempts: Few,
  batch_size: Few,
) {
  (standard, basis) = (default_standard(:triangle, 7), Symmetric(:triangle, 7))
  each_alone = List.filled_by(attempts, number => {
    attempt(standard, basis, seed, number) else panic("no starting rule")
  })

  outcome = outcome_of(default_request(:triangle, 7, attempts, seed), batch_size)
  expect outcome.sizes == each_alone.map(done => done.rule.points.size)
  expect outcome.best == each_alone.min_by(done => (done.rule.points.size, -done.rule.clearance()))
}

test "of the attempts that end alike, the earliest is kept" {
  // Every attempt ends at the centroid, which can only be rounded in a few ways.
  (standard, basis) = (default_standard(:triangle, 1), Symmetric(:triangle, 1))
  best = outcome_of(default_request(:triangle, 1, attempts: 32, seed: 1)).best
  alike = List
    .filled_by(32, number => attempt(standard, basis, 1, number) else panic("no starting rule"))
    .filter(done => done.rule.clearance() == best.rule.clearance())
  expect alike.size > 1 and alike.count(done => done == best) == 1
  expect best == alike[0]
}

test "fewer points win over a larger clearance, which only settles a tie" {
  standard = default_standard(:triangle, 1)
  (near, far) =
    (standard.accept([on_medians(0.1, 1.0 / 3.0)]), standard.accept([on_medians(0.2, 1.0 / 3.0)]))
  larger = standard.accept([on_medians(0.25, 1.0 / 6.0), on_medians(0.3, 1.0 / 6.0)])
  expect is_better(far, near) and not is_better(near, far)
  expect is_better(near, larger) and not is_better(larger, near)
}

test "another seed starts from another rule" {
  request = default_request(:triangle, 3, attempts: 1, seed: 1)
  expect outcome_of(request).best.start != outcome_of(Request { ..request, seed: 2 }).best.start
}

// On the way down, this attempt has a group that the solver pushes toward an edge.
test "a group near the boundary doesn't keep the others from going" {
  outcome = outcome_of(default_request(:triangle, 15, attempts: 1, seed: 271))
  expect outcome.best.rule.points.size == 49
}

fn outcome_from(request: Request, groups: [shapes.Group]) -> Outcome {
  contents = typed_exactly(request.shape, shapes.points_of(groups))
  table = Table(request.shape, reading.rows_in(request.shape, contents, request.margin))
  run(request, table, batch_size: 2) else panic("a given rule always leaves one")
}

test "a rule of a higher degree starts the history, and is shrunk" {
  outcome = outcome_from(default_request(:triangle, 2, attempts: 0, seed: 1), published.radon())
  expect outcome.best.start.groups == published.radon() and outcome.sizes.is_empty()
  expect outcome.best.rule.points.size == 3
  expect outcome.given == GivenResult { points: 7, adjustment: none, ended_with: 3 }
}

test "a given rule competes with the seed's own attempts, as the earliest" (
  seed: Int,
  other_seed: Int,
  attempts: Few,
) {
  request = default_request(:triangle, 7, attempts, seed)
  groups = outcome_of(Request { ..request, attempts: 1, seed: other_seed }).best.rule.groups
  (own, found) = (outcome_from(Request { ..request, attempts: 0 }, groups), outcome_of(request))
  both = outcome_from(request, groups)
  expect both.sizes == found.sizes and both.given == own.given
  expect both.best
    == [own.best, found.best].min_by(done => (done.rule.points.size, -done.rule.clearance()))
}

test "a given rule wins a tie with the attempt that found it" {
  request = default_request(:triangle, 6, attempts: 4, seed: 1)
  found = outcome_of(request).best.rule
  expect outcome_from(request, found.groups).best.start == found
}

// Returns what's left of these groups when they're given with no attempts.
fn given_alone(shape: Shape, degree: Degree, margin: Margin, groups: [shapes.Group]) -> Rule {
  request = Request { shape, degree, attempts: 0, seed: 1, margin }
  outcome_from(request, groups).best.rule
}

// Returns a margin from 0 up to this, which is as likely to be narrow as wide.
fn any_margin(widest: F64, edit rng: random.Rng) -> Margin {
  if rng.below(2) == 0 { return widest * rng.float() }
  [0.0, 1e-12, 1e-9, 1e-6, 1e-3][rng.below(5)]
}

// Moves the group along its line until its smallest coordinate is this one.
fn press(edit group: shapes.Group, smallest: F64) {
  low = if group.values[0] < group.values[1] { 0 } else { 1 }
  group.values[low] = smallest
  group.values[1 - low] =
    (1.0 - F64(group.kind.repeats(low)) * smallest) / F64(group.kind.repeats(1 - low))
}

test "a published rule is found again after a group is moved to the margin, or all but to it" (
  shape: Shape,
  seed: u16,
) {
  var rng = random.new(seed), groups = published.of_degree_5(shape)
  margin = any_margin(0.045, edit rng)
  press(edit groups[1 + rng.below(2)], max(margin + each(0.0, 1e-14, 1e-7), 1e-14))

  // Two groups of one kind may trade places.
  expected = published.of_degree_5(shape).sorted_by(group => group.weight)
  for at, group in given_alone(shape, 5, margin, groups).groups.sorted_by(group => group.weight) {
    expect group.weight.is_near(expected[at].weight, 1e-13)
  }
}

// At degree 2, a group near the corners needs no other once it has moved far enough in.
test "no group is kept because another is at the margin, even in a table that passes unchanged" (
  shape: Shape,
  seed: u16,
) {
  var rng = random.new(seed)
  margin = any_margin(0.13, edit rng)
  (corners, least) = (F64(shape.corners), max(margin, 1e-14))
  var outer = shapes.Group { kind: shape.kinds()[1], values: [0.0, 1.0, 0.0, 0.0], weight: 1.0 }
  press(edit outer, least)

  // These weights are exact at degree 2, before they're scaled.
  share = 1.0 / (corners + 1.0) / (1.0 - corners * least).powi(2)
  scale = if least == margin { each(1.0, 1.0001) } else { 1.0001 }
  outer.weight = scale * share / corners
  center = shapes.Group {
    kind: shape.kinds()[0],
    values: [1.0 / corners, 0.0, 0.0, 0.0],
    weight: scale * (1.0 - share),
  }

  expect given_alone(shape, 2, margin, [center, outer]).points.size == shape.corners
}

// The search leaves groups pressed against the margin, and some of these rules could lose a group
// if those were moved.
test "a rule that was found is left as it is when it's given back" (seed: u16) {
  (shape, degree, margin) = (Shape.tetrahedron, 7, 0.02)
  found = outcome_of(Request { shape, degree, attempts: 1, seed, margin }).best.rule
  expect given_alone(shape, degree, margin, found.groups) == found
}

// One group of 6 is a rule of degree 3, but only well away from the mirrors.
test "groups that are a few bits from a mirror, wherever they are on it, end as one" (seed: u16) {
  var rng = random.new(seed)
  groups = List.filled_by(2, _ => {
    (a, gap) = (0.02 + 0.46 * rng.float(), F64(1 + rng.below(4)) * F64.epsilon() / 4.0)
    shapes.Group { kind: :s111, values: [1.0 - 2.0 * a, a, a + gap, 0.0], weight: 1.0 / 12.0 }
  })

  expect given_alone(:triangle, 3, each(1e-9, 0.01), groups).points.size == 6
}

// On the way down, this attempt is refused a removal because two points meet. Parting
// them there would lead to a larger rule.
test "an attempt doesn't part points while it has another way to go on" {
  request = Request { shape: :tetrahedron, degree: 10, attempts: 1, seed: 1017, margin: 0.02 }
  expect outcome_of(request).best.rule.points.size == 91
}
