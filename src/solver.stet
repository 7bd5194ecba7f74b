// Moves groups and changes their weights until the symmetric polynomials integrate correctly, by
// the Levenberg-Marquardt method.
//
// The unknowns are the square roots of each group's weight and inner values. So no step can make
// one negative, and a point slows down as it nears the region's boundary. One that would pass the
// standard's margin bounces off it. There are usually more unknowns than equations, and each step
// is the shortest that would do.
import math
import ./acceptance { Margin }
import ./matrix { Cholesky, Matrix }
import ./orthonormal { Jet }
import ./region { Region }
import ./shapes { Group }
import ./symmetric { Symmetric }

// These were tuned on degrees 8 to 30. They affect how small a rule is found and how soon, but not
// what's accepted.
const mobility = 2.0  // How readily positions change, compared with weights.
const first_damping = 0.1
const tries_per_step = 12
const steps_per_round = 8
const progress_per_round = 0.7  // A round has to shrink the error by this factor, or it's the last.

// Keeps the ranking defined when the equations are dependent.
const ranking_shift = 4e-6

// Below this error, a step that doesn't help is put down to rounding.
const rounding_level = 1e-13

// Groups, with the polynomials' values at each, and the error that they make on each polynomial.
type Fit { groups: List<Group>, jets: List<List<Jet>>, misses: List<F64>, error: F64 }

fn Fit.new(basis: Symmetric, take groups: List<Group>) -> Fit {
  claim identical(result.groups, old groups)

  jets = groups.map(group => basis.evaluate(group.coordinates()))
  var misses = List.filled(basis.size(), 0.0)
  for index, group in groups {
    weight = group.total_weight()
    for number, jet in jets[index] { misses[number] += weight * jet[0] }
  }

  misses[0] -= 1.0
  Fit { groups, jets, error: math.dot(misses, misses).sqrt(), misses }
}

// Returns how far one unit of a step moves the square root of each of the group's values. A light
// group moves further than a heavy one, and all move less at a high degree, where they're closer.
fn strides(group: Group, degree: Int) -> [F64; 4] {
  var strides = [0.0; 4]
  for value in 0..group.kind.value_count {
    repeats = F64(group.kind.repeats(value))
    strides[value] = mobility / F64(degree + 1) / (group.total_weight() * repeats).sqrt()
  }

  strides
}

// Returns the slope of each miss along each unknown. A group has a column for its weight, and then
// one for each value.
fn Fit.jacobian(self, degree: Int, region: Region) -> Matrix {
  columns = @groups.sum(group => 1 + group.kind.value_count)
  var jacobian = Matrix.zeros(@misses.size, columns), column = 0
  for index, group in @groups {
    weight = group.total_weight()
    root = weight.sqrt()
    for number, jet in @jets[index] { jacobian.row(number)[column] = 2.0 * root * jet[0] }
    column += 1

    inner = region.inner(group)
    for value, stride in strides(group, degree)[..group.kind.value_count] {
      direction = inner.direction(value)
      scale = 2.0 * weight * stride * inner.values[value].sqrt() * region.scale(group.kind.shape)
      for number, jet in @jets[index] {
        jacobian.row(number)[column] = scale * orthonormal.slope(jet, direction)
      }

      column += 1
    }
  }

  jacobian
}

// Returns the groups after the step, which has an item for each column, is taken from the unknowns.
fn Fit.moved_back(self, step: [F64], degree: Int, region: Region) -> List<Group> {
  claim shapes.kinds_of(result) == shapes.kinds_of(@groups)

  var groups = @groups, column = 0
  for edit group in groups {
    group_strides = strides(group, degree)
    group.weight = (group.total_weight().sqrt() - step[column]).powi(2) / F64(group.kind.size)
    column += 1

    var inner = region.inner(group)
    for value in 0..group.kind.value_count {
      inner.values[value] =
        (inner.values[value].sqrt() - group_strides[value] * step[column]).powi(2)
      column += 1
    }

    group = region.settled(inner)
  }

  groups
}

// Returns a better fit, damping the step further until it helps, or none if it never does.
fn Fit.improved(self, basis: Symmetric, region: Region, edit damping: F64) -> Fit? {
  claim if result is some(better) { shapes.kinds_of(better.groups) == shapes.kinds_of(@groups) }

  jacobian = @jacobian(basis.degree(), region)
  gram = jacobian.gram()
  for _ in 0..tries_per_step {
    if Cholesky.of(gram, damping * @error) is some(factors) {
      step = jacobian.combine_rows(factors.solve(@misses))
      trial = Fit(basis, @moved_back(step, basis.degree(), region))
      if trial.error < @error {
        damping /= 3.0
        return trial
      }
    }

    if @error < rounding_level { break }
    damping *= 4.0
  }

  none
}

// Returns the same groups, as near to exact as it could bring them. That may not be near at all.
// They have to start within the margin.
pub fn solve(basis: Symmetric, take groups: List<Group>, margin: Margin) -> List<Group> {
  claim shapes.kinds_of(result) == shapes.kinds_of(old groups)

  region = Region(margin)
  var fit = Fit(basis, groups), damping = first_damping
  loop {
    error_before = fit.error
    for _ in 0..steps_per_round {
      fit = fit.improved(basis, region, edit damping) else return fit.groups
    }

    if fit.error > progress_per_round * error_before { return fit.groups }
  }
}

// Solves groups that came from outside. Their coordinates may not quite add up to 1, or may be just
// at the margin, and `solve` mends that only in a step that it takes.
pub fn polish(basis: Symmetric, groups: [Group], margin: Margin) -> List<Group> {
  claim shapes.kinds_of(result) == shapes.kinds_of(groups)

  region = Region(margin)
  solve(basis, groups.map(group => region.settled(region.inner(group))), margin)
}

// Returns each group's leverage: the share of a small loss in its weight that the shortest step
// would put straight back. It's near 0 if other changes can make up for the loss, and 1 if none
// can.
pub fn leverages(basis: Symmetric, groups: [Group], margin: Margin) -> List<F64> {
  claim result.size == groups.size

  fit = Fit(basis, copy groups)
  factors = Cholesky.of(fit.jacobian(basis.degree(), Region(margin)).gram(), ranking_shift)
    else panic("a shifted Gram matrix is positive definite")
  List.filled_by(groups.size, index => {
    values = fit.jets[index].map(jet => jet[0])
    4.0 * groups[index].total_weight() * math.dot(values, factors.solve(values))
  })
}
