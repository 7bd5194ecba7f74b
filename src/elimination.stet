// Removes groups from a rule one at a time, and keeps the history.
import ./acceptance { Margin, Rule, Standard }
import ./loosening
import ./repair
import ./shapes { Group, Kind }
import ./solver
import ./symmetric { Symmetric }

// Where a starting rule came from. A given one has its table's groups, before any solving.
pub type Origin = attempt | given(List<Group>)

// Whether the groups that a removal leaves are just solved, or also repaired if they need it.
type Effort = plain | repairing

// A group that might be removed. Its usefulness is its leverage for each point that it costs.
data Candidate { index: Size, usefulness: F64 }

pub data Removal {
  group: Group,  // as it was just before
  usefulness: F64,
  refused: Size,  // how many less useful groups had to stay
  points_left: Size,
  error: F64,
}

pub type Elimination {
  pub readonly start: Rule,
  pub readonly removals: List<Removal> = [],
  pub readonly rule: Rule,
}
  claim @rule.shape == @start.shape
    and @rule.degree == @start.degree
    and @rule.margin == @start.margin

  // The history accounts for every group and every point.
  claim every kind: Kind {
    shapes.kinds_of(@rule.groups).count(kept => kept == kind)
        + @removals.count(removal => removal.group.kind == kind)
      == shapes.kinds_of(@start.groups).count(had => had == kind)
  }
  claim @rule.points.size == @start.points.size - points_in(@removals)
  claim every i in 0..@removals.size {
    @removals[i].points_left == @start.points.size - points_in(@removals[..i + 1])
  }

  // The error in each row of the history passes.
  claim every removal in @removals { removal.error <= 1e-12 }

spec fn points_in(removals: [Removal]) -> Int { removals.sum(removal => removal.group.kind.size) }

// Returns the rule's groups, the least useful first.
fn ranked(basis: Symmetric, groups: [Group], margin: Margin) -> List<Candidate> {
  leverages = solver.leverages(basis, groups, margin)
  var candidates = List.filled_by(groups.size, index => Candidate {
    index,
    usefulness: leverages[index] / F64(groups[index].kind.size),
  })

  candidates.sort_by(candidate => candidate.usefulness)
  candidates
}

// Returns the efforts to make for the next removal from these groups. Each is made on every group
// before the next is made on any.
fn efforts(standard: Standard, origin: Origin, groups: [Group]) -> List<Effort> {
  is_degenerate = repair.are_degenerate(standard, groups)
  match origin {
    // An attempt repairs only as a last resort, so that never costs it a point.
    :attempt => if is_degenerate { [:plain, :repairing] } else { [:plain] }

    // A table that's still unchanged could be a report, which has to read back as it is. So the
    // values that the search left stuck at the margin are no reason to repair it.
    :given(typed) if typed == groups => if is_degenerate { [:repairing] } else { [:plain] }

    // Once it has changed, a value that it had stuck is reason enough.
    :given(typed) => {
      was_stuck = loosening.have_stuck_value(standard, typed)
      if is_degenerate or was_stuck { [:repairing] } else { [:plain] }
    }
  }
}

// Returns what's left without one group, if that can be solved to the standard.
fn without(standard: Standard, basis: Symmetric, rule: Rule, index: Size, effort: Effort) -> Rule? {
  require index < rule.groups.size

  claim if result is some(smaller) {
    smaller.meets(standard)
      and shapes.kinds_of(smaller.groups)
        == shapes.kinds_of(rule.groups[..index] + rule.groups[index + 1..])
      and smaller.points.size == rule.points.size - rule.groups[index].kind.size
  }

  // With fewer unknowns than equations, it's refused.
  claim if rule.groups.sum(group => group.kind.value_count) - rule.groups[index].kind.value_count
      < basis.size() {
    result is none and solver.solve never called
  }

  var rest = rule.groups
  rest.remove(index)

  // A group has one unknown for each value: its weight, and all of the values but one. With fewer
  // unknowns than equations, only a coincidence would give a solution.
  if rest.sum(group => group.kind.value_count) < basis.size() { return none }
  solved = solver.solve(basis, rest, standard.margin)
  match effort {
    :plain => standard.accept(solved) catch _ { none }
    :repairing => repair.rule_from(standard, basis, rest, solved)
  }
}

// Removes the least useful group that the rule can do without. Returns false if there's none.
fn Elimination.remove_one(edit self, standard: Standard, basis: Symmetric, origin: Origin) -> Bool {
  proved require @start.meets(standard)

  claim identical(@start, old @start)
  claim if result {
    @removals.size == (old @removals).size + 1 and @rule.groups.size == (old @rule).groups.size - 1
  } else {
    identical(self, old self)
  }

  // The new row names a group that the rule had, and the error of the rule that's left.
  claim if result {
    @removals.last() is some(row)
      and row.error == @rule.error()
      and any group in (old @rule).groups { identical(group, row.group) }
  }

  candidates = ranked(basis, @rule.groups, standard.margin)
  for effort in efforts(standard, origin, @rule.groups) {
    for refused, candidate in candidates {
      smaller = without(standard, basis, @rule, candidate.index, effort) else continue
      @removals.push(Removal {
        group: @rule.groups[candidate.index],
        usefulness: candidate.usefulness,
        refused,
        points_left: smaller.points.size,
        error: smaller.error(),
      })

      @rule = smaller
      return true
    }
  }

  false
}

// Removes groups until every removal is refused.
pub fn eliminate(standard: Standard, basis: Symmetric, start: Rule, origin: Origin) -> Elimination {
  proved require start.meets(standard)

  claim identical(result.start, start)

  var elimination = Elimination { start, rule: start }
  loop {
    decreases elimination.rule.groups.size

    if not elimination.remove_one(standard, basis, origin) { return elimination }
  }
}
