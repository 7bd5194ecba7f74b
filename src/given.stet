// Makes a starting rule of a table that the user gave.
import ./acceptance { Rule, Standard }
import ./grouping { Table }
import ./refusal { Refusal }
import ./repair
import ./shapes { Point }
import ./solver
import ./symmetric { Symmetric }

// `adjustment` is the largest change to any row's numbers, or none if they passed unchanged.
pub data Start { rule: Rule, adjustment: F64? }

// The first coordinate is left out, since a row doesn't give it.
fn change(from: Point, to: Point) -> F64 {
  (a, b) = (from.coordinates, to.coordinates)
  moved = max((a[1] - b[1]).abs(), max((a[2] - b[2]).abs(), (a[3] - b[3]).abs()))
  max(moved, (from.weight - to.weight).abs())
}

fn largest_change(table: Table, rule: Rule) -> F64 {
  var largest = 0.0
  for at, point in rule.points {
    largest = max(largest, change(table.rows[table.sources[at]].point, point))
  }

  largest
}

spec fn has_numbers_of(point: Point, row: Point) -> Bool {
  point.coordinates[1] == row.coordinates[1]
    and point.coordinates[2] == row.coordinates[2]
    and point.coordinates[3] == row.coordinates[3]
    and point.weight == row.weight
}

// Returns the table's own numbers as a rule, if they meet the standard.
fn unchanged(standard: Standard, table: Table) -> Rule? {
  rule = standard.accept(table.groups) catch _ { return none }
  for at, point in rule.points {
    row = table.rows[table.sources[at]].point
    if point.coordinates[1..] != row.coordinates[1..] or point.weight != row.weight { return none }
  }

  rule
}

pub fn start(standard: Standard, basis: Symmetric, table: Table) -> Start {
  claim if succeeds { result.rule.meets(standard) }

  // The rule has the table's groups, and a point for each row.
  claim if succeeds {
    shapes.kinds_of(result.rule.groups) == shapes.kinds_of(table.groups)
      and result.rule.points.size == table.rows.size
  }

  // If it's said to be unchanged, each point has the very numbers of its row.
  claim if succeeds and result.adjustment is none {
    every at, point in result.rule.points {
      has_numbers_of(point, table.rows[table.sources[at]].point)
    }
  }

  if unchanged(standard, table) is some(rule) { return Start { rule, adjustment: none } }

  solved = solver.polish(basis, table.groups, standard.margin)
  rule = repair.rule_from(standard, basis, table.groups, solved)
    else fail Refusal.unsolved(standard.degree)
  Start { rule, adjustment: largest_change(table, rule) }
}
