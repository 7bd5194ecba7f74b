// Makes a starting rule of a table that the user gave.
import ./acceptance { Rule, Standard }
import ./grouping { Table }
import ./refusal { Refusal }
import ./shapes { Point }
import ./solver
import ./symmetric { Symmetric }

// `adjustment` is the largest change to any row's numbers, or none if they passed unchanged.
pub data Start { rule: Rule, adjustment: F64? }

// The first coordinate is left out, since a row doesn't give it.
fn change(from: Point, to: Point) -> F64 {
  (a, b) = (from.coordinates, to.coordinates)
  moved = max((a[1] - b[1]).abs(), max((a[2] - b[2]).abs(), (a[3] - b[3]).abs()))
  max(moved, (from.weight - to.weight).abs())
}

fn largest_change(table: Table, rule: Rule) -> F64 {
  var largest = 0.0
  for at, point in rule.points {
    largest = max(largest, change(table.rows[table.sources[at]].point, point))
  }

  largest
}

// Returns the table's own numbers as a rule, if they meet the standard.
fn unchanged(standard: Standard, table: Table) -> Rule? {
  rule = standard.accept(table.groups) catch _ { return none }
  if largest_change(table, rule) == 0.0 { rule } else { none }
}

pub fn start(standard: Standard, basis: Symmetric, table: Table) -> Start {
  if unchanged(standard, table) is some(rule) { return Start { rule, adjustment: none } }

  rule = standard.accept(solver.polish(basis, table.groups)) catch _ {
    fail Refusal.unsolved(standard.degree)
  }

  Start { rule, adjustment: largest_change(table, rule) }
}
