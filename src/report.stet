// Lays out what a search found as tables for a person to read.
import printf
import unicode
import ./acceptance { Rule }
import ./elimination { Elimination }
import ./search { GivenResult, Outcome, Request }

// Seventeen digits always read back as the very same number.
fn exact(number: F64) -> Text { printf.format_double(number, 'e', 16) }

fn rough(number: F64) -> Text { printf.format_double(number, 'e', 1) }

// Unlike `with_noun`, this writes no thousands separators, which would trip a script.
fn counted(count: Int, noun: Str) -> Text {
  if count == 1 { "1 {noun}" } else { "{count} {noun}s" }
}

expect counted(1, "point") == "1 point" and counted(1147, "point") == "1147 points"

fn section(title: Str, headings: [Text], rows: [List<Text>]) -> Text {
  alignments = List.filled(headings.size, unicode.Align.right)
  "\n{title}\n{unicode.format_table([copy headings] + rows, alignments)}"
}

fn size_of(rule: Rule) -> Text {
  "{counted(rule.points.size, "point")} in {counted(rule.groups.size, "group")}"
}

fn given_line(own: GivenResult) -> Text {
  fate = if own.adjustment is some(change) {
    "adjusted by {rough(change)}"
  } else {
    "passed unchanged"
  }

  "Given rule: {counted(own.points, "point")}, {fate}, ended with {own.ended_with}.\n"
}

fn attempts_line(request: Request, outcome: Outcome) -> Text {
  ties = outcome.sizes.count(size => size == outcome.best.rule.points.size)
  "Reached by {ties} of {counted(request.attempts, "attempt")}, with seed {request.seed}.\n"
}

fn summary(request: Request, outcome: Outcome) -> Text {
  rule = outcome.best.rule
  var lines = "{rule.shape.name}, degree {rule.degree}: {size_of(rule)}\n"
  if outcome.given is some(own) { lines += given_line(own) }
  if request.attempts > 0 { lines += attempts_line(request, outcome) }
  (error, clearance) = (rough(rule.error()), rough(rule.clearance()))
  lines + "Largest error {error}. Smallest barycentric coordinate {clearance}.\n"
}

fn groups_section(rule: Rule) -> Text {
  var headings: List<Text> = ["group", "kind", "points", "weight"], rows = List<List<Text>>()
  for corner in 0..rule.shape.corners { headings.push("b{corner}") }
  for index, group in rule.groups {
    rows.push(
      ["{index + 1}", "{group.kind.name}", "{group.kind.size}", exact(group.weight)]
        + group.coordinates()[..rule.shape.corners].map(value => exact(value))
    )
  }

  section("Groups (each has every order of its barycentric coordinates)", headings, rows)
}

fn points_section(rule: Rule) -> Text {
  axes: List<Text> = ["x", "y", "z"]
  rows = rule.points.map(point => {
    point.position(rule.shape).map(value => exact(value)) + [exact(point.weight)]
  })

  section("Points (the weights add up to 1)", axes[..rule.shape.corners - 1] + ["weight"], rows)
}

fn errors_section(rule: Rule) -> Text {
  rows = List.filled_by(rule.degree + 1, degree => {
    row: List<Text> = [
      "{degree}",
      rough(rule.monomial_errors[degree]),
      rough(rule.orthonormal_errors[degree]),
    ]
    row
  })

  title = "Errors (each has to be at most {rough(acceptance.tolerance)})"
  section(title, ["degree", "monomial", "orthonormal"], rows)
}

fn removals_section(history: Elimination) -> Text {
  var rows = List<List<Text>>()
  for index, removal in history.removals {
    rows.push([
      "{index + 1}",
      "{removal.group.kind.name}",
      "{removal.group.kind.size}",
      rough(removal.group.weight),
      rough(removal.usefulness),
      "{removal.refused}",
      "{removal.points_left}",
      rough(removal.error),
    ])
  }

  section(
    "Removals (starting from {size_of(history.start)})",
    ["step", "kind", "points", "weight", "usefulness", "refused", "left", "error"],
    rows,
  )
}

pub fn text(request: Request, outcome: Outcome) -> Text {
  rule = outcome.best.rule
  summary(request, outcome)
    + groups_section(rule)
    + points_section(rule)
    + errors_section(rule)
    + removals_section(outcome.best)
}
