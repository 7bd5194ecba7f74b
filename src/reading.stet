// Reads the rows of a given rule, and refuses any that no rule could have.
import math
import ./acceptance { Margin }
import ./refusal { Refusal }
import ./shapes { Point, Shape }

// Decimal numbers that are just at a limit can be this far past it once they're rounded to binary.
pub const rounding = 1e-15

// How far the weights' sum may be from what it should be, as a share of that.
const weight_sum_tolerance = 1e-3

const separators = ascii_set(" \t,")

// These have to be a whole line, so that a row that's been run into one isn't skipped with it.
const points_title = "Points (the weights add up to 1)"
const headings: List<Text> = ["x y weight", "x y z weight"]

// How the titles of a report's other tables begin.
const other_titles: List<Text> = ["Groups (each", "Errors (each", "Removals (starting"]

// The point's first coordinate isn't given, so it's worked out from the others.
pub data Row { line: Size, point: Point }

pub spec fn Row.keeps(self, shape: Shape, margin: F64) -> Bool {
  (every corner in 1..shape.corners { @point.coordinates[corner] >= margin })
    and @point.coordinates[0] >= margin - 1e-15
}

data Line { number: Size, cells: List<List<u8>> }

// Returns the lines that have more than blanks and a comment.
fn lines_of(contents: [u8]) -> List<Line> {
  var lines = List<Line>()
  for index, line in (contents.strip_prefix("\u{feff}") else contents).lines() {
    kept = line.cut('#').0.replace("\r", "")
    if kept.trim().is_empty() { continue }
    cells = kept.split_in(separators).filter(cell => not cell.is_empty())
    lines.push(Line { number: index + 1, cells: cells.map(cell => copy cell) })
  }

  lines
}

// Returns none unless it's a finite number. Fortran writes an exponent with a D.
fn number_in(cell: [u8]) -> F64? { cell.lower_ascii().replace("d", "e").to_float() }

fn Line.text(self) -> Text { @cells.join(" ").utf8_lossy() }

// Returns the rows of a report's Points table, or all of the lines if they aren't a report.
fn table_in(lines: [Line]) -> List<Line> {
  begins_with_number = lines.first()?.cells.first() is some(cell) and number_in(cell) is not none
  if begins_with_number or not lines.any(line => line.text() == points_title) { return copy lines }

  var rows = List<Line>(), is_in_points = false
  for line in lines {
    text = line.text()
    if text == points_title {
      is_in_points = true
    } else if other_titles.any(title => text.starts_with(title)) {
      is_in_points = false
    } else if is_in_points and not headings.has(text) {
      rows.push(line)
    }
  }

  rows
}

fn Line.row(self, shape: Shape) -> Row? {
  if @cells.size != shape.corners { return none }

  var coordinates = [1.0, 0.0, 0.0, 0.0]
  for corner in 1..shape.corners {
    coordinates[corner] = try number_in(@cells[corner - 1])
    coordinates[0] -= coordinates[corner]
  }

  weight = try number_in(@cells[shape.corners - 1])
  Row { line: @number, point: Point { coordinates, weight } }
}

fn is_inside(shape: Shape, margin: Margin, point: Point) -> Bool {
  point.position(shape).all(value => value >= margin) and point.coordinates[0] >= margin - rounding
}

// Returns what the weights have to be multiplied by, to add up to about 1.
fn weight_scale(shape: Shape, rows: [Row]) -> F64 {
  sum = math.sum_of(rows, row => row.point.weight)
  for scale in [1.0, F64(shape.per_cube)] {
    if (scale * sum).is_near(1.0, weight_sum_tolerance + rounding) { return scale }
  }

  fail Refusal.wrong_sum(sum, shape)
}

// Returns the rows in their order, with weights that add up to about 1.
pub fn rows_in(shape: Shape, contents: [u8], margin: Margin) -> List<Row> {
  // A row that's under the margin never gets as far as the solver, which would repair it.
  claim if succeeds {
    every row in result { row.keeps(shape, margin) }
  }

  var rows = List<Row>()
  for line in table_in(lines_of(contents)) {
    rows.push(line.row(shape) else fail Refusal.bad_row(line.number, shape))
  }

  if rows.is_empty() { fail Refusal.no_rows }
  for row in rows {
    if row.point.weight <= 0.0 { fail Refusal.weight_not_positive(row.line) }
    if not is_inside(shape, margin, row.point) { fail Refusal.not_inside(row.line, margin) }
    if not acceptance.is_off_the_faces(shape, row.point.coordinates) {
      fail Refusal.on_a_face(row.line, margin)
    }
  }

  scale = weight_scale(shape, rows)
  for edit row in rows { row.point.weight *= scale }
  rows
}
