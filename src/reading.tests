import ./acceptance { default_margin }
import ./report
import ./search { Request }

fn rows_of(shape: Shape, contents: [u8]) -> List<Row> { rows_in(shape, contents, default_margin) }

fn weights_in(shape: Shape, contents: Str) -> List<F64> {
  rows_of(shape, contents).map(row => row.point.weight)
}

test "a row is x, y, a tetrahedron's z, and a weight" {
  expect rows_of(:triangle, "0.125 0.25 1")
    == [Row { line: 1, point: Point { coordinates: [0.625, 0.125, 0.25, 0.0], weight: 1.0 } }]
  expect rows_of(:tetrahedron, "0.125 0.25 0.0625 1")
    == [Row { line: 1, point: Point { coordinates: [0.5625, 0.125, 0.25, 0.0625], weight: 1.0 } }]
}

test "separators, exponents, carriage returns and comments change nothing" {
  written = each(
    "0.125,0.25,1",
    "\t0.125 ,\t0.25, 1, \n",
    "1.25e-1 2.5E-01 1e0",
    "1.25d-1 +.025D+01 1.D0",
    "\r0.125 0.25\r 1\r\r\n",
    "0.125 0.25 1# 2 3 # 4",
    "\u{feff}0.125 0.25 1",
  )
  expect rows_of(:triangle, written) == rows_of(:triangle, "0.125 0.25 1")
}

test "a comment needn't be UTF-8" {
  latin_1: List<u8> = [0xe9]
  expect rows_of(:triangle, concat(["0.125 0.25 1 # G", latin_1, "rard"])).size == 1
}

test "skipped lines are counted" {
  rows = rows_of(:triangle, "# a rule\r\n\r\n0.2 0.2 0.5\r\n \t\n  # more\n0.3 0.3 0.5\n\n")
  expect rows.map(row => row.line) == [3, 6]
}

test "a file with no rows is refused" {
  expect rows_of(:triangle, each("", "\n \r\n", "# 0.2 0.2 1")) fails :no_rows
}

test "a row that isn't the right count of finite numbers is named, before any other fault" {
  row = each(
    "0.2 0.2",
    "0.2 0.2 0.2 1",
    ",,",
    "x y weight",
    "0.2 0.2 nan",
    "0.2 inf 1",
    "1d999 0.2 1",
    "0.2 0.2 1d",
    "0.2 1/3 1",
    "0.2 0x1p-2 1",
  )
  expect rows_of(:triangle, "0.2 0.2 -1\n\n{row}\nend") fails :bad_row(3, :triangle)
}

test "the first weight that isn't positive is named" {
  weight = each("0", "-0.0", "-0.5", "1e-999")
  expect rows_of(:triangle, "0.2 0.2 1\n0.3 0.3 {weight}\n0 0 -1") fails :weight_not_positive(2)
}

test "the first point that's under the margin is named, whichever coordinate it is" {
  place = each(
    "9.99999999e-10 0.2 0.2",
    "0.2 0 0.2",
    "0.2 0.2 -0.1",
    "0.25 0.25 0.4999999991",
    "0.5 0.5 0.5",
    "1e308 1e308 1e308",
  )
  expect refusal_of(:tetrahedron, "0.2 0.2 0.2 1\n{place} 1\n0.1 0.1 0.1 -1")
    == :not_inside(2, 1e-9)
}

test "a point that's just at the margin is read" {
  expect rows_of(:triangle, each("1e-9 1e-9 1", "1e-9 0.999999998 1", "0.999999998 1e-9 1")).size
    == 1
}

test "a row may be at a chosen margin, and not under it, whichever coordinate it is" {
  (margin, at_it, under_it) = each(
    (0.1, "0.1 0.2 0.3", "0.09999999999999999 0.2 0.3"),
    (0.1, "0.2 0.1 0.3", "0.2 0.09999999999999999 0.3"),
    (0.1, "0.2 0.3 0.1", "0.2 0.3 0.09999999999999999"),
    (0.1, "0.3 0.3 0.3", "0.3 0.3 0.30000000000001"),
    (1e-12, "1e-12 0.2 0.3", "0.99e-12 0.2 0.3"),
    (1e-12, "0.2 0.3 0.499999999999", "0.2 0.3 0.49999999999901"),
    (0.0, "1e-300 0.2 0.3", "-1e-300 0.2 0.3"),
  )
  expect rows_in(:tetrahedron, "{at_it} 1", margin).size == 1
  expect refusal_of(:tetrahedron, "\n{under_it} 1", margin) == :not_inside(2, margin)
}

test "a row on a face is refused, however small the margin" {
  (margin, place) = each(
    (0.0, "0 0.2 0.3"),
    (0.0, "0.2 -0 0.3"),
    (0.0, "0.2 0.3 0"),
    (0.0, "0.25 0.25 0.5"),
    (1e-15, "0.25 0.25 0.5"),
    (1e-20, "1e-20 1e-20 1"),
  )
  expect refusal_of(:tetrahedron, "\n{place} 1", margin) == :on_a_face(2, margin)
}

test "weights that add up to the area or the volume are scaled, and others are kept" {
  expect weights_in(:triangle, "0.2 0.2 0.125\n0.3 0.3 0.375") == [0.25, 0.75]
  expect weights_in(:tetrahedron, "0.2 0.2 0.2 0.1666") == [6.0 * 0.1666]
  expect weights_in(:triangle, "0.2 0.2 0.999") == [0.999]
  expect weights_in(:triangle, "0.2 0.2 1.001") == [1.001]
  expect weights_in(:triangle, "0.2 0.2 0.4995") == [0.999]
}

fn refusal_of(shape: Shape, contents: Str, margin: Margin = default_margin) -> Refusal? {
  _ = rows_in(shape, contents, margin) catch refusal { return refusal }
  none
}

test "weights with another sum are refused" {
  sum = each(0.9989, 1.0011, 0.4994, 0.5006, 1.0 / 6.0, 2.0)
  expect refusal_of(:triangle, "0.2 0.2 {sum}") == :wrong_sum(sum, :triangle)
  expect refusal_of(:tetrahedron, "0.2 0.2 0.2 0.5") == :wrong_sum(0.5, :tetrahedron)
  expect refusal_of(:triangle, "0.2 0.2 1e308\n0.3 0.3 1e308")
    == :wrong_sum(F64.infinity(), :triangle)
}

test "a damaged table is refused in one line, or has its rows" (at: u8, damage: List<u8>) {
  whole = "0.2 0.2 0.5 # the first\n0.3 0.3 0.5 # the second".bytes
  cut = Int(at) % whole.size
  damaged = concat([whole[..cut], damage, whole[cut..]])
  rows = rows_of(:triangle, damaged) catch refusal {
    expect refusal.message().lines().size == 1
    return
  }

  // The damage may turn a row into a comment.
  expect rows.size == damaged.lines().count(line => line.cut('#').0.has('.'))
}

// Returns a report, and the points of its rule.
fn earlier_report(shape: Shape) -> (Text, List<Point>) {
  request = Request { shape, degree: 4, attempts: 1, seed: 1, margin: default_margin }
  outcome = search.run(request) else panic("no rule was found")
  (report.text(request, outcome), outcome.best.rule.points)
}

test "of a report, only the Points table is read" {
  shape = each(Shape.all)
  (printed, points) = earlier_report(shape)
  contents = each(
    copy printed,
    printed.replace("\n", "\r\n"),
    "# from last week\n" + printed.replace("\n", " # a note\n\n"),
    printed.replace("\n\n", "\n"),
    copy printed.cut_text("Errors").0,
  )
  rows = rows_of(shape, contents)
  expect rows.map(row => row.point.position(shape) + [row.point.weight])
    == points.map(point => point.position(shape) + [point.weight])
}

test "a report's lines are counted from its top" {
  printed = earlier_report(:triangle).0
  title = printed.lines().find_where(line => line.starts_with("Points")) else panic("no table")
  expect rows_of(:triangle, printed)[0].line == title + 3
  expect refusal_of(:tetrahedron, printed) == :bad_row(title + 3, :tetrahedron)
  expect refusal_of(:triangle, printed.replace("\n\nErrors", "\nx y 0.2\n\nErrors"))
    == :bad_row(title + 9, :triangle)
}

test "a row or a second report beside a report isn't passed over" {
  printed = earlier_report(:triangle).0
  expect rows_of(:triangle, "0.2 0.2 1\n" + printed) fails :bad_row(2, _)
  expect rows_of(:triangle, printed + printed) fails :wrong_sum(_, _)
}

test "a heading of one's own doesn't make a report" {
  expect rows_of(:triangle, "Points 1\n0.2 0.2 1") fails :bad_row(1, _)
}

test "a row that's been run into the title or the headings isn't skipped with them" {
  rows = "0.2 0.2 0.5\n0.3 0.3 0.5"
  expect rows_of(:triangle, "Points (the weights" + rows) fails :bad_row(1, _)
  expect rows_of(:triangle, "Points (the weights add up to 1) " + rows) fails :bad_row(1, _)
  expect rows_of(:triangle, "Points (the weights add up to 1)\nx y weight " + rows) fails :bad_row(
    2,
    _,
  )
}
