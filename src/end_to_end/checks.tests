// What the tests in this folder share. They run the real main on a simulated machine, and judge
// only what it prints.
import server/scenarios { CommandResult, run_command }

const saved_reports = embed "reports/"

pub type SmallDegree = Int where 0 <= it <= 5

// Returns the cells of the table under a title, without its headings.
pub fn rows_under(title: Str, printed: Str) -> List<List<Str>> {
  section = printed.split_text("\n\n").first_where(part => part.starts_with(title))
    else panic("there's no such section")
  section.lines()[2..].map(line => line.words().list())
}

pub fn number(cell: Str) -> F64 { cell.to_float() else panic("that's not a number") }

// Returns the text of reports/NAME.txt.
pub fn saved_report(name: Str) -> Text {
  (_, contents) = saved_reports.first_where(((file, _)) => file == "{name}.txt")
    else panic("there's no such report")
  contents.utf8_lossy()
}

// Expects the saved report of this name to the byte, and no warning.
pub fn expect_report(arguments: Str, name: Str, input: Str = "") {
  expect run_command(arguments, input: input)
    == CommandResult { exit_code: 0, stdout: saved_report(name) }
}

pub fn warning(group: Int) -> Text {
  "cubature: warning: points all but coincide in group {group}\n"
}

// Works out the warning from the printed tables alone.
pub fn warning_for(printed: Str) -> Text {
  places = rows_under("Points", printed).map(row => row[..row.size - 1].map(cell => number(cell)))
  owners = rows_under("Groups", printed).flat_map(row => {
    List.filled(row[2].to_int() else panic("that's not a count"), number(row[0]))
  })

  for at, place in places {
    close = places.count(other => {
      List.filled_by(place.size, axis => (place[axis] - other[axis]).abs()).all(gap => gap < 1e-5)
    })

    if close > 1 {
      return warning(owners[at].to_int() else panic("that's not a group"))
    }
  }

  ""
}
