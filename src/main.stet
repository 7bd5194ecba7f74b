// cubature SHAPE DEGREE
//
// Reads the command line and any rule that it names, runs the search and prints its report.
import cli
import io
import system
import ./acceptance { Margin, default_margin }
import ./crowding
import ./grouping { Table }
import ./reading
import ./refusal { Refusal }
import ./report
import ./search { Outcome, Request }
import ./shapes { Degree, Shape }

const default_attempts = 64

// Finds a symmetric integration rule with few points, all inside the shape and of positive weight,
// that's exact for polynomials up to DEGREE. SHAPE is triangle or tetrahedron.
//
// With --from, it checks the rule in FILE, solves it again if it has to, and removes what it can.
// FILE is an earlier report, or has a row for each point: x, y, a tetrahedron's z, and a weight.
// The weights add up to 1, or to the shape's area or volume. --attempts is then 0 by default, and
// may be 0. Any attempts compete with the given rule.
//
// --margin keeps the points away from the faces: no barycentric coordinate is under M, in a rule
// that's found or given. A wide margin costs points, or leaves no rule.
data Options {
  shape: Shape,
  degree: Degree,
  attempts: Int?,         // how many starting rules to try (64 by default, and at least 1)
  seed: Int = 1,          // chooses the starting rules
  from: cli.FileOrDash?,  // start from this rule
  margin: Margin?,        // the least barycentric coordinate, which is 1e-9 by default
}
  where from is not none or (attempts else 1) >= 1, "--attempts must be at least 1",
    (attempts else 0) >= 0, "--attempts must be at least 0"

Options is cli.Cli {
  shape as "SHAPE", degree as "DEGREE", from as "--from FILE", margin as "--margin M"
}

// Returns the search that the options ask for, with the defaults filled in.
fn Options.request(self) -> Request {
  claim result == Request {
    shape: @shape,
    degree: @degree,
    attempts: @attempts else (if @from is none { 64 } else { 0 }),
    seed: @seed,
    margin: @margin else 1e-9,
  }

  usual_attempts = if @from is none { default_attempts } else { 0 }
  Request {
    shape: @shape,
    degree: @degree,
    attempts: @attempts else usual_attempts,
    seed: @seed,
    margin: @margin else default_margin,
  }
}

fn read_table(shape: Shape, file: Path?, margin: Margin) -> Table {
  claim if succeeds {
    every row in result.rows { row.keeps(shape, margin) }
  }

  Table(shape, reading.rows_in(shape, io.reader_or_stdin(file).read_all(), margin))
}

fn refuse(reason: Refusal) -> u8 {
  io.report(reason.exit_code(), "cubature: {system.unquoted_line(reason.message())}")
}

// Returns the exit code, which is 0 if all of it was written.
fn print(text: Str) -> u8 {
  io.write_stdout(text) catch e {
    return io.report(3, "cubature: the output is incomplete: {e}")
  }

  0
}

// The library words the help for `-` as if the file might be written too.
fn print_help(lines: [LogLine]) -> u8 {
  help = lines.map(line => "{line.unquoted()}\n").join("")
  print(help.replace("standard input or output", "standard input"))
}

fn warn_of_group(index: Size) {
  Log.line("cubature: warning: points all but coincide in group {index + 1}")
}

// Prints what the search found, and returns the exit code.
fn finish(request: Request, found: Outcome?, is_margin_chosen: Bool) -> u8 {
  // There's one warning, after the whole report, just when the rule in it has a crowded group.
  claim warn_of_group.calls.size <= 1
  claim before warn_of_group(index) {
    io.write_stdout returned _
      and found is some(outcome)
      and crowding.first_crowded_group(outcome.best.rule) == index
  }

  claim if result == 0 and found is some(outcome) {
    crowding.first_crowded_group(outcome.best.rule) is none or warn_of_group called
  }

  outcome = found else {
    limit = if is_margin_chosen { " within a margin of {request.margin}" } else { "" }
    message = "no starting rule could be solved to the tolerance{limit}"
    return io.report(1, "cubature: {system.unquoted_line(message)}")
  }

  exit_code = print(report.text(request, outcome))
  if exit_code != 0 { return exit_code }
  if crowding.first_crowded_group(outcome.best.rule) is some(index) { warn_of_group(index) }
  0
}

fn main() -> u8 {
  // A valid command line leads to a search, which is the one that was asked for, unless it names a
  // rule that can't be used.
  claim cli.read<Options> called
  claim after cli.read<Options>(_, _, _, _, _) returned asked {
    if asked.from is none { search.run called } else { read_table called }
  }

  claim before search.run(request, table, _) {
    any cli.read<Options>(_, _, _, _, _) returned asked {
      request == asked.request() and (table is none) == (asked.from is none)
    }
  }

  // A given rule is read with the margin that was asked for.
  claim before read_table(_, _, least) {
    any cli.read<Options>(_, _, _, _, _) returned asked { least == (asked.margin else 1e-9) }
  }

  // The search starts from the table that was read, and one that's refused gets no report.
  claim after read_table(_, _, _) returned _ { search.run called }
  claim before search.run(_, table, _) {
    table is none or any read_table(_, _, _) returned read { identical(table, some(read)) }
  }

  // It prints only if it found a rule or the command line asked for help, and it ends with 0 only
  // if it printed.
  claim before io.write_stdout(_) {
    search.run returned some(_)
      or any cli.read<Options>(_, _, _, _, _) failed stop { stop.reason is :help }
  }

  claim if result == 0 { io.write_stdout returned _ }

  // If it found a rule, it ends with 0 only if it printed the whole report of it and nothing else.
  claim every search.run(request, _, _) returned found {
    match found {
      some(outcome) =>
        result == 3 or (result == 0 and io.printed() == report.text(request, outcome).bytes)
      none => result == 1
    }
  }

  // Whatever it prints, it sees for itself whether that was written. The console wouldn't tell it.
  claim Console.line never called and Console.print never called

  options = cli.read<Options>("cubature", prints_help: false) catch e {
    return if e.reason is :help { print_help(e.help) } else { cli.report(e) }
  }

  request = options.request()
  var table: Table? = none
  if options.from is some(file) {
    table = read_table(request.shape, file.path(), request.margin) catch e {
      return match e {
        io.Error(reason) => io.report(2, "cubature: {reason}")
        Refusal(reason) => refuse(reason)
      }
    }
  }

  found = search.run(request, table) catch reason { return refuse(reason) }
  finish(request, found, is_margin_chosen: options.margin is not none)
}
