// cubature SHAPE DEGREE
//
// Reads the command line, runs the search and prints its report.
import cli
import io
import ./report
import ./search { Attempts, Outcome, Request }
import ./shapes { Degree, Shape }

// Finds a symmetric integration rule with few points, all inside the shape and of positive weight,
// that's exact for polynomials up to DEGREE. SHAPE is triangle or tetrahedron.
data Options {
  shape: Shape,
  degree: Degree,
  attempts: Attempts = 64,  // how many starting rules to try
  seed: Int = 1,            // chooses the starting rules
}

Options is cli.Cli { shape as "SHAPE", degree as "DEGREE" }

// Prints what the search found, and returns the exit code.
fn finish(request: Request, found: Outcome?) -> u8 {
  outcome =
    found else return io.report(1, "cubature: no starting rule could be solved to the tolerance")
  io.write_stdout(report.text(request, outcome)) catch e {
    return io.report(3, "cubature: the output is incomplete: {e}")
  }

  0
}

fn main() -> u8 {
  // A valid command line leads to a search, which is the one that was asked for.
  claim cli.read<Options> called
  claim after cli.read<Options>(_, _, _, _, _) returned _ { search.run called }
  claim before search.run(request, _) {
    any cli.read<Options>(_, _, _, _, _) returned asked {
      request == Request {
        shape: asked.shape,
        degree: asked.degree,
        attempts: asked.attempts,
        seed: asked.seed,
      }
    }
  }

  // It ends with 0 only if it found a rule, and printed the whole report of it and nothing else.
  claim every search.run(request, _) returned found {
    match found {
      some(outcome) =>
        result == 3 or (result == 0 and io.printed() == report.text(request, outcome).bytes)
      none => result == 1
    }
  }

  Options { shape, degree, attempts, seed } = cli.read<Options>("cubature") catch e {
    return cli.report(e)
  }

  request = Request { shape, degree, attempts, seed }
  finish(request, search.run(request))
}
