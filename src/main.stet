// cubature SHAPE DEGREE
//
// Reads the command line, runs the search and prints its report.
import cli
import io
import ./report
import ./search { Attempts, Request }
import ./shapes { Degree, Shape }

// Finds a symmetric integration rule with few points, all inside the shape and of positive weight,
// that's exact for polynomials up to DEGREE. SHAPE is triangle or tetrahedron.
data Options {
  shape: Shape,
  degree: Degree,
  attempts: Attempts = 64,  // how many starting rules to try
  seed: Int = 1,            // chooses the starting rules
}

Options is cli.Cli { shape as "SHAPE", degree as "DEGREE" }

fn main() -> u8 {
  Options { shape, degree, attempts, seed } = cli.read<Options>("cubature") catch e {
    return cli.report(e)
  }

  request = Request { shape, degree, attempts, seed }
  outcome = search.run(request)
    else return io.report(1, "cubature: no starting rule could be solved to the tolerance")

  io.write_stdout(report.text(request, outcome)) catch e {
    return io.report(3, "cubature: the output is incomplete: {e}")
  }

  0
}
