// balance MOLD.json [--designs N]
import cli
import io
import json
import system
import ./lanes
import ./mold
import ./mold_file
import ./report
import ./search

// Picks the cutters that make a family mold's cavities fill together.
data Options {
  mold: cli.FileOrDash,              // the mold's JSON file, or - for standard input
  designs: search.Budget = 100_000,  // try at most N designs
}

Options is cli.Cli { mold as "MOLD", designs as "-n --designs N" }

table Failure | exit_code: u8 {
  over_limit  | 1
  bad_input   | 2
  output_lost | 3
  unsettled   | 4
}

fn stop(failure: Failure, message: Str) -> u8 {
  io.report(failure.exit_code, "balance: {system.unquoted_line(message)}")
}

fn main() -> u8 {
  options = cli.read<Options>("balance") catch e { return cli.report(e) }
  source = io.reader_or_stdin(options.mold.path()).read_all() catch e {
    return stop(:bad_input, "{e}")
  }

  advice = search.advise(mold_file.parse(source), options.designs) catch e {
    return match e {
      json.Error(error) => stop(:bad_input, "{error}")
      mold.Invalid(invalid) => stop(:bad_input, invalid.message)
      lanes.Unsettled(_) => stop(:unsettled, "a design's flow didn't settle, which is a bug")
    }
  }

  chosen = advice.recommended else return stop(:over_limit, report.over_limit(advice))
  io.with_stdout(add => add(report.text(advice, chosen))) catch e {
    return stop(:output_lost, "the output is incomplete: {e}")
  }

  0
}
