// Reads a study's folder, compares its contracts, and prints the result.
import cli
import io
import system
import ./comparison
import ./engines { Engine }
import ./futures { Count, Sampling }
import ./inputs
import ./report

// Tests which satellite-based payout rules keep the most herds large enough to live on.
// FOLDER holds pasture.csv, herds.csv, contracts.csv and scheme.json.
data Options {
  folder: cli.File,
  futures: Count = 1000,  // how many futures to draw, at least
  seasons: Count = 20,    // how many seasons each future lasts
  block: Count = 4,       // how many past seasons are replayed in a row
  seed: Int = 1,          // chooses the futures and the luck
  books: Bool,            // also print where the animals and the money went
  plain: Bool,            // follow one household at a time, to check the SIMD lanes
}

Options is cli.Cli { folder as "FOLDER" }

fn Options.engine(self) -> Engine {
  if @plain { :plain } else if @books { :bookkeeping } else { :counting }
}

fn run(options: Options) -> Text {
  folder = options.folder.path()
  study = inputs.read_study(input => io.read_text("{folder}/{input.file_name}"))
  sampling = Sampling {
    futures: options.futures,
    seasons: options.seasons,
    block: options.block,
    seed: options.seed,
  }

  compared = comparison.compare(study, sampling, options.engine())
  summary = report.summary(study, sampling, compared)
  if options.books { "{summary}\n{report.books(compared)}" } else { summary }
}

// Prints the message on standard error, with any control characters escaped, and returns the code.
fn report_error(exit_code: u8, message: Str) -> u8 {
  io.report(exit_code, "payouts: {system.unquoted_line(message)}")
}

fn main() -> u8 {
  options = cli.read<Options>("payouts") catch e { return cli.report(e) }
  output = run(options) catch e {
    return match e {
      inputs.Invalid(invalid) => report_error(1, "{invalid.input.file_name}: {invalid.message}")
      io.Error(reason) => report_error(2, "{reason}")
    }
  }

  io.with_stdout(add => add(output)) catch e {
    return report_error(3, "the output is incomplete: {e}")
  }

  0
}
