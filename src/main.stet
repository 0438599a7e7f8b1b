// The command line, and all of the program's reading and writing.
import cli
import io
import ./cells { MissingCode }
import ./hints { Grid, Range }
import ./layouts { Layout }
import ./samples { Sample }

// Works out the layout of an unlabeled climate model file, and rewrites it as NetCDF.
type Command =
  | sample(file: cli.File, SampleOptions)  // make up a new file in a known layout

data SampleOptions {
  layout: Layout,         // byte order, marker width and number format, such as big-4-ibm32
  grid: Grid,             // such as 96x48
  ranges: List<Range>,    // a field for each step, such as temperature=180..330
  missing: MissingCode?,  // put this code in every seventh cell
  steps: StepCount = 3,   // how many time steps to write
  no_labels: Bool,        // leave out the title and each step's label
} where ranges.size > 0, "--range is needed"

type StepCount = Int where it >= 1

Command is cli.Cli

SampleOptions is cli.Cli {
  layout as "--layout LAYOUT"
  grid as "--grid GRID"
  ranges as "--range RANGE"
  missing as "--missing CODE"
}

table Outcome | exit_code: u8 {
  done        | 0
  failed      | 2
}

fn write_sample(file: Path, options: SampleOptions) -> Outcome {
  sample = Sample {
    layout: options.layout,
    grid: options.grid,
    ranges: options.ranges,
    missing: options.missing,
    steps: options.steps,
    has_labels: not options.no_labels,
  }

  // A file that's already there may be somebody's only copy of a model run.
  io.save_new(file, sample.generate())
  :done
}

fn run(command: Command) -> Outcome {
  match command {
    :sample(file, options) => write_sample(file.path(), options)
  }
}

fn main() -> u8 {
  command = cli.read<Command>("oldmodel") catch e { return cli.report(e) }
  outcome = run(command) catch e { return io.report(Outcome.failed.exit_code, "oldmodel: {e}") }
  outcome.exit_code
}
