// The command line, and all of the program's reading and writing.
import cli
import io
import ./cells { MissingCode }
import ./hints { Grid, Hints, Range }
import ./interpretations { Decision, decide, interpret }
import ./layouts { Layout }
import ./report
import ./samples { Sample }
import ./steps { Pattern }
import ./surveys { Survey }

// Works out the layout of an unlabeled climate model file, and rewrites it as NetCDF.
type Command =
  | sample(file: cli.File, SampleOptions)  // make up a new file in a known layout
  | identify(file: cli.File, Inquiry)      // print the evidence for each interpretation

data Inquiry {
  grids: List<Grid>,           // a candidate, such as 96x48 or 96x48x19
  ranges: List<Range>,         // plausible values, such as temperature=180..330
  missing: List<MissingCode>,  // a number that means "no value", such as -999
  group: Pattern?,             // the records before the first step and in each step, such as 1+4
  choose: Text?,               // the interpretation to use, when several fit
} where grids.size > 0, "--grid is needed", ranges.size > 0, "--range is needed"

data SampleOptions {
  layout: Layout,         // byte order, marker width and number format, such as big-4-ibm32
  grid: Grid,             // such as 96x48
  ranges: List<Range>,    // a field for each step, such as temperature=180..330
  missing: MissingCode?,  // put this code in every seventh cell
  steps: StepCount = 3,   // how many time steps to write
  no_labels: Bool,        // leave out the title and each step's label
} where ranges.size > 0, "--range is needed"

type StepCount = Int where it >= 1

Command is cli.Cli

Inquiry is cli.Cli {
  grids as "--grid GRID"
  ranges as "--range RANGE"
  missing as "--missing CODE"
  group as "--group PATTERN"
  choose as "--choose NAME"
}

SampleOptions is cli.Cli {
  layout as "--layout LAYOUT"
  grid as "--grid GRID"
  ranges as "--range RANGE"
  missing as "--missing CODE"
}

table Outcome  | exit_code: u8 {
  done         | 0
  no_fit       | 1
  failed       | 2
  needs_choice | 3
}

table outcome_of(decision: Decision) -> Outcome {
  :nothing_fits or :choice_does_not_fit => :no_fit
  :needs_choice                         => :needs_choice
  :settled(_)                           => :done
}

fn Inquiry.hints(self) -> Hints { Hints { grids: @grids, ranges: @ranges, missing: @missing } }

fn identify(file: cli.File, inquiry: Inquiry) -> Outcome {
  source = io.read(file.path())
  survey = Survey(file.text(), source, inquiry.hints())
  fitting = interpret(survey.trials, survey.hints, inquiry.group)
  decision = decide(fitting, inquiry.choose)
  io.write_stdout(report.summary(survey, fitting, decision))
  outcome_of(decision)
}

fn write_sample(file: Path, options: SampleOptions) -> Outcome {
  sample = Sample {
    layout: options.layout,
    grid: options.grid,
    ranges: options.ranges,
    missing: options.missing,
    steps: options.steps,
    has_labels: not options.no_labels,
  }

  // A file that's already there may be somebody's only copy of a model run.
  io.save_new(file, sample.generate())
  :done
}

fn run(command: Command) -> Outcome {
  match command {
    :sample(file, options) => write_sample(file.path(), options)
    :identify(file, inquiry) => identify(file, inquiry)
  }
}

fn main() -> u8 {
  command = cli.read<Command>("oldmodel") catch e { return cli.report(e) }
  outcome = run(command) catch e { return io.report(Outcome.failed.exit_code, "oldmodel: {e}") }
  outcome.exit_code
}
