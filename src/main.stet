// The command line, and all of the program's reading and writing.
import cli
import error
import io
import ./appendices
import ./codes { MissingCode }
import ./conversion
import ./descriptions { Description }
import ./fills { Fill }
import ./fits { Fit, decide, list_candidates }
import ./hints { Grid, Hints, Range }
import ./interpretations { interpret }
import ./layouts { Layout }
import ./matching
import ./report
import ./samples { Sample }
import ./stacks
import ./steps { Pattern }
import ./surveys { Survey }
import ./trials
import ./warnings { list_warnings }

// Each of these saves a whole file or nothing, and only `examine` can replace one.
claim never uses files except [files.read, io.save_new, examine]

// Works out the layout of an unlabeled climate model file, and rewrites it as NetCDF.
type Command =
  | sample(file: cli.File, SampleOptions)      // make up a new file in a known layout
  | identify(file: cli.File, Inquiry)          // print the evidence for each interpretation
  | convert(file: cli.File, Inquiry, Outputs)  // write a NetCDF file and a report

data Inquiry {
  grids: List<Grid>,           // a candidate, such as 96x48 or 96x48x19
  ranges: List<Range>,         // plausible values, such as temperature=180..330
  missing: List<MissingCode>,  // a number that means "no value", such as -999
  group: Pattern?,             // the records before the first step and in each step, such as 1+4
  choose: Text?,               // the interpretation to use, when several fit
  describe: cli.File?,         // a file with the run's variables, axes and times
} where grids.size > 0, "--grid is needed", ranges.size > 0, "--range is needed"

data Outputs {
  out: cli.File,     // the NetCDF file to write
  report: cli.File,  // the report to write
  fill: Fill?,       // the number for missing cells in place of NaN, such as 1e20
}

data SampleOptions {
  layout: Layout,         // byte order, marker width and number format, such as big-4-ibm32
  grid: Grid,             // such as 96x48
  ranges: List<Range>,    // a field for each step, such as temperature=180..330
  missing: MissingCode?,  // put this code in every seventh cell
  steps: StepCount = 3,   // how many time steps to write
  no_labels: Bool,        // leave out the title and each step's label
} where ranges.size > 0, "--range is needed"

type StepCount = Int where it >= 1

Command is cli.Cli

Inquiry is cli.Cli {
  grids as "--grid GRID"
  ranges as "--range RANGE"
  missing as "--missing CODE"
  group as "--group PATTERN"
  choose as "--choose NAME"
  describe as "--describe FILE"
}

Outputs is cli.Cli {
  out as "--out FILE", report as "--report FILE", fill as "--fill NUMBER"
}

SampleOptions is cli.Cli {
  layout as "--layout LAYOUT"
  grid as "--grid GRID"
  ranges as "--range RANGE"
  missing as "--missing CODE"
}

table Outcome             | exit_code: u8 {
  done                    | 0
  no_fit                  | 1
  failed                  | 2
  needs_choice            | 3
  converted_with_warnings | 4
}

fn Inquiry.hints(self) -> Hints { Hints { grids: @grids, ranges: @ranges, missing: @missing } }

fn Inquiry.read_description(self) -> Description? {
  file = try @describe
  Description.parse(file.text(), io.read(file.path()), @ranges)
}

// Prints the evidence, and goes on to convert the file if there are outputs.
fn examine(file: cli.File, inquiry: Inquiry, outputs: Outputs?) -> Outcome {
  // Nothing is written until one interpretation has been settled on.
  claim before io.save_with { decide returned :settled(_) }
  claim if outputs is none { io.save_with never called }
  claim never uses files except [files.read, io.save_with]
  claim never uses io.save_with except [convert]

  // A file is only saved once the system has said that it isn't the source.
  claim before io.save_with(output, _, _) { io.is_same_file(file.path(), output) returned false }

  // Nor is it the description.
  claim before io.save_with(output, _, _) {
    if inquiry.describe is some(input) { io.is_same_file(input.path(), output) returned false }
  }

  // If I gave a description, what's converted matches it, and has the fields from that match.
  claim before convert(survey, chosen, _, _) {
    (survey.description is none) == (inquiry.describe is none)
      and (any Inquiry.read_description(_) returned given { identical(survey.description, given) })
      and if survey.description is some(given) {
        matching.match_description(given, chosen.interpretation) is :matches(all)
          and identical(chosen.assignments, all)
      } else {
        chosen.assignments.is_empty()
      }
  }

  // What's converted is the file that was read, with my hints, under an interpretation that fits
  // it.
  claim before convert(survey, chosen, _, _) {
    survey.supports(chosen.interpretation)
      and identical(survey.hints, inquiry.hints())
      and any io.read(path, _) returned source {
        identical(path, file.path()) and survey.source == source
      }
  }

  // Of all those that were listed, from a trial of every layout, it's the one that my description
  // and my choice settled on.
  claim before convert(survey, chosen, _, _) {
    any interpret(tried, known, group) returned listed {
      identical(tried, trials.try_layouts(survey.source, survey.hints)[..])
        and identical(known, survey.hints)
        and group == inquiry.group
        and any list_candidates(all, description) returned candidates {
          fitting = candidates.filter_map(candidate => candidate.fit())
          identical((all, description), (listed, survey.description))
            and decide(fitting, inquiry.choose) is :settled(index)
            and identical(chosen, fitting[index])
        }
    }
  }

  description = inquiry.read_description()
  source = io.read(file.path())
  survey = Survey(file.text(), source, inquiry.hints(), description)
  listed = interpret(survey.trials, survey.hints, inquiry.group)
  prove every one in listed { survey.supports(one) } by { surveys.supports_what_fits(survey, one) }
  candidates = list_candidates(listed, survey.description)
  fitting = candidates.filter_map(candidate => candidate.fit())
  decision = decide(fitting, inquiry.choose)
  summary = report.summary(survey, candidates, fitting, decision)
  io.write_stdout(summary)
  match (decision, outputs) {
    (:nothing_fits | :choice_does_not_fit, _) => :no_fit
    (:needs_choice, _) => :needs_choice
    (:settled(_), none) => :done
    (:settled(index), some(files)) => {
      protect_inputs(file, inquiry.describe, files)
      convert(survey, fitting[index], summary, files)
    }
  }
}

const three_files = "the source, --out and --report have to be three different files"

fn Outputs.would_replace(self, input: cli.File) -> Bool {
  io.is_same_file(input.path(), @out.path()) or io.is_same_file(input.path(), @report.path())
}

// No output may replace an input.
fn protect_inputs(source: cli.File, description: cli.File?, outputs: Outputs) {
  if description is some(file) and outputs.would_replace(file) {
    fail error.other("neither --out nor --report may be the description")
  }

  if outputs.would_replace(source) { fail error.other(three_files) }
}

fn Outputs.require_two_files(self) {
  if io.is_same_file(@out.path(), @report.path()) { fail error.other(three_files) }
}

fn convert(survey: Survey, chosen: Fit, summary: Str, outputs: Outputs) -> Outcome {
  // The NetCDF file and the report describe the same thing.
  claim before conversion.write_netcdf(of, under, _, _) { identical((of, under), (survey, chosen)) }
  claim before appendices.write_ledger(of, under, _) {
    identical((of, under), (survey, chosen.interpretation))
  }

  claim before appendices.write_inexact_values(of, under, _) {
    identical((of, under), (survey, chosen))
  }

  // A rounded value is never saved without being reported.
  claim before conversion.write_netcdf {
    appendices.write_inexact_values returned _ and io.save_with(outputs.report.path()) returned _
  }

  // My fill is the one that's written, and nothing is saved if it would hide a real value.
  claim before conversion.write_netcdf(_, _, fill, _) { identical(fill, outputs.fill) }
  claim before io.save_with {
    if outputs.fill is some(fill) {
      every stack in stacks.list_stacks(survey, chosen) {
        not fill.clashes_with(stack, survey, chosen.interpretation.layout)
      }
    }
  }

  outputs.require_two_files()
  if outputs.fill is some(fill) and fill.find_clash(survey, chosen) is some(name) {
    fail error.other("--fill {fill.value} can't be used, since it's a real value in {name}")
  }

  io.save_with(outputs.report.path(), add => {
    add(summary)
    appendices.write_ledger(survey, chosen.interpretation, add)
    appendices.write_inexact_values(survey, chosen, add)
  })

  // Two names for a new file can only be recognized now that it exists.
  outputs.require_two_files()
  io.save_with(
    outputs.out.path(),
    add => conversion.write_netcdf(survey, chosen, outputs.fill, add),
  )

  warnings = list_warnings(survey, chosen)
  for warning in warnings { io.print_error("oldmodel: warning: {warning}") }
  if warnings.is_empty() { :done } else { :converted_with_warnings }
}

fn write_sample(file: Path, options: SampleOptions) -> Outcome {
  sample = Sample {
    layout: options.layout,
    grid: options.grid,
    ranges: options.ranges,
    missing: options.missing,
    steps: options.steps,
    has_labels: not options.no_labels,
  }

  // A file that's already there may be somebody's only copy of a model run.
  io.save_new(file, sample.generate())
  :done
}

fn run(command: Command) -> Outcome {
  match command {
    :sample(file, options) => write_sample(file.path(), options)
    :identify(file, inquiry) => examine(file, inquiry, none)
    :convert(file, inquiry, outputs) => examine(file, inquiry, outputs)
  }
}

fn main() -> u8 {
  command = cli.read<Command>("oldmodel", reject_repeats: true) catch e { return cli.report(e) }
  outcome = run(command) catch e { return io.report(Outcome.failed.exit_code, "oldmodel: {e}") }
  outcome.exit_code
}
