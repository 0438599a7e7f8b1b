// Words the evidence for and against each interpretation.
import printf
import unicode
import ./fits { Candidate, Decision, Fit }
import ./hints { shape_text }
import ./interpretations { Interpretation }
import ./layouts { Layout }
import ./ledger { Role }
import ./records { Record, framings }
import ./series { Series }
import ./stacks { Stack, list_stacks }
import ./surveys { Survey }
import ./trials { Trial, reader_for }
import ./warnings { list_warnings }

// An interpretation's evidence can have a row for each record, and thousands of them may fit.
const interpretations_described = 10

pub fn summary(
  survey: Survey,
  candidates: [Candidate],
  fitting: [Fit],
  decision: Decision,
) -> Text {
  var sections: List<Text> = [
    inputs(survey),
    marker_evidence(survey.source),
    value_evidence(survey, candidates),
  ]
  if description_evidence(survey, candidates) is some(section) { sections.push(section) }

  for index, fit in fitting {
    is_described = index < interpretations_described or decision == :settled(index)
    sections.push(
      if is_described { interpretation_evidence(survey, fit) } else { heading(fit.interpretation) }
    )
  }

  sections.push(conclusion(survey, fitting, decision))
  sections.join("\n")
}

fn indented_table(rows: [List<Text>]) -> Text {
  unicode.format_table(rows, []).lines().map(line => "  {line}\n").join("")
}

fn listed<T: Shown>(items: [T]) -> Text {
  if items.is_empty() { "none" } else { items.map(item => "{item}").join(", ") }
}

fn inputs(survey: Survey) -> Text {
  "Source {printf.replace_control_chars(survey.file_name)}\n" + indented_table([
    ["bytes", "{survey.source.size}"],
    ["SHA-256", survey.sha256],
    ["candidate grids", listed(survey.hints.grids)],
    ["plausible ranges", listed(survey.hints.ranges)],
    ["missing codes", listed(survey.hints.missing)],
  ])
}

fn marker_evidence(source: [u8]) -> Text {
  var rows: List<List<Text>> = [["order and width", "records", "bytes framed"]]
  for framing in framings {
    records = framing.scan(source)
    rows.push([framing.name(), "{records.size}", "{framing.end_of(records)}"])
  }

  "Markers\n" + indented_table(rows)
}

fn value_evidence(survey: Survey, candidates: [Candidate]) -> Text {
  var rows = List<List<Text>>()
  for trial in survey.trials {
    if verdict_text(survey, trial, candidates) is some(text) {
      rows.push([trial.layout.text(), text])
    }
  }

  "Number formats\n"
    + if rows.is_empty() { "  there are no records to read\n" } else { indented_table(rows) }
}

// Returns none for a layout that the markers have already ruled out.
fn verdict_text(survey: Survey, trial: Trial, candidates: [Candidate]) -> Text? {
  match trial.verdict {
    :no_records => none
    :no_grid => "rejected: no record is the size of a grid"
    :implausible(index, finding) => {
      extent = finding.extent() else panic("a field with no values is plausible")
      "rejected: no range holds record {index + 1}, with values {extent}"
    }
    :fits(_) if not candidates.any(one => one.interpretation.layout == trial.layout) =>
      "rejected: --group gives no whole step that has a field"
    :fits(findings) => {
      first =
        findings.first_where(finding => finding.field is not none) else panic("a fit has a field")
      "fits, and begins {first_values(survey, trial.layout, first.record)}"
    }
  }
}

const values_shown = 3

fn first_values(survey: Survey, layout: Layout, record: Record) -> Text {
  reader = reader_for(layout, survey.hints)
  bytes = record.bytes_in(survey.source)
  listed(List.filled_by(min(values_shown, reader.count(bytes)), index => {
    if reader.cell_at(bytes, index).value() is some(value) { "{value}" } else { "missing" }
  }))
}

fn description_evidence(survey: Survey, candidates: [Candidate]) -> Text? {
  description = try survey.description
  var rows = List<List<Text>>()
  for candidate in candidates {
    verdict: Text = match candidate.matching {
      :matches(_) => "matches"
      :ruled_out(trouble) => "ruled out: {trouble}"
    }

    rows.push([candidate.interpretation.name(), verdict])
  }

  "Description {printf.replace_control_chars(description.file_name)}\n" + indented_table(rows)
}

fn heading(interpretation: Interpretation) -> Text { "Interpretation {interpretation.name()}\n" }

fn interpretation_evidence(survey: Survey, fit: Fit) -> Text {
  interpretation = fit.interpretation
  layout = interpretation.layout
  pattern = interpretation.grouping.pattern
  steps = interpretation.grouping.steps
  ledger = survey.ledger(interpretation)
  var facts: List<List<Text>> = [
    ["byte order", "{layout.framing.order.name}-endian"],
    ["markers", "{layout.framing.marker_width} bytes"],
    ["numbers", layout.format.description],
    ["header records", "{pattern.header}"],
    ["records in a step", "{pattern.period}"],
    ["steps", if steps == 1 { "1, so no repetition confirms the group" } else { "{steps}" }],
    [
      "bytes",
      Role.all.map(role => "{ledger.total(role)} {role.name}").join(" + ") + " = {ledger.size}",
    ],
  ]
  for warning in list_warnings(survey, fit) { facts.push(["warning", warning]) }

  var rows: List<List<Text>> = [
    ["variable", "occurs", "shape", "missing", "inexact", "ranges", "contents"],
  ]
  for stack in list_stacks(survey, fit) { rows.push(stack_row(survey.source, stack)) }

  "{heading(interpretation)}{indented_table(facts)}\n{indented_table(rows)}"
}

fn stack_row(source: [u8], stack: Stack) -> List<Text> {
  series = stack.first()
  grid = series.grid else return unexplained_row(source, stack)
  values = stack.values()
  [
    stack.name,
    occurrence(series),
    shape_text(stack.quantity?.shape() else grid.sizes),
    "{values.missing}",
    "{values.rounded}",
    listed(stack.ranges().map(range => range.name)),
    values.extent?.text() else "all missing",
  ]
}

fn unexplained_row(source: [u8], stack: Stack) -> List<Text> {
  series = stack.first()
  bytes = series.records[0].bytes_in(source)
  contents = if series.positions > 1 {
    series.positions.with_noun("empty record", "empty records")
  } else {
    preview(bytes)
  }

  [stack.name, occurrence(series), bytes.size.with_noun("byte", "bytes"), "-", "-", "-", contents]
}

fn occurrence(series: Series) -> Text {
  if series.is_in_steps { "each step" } else { "once" }
}

const bytes_previewed = 40

// An unexplained record is often a label that a person can read.
fn preview(bytes: [u8]) -> Text {
  var text = ""
  for byte in bytes.first_items(bytes_previewed) {
    text.push(if byte is ' '..='~' { byte } else { '.' })
  }

  "\"{text}\""
}

fn conclusion(survey: Survey, fitting: [Fit], decision: Decision) -> Text {
  names = fitting.map(fit => fit.interpretation.name())
  options = names.map(name => "  --choose {name}\n").join("")
  match decision {
    :nothing_fits => "No interpretation fits, so all {survey.source.size} bytes are unexplained.\n"
    :choice_does_not_fit => "The choice isn't among the interpretations that fit:\n{options}"
    :needs_choice =>
      "{names.size} interpretations fit, so conversion waits for a choice of one:\n{options}"
    :settled(index) if names.size == 1 => "Only {names[index]} fits.\n"
    :settled(index) => "{names.size} interpretations fit, and the user chose {names[index]}.\n"
  }
}
