// Finds the numbers in a file that are kept as values, although a missing-value code matches them.
import ./cells { CellReader }
import ./codes { MissingCode }
import ./hints { Hints }
import ./layouts { Layout }
import ./trials { Finding, Trial, reader_for }

pub data KeptNumber { layout: Layout, value: F64, code: MissingCode }

pub fn KeptNumber.warning(self) -> Text {
  "{@value} is kept as a value, but may be the code {@code}"
}

fn has_value(finding: Finding, source: [u8], reader: CellReader, value: F64) -> Bool {
  if finding.field is none { return false }

  bytes = finding.record.bytes_in(source)
  for index in 0..reader.count(bytes) {
    if reader.cell_at(bytes, index) == :exact(value) { return true }
  }

  false
}

// Lists each number once, lowest first, with the first code that it matches.
pub fn find_kept_numbers(source: [u8], trial: Trial, hints: Hints) -> List<KeptNumber> {
  :fits(findings) = trial.verdict else return []
  reader = reader_for(trial.layout, hints)
  var kept = List<KeptNumber>()
  for code in hints.missing {
    for form in code.stored_forms(trial.layout.format) {
      :double(value) = form else continue
      if reader.is_missing(form) or kept.any(one => one.value == value) { continue }
      if findings.any(finding => has_value(finding, source, reader, value)) {
        kept.push(KeptNumber { layout: trial.layout, value, code })
      }
    }
  }

  kept.sorted_by(one => one.value)
}
