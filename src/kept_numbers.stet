// Finds the numbers in a file that are kept as values, although a missing-value code matches them.
import ./cells { CellReader }
import ./codes { MissingCode }
import ./hints { Hints }
import ./layouts { Layout }
import ./trials { Finding, reader_for }

pub data KeptNumber { value: F64, code: MissingCode }

spec fn occurs(value: F64, findings: [Finding], source: [u8], reader: CellReader) -> Bool {
  opaque
  any finding in findings {
    finding.field is not none and reader.some_cell_is(finding.record.bytes_in(source), value)
  }
}

fn is_in_fields(value: F64, findings: [Finding], source: [u8], reader: CellReader) -> Bool {
  claim result == occurs(value, findings, source, reader)

  findings.any(finding => {
    finding.field is not none and reader.has_exact_value(finding.record.bytes_in(source), value)
  })
}

spec fn is_listed(value: F64, kept: [KeptNumber]) -> Bool {
  any one in kept { one.value == value }
}

// Lists each number once, lowest first, with the first code that it matches.
pub fn find_kept_numbers(
  source: [u8],
  layout: Layout,
  findings: [Finding],
  hints: Hints,
) -> List<KeptNumber> {
  // No number that a code matches is a value in some field without being listed.
  claim every code in hints.missing {
    every word: u64 {
      if code.matches(layout.format, word)
          and layout.format.number(word) is :double(value)
          and occurs(value, findings, source, reader_for(layout, hints)) {
        is_listed(value, result)
      }
    }
  }

  reader = reader_for(layout, hints)
  forms = hints.missing.flat_map(code => code.stored_forms(layout.format).map(form => (form, code)))
  prove every a: F64 {
    every b: F64 {
      if occurs(a, findings, source, reader) {
        a == a and (a != b or occurs(b, findings, source, reader))
      }
    }
  }

  var kept = List<KeptNumber>()
  for done, (form, code) in forms {
    invariant every pair in forms[..done] {
      if pair.0 is :double(value) and occurs(value, findings, source, reader) {
        is_listed(value, kept)
      }
    }

    :double(value) = form else continue
    if kept.any(one => one.value == value) { continue }
    if is_in_fields(value, findings, source, reader) { kept.push(KeptNumber { value, code }) }
  }

  prove every code in hints.missing {
    every form in code.stored_forms(layout.format) {
      any pair in forms { identical(pair.0, form) }
    }
  }

  sorted = kept.sorted_by(one => one.value)
  prove every code in hints.missing {
    every form in code.stored_forms(layout.format) {
      if form is :double(value) and occurs(value, findings, source, reader) {
        is_listed(value, sorted)
      }
    }
  }

  sorted
}
