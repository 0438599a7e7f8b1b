// Accounts for every byte of a source file.
import ./records { Framing, is_chain }
import ./trials { Finding, continues_gap }

pub type Role = marker | data | unexplained

pub data Span { start: Size, end: Size, role: Role } where start <= end

// The spans begin at the start of the file, and have no gaps or overlaps.
pub type Ledger { pub readonly spans: List<Span> = [], pub readonly size: Size = 0 }
  claim @size == if @spans.size == 0 { 0 } else { @spans[@spans.size - 1].end }
  claim every i, span in @spans {
    span.start == if i == 0 { 0 } else { @spans[i - 1].end }
  }
  claim total_of(@spans, :marker) + total_of(@spans, :data) + total_of(@spans, :unexplained)
    == @size

spec fn total_of(spans: [Span], role: Role) -> Int {
  spans.sum(span => if span.role == role { span.end - span.start } else { 0 })
}

pub fn Ledger.total(self, role: Role) -> Int {
  claim result == total_of(@spans, role)

  var total = 0
  for span in @spans {
    if span.role == role { total += span.end - span.start }
  }

  total
}

fn Ledger.extend_to(edit self, end: Size, role: Role) {
  require end >= @size
  claim @size == end

  if end > @size { @spans.push(Span { start: @size, end, role }) }
  @size = end
}

spec fn is_marker(at: Int, framing: Framing, findings: [Finding]) -> Bool {
  any finding in findings {
    finding.record.start - framing.marker_width <= at < finding.record.start
      or finding.record.end <= at < finding.record.end + framing.marker_width
  }
}

spec fn is_data(at: Int, findings: [Finding]) -> Bool {
  any finding in findings {
    finding.field is not none and finding.record.start <= at < finding.record.end
  }
}

pub spec fn has_true_roles(spans: [Span], framing: Framing, findings: [Finding]) -> Bool {
  every span in spans {
    every at in span.start..span.end {
      (span.role == :marker) == is_marker(at, framing, findings)
        and (span.role == :data) == is_data(at, findings)
    }
  }
}

// Returns how many bytes the first records take up, with their markers.
spec fn framed_size(count: Int, framing: Framing, findings: [Finding]) -> Int {
  if findings.get(count - 1) is some(last) { last.record.end + framing.marker_width } else { 0 }
}

// A record that isn't on any grid is unexplained, and so is all that follows the last record. The
// markers of consecutive empty records are one span.
pub fn account(source_size: Size, framing: Framing, findings: [Finding]) -> Ledger {
  claim result.size == source_size
  claim if is_chain(framing, findings.map(finding => finding.record)) {
    has_true_roles(result.spans, framing, findings)
  }

  spec is_chained = is_chain(framing, findings.map(finding => finding.record))
  var ledger = Ledger {}
  for index, finding in findings {
    invariant ledger.size <= framed_size(index, framing, findings) or not is_chained
    invariant continues_gap(index, findings) or ledger.size == framed_size(index, framing, findings)
    invariant if is_chained {
      every done in findings[..index] {
        done.record.end + framing.marker_width <= framed_size(index, framing, findings)
      }
    }

    // The markers of a gap wait for its last record.
    invariant if is_chained {
      every at in ledger.size..framed_size(index, framing, findings) {
        is_marker(at, framing, findings[..index]) and not is_data(at, findings[..index])
      }
    }

    invariant every span in ledger.spans { span.end <= ledger.size }
    invariant if is_chained { has_true_roles(ledger.spans, framing, findings[..index]) }

    if continues_gap(index + 1, findings) { continue }

    if not continues_gap(index, findings) {
      ledger.extend_to(finding.record.start, :marker)
      ledger.extend_to(finding.record.end, if finding.field is none { :unexplained } else { :data })
    }

    ledger.extend_to(finding.record.end + framing.marker_width, :marker)
  }

  ledger.extend_to(source_size, :unexplained)
  ledger
}
