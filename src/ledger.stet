// Accounts for every byte of a source file.
import ./records { Framing }
import ./trials { Finding }

pub type Role = marker | data | unexplained

pub data Span { start: Size, end: Size, role: Role } where start <= end

// The spans begin at the start of the file, and have no gaps or overlaps.
pub type Ledger { pub readonly spans: List<Span> = [], pub readonly size: Size = 0 }
  claim @size == if @spans.size == 0 { 0 } else { @spans[@spans.size - 1].end }
  claim every i, span in @spans {
    span.start == if i == 0 { 0 } else { @spans[i - 1].end }
  }
  claim total_of(@spans, :marker) + total_of(@spans, :data) + total_of(@spans, :unexplained)
    == @size

spec fn total_of(spans: [Span], role: Role) -> Int {
  spans.sum(span => if span.role == role { span.end - span.start } else { 0 })
}

pub fn Ledger.total(self, role: Role) -> Int {
  claim result == total_of(@spans, role)

  var total = 0
  for span in @spans {
    if span.role == role { total += span.end - span.start }
  }

  total
}

fn Ledger.extend_to(edit self, end: Size, role: Role) {
  require end >= @size
  claim @size == end

  if end > @size { @spans.push(Span { start: @size, end, role }) }
  @size = end
}

// A record that isn't on any grid is unexplained, and so is all that follows the last record.
pub fn account(source_size: Size, framing: Framing, findings: [Finding]) -> Ledger {
  claim result.size == source_size

  var ledger = Ledger {}
  for finding in findings {
    ledger.extend_to(finding.record.start, :marker)
    ledger.extend_to(finding.record.end, if finding.field is none { :unexplained } else { :data })
    ledger.extend_to(finding.record.end + framing.marker_width, :marker)
  }

  ledger.extend_to(source_size, :unexplained)
  ledger
}
