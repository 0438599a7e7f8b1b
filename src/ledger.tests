import ./records { Record }
import ./trials { Field }

const big_4 = Framing { order: :big, marker_width: 4 }

test "a label, an empty record, a field and a damaged end" {
  findings = [
    Finding { record: Record { start: 4, end: 7 }, field: none },
    Finding { record: Record { start: 15, end: 15 }, field: none },
    Finding { record: Record { start: 23, end: 31 }, field: Field {} },
  ]

  ledger = account(40, big_4, findings)
  expect ledger.spans.map(span => (Int(span.end), span.role)) == [
    (4, :marker),
    (7, :unexplained),
    (11, :marker),
    (15, :marker),
    (19, :marker),
    (23, :marker),
    (31, :data),
    (35, :marker),
    (40, :unexplained),
  ]
  expect Role.all.map(role => ledger.total(role)) == [24, 8, 8]
}

expect account(9, big_4, []).spans == [Span { start: 0, end: 9, role: :unexplained }]
expect account(0, big_4, []).spans == []

test "consecutive empty records are one span, and no others share any" (
  framing: Framing,
  sizes: List<u8>,
) {
  // Most of the records are empty.
  lengths = sizes.map(size => if size % 3 == 1 { Int(size) } else { 0 })
  width = framing.marker_width
  var findings = List<Finding>(), end = 0
  for length in lengths {
    findings.push(Finding {
      record: Record { start: end + width, end: end + width + length },
      field: none,
    })

    end += length + 2 * width
  }

  expected = lengths.chunks_by(length => length == 0).flat_map(run => {
    if run is [0, 0, ..] { return [2 * width * run.size] }
    run.flat_map(length => [width, length, width].filter(size => size > 0))
  })

  expect account(end, framing, findings).spans.map(span => span.end - span.start) == expected
}
