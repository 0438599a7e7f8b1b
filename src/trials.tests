import ./helpers { code_of, field_of, hints_of, ibm32, ieee32, layout_of }

const weather = hints_of("2", "t=180..330 p=50000..110000")

test "each kind of evidence can reject a layout" {
  source = field_of(ibm32, [288.0, 300.0])
  expect judge(source, layout_of("little-4-ibm32"), weather) is :no_records
  expect judge(source, layout_of("big-4-ibm64"), weather) is :no_grid
  expect judge(source, ieee32, weather) is :implausible(0, _)

  field = Field { extent: Interval { low: 288.0, high: 300.0 } }
  expect judge(source, ibm32, weather)
    == :fits([Finding { record: Record { start: 4, end: 12 }, field }])
}

test "one bad value anywhere rejects a layout" {
  bad = each(179.5, 330.5, -999.0, F64.nan(), F64.infinity())
  source = field_of(ieee32, [180.0, 330.0]) + field_of(ieee32, each([bad, 200.0], [200.0, bad]))
  expect judge(source, ieee32, weather) is :implausible(1, _)
}

test "one range has to hold the whole field" {
  expect judge(field_of(ieee32, [288.0, 100000.0]), ieee32, weather) is :implausible(0, _)
}

test "missing values are counted and not judged, and other sizes aren't read" {
  source = field_of(ibm32, [1.0]) + field_of(ibm32, [-999.0, -999.0])
  hints = Hints { ..weather, missing: [code_of("-999")] }
  :fits(findings) = judge(source, ibm32, hints) else panic("it fits")
  expect findings.map(finding => finding.field) == [none, Field { missing: 2 }]
}
