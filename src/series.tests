import ./helpers { field_of, hints_of, layout_of }
import ./interpretations { interpret }
import ./trials { try_layouts }

table Kind | values: List<F64> {
  label    | [1.0]
  cold     | [200.0, 210.0, 220.0]
  warm     | [290.0, 300.0, 310.0]
  calm     | [0.0, 0.5, 1.0]
}

const weather = hints_of("3", "t=180..330 wind=-90..90 cloud=0..1")

fn file_of(kinds: [Kind]) -> List<u8> {
  kinds.flat_map(kind => field_of(layout_of("big-4-ibm32"), kind.values))
}

test "series are named for the one range that holds them" {
  trials =
    try_layouts(file_of([:calm, :label, :cold, :cold, :label, :warm, :cold, :label]), weather)
  series = list_series(interpret(trials, weather, none)[0], weather.ranges)
  expect series.map(one => one.name())
    == ["field_1", "unexplained_2", "t_3", "t_4", "unexplained_8"]
  expect series.map(one => one.is_in_steps) == [false, true, true, true, false]
  expect series[2].values.extent?.text() == "200..310"
}

test "every record is in exactly one series" (kinds: List<Kind>) {
  trials = try_layouts(file_of(kinds), weather)
  for interpretation in interpret(trials, weather, none) {
    records = list_series(interpretation, weather.ranges).flat_map(one => one.records)
    expect records.sorted_by(record => record.start)
      == interpretation.findings.map(finding => finding.record)
  }
}
