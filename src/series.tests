import ./helpers { field_of, hints_of, ibm32 }
import ./hints { Hints, Interval }
import ./interpretations { interpret }
import ./layouts { Layout }
import ./trials { try_layouts }

table Kind | values: List<F64> {
  label    | [1.0]
  cold     | [200.0, 210.0, 220.0]
  warm     | [290.0, 300.0, 310.0]
  calm     | [0.0, 0.5, 1.0]
}

const weather = hints_of("3", "t=180..330 wind=-90..90 cloud=0..1")

fn file_of(kinds: [Kind]) -> List<u8> { kinds.flat_map(kind => field_of(ibm32, kind.values)) }

test "series are named for the one range that holds them" {
  trials =
    try_layouts(file_of([:calm, :label, :cold, :cold, :label, :warm, :cold, :label]), weather)
  series = list_series(interpret(trials, weather, none)[0])
  expect series.map(one => one.name())
    == ["field_1", "unexplained_2", "t_3", "t_4", "unexplained_8"]
  expect series.map(one => one.is_in_steps) == [false, true, true, true, false]
  expect series[2].values.extent?.text() == "200..310"
}

test "every record is in exactly one series" (kinds: List<Kind>) {
  trials = try_layouts(file_of(kinds), weather)
  for interpretation in interpret(trials, weather, none) {
    records = list_series(interpretation).flat_map(one => one.records)
    expect records.sorted_by(record => record.start)
      == interpretation.findings.map(finding => finding.record)
  }
}

// The positive 32-bit numbers of one kind, in order. A block is those with one exponent.
table Kind32 | block: Int | count: Int {
  binary     | 0x80_0000  | 0x7f7f_ffff
  sixteen    | 0xf0_0000  | 0x7800_0000
}

fn Kind32.number(self, rank: Int) -> F64 {
  match self {
    :binary => F64(F32.from_bits(u32(rank + 1)))
    :sixteen => F64(0x10_0000 + rank % @block).ldexp(4 * (rank / @block - 64) - 24)
  }
}

// Returns each variable's name, under each interpretation in this layout.
fn names_under(layout: Layout, values: [F64], ends: (F64, F64)) -> List<List<Text>> {
  interval = Interval { low: min(ends.0, ends.1), high: max(ends.0, ends.1) }
  hints = Hints { ..hints_of("1", ""), ranges: [Range { name: "t", interval }] }
  trials = try_layouts(values.flat_map(value => field_of(layout, [value])), hints)
  interpret(trials, hints, none)
    .filter(one => one.layout == layout)
    .map(one => list_series(one).map(series => series.name()))
}

test "a range reaches the 32-bit number at or beyond its end, and no further" (
  layout: Layout,
  position: u32,
  part: u8,
) {
  set_time_limit(120s)
  kind: Kind32 = if layout.format is :ieee32 | :ieee64 { :binary } else { :sixteen }
  anywhere = Int(position) % kind.count
  near_a_power = anywhere - anywhere % kind.block + each(-1, 0)
  rank = each(anywhere, near_a_power, kind.count - 1).clamp(2, kind.count - 3)
  sign = each(1.0, -1.0)
  inward = each(1, -1)
  [beyond, outer, inner, far] =
    [-1, 0, 1, 2].map(i => sign * kind.number(rank + i * inward)) else panic("there are four")
  end = outer + (inner - outer) * F64(each(0, Int(part))) / 256.0

  // The fields are steps of one quantity, and it's named for the range.
  expect names_under(layout, [outer, far, inner, outer], (end, far)) == [["t_1"]]

  outside = if layout.format.width == 8 { outer.nextafter(beyond) } else { beyond }
  expect names_under(layout, [outside, far], (end, far)) == []
}
