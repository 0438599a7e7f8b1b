// Runs with --fill.
import server/scenarios { CommandResult, read_file, read_file_bytes, run_command }
import ../main {
  convert_sample, described, evidence_in, nothing_is_written, with_description, with_source,
}
import ./sources { doubles, label, pair, sea_and_land, sea_description, sea_hints }

// Returns the converted file. All else has to be as it is without the fill.
fn filled(options: Str, fill: Str, exit_code: Int = 0) -> List<u8> {
  plain = run_command("convert a.dat --out b.nc --report b.txt {options}")
  expect plain.exit_code == exit_code
  expect read_file_bytes("b.nc")?.contains("missing_value") == false
  expect run_command("{convert_sample} {options} --fill {fill}") == plain
  expect read_file("a.txt") == read_file("b.txt")
  read_file_bytes("a.nc") else panic("it was converted")
}

const mountain_run = concat([
  pair(512.0, 9999.0),
  pair(9999.0, 272.0) + pair(256.0, 257.0),
  pair(9999.0, 288.0) + pair(257.0, 256.0),
])

const mountain_options = "--grid 2x1 --range temperature=180..330 --range height=-500..30000"
  + " --missing 9999 --group 1+2 --describe run.txt"

const mountain_description = """
  axis, lon, degrees_east, 0 180
  axis, lat, degrees_north, 45
  axis, plev, hPa, 850 500
  time, days since 1979-01-01, 360_day, 15, 30
  once, orog, m, height, lon lat
  step, ta, K, temperature, lon lat plev
  """

test "missing cells hold the fill" with scenarios {
  with_source(sea_and_land, () => {
    file = filled(sea_hints, "1e20")
    expect file.ends_with(doubles([272.0, 1e20, 288.0, 1e20]))

    // An attribute is its padded name, its type, a count and its values.
    for name in ["_FillValue\0\0", "missing_value\0\0\0"] {
      expect file.contains(concat([name, "\0\0\0\u{6}\0\0\0\u{1}", doubles([1e20])]))
    }
  })
}

test "every code becomes the same fill" with scenarios {
  with_source(pair(9999.0, 272.0) + pair(0.0, 9999.0) + pair(288.0, 0.0), () => {
    expect filled("{sea_hints} --missing 0", "-999")
      .ends_with(doubles([-999.0, 272.0, -999.0, -999.0, 288.0, -999.0]))
  })
}

test "a fill may be a code in a range, a coordinate, a time or another layout's value"
    with scenarios {
  fill = each(9999.0, 850.0, 15.0, 160.0)
  with_description(mountain_run, mountain_description, () => {
    expect filled(mountain_options, "{fill}").ends_with(concat([
      doubles([0.0, 180.0, 45.0, 850.0, 500.0, 512.0, fill]),
      doubles([15.0, fill, 272.0, 256.0, 257.0]),
      doubles([45.0, fill, 288.0, 257.0, 256.0]),
    ]))
  })
}

test "a field after the last whole step is filled too" with scenarios {
  source = concat([
    label("JAN") + pair(272.0, 9999.0) + pair(0.25, 9999.0),
    label("FEB") + pair(288.0, 9999.0) + pair(0.125, 9999.0),
    label("MAR") + pair(257.0, 9999.0),
  ])
  with_source(source, () => {
    file = filled("{sea_hints} --range ice=0..1 --group 0+3", "-99.9", exit_code: 4)
    expect file.ends_with(concat([
      concat(["MAR\0", doubles([257.0, -99.9])]),
      concat(["JAN\0", doubles([272.0, -99.9, 0.25, -99.9])]),
      concat(["FEB\0", doubles([288.0, -99.9, 0.125, -99.9])]),
    ]))
  })
}

test "conversion waits for a choice, whatever the fill" with scenarios {
  with_source(sea_and_land, () => {
    command = "{convert_sample} {sea_hints} --grid 1x2"
    run = run_command("{command} --fill {each("1e20", "272")}")
    expect run.exit_code == 3 and nothing_is_written()
    expect run == run_command(command)
  })
}

test "a fill that's a real value is refused after the evidence" with scenarios {
  (fill, name) = each((512, "orog"), (288, "ta"), (257, "ta"))
  with_description(mountain_run, mountain_description, () => {
    expect run_command("{convert_sample} {mountain_options} --fill {fill}") == CommandResult {
      exit_code: 2,
      stdout: run_command("identify a.dat {mountain_options}").stdout,
      stderr: "oldmodel: --fill {fill} can't be used, since it's a real value in {name}\n",
    }

    expect nothing_is_written()
  })
}

test "a refused fill names my variable, and changes no file" with scenarios {
  with_description(sea_and_land, sea_description, () => {
    expect run_command("{described} {sea_hints} --fill 288") == CommandResult {
      exit_code: 2,
      stdout: evidence_in("described_sea.out"),
      stderr: "oldmodel: --fill 288 can't be used, since it's a real value in tos\n",
    }

    expect nothing_is_written()
    expect read_file_bytes("a.dat") == sea_and_land and read_file("run.txt") == sea_description
  })
}

test "only convert takes a fill, and only a finite number" with scenarios {
  command = each(
    "{convert_sample} {sea_hints} --fill {each("nan", "inf", "-inf", "land", "1e999")}",
    "identify a.dat {sea_hints} --fill 1e20",
    "sample a.nc --layout big-4-ibm32 {sea_hints} --fill 1e20",
  )
  with_source(sea_and_land, () => {
    run = run_command(command)
    expect run.exit_code == 2 and run.stdout == "" and nothing_is_written()
    expect run.stderr.contains("--fill")
  })
}
