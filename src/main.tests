// Runs the real main on a simulated machine. The tests of the command line are here, and the rest
// are in end_to_end/, by topic.
import server/scenarios { CommandResult, read_file, read_file_bytes, run_command, write_file }
import ./end_to_end/sources {
  control_description, control_hints, control_run, doubles, label, pair, rain_with_a_code,
  small_axes,
}
import ./helpers { field_of, ibm32, ibm64, words_of }

pub const identified: [u8] = embed "../test/identify.out"

pub const tight_hints = "--grid 4x2 --range t=180..330 --missing -999"

pub const convert_sample = "convert a.dat --out a.nc --report a.txt"

pub const described = "{convert_sample} --describe run.txt"

pub fn with_tool(scene: fn()) { scenarios.run(main, autostart: false, scene) }

pub fn with_source(source: [u8], scene: fn()) {
  with_tool(() => {
    write_file("a.dat", source)
    scene()
  })
}

pub fn with_description(source: [u8], description: Str, scene: fn()) {
  with_source(source, () => {
    write_file("run.txt", description)
    scene()
  })
}

pub fn with_sample(scene: fn()) {
  with_tool(() => {
    options = "--layout big-4-ibm32 --grid 4x2 --range t=250..300 --missing -999 --steps 2"
    expect run_command("sample a.dat {options}") == CommandResult {}
    scene()
  })
}

pub fn nothing_is_written() -> Bool {
  read_file_bytes("a.nc") is none and read_file_bytes("a.txt") is none
}

// Converts a.dat, and expects just these warnings in each place where warnings go.
pub fn expect_warnings(options: Str, warnings: [Text]) {
  run = run_command("{convert_sample} {options}")
  expect run.stderr == warnings.map(warning => "oldmodel: warning: {warning}\n").join("")
  expect run.exit_code == if warnings.is_empty() { 0 } else { 4 }

  rows = warnings.map(warning => "  warning            {warning}\n").join("")
  expect run.stdout.contains("\n{rows}\n  variable")
  expect read_file("a.txt")?.starts_with(run.stdout) == true

  converted = read_file_bytes("a.nc") else panic("it was converted")
  expect converted.contains("warnings") == not warnings.is_empty()
  expect converted.contains(warnings.join("; "))
}

const winds = pair(1.0, 2.0) + pair(3.0, 4.0) + pair(2.0, 3.0) + pair(4.0, 5.0)

const wind_hints = "--grid 2x1 --range wind=-120..120"

fn expect_ruled_out(options: Str, rows: [Text]) {
  run = run_command("{described} {options}")
  expect run.exit_code == 1 and nothing_is_written()
  expect run.stdout.contains("Description run.txt\n  {rows.join("\n  ")}\n\nNo interpretation fits")
  expect run.stdout.contains("big-4-ibm32   fits, and begins")
}

const sea_hints = "--grid 2x1 --range sst=250..310 --missing 9999"

const sea_and_land = pair(272.0, 9999.0) + pair(288.0, 9999.0)

// Returns the converted file. All else has to be as it is without the fill.
fn filled(options: Str, fill: Str, exit_code: Int = 0) -> List<u8> {
  plain = run_command("convert a.dat --out b.nc --report b.txt {options}")
  expect plain.exit_code == exit_code
  expect read_file_bytes("b.nc")?.contains("missing_value") == false
  expect run_command("{convert_sample} {options} --fill {fill}") == plain
  expect read_file("a.txt") == read_file("b.txt")
  read_file_bytes("a.nc") else panic("it was converted")
}

const mountain_run = concat([
  pair(512.0, 9999.0),
  pair(9999.0, 272.0) + pair(256.0, 257.0),
  pair(9999.0, 288.0) + pair(257.0, 256.0),
])

const mountain_options = "--grid 2x1 --range temperature=180..330 --range height=-500..30000"
  + " --missing 9999 --group 1+2 --describe run.txt"

const mountain_description = """
  axis, lon, degrees_east, 0 180
  axis, lat, degrees_north, 45
  axis, plev, hPa, 850 500
  time, days since 1979-01-01, 360_day, 15, 30
  once, orog, m, height, lon lat
  step, ta, K, temperature, lon lat plev
  """

test "mistakes on the command line" with scenarios {
  (arguments, message) = each(
    ("a.dat --range t=0..1", "--grid is needed (see --help)"),
    ("a.dat --grid 4", "--range is needed (see --help)"),
    ("b.dat --grid 4 --range t=0..1", "\"b.dat\": no such file or folder"),
  )
  with_sample(() => {
    expect run_command("identify {arguments}")
      == CommandResult { exit_code: 2, stderr: "oldmodel: {message}\n" }
  })
}

test "a second --choose doesn't silently replace the first" with scenarios {
  with_source(rain_with_a_code, () => {
    options = "--grid 3 --range rain=0..1000 --choose big-4-ibm32 --choose 3"
    expect run_command("{convert_sample} {options}")
      == CommandResult { exit_code: 2, stderr: "oldmodel: --choose was given twice (see --help)\n" }
    expect nothing_is_written()
  })
}

test "in every command, only a flag or a repeatable option can be given twice" with scenarios {
  inquiry =
    "--grid 2x1, --range t=180..330, --missing -999, --group 0+1, --choose 2x1, --describe run.txt"
  (command, options, repeatable) = each(
    ("identify a.dat", inquiry, "--grid --range --missing"),
    (
      "convert a.dat",
      "{inquiry}, --out a.nc, --report a.txt, --fill 1e20",
      "--grid --range --missing",
    ),
    (
      "sample a.nc",
      "--layout big-4-ibm32, --grid 2, --range t=0..1, --missing -999, --steps 2, --no-labels",
      "--range --no-labels",
    ),
  )
  second = each(options.split_text(", ").list())
  name = second.cut(' ').0
  with_description(pair(256.0, 272.0), small_axes + "step, ta, K, t, lon lat\n", () => {
    run = run_command("{command} {options.replace(",", "")} {second.replace(" ", each(" ", "="))}")
    if repeatable.words().has(name) {
      expect run.exit_code == 0
    } else {
      message = "oldmodel: {name} was given twice (see --help)\n"
      expect run == CommandResult { exit_code: 2, stderr: message } and nothing_is_written()
    }
  })
}

test "a description settles the format, the grid and the group" with scenarios {
  with_description(control_run, control_description, () => {
    plain = run_command("identify a.dat {control_hints}")
    expect plain.exit_code == 3

    run = run_command("{described} {control_hints}")
    expect run.exit_code == 0
    expect run.stdout.starts_with(
      plain.stdout.cut_text("Interpretation ").0 + """
        Description run.txt
          big-4-ieee32/3x2/1+4  ruled out: no field is left for orog
          big-4-ieee32/3x2/2+4  ruled out: record 4 is outside the range of ps
          big-4-ieee32/2x3/1+4  ruled out: no field is left for orog
          big-4-ieee32/2x3/2+4  ruled out: record 2 isn't on the axes of orog
          big-4-ibm32/3x2/1+4   ruled out: no field is left for orog
          big-4-ibm32/3x2/2+4   matches
          big-4-ibm32/2x3/1+4   ruled out: no field is left for orog
          big-4-ibm32/2x3/2+4   ruled out: record 2 isn't on the axes of orog

        Interpretation big-4-ibm32/3x2/2+4
        """
    )
    expect run.stdout.ends_with("""
        bytes              80 marker + 168 data + 13 unexplained = 261

        variable       occurs     shape    missing  inexact  ranges               contents
        unexplained_1  once       7 bytes  -        -        -                    "CONTROL"
        orog           once       3x2      0        0        height               512..1792
        unexplained_3  each step  3 bytes  -        -        -                    "JAN"
        ps             each step  3x2      0        0        pressure             65536..70912
        ta             each step  3x2x2    0        0        temperature, height  256..293

      Only big-4-ibm32/3x2/2+4 fits.

      """)
    expect run_command("identify a.dat --describe run.txt {control_hints}") == run
  })
}

test "a choice can't bring back what a description rules out" with scenarios {
  with_description(control_run, control_description, () => {
    run = run_command("{described} {control_hints} --choose big-4-ibm32/2x3/2+4")
    expect run.exit_code == 1 and nothing_is_written()
    expect run.stdout.ends_with("that fit:\n  --choose big-4-ibm32/3x2/2+4\n")
  })
}

test "the section has no rows if nothing would fit without the description" with scenarios {
  with_description(control_run, control_description, () => {
    run = run_command("{described} {control_hints} --group 0+99")
    expect run.exit_code == 1
    expect run.stdout.contains("\n\nDescription run.txt\n\nNo interpretation fits")
  })
}

test "a description doesn't change the search for groups, or choose among its matches"
    with scenarios {
  lines = "step, ua, m s-1, wind, lon lat\nstep, va, m s-1, wind, lon lat\n"
  with_description(winds, small_axes + lines, () => {
    expect_ruled_out(wind_hints, [
      "big-4-ieee32/2x1/0+1  ruled out: no field is left for va",
      "big-4-ibm32/2x1/0+1   ruled out: no field is left for va",
    ])

    run = run_command("{described} {wind_hints} --group 0+2")
    expect run.exit_code == 3 and nothing_is_written()
    expect run.stdout.contains("  big-4-ieee32/2x1/0+2  matches\n  big-4-ibm32/2x1/0+2   matches\n")
    expect run.stdout.ends_with("  --choose big-4-ieee32/2x1/0+2\n  --choose big-4-ibm32/2x1/0+2\n")
  })
}

test "one value in the last step's last level rules a file out" with scenarios {
  source = concat([
    label("JAN") + pair(256.0, 257.0) + pair(272.0, 273.0),
    label("FEB") + pair(256.0, 257.0) + pair(272.0, 273.0),
    label("MAR") + pair(256.0, 257.0) + pair(272.0, 512.0),
  ])
  with_description(source, small_axes + "step, ta, K, temperature, lon lat plev\n", () => {
    expect_ruled_out(
      "--grid 2x1 --range temperature=180..330 --range height=200..9000 --group 0+3",
      ["big-4-ibm32/2x1/0+3  ruled out: record 9 is outside the range of ta"],
    )
  })
}

test "a description catches the two lost records that bring no warning" with scenarios {
  (lost, row) = each(
    (2, "2+3  ruled out: record 2 isn't described"),
    (180, "1+179  ruled out: record 5 isn't described"),
  )
  month = [label("JAN"), pair(256.0, 257.0), pair(65536.0, 69632.0)]
  var records = List.filled_by(360, index => month[index % 3])
  _ = records.remove(lost)

  hints = "--grid 2x1 --range temperature=180..330 --range pressure=50000..110000"
  lines = "step, tas, K, temperature, lon lat\nstep, ps, Pa, pressure, lon lat\n"
  with_description(records.join([]), small_axes + lines, () => {
    expect_ruled_out(hints, ["big-4-ibm32/2x1/{row}"])
    expect run_command("{convert_sample} {hints}").exit_code == 0
  })
}

test "a description that's bad or absent brings no evidence" with scenarios {
  description = """
    # Winds

    axis, lon, degrees_east, 0 180
    axis, plev, hPa, 850 500 700
    step, ua, m s-1, gale, lon plev
    """
  (name, message) = each(
    ("run.txt", "line 4 of the description: an axis has to strictly rise or strictly fall"),
    ("other.txt", "\"other.txt\": no such file or folder"),
  )
  with_description(winds, description, () => {
    expect run_command("{convert_sample} {wind_hints} --describe {name}")
      == CommandResult { exit_code: 2, stderr: "oldmodel: {message}\n" }
    expect nothing_is_written()
  })
}

test "inexact values have my name, and their cells are counted on through the levels"
    with scenarios {
  code: u64 = 0x4427_0f00_0000_0000
  inexact: u64 = 0x4120_0000_0000_0001
  source = concat([
    label("JAN") + words_of(ibm64, [0x4110 << 48, code]) + words_of(ibm64, [0x4130 << 48, inexact]),
    label("FEB") + words_of(ibm64, [inexact, 0x4140 << 48]) + words_of(ibm64, [code, code]),
  ])
  with_description(source, small_axes + "step, ua, m s-1, wind, lon lat plev\n", () => {
    expect_warnings("{wind_hints} --missing 9999 --describe run.txt", [
      "2 values that can't be converted exactly",
    ])
    saved = read_file("a.txt") else panic("there's a report")
    expect saved.contains("  ua             each step  2x1x2    3        2        wind    1..4\n")
    expect saved.ends_with(
      "written)\n  47 ua 0 3 4120000000000001 2\n  74 ua 1 0 4120000000000001 2\n"
    )
  })
}

test "labels between levels are passed over, and a left-over field gives up my name"
    with scenarios {
  source = concat([
    field_of(ibm32, [256.0, 257.0, 272.0, 273.0]),
    label("U 850") + pair(1.0, 2.0) + label("U 500") + pair(3.0, 4.0),
    field_of(ibm32, [257.0, 258.0, 272.0, 273.0]),
    label("U 850") + pair(1.0, 3.0) + label("U 500") + pair(3.0, 5.0),
    field_of(ibm32, [288.0, 289.0, 290.0, 291.0]),
  ])
  lines = "step, temperature_11, K, temperature, lon lat plev\nstep,ua,  m s-1 ,wind,lon lat plev\n"
  options = "--grid 2x1 --grid 2x1x2 --range temperature=180..330 --range wind=-120..120"
  with_description(source, small_axes + lines, () => {
    run = run_command("{described} {options} --group 0+5")
    expect run.exit_code == 4
    expect run.stdout.contains("""
        big-4-ibm32/2x1/2x1x2/0+5  matches
        big-4-ibm64/2x1/0+5        ruled out: no field is left for temperature_11
      """)
    expect run.stdout.contains("""
        warning            1 record after the last whole step

        variable         occurs     shape    missing  inexact  ranges       contents
        temperature_11   each step  2x1x2    0        0        temperature  256..273
        unexplained_2    each step  5 bytes  -        -        -            "U 850"
        ua               each step  2x1x2    0        0        wind         1..5
        unexplained_4    each step  5 bytes  -        -        -            "U 500"
        temperature_11_  once       2x1x2    0        0        temperature  288..291
      """)
  })
}

test "missing cells hold the fill" with scenarios {
  with_source(sea_and_land, () => {
    file = filled(sea_hints, "1e20")
    expect file.ends_with(doubles([272.0, 1e20, 288.0, 1e20]))

    // An attribute is its padded name, its type, a count and its values.
    for name in ["_FillValue\0\0", "missing_value\0\0\0"] {
      expect file.contains(concat([name, "\0\0\0\u{6}\0\0\0\u{1}", doubles([1e20])]))
    }
  })
}

test "every code becomes the same fill" with scenarios {
  with_source(pair(9999.0, 272.0) + pair(0.0, 9999.0) + pair(288.0, 0.0), () => {
    expect filled("{sea_hints} --missing 0", "-999")
      .ends_with(doubles([-999.0, 272.0, -999.0, -999.0, 288.0, -999.0]))
  })
}

test "a fill may be a code in a range, a coordinate, a time or another layout's value"
    with scenarios {
  fill = each(9999.0, 850.0, 15.0, 160.0)
  with_description(mountain_run, mountain_description, () => {
    expect filled(mountain_options, "{fill}").ends_with(concat([
      doubles([0.0, 180.0, 45.0, 850.0, 500.0, 512.0, fill]),
      doubles([15.0, fill, 272.0, 256.0, 257.0]),
      doubles([45.0, fill, 288.0, 257.0, 256.0]),
    ]))
  })
}

test "a field after the last whole step is filled too" with scenarios {
  source = concat([
    label("JAN") + pair(272.0, 9999.0) + pair(0.25, 9999.0),
    label("FEB") + pair(288.0, 9999.0) + pair(0.125, 9999.0),
    label("MAR") + pair(257.0, 9999.0),
  ])
  with_source(source, () => {
    file = filled("{sea_hints} --range ice=0..1 --group 0+3", "-99.9", exit_code: 4)
    expect file.ends_with(concat([
      concat(["MAR\0", doubles([257.0, -99.9])]),
      concat(["JAN\0", doubles([272.0, -99.9, 0.25, -99.9])]),
      concat(["FEB\0", doubles([288.0, -99.9, 0.125, -99.9])]),
    ]))
  })
}

test "conversion waits for a choice, whatever the fill" with scenarios {
  with_source(sea_and_land, () => {
    command = "{convert_sample} {sea_hints} --grid 1x2"
    run = run_command("{command} --fill {each("1e20", "272")}")
    expect run.exit_code == 3 and nothing_is_written()
    expect run == run_command(command)
  })
}

test "a fill that's a real value is refused after the evidence" with scenarios {
  (fill, name) = each((512, "orog"), (288, "ta"), (257, "ta"))
  with_description(mountain_run, mountain_description, () => {
    expect run_command("{convert_sample} {mountain_options} --fill {fill}") == CommandResult {
      exit_code: 2,
      stdout: run_command("identify a.dat {mountain_options}").stdout,
      stderr: "oldmodel: --fill {fill} can't be used, since it's a real value in {name}\n",
    }

    expect nothing_is_written()
  })
}

test "only convert takes a fill, and only a finite number" with scenarios {
  command = each(
    "{convert_sample} {sea_hints} --fill {each("nan", "inf", "-inf", "land", "1e999")}",
    "identify a.dat {sea_hints} --fill 1e20",
    "sample a.nc --layout big-4-ibm32 {sea_hints} --fill 1e20",
  )
  with_source(sea_and_land, () => {
    run = run_command(command)
    expect run.exit_code == 2 and run.stdout == "" and nothing_is_written()
    expect run.stderr.contains("--fill")
  })
}
