// Runs the real main on a simulated machine. The tests of the command line are here, and the rest
// are in end_to_end/, by topic.
import server/scenarios { CommandResult, read_file, read_file_bytes, run_command, write_file }
import ./end_to_end/sources { doubles, label, pair, rain_with_a_code, small_axes }

pub const identified: [u8] = embed "../test/identify.out"

pub const tight_hints = "--grid 4x2 --range t=180..330 --missing -999"

pub const convert_sample = "convert a.dat --out a.nc --report a.txt"

pub const described = "{convert_sample} --describe run.txt"

pub fn with_tool(scene: fn()) { scenarios.run(main, autostart: false, scene) }

pub fn with_source(source: [u8], scene: fn()) {
  with_tool(() => {
    write_file("a.dat", source)
    scene()
  })
}

pub fn with_description(source: [u8], description: Str, scene: fn()) {
  with_source(source, () => {
    write_file("run.txt", description)
    scene()
  })
}

pub fn with_sample(scene: fn()) {
  with_tool(() => {
    options = "--layout big-4-ibm32 --grid 4x2 --range t=250..300 --missing -999 --steps 2"
    expect run_command("sample a.dat {options}") == CommandResult {}
    scene()
  })
}

pub fn nothing_is_written() -> Bool {
  read_file_bytes("a.nc") is none and read_file_bytes("a.txt") is none
}

// Converts a.dat, and expects just these warnings in each place where warnings go.
pub fn expect_warnings(options: Str, warnings: [Text]) {
  run = run_command("{convert_sample} {options}")
  expect run.stderr == warnings.map(warning => "oldmodel: warning: {warning}\n").join("")
  expect run.exit_code == if warnings.is_empty() { 0 } else { 4 }

  rows = warnings.map(warning => "  warning            {warning}\n").join("")
  expect run.stdout.contains("\n{rows}\n  variable")
  expect read_file("a.txt")?.starts_with(run.stdout) == true

  converted = read_file_bytes("a.nc") else panic("it was converted")
  expect converted.contains("warnings") == not warnings.is_empty()
  expect converted.contains(warnings.join("; "))
}

const sea_hints = "--grid 2x1 --range sst=250..310 --missing 9999"

const sea_and_land = pair(272.0, 9999.0) + pair(288.0, 9999.0)

// Returns the converted file. All else has to be as it is without the fill.
fn filled(options: Str, fill: Str, exit_code: Int = 0) -> List<u8> {
  plain = run_command("convert a.dat --out b.nc --report b.txt {options}")
  expect plain.exit_code == exit_code
  expect read_file_bytes("b.nc")?.contains("missing_value") == false
  expect run_command("{convert_sample} {options} --fill {fill}") == plain
  expect read_file("a.txt") == read_file("b.txt")
  read_file_bytes("a.nc") else panic("it was converted")
}

const mountain_run = concat([
  pair(512.0, 9999.0),
  pair(9999.0, 272.0) + pair(256.0, 257.0),
  pair(9999.0, 288.0) + pair(257.0, 256.0),
])

const mountain_options = "--grid 2x1 --range temperature=180..330 --range height=-500..30000"
  + " --missing 9999 --group 1+2 --describe run.txt"

const mountain_description = """
  axis, lon, degrees_east, 0 180
  axis, lat, degrees_north, 45
  axis, plev, hPa, 850 500
  time, days since 1979-01-01, 360_day, 15, 30
  once, orog, m, height, lon lat
  step, ta, K, temperature, lon lat plev
  """

test "mistakes on the command line" with scenarios {
  (arguments, message) = each(
    ("a.dat --range t=0..1", "--grid is needed (see --help)"),
    ("a.dat --grid 4", "--range is needed (see --help)"),
    ("b.dat --grid 4 --range t=0..1", "\"b.dat\": no such file or folder"),
  )
  with_sample(() => {
    expect run_command("identify {arguments}")
      == CommandResult { exit_code: 2, stderr: "oldmodel: {message}\n" }
  })
}

test "a second --choose doesn't silently replace the first" with scenarios {
  with_source(rain_with_a_code, () => {
    options = "--grid 3 --range rain=0..1000 --choose big-4-ibm32 --choose 3"
    expect run_command("{convert_sample} {options}")
      == CommandResult { exit_code: 2, stderr: "oldmodel: --choose was given twice (see --help)\n" }
    expect nothing_is_written()
  })
}

test "in every command, only a flag or a repeatable option can be given twice" with scenarios {
  inquiry =
    "--grid 2x1, --range t=180..330, --missing -999, --group 0+1, --choose 2x1, --describe run.txt"
  (command, options, repeatable) = each(
    ("identify a.dat", inquiry, "--grid --range --missing"),
    (
      "convert a.dat",
      "{inquiry}, --out a.nc, --report a.txt, --fill 1e20",
      "--grid --range --missing",
    ),
    (
      "sample a.nc",
      "--layout big-4-ibm32, --grid 2, --range t=0..1, --missing -999, --steps 2, --no-labels",
      "--range --no-labels",
    ),
  )
  second = each(options.split_text(", ").list())
  name = second.cut(' ').0
  with_description(pair(256.0, 272.0), small_axes + "step, ta, K, t, lon lat\n", () => {
    run = run_command("{command} {options.replace(",", "")} {second.replace(" ", each(" ", "="))}")
    if repeatable.words().has(name) {
      expect run.exit_code == 0
    } else {
      message = "oldmodel: {name} was given twice (see --help)\n"
      expect run == CommandResult { exit_code: 2, stderr: message } and nothing_is_written()
    }
  })
}

test "missing cells hold the fill" with scenarios {
  with_source(sea_and_land, () => {
    file = filled(sea_hints, "1e20")
    expect file.ends_with(doubles([272.0, 1e20, 288.0, 1e20]))

    // An attribute is its padded name, its type, a count and its values.
    for name in ["_FillValue\0\0", "missing_value\0\0\0"] {
      expect file.contains(concat([name, "\0\0\0\u{6}\0\0\0\u{1}", doubles([1e20])]))
    }
  })
}

test "every code becomes the same fill" with scenarios {
  with_source(pair(9999.0, 272.0) + pair(0.0, 9999.0) + pair(288.0, 0.0), () => {
    expect filled("{sea_hints} --missing 0", "-999")
      .ends_with(doubles([-999.0, 272.0, -999.0, -999.0, 288.0, -999.0]))
  })
}

test "a fill may be a code in a range, a coordinate, a time or another layout's value"
    with scenarios {
  fill = each(9999.0, 850.0, 15.0, 160.0)
  with_description(mountain_run, mountain_description, () => {
    expect filled(mountain_options, "{fill}").ends_with(concat([
      doubles([0.0, 180.0, 45.0, 850.0, 500.0, 512.0, fill]),
      doubles([15.0, fill, 272.0, 256.0, 257.0]),
      doubles([45.0, fill, 288.0, 257.0, 256.0]),
    ]))
  })
}

test "a field after the last whole step is filled too" with scenarios {
  source = concat([
    label("JAN") + pair(272.0, 9999.0) + pair(0.25, 9999.0),
    label("FEB") + pair(288.0, 9999.0) + pair(0.125, 9999.0),
    label("MAR") + pair(257.0, 9999.0),
  ])
  with_source(source, () => {
    file = filled("{sea_hints} --range ice=0..1 --group 0+3", "-99.9", exit_code: 4)
    expect file.ends_with(concat([
      concat(["MAR\0", doubles([257.0, -99.9])]),
      concat(["JAN\0", doubles([272.0, -99.9, 0.25, -99.9])]),
      concat(["FEB\0", doubles([288.0, -99.9, 0.125, -99.9])]),
    ]))
  })
}

test "conversion waits for a choice, whatever the fill" with scenarios {
  with_source(sea_and_land, () => {
    command = "{convert_sample} {sea_hints} --grid 1x2"
    run = run_command("{command} --fill {each("1e20", "272")}")
    expect run.exit_code == 3 and nothing_is_written()
    expect run == run_command(command)
  })
}

test "a fill that's a real value is refused after the evidence" with scenarios {
  (fill, name) = each((512, "orog"), (288, "ta"), (257, "ta"))
  with_description(mountain_run, mountain_description, () => {
    expect run_command("{convert_sample} {mountain_options} --fill {fill}") == CommandResult {
      exit_code: 2,
      stdout: run_command("identify a.dat {mountain_options}").stdout,
      stderr: "oldmodel: --fill {fill} can't be used, since it's a real value in {name}\n",
    }

    expect nothing_is_written()
  })
}

test "only convert takes a fill, and only a finite number" with scenarios {
  command = each(
    "{convert_sample} {sea_hints} --fill {each("nan", "inf", "-inf", "land", "1e999")}",
    "identify a.dat {sea_hints} --fill 1e20",
    "sample a.nc --layout big-4-ibm32 {sea_hints} --fill 1e20",
  )
  with_source(sea_and_land, () => {
    run = run_command(command)
    expect run.exit_code == 2 and run.stdout == "" and nothing_is_written()
    expect run.stderr.contains("--fill")
  })
}
