// Runs with --describe.
import server/scenarios { CommandResult, read_file, run_command }
import ../helpers { field_of, ibm32, ibm64, words_of }
import ../main { convert_sample, described, expect_warnings, nothing_is_written, with_description }
import ./sources { control_description, control_hints, control_run, label, pair, small_axes }

const winds = pair(1.0, 2.0) + pair(3.0, 4.0) + pair(2.0, 3.0) + pair(4.0, 5.0)

const wind_hints = "--grid 2x1 --range wind=-120..120"

fn expect_ruled_out(options: Str, rows: [Text]) {
  run = run_command("{described} {options}")
  expect run.exit_code == 1 and nothing_is_written()
  expect run.stdout.contains("Description run.txt\n  {rows.join("\n  ")}\n\nNo interpretation fits")
  expect run.stdout.contains("big-4-ibm32   fits, and begins")
}

test "a description settles the format, the grid and the group" with scenarios {
  with_description(control_run, control_description, () => {
    plain = run_command("identify a.dat {control_hints}")
    expect plain.exit_code == 3

    run = run_command("{described} {control_hints}")
    expect run.exit_code == 0
    expect run.stdout.starts_with(
      plain.stdout.cut_text("Interpretation ").0 + """
        Description run.txt
          big-4-ieee32/3x2/1+4  ruled out: no field is left for orog
          big-4-ieee32/3x2/2+4  ruled out: record 4 is outside the range of ps
          big-4-ieee32/2x3/1+4  ruled out: no field is left for orog
          big-4-ieee32/2x3/2+4  ruled out: record 2 isn't on the axes of orog
          big-4-ibm32/3x2/1+4   ruled out: no field is left for orog
          big-4-ibm32/3x2/2+4   matches
          big-4-ibm32/2x3/1+4   ruled out: no field is left for orog
          big-4-ibm32/2x3/2+4   ruled out: record 2 isn't on the axes of orog

        Interpretation big-4-ibm32/3x2/2+4
        """
    )
    expect run.stdout.ends_with("""
        bytes              80 marker + 168 data + 13 unexplained = 261

        variable       occurs     shape    missing  inexact  ranges               contents
        unexplained_1  once       7 bytes  -        -        -                    "CONTROL"
        orog           once       3x2      0        0        height               512..1792
        unexplained_3  each step  3 bytes  -        -        -                    "JAN"
        ps             each step  3x2      0        0        pressure             65536..70912
        ta             each step  3x2x2    0        0        temperature, height  256..293

      Only big-4-ibm32/3x2/2+4 fits.

      """)
    expect run_command("identify a.dat --describe run.txt {control_hints}") == run
  })
}

test "a choice can't bring back what a description rules out" with scenarios {
  with_description(control_run, control_description, () => {
    run = run_command("{described} {control_hints} --choose big-4-ibm32/2x3/2+4")
    expect run.exit_code == 1 and nothing_is_written()
    expect run.stdout.ends_with("that fit:\n  --choose big-4-ibm32/3x2/2+4\n")
  })
}

test "the section has no rows if nothing would fit without the description" with scenarios {
  with_description(control_run, control_description, () => {
    run = run_command("{described} {control_hints} --group 0+99")
    expect run.exit_code == 1
    expect run.stdout.contains("\n\nDescription run.txt\n\nNo interpretation fits")
  })
}

test "a description doesn't change the search for groups, or choose among its matches"
    with scenarios {
  lines = "step, ua, m s-1, wind, lon lat\nstep, va, m s-1, wind, lon lat\n"
  with_description(winds, small_axes + lines, () => {
    expect_ruled_out(wind_hints, [
      "big-4-ieee32/2x1/0+1  ruled out: no field is left for va",
      "big-4-ibm32/2x1/0+1   ruled out: no field is left for va",
    ])

    run = run_command("{described} {wind_hints} --group 0+2")
    expect run.exit_code == 3 and nothing_is_written()
    expect run.stdout.contains("  big-4-ieee32/2x1/0+2  matches\n  big-4-ibm32/2x1/0+2   matches\n")
    expect run.stdout.ends_with("  --choose big-4-ieee32/2x1/0+2\n  --choose big-4-ibm32/2x1/0+2\n")
  })
}

test "one value in the last step's last level rules a file out" with scenarios {
  source = concat([
    label("JAN") + pair(256.0, 257.0) + pair(272.0, 273.0),
    label("FEB") + pair(256.0, 257.0) + pair(272.0, 273.0),
    label("MAR") + pair(256.0, 257.0) + pair(272.0, 512.0),
  ])
  with_description(source, small_axes + "step, ta, K, temperature, lon lat plev\n", () => {
    expect_ruled_out(
      "--grid 2x1 --range temperature=180..330 --range height=200..9000 --group 0+3",
      ["big-4-ibm32/2x1/0+3  ruled out: record 9 is outside the range of ta"],
    )
  })
}

test "a description catches the two lost records that bring no warning" with scenarios {
  (lost, row) = each(
    (2, "2+3  ruled out: record 2 isn't described"),
    (180, "1+179  ruled out: record 5 isn't described"),
  )
  month = [label("JAN"), pair(256.0, 257.0), pair(65536.0, 69632.0)]
  var records = List.filled_by(360, index => month[index % 3])
  _ = records.remove(lost)

  hints = "--grid 2x1 --range temperature=180..330 --range pressure=50000..110000"
  lines = "step, tas, K, temperature, lon lat\nstep, ps, Pa, pressure, lon lat\n"
  with_description(records.join([]), small_axes + lines, () => {
    expect_ruled_out(hints, ["big-4-ibm32/2x1/{row}"])
    expect run_command("{convert_sample} {hints}").exit_code == 0
  })
}

test "a description that's bad or absent brings no evidence" with scenarios {
  description = """
    # Winds

    axis, lon, degrees_east, 0 180
    axis, plev, hPa, 850 500 700
    step, ua, m s-1, gale, lon plev
    """
  (name, message) = each(
    ("run.txt", "line 4 of the description: an axis has to strictly rise or strictly fall"),
    ("other.txt", "\"other.txt\": no such file or folder"),
  )
  with_description(winds, description, () => {
    expect run_command("{convert_sample} {wind_hints} --describe {name}")
      == CommandResult { exit_code: 2, stderr: "oldmodel: {message}\n" }
    expect nothing_is_written()
  })
}

test "inexact values have my name, and their cells are counted on through the levels"
    with scenarios {
  code: u64 = 0x4427_0f00_0000_0000
  inexact: u64 = 0x4120_0000_0000_0001
  source = concat([
    label("JAN") + words_of(ibm64, [0x4110 << 48, code]) + words_of(ibm64, [0x4130 << 48, inexact]),
    label("FEB") + words_of(ibm64, [inexact, 0x4140 << 48]) + words_of(ibm64, [code, code]),
  ])
  with_description(source, small_axes + "step, ua, m s-1, wind, lon lat plev\n", () => {
    expect_warnings("{wind_hints} --missing 9999 --describe run.txt", [
      "2 values that can't be converted exactly",
    ])
    saved = read_file("a.txt") else panic("there's a report")
    expect saved.contains("  ua             each step  2x1x2    3        2        wind    1..4\n")
    expect saved.ends_with(
      "written)\n  47 ua 0 3 4120000000000001 2\n  74 ua 1 0 4120000000000001 2\n"
    )
  })
}

test "labels between levels are passed over, and a left-over field gives up my name"
    with scenarios {
  source = concat([
    field_of(ibm32, [256.0, 257.0, 272.0, 273.0]),
    label("U 850") + pair(1.0, 2.0) + label("U 500") + pair(3.0, 4.0),
    field_of(ibm32, [257.0, 258.0, 272.0, 273.0]),
    label("U 850") + pair(1.0, 3.0) + label("U 500") + pair(3.0, 5.0),
    field_of(ibm32, [288.0, 289.0, 290.0, 291.0]),
  ])
  lines = "step, temperature_11, K, temperature, lon lat plev\nstep,ua,  m s-1 ,wind,lon lat plev\n"
  options = "--grid 2x1 --grid 2x1x2 --range temperature=180..330 --range wind=-120..120"
  with_description(source, small_axes + lines, () => {
    run = run_command("{described} {options} --group 0+5")
    expect run.exit_code == 4
    expect run.stdout.contains("""
        big-4-ibm32/2x1/2x1x2/0+5  matches
        big-4-ibm64/2x1/0+5        ruled out: no field is left for temperature_11
      """)
    expect run.stdout.contains("""
        warning            1 record after the last whole step

        variable         occurs     shape    missing  inexact  ranges       contents
        temperature_11   each step  2x1x2    0        0        temperature  256..273
        unexplained_2    each step  5 bytes  -        -        -            "U 850"
        ua               each step  2x1x2    0        0        wind         1..5
        unexplained_4    each step  5 bytes  -        -        -            "U 500"
        temperature_11_  once       2x1x2    0        0        temperature  288..291
      """)
  })
}
