// The warnings, in the order that they're given.
import server/scenarios { read_file, read_file_bytes, run_command, write_file }
import ../helpers { field_of, ibm32, ibm64, ieee32, words_of }
import ../main {
  convert_sample, evidence_in, expect_warnings, tight_hints, with_description, with_sample,
  with_source, with_tool,
}
import ./sources { cloud, doubles, label, monthly_hints, rain_with_a_code, small_axes, temperature }

const pressure_hints = "--grid 2x1 --range p=5e4..11e4 --missing 99999.99"

// The months have a title, and one of them has lost its second field.
fn months_with_a_loss(count: Int, damaged: Int) -> List<u8> {
  var file = label("RUN 7 TITLE")
  for month in 1..=count {
    file += label("MONTH {month.zero_pad(3)}") + temperature(1)
    if month != damaged { file += cloud(1) }
  }

  file
}

const rain_hints = "--grid 3x1 --range rain=0..1000"

fn integers(values: [u64]) -> List<u8> { words_of(ieee32, values) }

test "one file can bring all seven kinds of warning" with scenarios {
  header = words_of(ibm64, [1, 0]) + words_of(ibm64, [0x4120_0000_0000_0001, 0x4518_6a00_0000_0000])
  steps = field_of(ibm64, [1.0, 2.0]) + field_of(ibm64, [3.0, 4.0])
  with_source(concat([header, steps, label("END"), "torn"]), () => {
    expect_warnings("--grid 2 --range v=0..1e7 --missing 99999.99 --group 2+1", [
      "the header has a likely step at record 1",
      "1 record after the last whole step",
      "4 bytes after the last whole record",
      "1 value that can't be converted exactly",
      "100000 is kept as a value, but may be the code 99999.99",
      "big-4-ieee64 would fit if 7.378697629483821e+24 were missing",
      "v_1 may hold integers",
    ])
    expect read_file("a.txt")?.starts_with(evidence_in("seven_warnings.out")) == true
  })
}

test "months that a lost record turns into header bring a warning" with scenarios {
  (count, damaged, group) = each((5, 2, "6+3"), (120, 41, "123+3"))
  with_source(months_with_a_loss(count, damaged), () => {
    options = monthly_hints + each("", " --group {group}")
    expect_warnings(options, ["the header has a likely step at record 2"])
    expect read_file("a.txt")?.contains("Only big-4-ibm32/2x1/{group} fits.\n") == true
  })
}

test "a header field that other ranges hold isn't a likely step" with scenarios {
  heights = field_of(ibm32, [0.0, 1024.0])
  with_source(
    label("RUN 7 TITLE") + heights + [1, 1, 1].flat_map(month => temperature(month)),
    () => {
      options = "--grid 2x1 --range t=180..330 --range height=0..2000 --choose big-4-ibm32/2+1"
      expect_warnings(options, [])
      expect read_file("a.txt")?.contains("likely") == false
    },
  )
}

test "a file that's cut short is converted with warnings" with scenarios {
  with_sample(() => {
    whole = read_file_bytes("a.dat") else panic("there's a sample")
    write_file("a.dat", whole + whole[27..60])
    run = run_command("{convert_sample} {tight_hints}")
    expect run.exit_code == 4
    expect run.stderr.lines() == [
      "oldmodel: warning: 1 record after the last whole step",
      "oldmodel: warning: 10 bytes after the last whole record",
    ]
    expect read_file("a.txt")?.contains("  176 10 unexplained\n") == true
  })
}

test "an inexact value is reported" with scenarios {
  with_tool(() => {
    write_file("a.dat", [0, 8, 0x41, 0x80, 0, 0, 0, 0, 0, 1, 0, 8])
    expect run_command("{convert_sample} --grid 1 --range t=0..9").exit_code == 4
    expect read_file("a.txt")?.ends_with("written)\n  2 t_1 0 0 4180000000000001 8\n") == true
  })
}

test "a real pressure is kept, though it's a code's 32-bit form" with scenarios {
  with_source(field_of(ibm64, [100_000.0, 100_096.0]), () => {
    expect_warnings(pressure_hints, ["100000 is kept as a value, but may be the code 99999.99"])
    expect read_file("a.txt")?.contains("2x1    0        0        p       100000..100096\n") == true
  })
}

test "that pressure is missing if it's declared too" with scenarios {
  with_source(field_of(ibm64, [100_000.0, 100_096.0]), () => {
    expect_warnings("{pressure_hints} --missing 100000", [])
    expect read_file("a.txt")?.contains("2x1    1        0        p       100096..100096\n") == true
  })
}

test "kept numbers follow the left-overs, lowest first, each with its first code" with scenarios {
  source = field_of(ibm64, [100_000.0, 100_000.0]) + field_of(ibm64, [-1.0, -99.9])
  codes = "--missing 99999.999 --missing 99999.99 --missing -0.99999999 --missing 9999.9999"
  with_source(concat([source, "torn"]), () => {
    expect_warnings("--grid 2x1 --range v=-1e6..1e6 {codes} --choose big-4-ibm64", [
      "4 bytes after the last whole record",
      "-1 is kept as a value, but may be the code -0.99999999",
      "100000 is kept as a value, but may be the code 99999.999",
    ])
  })
}

test "one undeclared code doesn't silently leave only the wrong format" with scenarios {
  with_source(rain_with_a_code + field_of(ibm32, [9999.0, 0.0, 9999.0]), () => {
    expect_warnings(rain_hints, ["big-4-ibm32 would fit if 9999 were missing"])
    expect read_file("a.txt")?.contains("Only big-4-ieee32/3x1/0+1 fits.\n") == true
    expect run_command("{convert_sample} {rain_hints} --choose big-4-ibm32").exit_code == 1
    expect_warnings("{rain_hints} --missing 9999 --choose big-4-ibm32", [])
  })
}

test "two different bad numbers bring no warning" with scenarios {
  with_source(rain_with_a_code + field_of(ibm32, [1024.0, 0.0, 1.0]), () => {
    expect_warnings(rain_hints, [])
  })
}

test "a mask of integers brings a warning, and converts as floating point" with scenarios {
  month = label("MONTH") + field_of(ieee32, [200.0, 250.0])
  source = concat([integers([1, 0]), integers([0, 0]), month, month, label("MONTH")])
  with_source(source, () => {
    expect_warnings("--grid 2x1 --range t=180..330 --range mask=0..1 --group 2+2", [
      "1 record after the last whole step",
      "mask_1 may hold integers",
    ])
    expect read_file_bytes("a.nc")?.contains(doubles([1.401298464324817e-45, 0.0, 0.0, 0.0]))
      == true
  })
}

test "the warning about integers comes last, with my name for the variable" with scenarios {
  source = concat([integers([0, 0]), integers([0, 7]), field_of(ieee32, [200.0, 0.0])])
  lines = "once, soil, 1, v, lon lat plev\nstep, rain, mm, v, lon lat\n"
  with_description(source, small_axes + lines, () => {
    expect_warnings("--grid 2x1 --range v=0..330 --group 2+1 --describe run.txt", [
      "the header has a likely step at record 1",
      "big-4-ibm32 would fit if 1152 were missing",
      "soil may hold integers",
    ])
  })
}
