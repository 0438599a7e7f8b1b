// Which layouts fit, and the evidence that's shown for them.
import server/scenarios { CommandResult, read_file, read_file_bytes, run_command }
import ../helpers { field_of, ibm32, ieee32, layout_of, record_of }
import ../main {
  convert_sample, described, evidence_in, expect_warnings, nothing_is_written, tight_hints,
  with_description, with_sample, with_source,
}
import ./sources { cloud, label, monthly_hints, pair, small_axes, temperature }

// This range also holds what the sample's bits mean as IEEE numbers.
const loose_hints = "--grid 4x2 --range t=-400..400 --missing -999"

test "identify prints its evidence" with scenarios {
  with_sample(() => {
    expect run_command("identify a.dat {tight_hints}")
      == CommandResult { stdout: evidence_in("sample.out") }
  })
}

test "an undeclared code shows up in the reason that nothing fits" with scenarios {
  with_sample(() => {
    run = run_command("identify a.dat --grid 4x2 --range t=180..330")
    expect run.exit_code == 1
    expect run.stdout.contains("no range holds record 3, with values -999..295\n")
    expect run.stdout.ends_with("No interpretation fits, so all 153 bytes are unexplained.\n")
  })
}

test "identify lists all that fit" with scenarios {
  with_sample(() => {
    run = run_command("identify a.dat {loose_hints}")
    expect run.exit_code == 3
    expect run.stdout.ends_with("  --choose big-4-ieee32/4x2/1+2\n  --choose big-4-ibm32/4x2/1+2\n")
  })
}

test "conversion waits for a choice" with scenarios {
  with_sample(() => {
    expect run_command("{convert_sample} {loose_hints}").exit_code == 3
    expect run_command("{convert_sample} {loose_hints} --choose 4x2").exit_code == 3
    expect run_command("{convert_sample} {loose_hints} --choose big-4-ibm64").exit_code == 1
    expect nothing_is_written()

    expect run_command("{convert_sample} {loose_hints} --choose big-4-ibm32").exit_code == 0
    expect read_file_bytes("a.nc")?.contains("big-4-ibm32/4x2/1+2") == true
    expect read_file("a.txt")?.contains("the user chose big-4-ibm32/4x2/1+2") == true
  })
}

test "of twelve interpretations, the first ten and the chosen one are described" with scenarios {
  source = List.filled(7, temperature(1)).join([])
    + cloud(1)
    + List.filled(8, field_of(ibm32, [0.0, 0.0])).join([])
  with_source(source, () => {
    run = run_command("identify a.dat {monthly_hints} --missing 0 --choose 0+8")
    expect run.exit_code == 0
    expect run.stdout.count("Interpretation ") == 12 and run.stdout.count("  byte order ") == 11
    expect run.stdout.contains("""
      all missing

      Interpretation big-4-ibm32/2x1/2+7

      Interpretation big-4-ibm32/2x1/0+8
        byte order         big-endian
      """)
    expect run.stdout.ends_with(
      "\n\n12 interpretations fit, and the user chose big-4-ibm32/2x1/0+8.\n"
    )
  })
}

test "a value at a range's end doesn't reject the true layout" with scenarios {
  with_source(field_of(ibm32, [0.2, 1.0, 2.0]), () => {
    run = run_command("{convert_sample} --grid 3x1 --range ice=0.2..10")
    expect run.exit_code == 3
    expect run.stdout.contains("  plausible ranges  ice=0.2..10\n")
    expect run.stdout.contains("big-4-ibm32   fits, and begins 0.19999998807907104, 1, 2\n")
    expect run.stdout.ends_with("  --choose big-4-ieee32/3x1/0+1\n  --choose big-4-ibm32/3x1/0+1\n")
  })
}

test "the next number beyond a widened end rejects a layout" with scenarios {
  with_source(field_of(ibm32, [0.19999992847442627, 1.0, 2.0]), () => {
    run = run_command("identify a.dat --grid 3x1 --range ice=0.2..2")
    expect run.exit_code == 1
    expect run.stdout.contains("no range holds record 1, with values 0.19999992847442627..2\n")
  })
}

test "both ends are widened, and the range is saved as it was given" with scenarios {
  with_source(field_of(ieee32, [0.7, 32.02]), () => {
    run = run_command("{convert_sample} --grid 2x1 --range wind=0.7..32.02")
    expect run.exit_code == 0
    expect run.stdout.ends_with("""
        wind_1    each step  2x1    0        0        wind    0.699999988079071..32.02000045776367

      Only big-4-ieee32/2x1/0+1 fits.

      """)
    expect read_file_bytes("a.nc")?.contains("wind=0.7..32.02\0") == true
  })
}

test "consecutive empty records share a row, and a line in the list of bytes" with scenarios {
  month = label("MONTH") + field_of(ieee32, [200.0, 250.0]) + label("")
  gap = List.filled(24, u8(0))
  with_source(concat([month, month, month, gap, month, label("END")]), () => {
    expect_warnings("--grid 2x1 --range t=180..330", ["7 records after the last whole step"])
    saved = read_file("a.txt") else panic("there's a report")
    expect saved.contains("""
        unexplained_1   each step  5 bytes  -        -        -       "MONTH"
        t_2             each step  2x1      0        0        t       200..250
        unexplained_3   each step  0 bytes  -        -        -       ""
        unexplained_10  once       0 bytes  -        -        -       3 empty records
        unexplained_13  once       5 bytes  -        -        -       "MONTH"
        t_14            once       2x1      0        0        t       200..250
        unexplained_15  once       0 bytes  -        -        -       ""
        unexplained_16  once       3 bytes  -        -        -       "END"
      """)
    expect saved.contains("  128 marker + 32 data + 23 unexplained = 183\n")
    expect saved.contains("  62 4 marker\n  66 4 marker\n  70 4 marker\n  74 4 marker\n")
    expect saved.contains("  99 4 marker\n  103 32 marker\n  135 4 marker\n")
  })
}

test "empty records in the header and in the steps have separate rows" with scenarios {
  layout = layout_of("little-2-ibm32")
  empty = record_of(layout, "")
  steps = [256.0, 272.0].flat_map(low => concat([
    empty,
    empty,
    empty,
    field_of(layout, [low, low + 16.0]),
  ]))
  with_source(concat([record_of(layout, "RUN"), empty, empty, steps]), () => {
    expect run_command("{convert_sample} --grid 2x1 --range t=180..330 --group 3+4")
      == CommandResult { stdout: evidence_in("empty_records.out") }
  })
}

test "empty records with a level between them don't share a row" with scenarios {
  source = concat([pair(256.0, 257.0), label(""), pair(272.0, 273.0), label(""), label("END")])
  with_description(source, small_axes + "step, ta, K, t, lon lat plev\n", () => {
    expect run_command("{described} --grid 2x1 --range t=180..330 --group 0+5").stdout.contains("""
        ta             each step  2x1x2    0        0        t       256..273
        unexplained_2  each step  0 bytes  -        -        -       ""
        unexplained_4  each step  0 bytes  -        -        -       ""
      """)
  })
}
