// Which groups of records are listed as the time steps.
import server/scenarios { CommandResult, read_file, read_file_bytes, run_command }
import ../helpers { field_of, ibm32, ieee32 }
import ../layouts { Layout }
import ../main {
  convert_sample, evidence_in, expect_warnings, nothing_is_written, tight_hints, with_description,
  with_sample, with_source,
}
import ./sources { cloud, label, monthly_hints, sea_and_land, sea_hints, small_axes, temperature }

fn labeled_month(month: Int) -> List<u8> {
  label("TEMP {month}") + temperature(month) + label("CLOUD{month}") + cloud(month)
}

const labeled_mask = label("MASK 0") + field_of(ibm32, [0.0, 1.0])

const two_labeled_months = labeled_month(1) + labeled_month(2)

const rainy_hints = "--grid 2x1 --range t=180..330 --range rain=0..500 --range cloud=0..1"

// Each month has a temperature, rain and cloud. The sixth and seventh are dry.
fn rainy_year(each_label: [u8]) -> List<u8> {
  var file = List<u8>()
  for month in 1..=12 {
    rain = if month is 6 | 7 { 0.5 } else { 12.0 }
    for values in [[200.0, 250.0], [0.0, rain], [0.125, 0.75]] {
      file += concat([each_label, field_of(ieee32, values)])
    }
  }

  file
}

// Returns the evidence's last lines, when these groups fit on the grid 2x1.
fn waits_for(layout: Layout, groups: [Str]) -> Text {
  "{groups.size} interpretations fit, so conversion waits for a choice of one:\n"
    + groups.map(group => "  --choose {layout}/2x1/{group}\n").join("")
}

test "a --group that doesn't fit is explained" with scenarios {
  with_sample(() => {
    run = run_command("identify a.dat {tight_hints} --group 1+9")
    expect run.exit_code == 1
    expect run.stdout.contains("rejected: --group gives no whole step that has a field")
  })
}

test "a --group that needs one more record than the file has leaves nothing" with scenarios {
  with_source(sea_and_land, () => {
    expect run_command("identify a.dat {sea_hints} --group 1+2")
      == CommandResult { exit_code: 1, stdout: evidence_in("no_whole_step.out") }
  })
}

test "whole steps, or a cut-short one with a single label, need no choice" with scenarios {
  cut_short = label("MONTH 001")
    + temperature(1)
    + cloud(1)
    + label("MONTH 002")
    + temperature(2)
    + cloud(2)
    + label("MONTH 003")
    + temperature(3)
  (source, group) = each((two_labeled_months, "0+4"), (cut_short, "0+3"))
  with_source(source, () => {
    run = run_command("identify a.dat {monthly_hints}")
    expect run.exit_code == 0
    expect run.stdout.ends_with("Only big-4-ibm32/2x1/{group} fits.\n")
  })
}

test "the last step keeps the empty record that ends it" with scenarios {
  first = temperature(1) + cloud(1) + label("")
  second = temperature(2) + cloud(2) + label("")
  with_source(first + second, () => {
    run = run_command("{convert_sample} {monthly_hints}{each("", " --group 0+3")}")
    expect run.stdout.ends_with("Only big-4-ibm32/2x1/0+3 fits.\n")
    expect run.stdout.contains("  steps              2\n")
    expect run.stdout.contains("48 marker + 32 data + 0 unexplained = 80\n")
    expect run.exit_code == 0
  })
}

test "spare labeled fields wait for a choice, which converts as --group does" with scenarios {
  (source, group, exit_code) = each(
    (labeled_mask + two_labeled_months, "2+4", 0),
    (two_labeled_months + label("TEMP 3") + temperature(3), "0+4", 4),
  )
  with_source(source, () => {
    waiting = run_command("{convert_sample} {monthly_hints}")
    expect waiting.exit_code == 3
    expect waiting.stdout.ends_with(waits_for(ibm32, ["0+4", "2+4"]))
    expect nothing_is_written()

    chosen = run_command("{convert_sample} {monthly_hints} --choose {group}")
    expect chosen.exit_code == exit_code
    expect chosen.stdout.ends_with("the user chose big-4-ibm32/2x1/{group}.\n")
    expect chosen.stderr.contains("warning") == (exit_code == 4)

    given = "convert a.dat --out b.nc --report b.txt {monthly_hints} --group {group}"
    expect run_command(given).exit_code == exit_code
    expect read_file_bytes("a.nc") == read_file_bytes("b.nc")
  })
}

test "a labeled mask can be kept apart from the months" with scenarios {
  with_source(labeled_mask + two_labeled_months, () => {
    expect run_command("{convert_sample} {monthly_hints} --choose 2+4").stdout.contains("""
        steps              2
        bytes              80 marker + 40 data + 30 unexplained = 150

        variable       occurs     shape    missing  inexact  ranges    contents
        unexplained_1  once       6 bytes  -        -        -         "MASK 0"
        fraction_2     once       2x1      0        0        fraction  0..1
        unexplained_3  each step  6 bytes  -        -        -         "TEMP 1"
        t_4            each step  2x1      0        0        t         272..304
        unexplained_5  each step  6 bytes  -        -        -         "CLOUD1"
        fraction_6     each step  2x1      0        0        fraction  0.125..0.25
      """)
  })
}

test "a label for each month doesn't settle where a labeled mask belongs" with scenarios {
  months = label("MONTH 001") + labeled_month(1) + label("MONTH 002") + labeled_month(2)
  with_source(label("RUN 7 TITLE") + labeled_mask + months, () => {
    run = run_command("identify a.dat {monthly_hints}")
    expect run.exit_code == 3
    expect run.stdout.ends_with(waits_for(ibm32, ["1+5", "3+5"]))
  })
}

test "dry months don't merge temperature, rain and cloud" with scenarios {
  with_source(rainy_year(""), () => {
    run = run_command("{convert_sample} {rainy_hints}")
    expect run.exit_code == 3 and nothing_is_written()
    expect run.stdout.ends_with("""
        field_1   each step  2x1    0        0        t, rain      200..250
        rain_2    each step  2x1    0        0        rain         0..12
        field_3   each step  2x1    0        0        rain, cloud  0.125..0.75

      {waits_for(ieee32, ["0+1", "0+3"])}
      """)

    given = run_command("identify a.dat {rainy_hints} --group 0+1")
    expect given.stdout.ends_with("Only big-4-ieee32/2x1/0+1 fits.\n")
  })
}

test "steps that a joining leaves over may be more header" with scenarios {
  with_source(label("FIELD") + field_of(ieee32, [0.0, 0.75]) + rainy_year(label("FIELD")), () => {
    run = run_command("identify a.dat {rainy_hints}")
    expect run.exit_code == 3
    expect run.stdout.ends_with(waits_for(ieee32, ["0+2", "0+6", "2+6"]))
  })
}

test "a description can settle on joined steps" with scenarios {
  lines = "step, ta, K, t, lon lat\nstep, pr, mm, rain, lon lat\nstep, clt, 1, cloud, lon lat\n"
  with_description(rainy_year(""), small_axes + lines, () => {
    expect_warnings("{rainy_hints} --describe run.txt", [])
    expect read_file("a.txt")?.contains("""
        big-4-ieee32/2x1/0+1  ruled out: no field is left for pr
        big-4-ieee32/2x1/0+3  matches
      """)
      == true
  })
}
