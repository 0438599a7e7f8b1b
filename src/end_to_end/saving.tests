// What's saved, and what's never replaced.
import file_details
import server/scenarios {
  CommandResult, check_all_or_nothing, check_concurrent, read_file, read_file_bytes, remove_file,
  run_command, write_file,
}
import ../main {
  convert_sample, evidence_in, nothing_is_written, tight_hints, with_description, with_sample,
  with_source, with_tool,
}
import ./sources {
  control_description, control_hints, control_run, sea_and_land, sea_description, sea_hints,
}

const same_file_message =
  "oldmodel: the source, --out and --report have to be three different files\n"

type Link = hard | symbolic | chain | folder

// Gives a.dat a second name, and returns it.
fn Link.make(self) -> Text {
  match self {
    :hard => file_details.make_hard_link("a.dat", "link")
    :symbolic => file_details.make_symlink("a.dat", "link")
    :chain => {
      file_details.make_symlink("a.dat", "between")
      file_details.make_symlink("between", "link")
    }
    :folder => file_details.make_symlink(".", "link")
  }

  if self is :folder { "link/a.dat" } else { "link" }
}

test "sample writes a file" with scenarios {
  with_tool(() => {
    expect run_command(
      "sample a --layout little-2-ieee32 --grid 1 --range t=0..2 --steps 1 --no-labels"
    ) == CommandResult {}
    expect read_file_bytes("a") == [4, 0, 0, 0, 0x80, 0x3f, 4, 0]
  })
}

test "sample never replaces a file" with scenarios {
  with_tool(() => {
    write_file("a", "precious")
    expect run_command("sample a --layout big-4-ibm32 --grid 4 --range t=0..2")
      == CommandResult { exit_code: 2, stderr: "oldmodel: \"a\": it already exists\n" }
    expect read_file("a") == "precious"
  })
}

test "sample never replaces a file through a link" with scenarios {
  link = each(Link.all)
  with_source("precious", () => {
    other_name = link.make()
    expect run_command("sample {other_name} --layout big-4-ibm32 --grid 4 --range t=0..2")
      == CommandResult { exit_code: 2, stderr: "oldmodel: \"{other_name}\": it already exists\n" }
    expect read_file("a.dat") == "precious"
  })
}

test "a long IBM sample converts with rounding, and can't be made again" with scenarios {
  sample = "sample a.dat --layout little-8-ibm64 --grid 4x2 --range t=200..200 --missing -999"
    + " --steps 2"
  with_tool(() => {
    expect run_command(sample) == CommandResult {}
    expect run_command("{convert_sample} {tight_hints}") == CommandResult {
      exit_code: 4,
      stdout: evidence_in("long_sample.out"),
      stderr: "oldmodel: warning: 14 values that can't be converted exactly\n",
    }

    before = ["a.dat", "a.nc", "a.txt"].map(name => read_file_bytes(name))
    expect run_command(sample)
      == CommandResult { exit_code: 2, stderr: "oldmodel: \"a.dat\": it already exists\n" }
    expect ["a.dat", "a.nc", "a.txt"].map(name => read_file_bytes(name)) == before
  })
}

test "convert writes NetCDF, and a report that accounts for every byte" with scenarios {
  with_sample(() => {
    expect run_command("{convert_sample} {tight_hints}")
      == CommandResult { stdout: evidence_in("sample.out") }
    expect read_file_bytes("a.nc")?.starts_with("CDF") == true

    saved = read_file("a.txt") else panic("there's a report")
    expect saved.starts_with(evidence_in("sample.out"))
    expect saved.contains("role)\n  0 4 marker\n  4 19 unexplained\n")
    expect saved.ends_with("  117 32 data\n  149 4 marker\n\nEvery value converts exactly.\n")
  })
}

test "an output never replaces the source or the other output" with scenarios {
  outputs = each("--out ./a.dat --report b", "--out b --report ./a.dat", "--out b --report ./b")
  with_sample(() => {
    before = read_file_bytes("a.dat")
    run = run_command("convert a.dat {outputs} {tight_hints}")
    expect run.exit_code == 2
    expect run.stderr == same_file_message
    expect read_file_bytes("a.dat") == before
  })
}

test "an output never replaces the source through a link" with scenarios {
  link = each(Link.all)
  files = each(
    "a.dat --out LINK --report b",
    "a.dat --out b --report LINK",
    "LINK --out a.dat --report b",
    "LINK --out b --report a.dat",
  )
  with_sample(() => {
    before = read_file_bytes("a.dat")
    other_name = link.make()
    run = run_command("convert {files.replace("LINK", other_name)} {tight_hints}")
    expect run.exit_code == 2
    expect run.stderr == same_file_message
    expect read_file_bytes("a.dat") == before
    expect read_file_bytes("b") is none
  })
}

test "an output never replaces the description" with scenarios {
  outputs = each("--out NAME --report a.txt", "--out a.nc --report NAME")
    .replace("NAME", each("./run.txt", "link"))
  with_description(control_run, control_description, () => {
    file_details.make_symlink("run.txt", "link")
    run = run_command("convert a.dat --describe run.txt {outputs} {control_hints}")
    expect run.exit_code == 2 and nothing_is_written()
    expect run.stderr == "oldmodel: neither --out nor --report may be the description\n"
    expect read_file("run.txt") == control_description
  })
}

test "an output that's the description is refused after the evidence" with scenarios {
  with_description(sea_and_land, sea_description, () => {
    expect run_command("convert a.dat {sea_hints} --describe run.txt --out a.nc --report run.txt")
      == CommandResult {
        exit_code: 2,
        stdout: evidence_in("described_sea.out"),
        stderr: "oldmodel: neither --out nor --report may be the description\n",
      }

    expect nothing_is_written()
    expect read_file_bytes("a.dat") == sea_and_land and read_file("run.txt") == sea_description
  })
}

test "the report is never replaced through a link, even one to a new file" with scenarios {
  link = each(Link.all)
  with_sample(() => {
    write_file("source", read_file_bytes("a.dat") else panic("there's a sample"))
    remove_file("a.dat")
    if link is :hard { write_file("a.dat", "Source source") }

    run = run_command("convert source --out {link.make()} --report a.dat {tight_hints}")
    expect run.exit_code == 2
    expect run.stderr == same_file_message
    expect read_file("a.dat")?.starts_with("Source source") == true
  })
}

test "whatever fails, the converted file is whole or absent" with scenarios {
  with_sample(() => {
    // This prints the converted file's SHA-256.
    reads: List<Text> = ["identify a.nc {tight_hints}"]
    check_all_or_nothing("{convert_sample} {tight_hints}", reads: reads)
  })
}

test "the same conversion can run twice at once" with scenarios {
  command = "{convert_sample} {tight_hints}"
  with_sample(() => check_concurrent(command, command))
}
