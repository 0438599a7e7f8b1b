// These tests run the real main on a simulated machine.
import server/scenarios {
  CommandResult, check_all_or_nothing, check_concurrent, read_file, read_file_bytes, run_command,
  write_file,
}

fn with_tool(scene: fn()) { scenarios.run(main, autostart: false, scene) }

test "sample writes a file" with scenarios {
  with_tool(() => {
    expect run_command(
      "sample a --layout little-2-ieee32 --grid 1 --range t=0..2 --steps 1 --no-labels"
    ) == CommandResult {}
    expect read_file_bytes("a") == [4, 0, 0, 0, 0x80, 0x3f, 4, 0]
  })
}

test "sample never replaces a file" with scenarios {
  with_tool(() => {
    write_file("a", "precious")
    expect run_command("sample a --layout big-4-ibm32 --grid 4 --range t=0..2")
      == CommandResult { exit_code: 2, stderr: "oldmodel: \"a\": it already exists\n" }
    expect read_file("a") == "precious"
  })
}

const tight_hints = "--grid 4x2 --range t=180..330 --missing -999"

// This range also holds what the sample's bits mean as IEEE numbers.
const loose_hints = "--grid 4x2 --range t=-400..400 --missing -999"

const identified: [u8] = embed "../test/identify.out"

fn with_sample(scene: fn()) {
  with_tool(() => {
    options = "--layout big-4-ibm32 --grid 4x2 --range t=250..300 --missing -999 --steps 2"
    expect run_command("sample a.dat {options}") == CommandResult {}
    scene()
  })
}

test "identify prints its evidence" with scenarios {
  with_sample(() => {
    expect run_command("identify a.dat {tight_hints}")
      == CommandResult { stdout: identified.utf8_lossy() }
  })
}

test "an undeclared code shows up in the reason that nothing fits" with scenarios {
  with_sample(() => {
    run = run_command("identify a.dat --grid 4x2 --range t=180..330")
    expect run.exit_code == 1
    expect run.stdout.contains("no range holds record 3, with values -999..295\n")
    expect run.stdout.ends_with("No interpretation fits, so all 153 bytes are unexplained.\n")
  })
}

test "identify lists all that fit" with scenarios {
  with_sample(() => {
    run = run_command("identify a.dat {loose_hints}")
    expect run.exit_code == 3
    expect run.stdout.ends_with("  --choose big-4-ieee32/4x2/1+2\n  --choose big-4-ibm32/4x2/1+2\n")
  })
}

test "a --group that doesn't fit is explained" with scenarios {
  with_sample(() => {
    run = run_command("identify a.dat {tight_hints} --group 1+9")
    expect run.exit_code == 1
    expect run.stdout.contains("rejected: --group gives no whole step that has a field")
  })
}

test "mistakes on the command line" with scenarios {
  (arguments, message) = each(
    ("a.dat --range t=0..1", "--grid is needed (see --help)"),
    ("a.dat --grid 4", "--range is needed (see --help)"),
    ("b.dat --grid 4 --range t=0..1", "\"b.dat\": no such file or folder"),
  )
  with_sample(() => {
    expect run_command("identify {arguments}")
      == CommandResult { exit_code: 2, stderr: "oldmodel: {message}\n" }
  })
}

const convert_sample = "convert a.dat --out a.nc --report a.txt"

test "convert writes NetCDF, and a report that accounts for every byte" with scenarios {
  with_sample(() => {
    expect run_command("{convert_sample} {tight_hints}")
      == CommandResult { stdout: identified.utf8_lossy() }
    expect read_file_bytes("a.nc")?.starts_with("CDF") == true

    saved = read_file("a.txt") else panic("there's a report")
    expect saved.bytes.starts_with(identified)
    expect saved.contains("role)\n  0 4 marker\n  4 19 unexplained\n")
    expect saved.ends_with("  117 32 data\n  149 4 marker\n\nEvery value converts exactly.\n")
  })
}

test "conversion waits for a choice" with scenarios {
  with_sample(() => {
    expect run_command("{convert_sample} {loose_hints}").exit_code == 3
    expect run_command("{convert_sample} {loose_hints} --choose 4x2").exit_code == 3
    expect run_command("{convert_sample} {loose_hints} --choose big-4-ibm64").exit_code == 1
    expect read_file_bytes("a.nc") is none and read_file_bytes("a.txt") is none

    expect run_command("{convert_sample} {loose_hints} --choose big-4-ibm32").exit_code == 0
    expect read_file_bytes("a.nc")?.contains("big-4-ibm32/4x2/1+2") == true
    expect read_file("a.txt")?.contains("the user chose big-4-ibm32/4x2/1+2") == true
  })
}

test "a file that's cut short is converted with warnings" with scenarios {
  with_sample(() => {
    whole = read_file_bytes("a.dat") else panic("there's a sample")
    write_file("a.dat", whole + whole[27..60])
    run = run_command("{convert_sample} {tight_hints}")
    expect run.exit_code == 4
    expect run.stderr.lines() == [
      "oldmodel: warning: 1 record after the last whole step",
      "oldmodel: warning: 10 bytes after the last whole record",
    ]
    expect read_file("a.txt")?.contains("  176 10 unexplained\n") == true
  })
}

test "an inexact value is reported" with scenarios {
  with_tool(() => {
    write_file("a.dat", [0, 8, 0x41, 0x80, 0, 0, 0, 0, 0, 1, 0, 8])
    expect run_command("{convert_sample} --grid 1 --range t=0..9").exit_code == 4
    expect read_file("a.txt")?.ends_with("written)\n  2 t_1 0 0 4180000000000001 8\n") == true
  })
}

test "an output never replaces the source or the other output" with scenarios {
  outputs = each("--out ./a.dat --report b", "--out b --report ./a.dat", "--out b --report ./b")
  with_sample(() => {
    before = read_file_bytes("a.dat")
    run = run_command("convert a.dat {outputs} {tight_hints}")
    expect run.exit_code == 2
    expect run.stderr
      == "oldmodel: the source, --out and --report have to be three different files\n"
    expect read_file_bytes("a.dat") == before
  })
}

test "whatever fails, the converted file is whole or absent" with scenarios {
  with_sample(() => {
    // This prints the converted file's SHA-256.
    reads: List<Text> = ["identify a.nc {tight_hints}"]
    check_all_or_nothing("{convert_sample} {tight_hints}", reads: reads)
  })
}

test "the same conversion can run twice at once" with scenarios {
  command = "{convert_sample} {tight_hints}"
  with_sample(() => check_concurrent(command, command))
}
