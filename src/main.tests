// Runs the real main on a simulated machine. The tests of the command line are here, and the rest
// are in end_to_end/, by topic.
import server/scenarios { CommandResult, read_file, read_file_bytes, run_command, write_file }
import ./end_to_end/sources { pair, rain_with_a_code, small_axes }

const saved_evidence = embed "../test/evidence/"

pub const tight_hints = "--grid 4x2 --range t=180..330 --missing -999"
pub const convert_sample = "convert a.dat --out a.nc --report a.txt"
pub const described = "{convert_sample} --describe run.txt"

// Returns the whole of what a run should print.
pub fn evidence_in(file_name: Str) -> Text {
  (_, text) = saved_evidence.first_where(file => file.0 == file_name) else panic("it's there")
  text.utf8_lossy()
}

pub fn with_tool(scene: fn()) { scenarios.run(main, autostart: false, scene) }

pub fn with_source(source: [u8], scene: fn()) {
  with_tool(() => {
    write_file("a.dat", source)
    scene()
  })
}

pub fn with_description(source: [u8], description: Str, scene: fn()) {
  with_source(source, () => {
    write_file("run.txt", description)
    scene()
  })
}

pub fn with_sample(scene: fn()) {
  with_tool(() => {
    options = "--layout big-4-ibm32 --grid 4x2 --range t=250..300 --missing -999 --steps 2"
    expect run_command("sample a.dat {options}") == CommandResult {}
    scene()
  })
}

pub fn nothing_is_written() -> Bool {
  read_file_bytes("a.nc") is none and read_file_bytes("a.txt") is none
}

// Converts a.dat, and expects just these warnings in each place where warnings go.
pub fn expect_warnings(options: Str, warnings: [Text]) {
  run = run_command("{convert_sample} {options}")
  expect run.stderr == warnings.map(warning => "oldmodel: warning: {warning}\n").join("")
  expect run.exit_code == if warnings.is_empty() { 0 } else { 4 }

  rows = warnings.map(warning => "  warning            {warning}\n").join("")
  expect run.stdout.contains("\n{rows}\n  variable")
  expect read_file("a.txt")?.starts_with(run.stdout) == true

  converted = read_file_bytes("a.nc") else panic("it was converted")
  expect converted.contains("warnings") == not warnings.is_empty()
  expect converted.contains(warnings.join("; "))
}

test "mistakes on the command line" with scenarios {
  (arguments, message) = each(
    ("a.dat --range t=0..1", "--grid is needed (see --help)"),
    ("a.dat --grid 4", "--range is needed (see --help)"),
    ("b.dat --grid 4 --range t=0..1", "\"b.dat\": no such file or folder"),
  )
  with_sample(() => {
    expect run_command("identify {arguments}")
      == CommandResult { exit_code: 2, stderr: "oldmodel: {message}\n" }
  })
}

test "a second --choose doesn't silently replace the first" with scenarios {
  with_source(rain_with_a_code, () => {
    options = "--grid 3 --range rain=0..1000 --choose big-4-ibm32 --choose 3"
    expect run_command("{convert_sample} {options}")
      == CommandResult { exit_code: 2, stderr: "oldmodel: --choose was given twice (see --help)\n" }
    expect nothing_is_written()
  })
}

test "in every command, only a flag or a repeatable option can be given twice" with scenarios {
  inquiry =
    "--grid 2x1, --range t=180..330, --missing -999, --group 0+1, --choose 2x1, --describe run.txt"
  (command, options, repeatable) = each(
    ("identify a.dat", inquiry, "--grid --range --missing"),
    (
      "convert a.dat",
      "{inquiry}, --out a.nc, --report a.txt, --fill 1e20",
      "--grid --range --missing",
    ),
    (
      "sample a.nc",
      "--layout big-4-ibm32, --grid 2, --range t=0..1, --missing -999, --steps 2, --no-labels",
      "--range --no-labels",
    ),
  )
  second = each(options.split_text(", ").list())
  name = second.cut(' ').0
  with_description(pair(256.0, 272.0), small_axes + "step, ta, K, t, lon lat\n", () => {
    run = run_command("{command} {options.replace(",", "")} {second.replace(" ", each(" ", "="))}")
    if repeatable.words().has(name) {
      expect run.exit_code == 0
    } else {
      message = "oldmodel: {name} was given twice (see --help)\n"
      expect run == CommandResult { exit_code: 2, stderr: message } and nothing_is_written()
    }
  })
}
