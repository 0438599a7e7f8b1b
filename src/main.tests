// These tests run the real main on a simulated machine.
import server/scenarios { CommandResult, read_file, read_file_bytes, run_command, write_file }

fn with_tool(scene: fn()) { scenarios.run(main, autostart: false, scene) }

test "sample writes a file" with scenarios {
  with_tool(() => {
    expect run_command(
      "sample a --layout little-2-ieee32 --grid 1 --range t=0..2 --steps 1 --no-labels"
    ) == CommandResult {}
    expect read_file_bytes("a") == [4, 0, 0, 0, 0x80, 0x3f, 4, 0]
  })
}

test "sample never replaces a file" with scenarios {
  with_tool(() => {
    write_file("a", "precious")
    expect run_command("sample a --layout big-4-ibm32 --grid 4 --range t=0..2")
      == CommandResult { exit_code: 2, stderr: "oldmodel: \"a\": it already exists\n" }
    expect read_file("a") == "precious"
  })
}

const tight_hints = "--grid 4x2 --range t=180..330 --missing -999"

// This range also holds what the sample's bits mean as IEEE numbers.
const loose_hints = "--grid 4x2 --range t=-400..400 --missing -999"

const identified: [u8] = embed "../test/identify.out"

fn with_sample(scene: fn()) {
  with_tool(() => {
    options = "--layout big-4-ibm32 --grid 4x2 --range t=250..300 --missing -999 --steps 2"
    expect run_command("sample a.dat {options}") == CommandResult {}
    scene()
  })
}

test "identify prints its evidence" with scenarios {
  with_sample(() => {
    expect run_command("identify a.dat {tight_hints}")
      == CommandResult { stdout: identified.utf8_lossy() }
  })
}

test "an undeclared code shows up in the reason that nothing fits" with scenarios {
  with_sample(() => {
    run = run_command("identify a.dat --grid 4x2 --range t=180..330")
    expect run.exit_code == 1
    expect run.stdout.contains("no range holds record 3, with values -999..295\n")
    expect run.stdout.ends_with("No interpretation fits, so all 153 bytes are unexplained.\n")
  })
}

test "identify lists all that fit" with scenarios {
  with_sample(() => {
    run = run_command("identify a.dat {loose_hints}")
    expect run.exit_code == 3
    expect run.stdout.ends_with("  --choose big-4-ieee32/4x2/1+2\n  --choose big-4-ibm32/4x2/1+2\n")
  })
}

test "a --group that doesn't fit is explained" with scenarios {
  with_sample(() => {
    run = run_command("identify a.dat {tight_hints} --group 1+9")
    expect run.exit_code == 1
    expect run.stdout.contains("rejected: --group gives no whole step that has a field")
  })
}

test "mistakes on the command line" with scenarios {
  (arguments, message) = each(
    ("a.dat --range t=0..1", "--grid is needed (see --help)"),
    ("a.dat --grid 4", "--range is needed (see --help)"),
    ("b.dat --grid 4 --range t=0..1", "\"b.dat\": no such file or folder"),
  )
  with_sample(() => {
    expect run_command("identify {arguments}")
      == CommandResult { exit_code: 2, stderr: "oldmodel: {message}\n" }
  })
}
