// These tests run the real main on a simulated machine.
import server/scenarios { CommandResult, read_file, read_file_bytes, run_command, write_file }

fn with_tool(scene: fn()) { scenarios.run(main, autostart: false, scene) }

test "sample writes a file" with scenarios {
  with_tool(() => {
    expect run_command(
      "sample a --layout little-2-ieee32 --grid 1 --range t=0..2 --steps 1 --no-labels"
    ) == CommandResult {}
    expect read_file_bytes("a") == [4, 0, 0, 0, 0x80, 0x3f, 4, 0]
  })
}

test "sample never replaces a file" with scenarios {
  with_tool(() => {
    write_file("a", "precious")
    expect run_command("sample a --layout big-4-ibm32 --grid 4 --range t=0..2")
      == CommandResult { exit_code: 2, stderr: "oldmodel: \"a\": it already exists\n" }
    expect read_file("a") == "precious"
  })
}
