// These tests run the real main on a simulated machine.
import server/scenarios { CommandResult, run_command, write_file }

const example: [u8] = embed "../examples/releases.txt"

fn with_tool(scene: fn()) {
  scenarios.run(main, autostart: false, files: [("releases", example.utf8_lossy())], scene)
}

fn bad_input(message: Str) -> CommandResult {
  CommandResult { exit_code: 2, stderr: "upgrader: {message}\n" }
}

test "the release list comes from a file or from standard input" with scenarios {
  with_tool(() => {
    expect run_command("releases").stdout.starts_with("2.1 (format 2)\n3.1 (format 3)\n")
    expect run_command("-", input: "a reads 1 writes 1")
      == CommandResult { stdout: "a (format 1)\n" }
  })
}

test "a release list that can't be used ends with 2" with scenarios {
  with_tool(() => {
    expect run_command("x") == bad_input("\"x\": no such file or folder")
    expect run_command("-", input: "") == bad_input("there are no releases in the list")
    write_file("binary", [255])
    expect run_command("binary") == bad_input("the release list isn't UTF-8")
  })
}
