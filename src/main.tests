// These tests run the real main on a simulated machine.
import server/scenarios { CommandResult, run_command }

fn with_tool(scene: fn()) {
  scenarios.run(main, autostart: false, files: [("folded", "a[09-10].png\n\nnotes")], scene)
}

test "expand reads a file or standard input" with scenarios {
  with_tool(() => {
    expect run_command("expand folded") == CommandResult { stdout: "a09.png\na10.png\nnotes\n" }
    expect run_command("expand", input: "[1-2]\n") == CommandResult { stdout: "1\n2\n" }
    expect run_command("expand -", input: "") == CommandResult {}
  })
}

test "input that can't be read ends with 2" with scenarios {
  with_tool(() => {
    expect run_command("expand x")
      == CommandResult { exit_code: 2, stderr: "frameseq: \"x\": no such file or folder\n" }
    expect run_command("expand", input: "a\n[2-1]\n") == CommandResult {
      exit_code: 2,
      stdout: "a\n",
      stderr: "frameseq: line 2: a range ends before it starts\n",
    }
  })
}
