// These tests run the real main on a simulated machine.
import server/scenarios { CommandResult, run_command, write_file }

with scenarios

const demo_table: Str = embed "../demo/alphabet.json"

fn with_tool(scene: fn()) {
  scenarios.run(main, autostart: false, files: [("alphabet.json", demo_table)], scene)
}

test "measure prints the segments, or says what's wrong" {
  with_tool(() => {
    expect run_command("measure 'Pay €5' --alphabet alphabet.json")
      == CommandResult { stdout: `{"encoding":"gsm7","units":7,"segments":["Pay €5"]}` + "\n" }
    expect run_command("measure '' --alphabet alphabet.json")
      == CommandResult { exit_code: 1, stderr: "textpace: the text is empty\n" }

    write_file("alphabet.json", `{"encodings":[]}`)
    result = run_command("measure a --alphabet alphabet.json")
    expect result.exit_code == 2 and result.stderr.contains("needs at least one encoding")
  })
}
