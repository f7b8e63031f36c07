// These tests run the real main on a simulated machine.
import server/scenarios { CommandResult, run_command, write_file }

const studio_json = """
  \{"limit_watts": 10000, "kilns": [
    \{"name": "a", "watts": 6000, "heating": 600, "heat_loss": 30,
      "thermometer": "127.0.0.1:7001", "switch": "127.0.0.1:7002"},
    \{"name": "b", "watts": 5000, "heating": 600, "heat_loss": 30,
      "thermometer": "127.0.0.1:7003", "switch": "127.0.0.1:7004"}]}
  """

fn with_tool(scene: fn()) {
  scenarios.run(main, autostart: false, files: [("studio.json", studio_json)], scene)
}

// Runs the tool with one mistake in its studio file, and returns its complaint.
fn complaint(right: Str, wrong: Str) -> Text {
  write_file("wrong.json", studio_json.replace(right, wrong))
  outcome = run_command("wrong.json")
  expect outcome.exit_code == 2 and outcome.stdout == ""
  outcome.stderr
}

test "a mistake in the studio file is reported" with scenarios {
  with_tool(() => {
    expect run_command("studio.json") == CommandResult {}
    expect run_command("missing.json").exit_code == 2
    expect complaint(`"b"`, `"a"`) == "annealer: two kilns are named a\n"
    expect complaint("10000", "5999") == "annealer: a alone draws over the limit\n"
    expect complaint("7004", "7002") == "annealer: b has another kiln's switch\n"
    expect complaint("7003", "7001") == "annealer: b has another kiln's thermometer\n"
    expect complaint(":7004", "") == "annealer: 127.0.0.1 isn't a HOST:PORT\n"
    expect complaint(studio_json, `{"limit_watts":1,"kilns":[]}`)
      == "annealer: there are no kilns\n"
    expect complaint("5000", "0").contains(":4: watts must be 1 to")
    expect complaint(`"b"`, `" "`).contains("not blank")
    expect complaint("limit_watts", `rom":5,"limit_watts`).contains("rom")
  })
}
