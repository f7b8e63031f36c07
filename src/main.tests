// These tests run the real main on a simulated machine.
import net
import streams
import tasks
import server/scenarios { CommandResult, run_command, start_command, wait, write_file }

const studio_json = """
  \{"limit_watts": 10000, "kilns": [
    \{"name": "a", "watts": 6000, "heating": 600, "heat_loss": 30,
      "thermometer": "127.0.0.1:7001", "switch": "127.0.0.1:7002"},
    \{"name": "b", "watts": 5000, "heating": 600, "heat_loss": 30,
      "thermometer": "127.0.0.1:7003", "switch": "127.0.0.1:7004"}]}
  """

// Thermometers that always read 30 degrees, and switches that confirm every order. The device at
// port 7005 takes calls, and never answers.
fn serve_devices() {
  _ = tasks.map([7001, 7002, 7003, 7004, 7005], number => {
    port = net.Port.of(number) else panic("that's a port")
    listener = net.listen("127.0.0.1", port) catch e { panic("{e}") }
    tasks.workers(() => listener.next_client(), client => answer(client, number) catch _ {})
  })
}

fn answer(client: net.Conn, port: Int) {
  var lines = streams.LineReader.new(100)
  while client.next_line(edit lines) {
    line = lines.line().utf8_lossy()
    if port != 7005 {
      client.add(if line == "READ" { "30.0\r\n" } else { "{line}\n" })
    }
  }
}

fn with_tool(scene: fn()) {
  files: [(Str, [u8])] = [("shop/studio.json", studio_json)]
  scenarios.run(main, autostart: false, files: files, beside: serve_devices, scene)
}

const soak = `{"kiln":"a","safe_cooling":60,"program":[{"rate":60,"to":30,"soak_minutes":1}]}`

// Runs the tool with one mistake in its studio file, and returns its complaint.
fn complaint(right: Str, wrong: Str) -> Text {
  write_file("shop/studio.json", studio_json.replace(right, wrong))
  outcome = run_command("shop")
  expect outcome.exit_code == 2 and outcome.stdout == ""
  outcome.stderr
}

test "a mistake in the studio file is reported" with scenarios {
  with_tool(() => {
    expect run_command("missing").exit_code == 2
    expect complaint(`"b"`, `"a"`) == "annealer: two kilns are named a\n"
    expect complaint("10000", "5999") == "annealer: a alone draws over the limit\n"
    expect complaint("7004", "7002") == "annealer: b has another kiln's switch\n"
    expect complaint("7003", "7001") == "annealer: b has another kiln's thermometer\n"
    expect complaint(":7004", "") == "annealer: 127.0.0.1 isn't a HOST:PORT\n"
    expect complaint(studio_json, `{"limit_watts":1,"kilns":[]}`)
      == "annealer: there are no kilns\n"
    expect complaint("5000", "0").contains(":4: watts must be 1 to")
    expect complaint(`"b"`, `" "`).contains("not blank")
    expect complaint("limit_watts", `rom":5,"limit_watts`).contains("rom")
    expect complaint(`"thermometer": "127.0.0.1:7001", `, "").contains("thermometer")
    expect complaint(`"limit_watts": 10000, `, "").contains("limit_watts")
    expect complaint("limit_watts", `turn_seconds":0,"limit_watts`).contains("turn_seconds")
    expect complaint(`"heating": 600`, `"heating": 0`).contains("heating")
    expect complaint(`"heating": 600`, `"heating": 100001`).contains("heating")
    expect complaint("limit_watts", `room":2001,"limit_watts`).contains("room")
    expect complaint(":7001", "").contains("HOST:PORT")
    expect complaint(`"heat_loss": 30`, `"heat_loss": 5001`).contains("heat_loss")
    expect complaint("limit_watts", `turn_seconds":61,"limit_watts`).contains("turn_seconds")
    expect complaint("limit_watts", `room":-101,"limit_watts`).contains("room")
    expect complaint(studio_json, `{"limit_watts": 10000, "kilns": [{"name": "a", "watts": 6000`)
      .contains("studio.json")
    expect complaint(`"heat_loss": 30`, `"heat_loss": 30.5`).contains("heat_loss")
    expect complaint(`, "switch": "127.0.0.1:7002"`, "").contains("switch")
    expect complaint("10000", "1000000001").contains("limit_watts")
    expect complaint(`"a"`, `"a\u001b[2J"`).contains("name")

    anneal = `"anneal": {"from": 482, "soak_minutes": 60, "to": 371}`
    expect complaint(`"name": "a"`, `"name": "a", ` + anneal).contains("studio.json")
    expect complaint(`"name": "a"`, `"name": "a", "piece_added": true`).contains("studio.json")
  })
}

test "a folder that has no studio file is reported" with scenarios {
  with_tool(() => {
    write_file("bare/notes.txt", "no studio file here\n")
    outcome = run_command("bare")
    expect outcome.exit_code == 2
      and outcome.stdout == ""
      and outcome.stderr.contains("studio.json")
  })
}

test "a firing runs to its end over the network" with scenarios {
  with_tool(() => {
    expect run_command("shop") == CommandResult {}
    outcome = run_command("shop", input: soak)
    expect outcome.exit_code == 0 and outcome.stderr == ""
    expect outcome.stdout.lines().map(line => line.cut(' ').1 else "") == [
      "a: accepted",
      "a: started at 30 C",
      "a: ramping to 30 C at 60 C/h, then soaking 1 min",
      "a: coming down from 30 C",
      "a: finished, and left to cool from 30 C",
    ]
  })
}

test "a switch that hangs or refuses calls is reported, and so is its heater" with scenarios {
  with_tool(() => {
    write_file("shop/studio.json", studio_json.replace("7004", each("7005", "7006")))
    process = start_command("shop")
    wait(8s)
    expect process.stdout().contains("b: ALARM: the switch doesn't confirm its orders")
    process.signal(:term)
    expect process.wait_for_exit(11m) == 1
    expect process.stderr() == "annealer: these heaters may still be on: b\n"
  })
}

test "a second worker refuses to run the same studio" with scenarios {
  with_tool(() => {
    _ = start_command("shop")
    wait(1s)
    expect run_command("shop")
      == CommandResult { exit_code: 2, stderr: "annealer: another worker is running this studio\n" }
  })
}

test "a firing carries on when nobody reads the output" with scenarios {
  with_tool(() => {
    process = start_command("shop")
    process.close_output()
    process.type_text("{soak}\n")
    process.close_input()
    expect process.wait_for_exit(1m) is none
    expect process.wait_for_exit(1m) == 3
  })
}
