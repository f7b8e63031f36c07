// These tests run the whole worker, and play its thermometers, switches, input and clock.
import sim
import sockets { FakeSignals }
import system { FakeStdin, FakeStdout }
import ./fake_kilns { FakeKilns }
import ./samples { request_line, sample_kiln }
import ./units { Celsius }

// Only c can be on beside another.
const limit = 10_000
const trio: List<Kiln> = [sample_kiln("a", 6000), sample_kiln("b", 5000), sample_kiln("c", 4000)]

with Devices = FakeKilns.new(limit, trio),
  Stdin = FakeStdin.new(""),
  Stdout, Console = FakeStdout.new(),
  Signals = FakeSignals.new()

// Heats to a peak, soaks for half an hour, and anneals through 30 degrees.
fn ask(name: Str, peak: Celsius, after: Duration = 0s) {
  line = request_line(name, 60, [(400, peak, 30), (40, peak - 30, 0)])
  Stdin.after(after, "{line}\n")
}

// Runs the worker to a clean end, and then leaves the kilns to cool.
fn fire() {
  expect run(limit, trio, 10s) == Ending { heaters_on: [], was_output_lost: false }
  expect Devices.kilns.all(fake => not fake.is_on)
  for _ in 0..30 {
    _ = tasks.sleep(10m)
    Devices.catch_up()
  }
}

fn output() -> Text { Stdout.out.utf8_lossy() }

// No stretch of cooling took off more than the safe rate allows, plus five degrees of ripple.
fn cooled_safely(kiln: Size) -> Bool { Devices.kilns[kiln].worst_overcooling < 5.0 }

fn peaked_at(kiln: Size, celsius: F64) -> Bool { (Devices.kilns[kiln].peak - celsius).abs() < 5.0 }

test "three kilns fire at once, on power for two" {
  for name in ["a", "b", "c"] { ask(name, 520) }
  fire()
  expect not output().contains("waiting") and not output().contains("ALARM")
  expect output().count(": finished") == 3 and Devices.most_on_at_once == 2
  for kiln in 0..3 { expect peaked_at(kiln, 520.0) and cooled_safely(kiln) }
}

test "a firing that could starve an annealing load starts once that load has cooled enough" {
  ask("a", 1020)
  ask("b", 1020, after: 1h)
  fire()
  lines = output().lines()
  expect lines.find_where(line => line.contains("b: waiting: it could starve")) is some(waited)
    and lines.find_where(line => line.contains("a: coming down")) is some(came_down)
    and lines.find_where(line => line.contains("b: started")) is some(started)
    and lines.find_where(line => line.contains("a: finished")) is some(finished)
    and waited < came_down < started < finished

  for kiln in 0..2 { expect peaked_at(kiln, 1020.0) and cooled_safely(kiln) }
}

test "a stop brings every load down safely, and starts nothing new" {
  Stdin.stays_open = true
  for name in ["a", "b"] { ask(name, 1020) }
  ask("c", 520, after: 2h)
  Signals.after(90m, each(:term, :int, :hup))
  Signals.after(100m, :int)
  fire()
  expect output().contains("a: brought down early") and output().contains("b: dropped")
  expect output().contains("line 3 refused: the worker is stopping")
  expect peaked_at(0, 620.0) and cooled_safely(0)
  expect Devices.kilns[1].peak < 20.1 and Devices.kilns[2].peak < 20.1
}

test "heaters that were left on are switched off" {
  for kiln in [0, 2] { Devices.kilns[kiln].is_on = true }
  Devices.kilns[0].last_order = 9_000_000_000_000_000
  ask("b", 100)
  fire()
  expect peaked_at(1, 100.0) and not output().contains("ALARM")
}

test "bad lines are refused, and the rest still run" {
  Stdin.after(0s, "oops\n\n{"x".repeat(max_line_bytes + 1)}\n")
  ask("a", 100, after: 1s)
  ask("a", 100, after: 2s)
  fire()
  expect output().contains("line 1 refused") and not output().contains("line 2")
  expect output().contains("line 3 refused: it's over 1048576 bytes")
  expect output().contains("line 5 refused: a already has a firing")
  expect output().contains("a: finished")
}
