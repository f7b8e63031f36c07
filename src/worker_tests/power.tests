// Several firings share the limit, and wait for each other.
import sockets { FakeSignals }
import system { FakeStdin, FakeStdout }
import /src/devices { Devices }
import /src/fake_kilns { FakeKilns }
import /src/kiln { Kiln }
import /src/samples { request_line }
import /src/units { Celsius }
import ./helpers/drawn { AnyHeating, Job, LongTurn, SwitchMs, ask_for_jobs }
import ./helpers/judging { cooled_safely, peaked_at }
import ./helpers/printed { output }
import ./helpers/rig { ask, fire, leave_to_cool, limit, run_worker, trio }

with Devices = FakeKilns.new(limit, trio),
  Stdin = FakeStdin.new(""),
  Stdout, Console = FakeStdout.new(),
  Signals = FakeSignals.new()

test "three kilns fire at once, on power for two" {
  for name in ["a", "b", "c"] { ask(name, 520) }
  fire()
  expect not output().contains("waiting") and not output().contains("ALARM")
  expect output().count(": finished") == 3 and Devices.most_on_at_once == 2
  for kiln in 0..3 { expect peaked_at(kiln, 520.0) and cooled_safely(kiln) }
}

test "a firing that could starve an annealing load starts once that load has cooled enough" {
  ask("a", 1020)
  ask("b", 1020, after: 1h)
  fire()
  lines = output().lines()
  expect lines.find_where(line => line.contains("b: waiting: it could starve")) is some(waited)
    and lines.find_where(line => line.contains("a: coming down")) is some(came_down)
    and lines.find_where(line => line.contains("b: started")) is some(started)
    and lines.find_where(line => line.contains("a: finished")) is some(finished)
    and waited < came_down < started < finished

  for kiln in 0..2 { expect peaked_at(kiln, 1020.0) and cooled_safely(kiln) }
}

test "loads that need every turn between them are held, in kilns a little leakier than stated" {
  for kiln in 0..2 { Devices.kilns[kiln].true_loss = 1.05 }

  // Each needs 25 of the 50 turns at 920 degrees, and they're there together for hours.
  for name in ["a", "b"] {
    Stdin.after(0s, "{request_line(name, 60, [(600, 920, 300)])}\n")
  }

  fire()
  expect not output().contains("waiting") and not output().contains("ALARM")
  for kiln in 0..2 { expect peaked_at(kiln, 920.0) and cooled_safely(kiln) }
}

// Soaks kilns a and b together for five hours, from these temperatures.
fn soak_both(celsius: [Celsius; 2], switch_ms: [SwitchMs; 2]) {
  for kiln, name in ["a", "b"] {
    Devices.kilns[kiln].celsius = F64(celsius[kiln])
    Devices.kilns[kiln].switch_ms = switch_ms[kiln]
    Stdin.after(0s, "{request_line(name, 600, [(600, celsius[kiln], 300)])}\n")
  }

  Signals.after(6h, :term)
  fire()
  expect not output().contains("ALARM") and output().count(": finished") == 2
}

test "loads that need every turn are held, though each switch takes a tenth of one to answer" {
  soak_both([920, 920], [1000, 1000])
}

type BookedTurns = Int where 15 <= it <= 35

test "any two loads that fill the rota are held, on switches that answer in a tenth of a turn" (
  turns: BookedTurns,
  switch_ms: [SwitchMs; 2],
) {
  set_time_limit(120s)

  // Each turn of the cycle holds one of these kilns 36 degrees above the room.
  soak_both([20 + 36 * turns, 20 + 36 * (50 - turns)], switch_ms)
}

test "any five loads come through safely, whenever the stop comes" (
  jobs: [Job; 5],
  stop_at_minute: u8?,
) {
  set_time_limit(120s)
  kilns = ask_for_jobs(jobs)
  if stop_at_minute is some(minute) { Signals.after(2m * minute, :term) }
  fire(kilns)
  expect not output().contains("ALARM")
  expect stop_at_minute is not none or output().count(": finished") == jobs.size
  for at in 0..jobs.size { expect cooled_safely(at) }
}

test "with longer turns and stronger heaters, loads cool safely to within their ripple" (
  jobs: [Job; 3],
  heating: [AnyHeating; 3],
  turn_seconds: LongTurn,
) {
  set_time_limit(120s)
  _ = ask_for_jobs(jobs)
  for at in 0..jobs.size {
    edit kiln = Devices.kilns[at].kiln
    kiln = Kiln { ..kiln, heating: heating[at], turn_seconds }
  }

  ending = run_worker(Devices.kilns.map(fake => fake.kiln))
  leave_to_cool()
  expect ending.heaters_on.is_empty()
  expect output().count(": finished") == jobs.size and not output().contains("ALARM")
  for at, fake in Devices.kilns {
    expect fake.worst_overcooling < 3.0 + F64(2 * heating[at] * turn_seconds) / 3600.0
  }
}
