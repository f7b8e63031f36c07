// Stops, and loads that are found hot after a restart.
import sockets { FakeSignals }
import system { FakeStdin, FakeStdout }
import tasks
import /src/devices { Devices }
import /src/fake_kilns { FakeKilns }
import /src/glass { Glass }
import /src/samples { fuse, fusing_glass, request_line }
import ./helpers/drawn { Peak, StartupSeconds }
import ./helpers/judging { cooled_safely, is_unharmed, peaked_at }
import ./helpers/printed { celsius_after, missed_soak, output, thermometer_alarm, time_of }
import ./helpers/rig {
  ask, ask_to_anneal, ask_to_fire, fire, fire_during, fire_within, limit, run_within, run_worker,
  sleep, trio, unsoaked_glass,
}
import ./helpers/trouble { break_switch }

with Devices = FakeKilns.new(limit, trio),
  Stdin = FakeStdin.new(""),
  Stdout, Console = FakeStdout.new(),
  Signals = FakeSignals.new()

test "a stop brings every load down safely, and starts nothing new" {
  Stdin.stays_open = true
  for name in ["a", "b"] { ask(name, 1020) }
  ask("c", 520, after: 2h)
  Signals.after(90m, each(:term, :int, :hup, :quit))
  Signals.after(100m, :int)
  fire()
  expect output().contains("a: brought down early") and output().contains("b: dropped")
  expect output().contains("line 3 refused: the worker is stopping")
  expect peaked_at(0, 620.0) and cooled_safely(0)
  expect Devices.kilns[1].peak < 20.1 and Devices.kilns[2].peak < 20.1
}

test "a cold load that's stopped before it starts is dropped at once, and gets no heat" {
  ask_to_anneal("a")
  Signals.after(3s, :term)
  fire()
  expect time_of("a: dropped without starting") == time_of("stopping")
  expect Devices.most_on_at_once == 0 and not output().contains("ALARM")
}

test "a hot load that's stopped before it starts comes down from where it is" {
  Devices.kilns[0].celsius = 516.0
  line = each(request_line("a", 60, []), request_line("a", 60, [(200, 800, 0)]))
  Stdin.after(0s, "{line}\n")
  Signals.after(3s, :term)
  fire()
  expect is_unharmed(0) and 514 <= celsius_after("a: coming down from") <= 516
  expect celsius_after("a: brought down early, and left to cool from") < 220
}

fn stop_hot_load_with_silent_switch() {
  Devices.kilns[0].celsius = 516.0
  Devices.kilns[0].switch = :silent
  Stdin.after(0s, "{request_line("a", 60, [])}\n")
  Signals.after(15s, :term)
}

test "a hot load whose switch only answers after the stop is brought down" {
  stop_hot_load_with_silent_switch()
  fire_during(() => {
    sleep(30s)
    Devices.kilns[0].switch = :working
  })

  expect is_unharmed(0) and output().contains("a: brought down early")
}

test "a hot load whose switch never answers is dropped half an hour after the first stop" {
  stop_hot_load_with_silent_switch()
  Signals.after(20m, :int)
  expect run_worker().heaters_on == ["a"]
  expect 30m <= time_of("a: dropped without starting") - time_of("stopping") <= 30m + 10s
  expect output().lines().last() is some(line) and line.contains("a: ALARM: the load is at")
}

// A load that's found in its kiln after a restart, and whose switch may be slow to come back.
data Leftover { hot_at: Peak?, peak: Peak, silent_seconds: StartupSeconds }

test "an early stop brings every hot load down safely, and takes none through its program" (
  loads: [Leftover; 3],
  stop_at_second: StartupSeconds,
) {
  set_time_limit(120s)
  for kiln, load in loads {
    Devices.kilns[kiln].celsius = F64(load.hot_at else 20)
    Devices.kilns[kiln].switch = :silent
    ask(trio[kiln].name, load.peak)
  }

  Signals.after(1s + 1s * stop_at_second, :term)
  fire_during(() => tasks.each_index(3, kiln => {
    sleep(1s * loads[kiln].silent_seconds)
    Devices.kilns[kiln].switch = :working
  }))

  for kiln, load in loads {
    expect cooled_safely(kiln) and peaked_at(kiln, F64(load.hot_at else 20))
    expect load.hot_at is none or output().contains("{trio[kiln].name}: brought down early")
  }
}

test "a stop ends even if a hot kiln's devices never come back" {
  ask("a", 520)
  Signals.after(2h, :term)
  (ending, _) = tasks.all(
    () => run_worker(),
    () => {
      sleep(1h)
      break_switch(0, :silent, while_on: true)
      Devices.kilns[0].thermometer = :silent
    },
  )

  expect ending.heaters_on == ["a"] and output().contains("a: given up for want of its switch")
}

test "a stop ends, though a thermometer has read full scale from the start" {
  Devices.kilns[0].wrong_reading = 1372.0
  ask_to_anneal("a")
  Signals.after(1h, :term)
  fire_within(24h)
  expect output().contains(thermometer_alarm) and Devices.most_on_at_once == 0
}

// Both of kiln a's devices fail for good at the top of a fuse, and there's a stop.
fn lose_devices_at_top(glass: Glass, while_on: Bool) {
  ask_to_fire(fuse, glass)
  Signals.after(238m, :term)
  _ = tasks.all(
    () => run_within(24h),
    () => {
      sleep(235m)
      break_switch(0, :silent, while_on)
      Devices.kilns[0].thermometer = :silent
    },
  )

  // A heater that's known to be off lets the estimate come down.
  outcome = if while_on { "given up for want of its switch" } else { "brought down early" }
  expect time_of("a: {outcome}") - time_of("stopping") < 6h
}

test "a stop ends even if a load that's above its range never gets its devices back" {
  has_soak = each(false, true)
  lose_devices_at_top(if has_soak { fusing_glass } else { unsoaked_glass }, each(false, true))
  expect output().count(missed_soak) == if has_soak { 1 } else { 0 }
}

test "heaters that were left on are switched off" {
  for kiln in [0, 2] { Devices.kilns[kiln].is_on = true }
  Devices.kilns[0].last_order = 9_000_000_000_000_000
  ask("b", 100)
  fire()
  expect peaked_at(1, 100.0) and not output().contains("ALARM")
}

test "an empty program brings down a load that an earlier run left hot" {
  Devices.kilns[0].celsius = 600.0
  Stdin.after(0s, "{request_line("a", 60, [])}\n")
  fire()
  expect output().contains("a: finished") and peaked_at(0, 600.0) and cooled_safely(0)
  expect output().count("started at") == 1
}

test "after a restart, a cold firing doesn't take the turns of a load that's still hot" {
  Devices.kilns[0].celsius = 900.0
  ask("b", 1020)
  Stdin.after(0s, "{request_line("a", 60, [])}\n")
  fire()
  expect cooled_safely(0) and cooled_safely(1) and output().count(": finished") == 2
}

test "a hot load doesn't wait in line behind a cold firing, while there's power for it" {
  Devices.kilns[2].celsius = 516.0
  for name in ["a", "b"] { ask(name, 1020) }
  Stdin.after(0s, "{request_line("c", 60, [])}\n")
  fire()
  expect cooled_safely(2) and output().count(": finished") == 3
}
