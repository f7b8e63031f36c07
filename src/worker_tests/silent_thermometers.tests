// A load goes by the estimate while its thermometer is silent.
import sockets { FakeSignals }
import system { FakeStdin, FakeStdout }
import tasks
import /src/devices { Devices }
import /src/fake_kilns { FakeKilns, Fault }
import ./helpers/drawn { Percent }
import ./helpers/judging { cooled_safely }
import ./helpers/printed {
  celsius_after, expect_estimates_marked, output, thermometer_alarm, thermometer_all_clear,
}
import ./helpers/rig {
  ask, ask_to_anneal, fire_during, limit, only_a, run_worker, sleep, trio, wait_for_fall_to,
}
import ./helpers/trouble { break_switch, go_silent }

with Devices = FakeKilns.new(limit, trio),
  Stdin = FakeStdin.new(""),
  Stdout, Console = FakeStdout.new(),
  Signals = FakeSignals.new()

test "a load anneals on the model's estimate while its thermometer is silent" {
  for name in ["a", "b"] { ask(name, 520) }
  fire_during(() => {
    while not output().contains("a: ramping to 490") { sleep(1m) }
    Devices.kilns[0].thermometer = :silent
  })

  expect output().contains("a: ALARM: the thermometer") and output().contains("a: brought down")
  expect output().contains("b: finished") and output().count("ALARM") == 1
  expect cooled_safely(0) and cooled_safely(1)
}

test "a load that's brought down without its thermometer has an estimated temperature" {
  ask_to_anneal("a")
  comes_back = each(false, true)
  fire_during(() => {
    wait_for_fall_to(500.0)
    go_silent(if comes_back { 1h } else { 24h })
  })

  expect 480 <= celsius_after("a: coming down from an estimated") <= 490
  expect output().contains("left to cool from an estimated") == not comes_back
  expect celsius_after("left to cool from") < 220
}

test "any load's temperature is called an estimate just while its thermometer's alarm is on" (
  silent_from_minute: u8,
  silent_minutes: u8,
  switch_minutes: u8,
  stop_at_minute: u8,
) {
  set_time_limit(120s)
  Devices.kilns[0].celsius = 516.0
  ask("a", 520, after: 1m)
  Signals.after(1m * stop_at_minute, :term)
  _ = tasks.all(
    () => run_worker(only_a),
    () => {
      sleep(1s)
      Devices.kilns[0].switch = :silent
      sleep(1m * switch_minutes)
      Devices.kilns[0].switch = :working
    },
    () => {
      sleep(1m * silent_from_minute)
      go_silent(1m * silent_minutes)
    },
  )

  expect_estimates_marked()
}

test "a leaky kiln's thermometer is believed again after two hours of silence" {
  Devices.kilns[0].true_loss = 1.2
  ask_to_anneal("a")
  fire_during(() => {
    wait_for_fall_to(500.0)
    go_silent(2h)
    sleep(1m)
    expect output().contains(thermometer_all_clear)
  })

  expect output().count(thermometer_alarm) == 1
}

// A switch that fails during a silence, for up to an hour.
data SwitchTrouble { fault: Fault, while_on: Bool, quarter_minutes: u8 }

test "a true reading is believed when it comes back, in a kiln within a quarter of its figures" (
  heating: Percent,
  heat_loss: Percent,
  silent_from_minute: u8,
  silent_minutes: u8,
  trouble: SwitchTrouble,
) {
  set_time_limit(120s)
  Devices.kilns[0].true_heating = F64(heating) / 100.0
  Devices.kilns[0].true_loss = F64(heat_loss) / 100.0
  ask_to_anneal("a")
  fire_during(() => {
    // By then the load is hot enough for its firing to outlast the trouble with its switch.
    sleep(100m + 1m * silent_from_minute)
    expect not output().contains(thermometer_alarm)
    Devices.kilns[0].thermometer = :silent
    break_switch(0, trouble.fault, trouble.while_on)
    sleep(15s * trouble.quarter_minutes)
    Devices.kilns[0].switch = :working
    go_silent(10s + 1m * silent_minutes)
    sleep(1m)
    expect output().contains(thermometer_all_clear) or output().contains("left to cool")
  })

  expect output().count(thermometer_alarm) == 1
}
