// A kiln that heats far too slowly ends its firing, and a working one doesn't.
import sockets { FakeSignals }
import system { FakeStdin, FakeStdout }
import tasks
import /src/devices { Devices }
import /src/fake_kilns { FakeKiln, FakeKilns, Slip }
import /src/kiln { Kiln }
import /src/samples { request_line, sample_kiln }
import /src/units { Celsius, Rate }
import ./helpers/drawn { RoughPercent, SwitchMs }
import ./helpers/judging { cooled_safely, is_unharmed }
import ./helpers/printed { output, slow_alarm, thermometer_alarm, time_of }
import ./helpers/rig {
  ask_to_anneal, fire, fire_during, fire_within, limit, run_worker, sleep, trio,
}
import ./helpers/trouble { Breakdown, go_silent, misread }

with Devices = FakeKilns.new(limit, trio),
  Stdin = FakeStdin.new(""),
  Stdout, Console = FakeStdout.new(),
  Signals = FakeSignals.new()

fn expect_early_slow_alarm() {
  expect Devices.kilns[0].peak < 130.0
  expect time_of(slow_alarm) - time_of("a: accepted") <= 10m
  expect output().count("ALARM") == 1 and output().contains("a: brought down early")
}

test "a thermocouple that shows a fifth of the rise ends its own firing, and no other" {
  Devices.kilns[0].slip = Slip { above: 20.0, share: 0.2 }
  for name in ["a", "c"] { ask_to_anneal(name) }
  fire()
  expect_early_slow_alarm()
  expect output().contains("c: finished") and is_unharmed(2)
}

test "a reading that just climbs at 60 degrees an hour ends its firing as too slow" {
  ask_to_anneal("a")
  fire_during(() => {
    for step in 0..720 * 9 { misread(20.0 + F64(step) / 12.0, 5s) }
  })

  expect_early_slow_alarm()
}

test "a thermocouple that shows a fifth of the rise above 300 degrees ends its firing" {
  Devices.kilns[0].slip = Slip { above: 300.0, share: 0.2 }
  ask_to_anneal("a")
  fire_within(24h)
  expect Devices.kilns[0].peak < 450.0
  expect output().count(slow_alarm) == 1 and output().contains("a: brought down early")
}

test "a kiln that has lost most of its elements ends its firing as too slow" {
  Devices.kilns[0].true_heating = 0.4
  ask_to_anneal("a")
  fire()
  expect output().count("ALARM") == 1 and output().contains(slow_alarm)
  expect output().contains("a: brought down early") and cooled_safely(0)
}

type SlipPoint = Int where 20 <= it <= 300
type ShownPercent = Int where 0 <= it <= 20
type BriskRate = Int where 150 <= it <= 1000
type RampCount = Int where 1 <= it <= 200

test "no thermocouple that shows a fifth of a climb or less takes a load past its peak" (
  above: SlipPoint,
  shown: ShownPercent,
  rate: BriskRate,
  ramps: RampCount,
  is_patchy: Bool,
) {
  set_time_limit(120s)
  Devices.kilns[0].slip = Slip { above: F64(above), share: F64(shown) / 100.0 }
  var program = List<(Rate, Celsius, u32)>()
  for ramp in 1..=ramps { program.push((rate, 20 + 496 * ramp / ramps, 0)) }
  Stdin.after(0s, "{request_line("a", 60, program)}\n")
  tasks.cancel_when(
    () => fire_within(24h),
    () => {
      while tasks.sleep(2m) is :woke {
        if is_patchy { go_silent(20s) }
      }
    },
  )

  expect Devices.kilns[0].peak < 521.0
  expect output().contains("a: ALARM") and output().contains("a: brought down early")
}

test "a thermocouple that shows a fifth of the rise is caught within three minutes of lagging" {
  // Where it slips, the turn, and the second at which it first lags by the margin.
  cases: List<(F64, Int, Int)> = [
    (20.0, 2, 154),
    (20.0, 10, 280),
    (20.0, 60, 1140),
    (300.0, 10, 5868),
    (370.0, 10, 8129),
  ]
  (above, turn_seconds, second) = each(cases)
  kiln = Kiln { ..trio[0], turn_seconds }
  Devices.kilns[0] = FakeKiln { kiln, slip: Slip { above, share: 0.2 } }
  ask_to_anneal("a")
  _ = run_worker([kiln])
  expect time_of(slow_alarm) - time_of("a: accepted") <= 1s * second + 3m
}

test "a thermocouple that only lags as its ramp ends is still caught" {
  Devices.kilns[0].slip = Slip { above: 20.0, share: 0.2 }
  Stdin.after(0s, "{request_line("a", 60, [(200, 36, 60)])}\n")
  fire_within(24h)
  expect_early_slow_alarm()
}

test "kilns with 60% to 160% of their figures aren't called slow, though they share the power" (
  heating: [RoughPercent; 3],
  heat_loss: [RoughPercent; 3],
  switch_ms: [SwitchMs; 3],
  rate: BriskRate,
) {
  set_time_limit(120s)
  for kiln, name in ["a", "b", "c"] {
    Devices.kilns[kiln].true_heating = F64(heating[kiln]) / 100.0
    Devices.kilns[kiln].true_loss = F64(heat_loss[kiln]) / 100.0
    Devices.kilns[kiln].switch_ms = switch_ms[kiln]
    Stdin.after(0s, "{request_line(name, 200, [(rate, 300, 0)])}\n")
  }

  fire()
  expect not output().contains("far too slowly") and output().count(": finished") == 3
}

test "a true kiln whose ramp is held back to half its rate isn't called slow" {
  for name in ["a", "b"] {
    Stdin.after(0s, "{request_line(name, 200, [(600, 516, 0)])}\n")
  }

  fire()
  expect time_of("a: coming down") - time_of("a: started") > 100m
  expect not output().contains("ALARM") and output().count(": finished") == 2
}

test "the weakest working kiln isn't called slow, whichever of its devices fails for a while" (
  breakdown: Breakdown,
) {
  set_time_limit(120s)
  kiln = sample_kiln("k0")
  Devices.kilns = [FakeKiln { kiln, true_heating: 0.6, true_loss: 1.6 }]
  Stdin.after(0s, "{request_line("k0", 200, [(120, 516, 0)])}\n")
  _ = tasks.all(() => run_worker([kiln]), () => breakdown.happen())
  expect not output().contains("far too slowly")
}

test "a kiln that cooled behind a stuck reading isn't called slow once that has been refused" {
  Devices.kilns[0].celsius = 450.0
  Stdin.after(0s, "{request_line("a", 200, [(10, 470, 0)])}\n")
  fire_during(() => {
    sleep(30m)
    Devices.kilns[0].wrong_reading = Devices.kilns[0].celsius.round() + 2.0
    while not output().contains(thermometer_alarm) { sleep(5s) }
    Devices.kilns[0].wrong_reading = none
  })

  expect not output().contains(slow_alarm) and output().contains("a: finished")
}
