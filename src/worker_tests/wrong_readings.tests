// Readings that are wild, stuck or flickering are refused, and true ones aren't.
import random
import sockets { FakeSignals }
import system { FakeStdin, FakeStdout }
import tasks
import /src/devices { Devices }
import /src/fake_kilns { FakeKilns, Flicker }
import /src/worker { Ending }
import ./helpers/drawn { RoughPercent }
import ./helpers/judging { cooled_safely, is_unharmed, peaked_at }
import ./helpers/printed {
  celsius_after, is_believed, output, story_of, thermometer_alarm, thermometer_all_clear, time_of,
}
import ./helpers/rig {
  ask_to_anneal, fire_during, fire_within, limit, only_a, run_worker, sleep, trio, wait_for_fall_to,
}
import ./helpers/trouble { go_silent, misread, no_answer }

with Devices = FakeKilns.new(limit, trio),
  Stdin = FakeStdin.new(""),
  Stdout, Console = FakeStdout.new(),
  Signals = FakeSignals.new()

test "twenty seconds of silence and twenty of a wrong reading do a load no harm" {
  for name in ["a", "c"] { ask_to_anneal(name) }
  wrong = each(1372.0, 0.0)
  fire_during(() => {
    wait_for_fall_to(500.0)
    go_silent(20s)
    misread(wrong, 20s)
    expect output().contains(thermometer_alarm) and not output().contains(thermometer_all_clear)
  })

  expect is_unharmed(0)
  expect output().count("ALARM") == 1 and output().count(thermometer_all_clear) == 1
  expect (time_of("a: finished") - time_of("c: finished")).abs() < 5m
}

test "a load is brought down after half an hour of a wrong reading" {
  ask_to_anneal("a")
  (wrong, is_for_good) = each((20.0, false), (20.0, true), (1372.0, true))
  fire_during(() => {
    wait_for_fall_to(500.0)
    Devices.kilns[0].wrong_reading = wrong
    sleep(1m)
    expect output().contains(thermometer_alarm)
    sleep(59m)
    if not is_for_good { Devices.kilns[0].wrong_reading = none }
  })

  expect is_unharmed(0) and output().contains("a: brought down early")
  expect output().count("ALARM") == 1
  expect (time_of("a: coming down") - time_of(thermometer_alarm) - 30m).abs() < 1m
}

test "a stop during a wrong reading brings the load down from where it really is" {
  ask_to_anneal("a")
  stop_after = 4h + 12m
  Signals.after(stop_after, :term)
  fire_during(() => {
    sleep(stop_after - 10s)
    misread(0.0, 20s)
  })

  expect is_unharmed(0)
  expect 490 <= celsius_after("a: coming down from") <= 500
  expect celsius_after("a: brought down early, and left to cool from") < 220
}

type Spells = List<Spell> where 1 <= it.size <= 3

// A spell of trouble with a thermometer, which is right for a while, then silent, and then wrong.
data Spell { right_minutes: u8, silent_seconds: u8, error: Error, wrong_seconds: WrongSeconds }

type WrongSeconds = Int where 1 <= it <= 20_000

// In the longest of those silences, the kiln could have strayed by less than this.
type Error = Int where -600 <= it <= 1400 and it.abs() >= 30

test "a reading that the kiln couldn't have reached does just what no answer does" (
  spells: Spells,
  stop_at_minute: u8?,
  flickers: Bool,
) {
  set_time_limit(120s)
  if flickers { Devices.kilns[0].flicker = Flicker { celsius: 0.1 } }
  for name in ["a", "c"] { ask_to_anneal(name) }
  if stop_at_minute is some(minute) { Signals.after(1m + 2m * minute, :term) }
  fire_during(() => {
    for spell in spells {
      sleep(1m + 1m * spell.right_minutes)
      for kiln in [0, 2] { Devices.kilns[kiln].wrong_reading = no_answer }
      sleep(1s * spell.silent_seconds)

      // The tenth keeps it, and its flicker, from the very number that the truth comes back as.
      Devices.kilns[0].wrong_reading = Devices.kilns[0].celsius.round() + F64(spell.error) + 0.1
      sleep(1s * spell.wrong_seconds)
      for kiln in [0, 2] { Devices.kilns[kiln].wrong_reading = none }
    }
  })

  expect story_of("a") == story_of("c") and Devices.kilns[0].peak == Devices.kilns[2].peak
  expect Devices.kilns[0].worst_overcooling == Devices.kilns[2].worst_overcooling
}

test "a thermocouple that shorts in a kiln that's still cold doesn't melt the load" {
  ask_to_anneal("a")
  shorts_after = each(0s, 2m)
  fire_during(() => {
    sleep(shorts_after)
    misread(20.0, 4h)
  })

  expect Devices.kilns[0].peak < 60.0
  expect output().contains(thermometer_alarm) and output().contains("a: brought down early")
}

test "a thermometer that was stuck for half an hour is believed again" {
  ask_to_anneal("a")
  fire_during(() => {
    sleep(1h)
    misread(218.0, 30m)
    sleep(1m)
    expect is_believed()
  })

  expect is_unharmed(0) and output().contains("a: finished")
}

// Fires kiln a, whose thermometer sticks for a while at what it last read.
fn stick(after: Duration, span: Duration) {
  ask_to_anneal("a")
  fire_during(() => {
    sleep(after)
    misread(Devices.kilns[0].celsius.round(), span)
    sleep(1m)
    expect is_believed() or output().contains("left to cool")
  })

  // It's found out once even the slowest kiln would have moved by the margin of 13 degrees. By then
  // this one may have climbed 22, or climbed that far and then gone unheated for half an hour.
  expect Devices.kilns[0].peak < 521.0 + 22.0 and Devices.kilns[0].worst_overcooling < 45.0
}

test "a thermometer that sticks is found out, and is believed again when it comes right" (
  sticks_at_minute: u8,
  stuck_minutes: u8,
) {
  set_time_limit(120s)
  stick(2m * sticks_at_minute, 1m * stuck_minutes)
}

test "a thermocouple that's left outside the kiln doesn't melt the load, though it flickers" {
  Devices.kilns[0].wrong_reading = 20.0
  Devices.kilns[0].flicker = Flicker {
    celsius: each(0.25, 1.0, -1.0, 5.0),
    period: each(5s, 10s, 1m),
  }

  ask_to_anneal("a")
  fire_during(() => misread(20.0, 4h))
  expect Devices.kilns[0].peak < 60.0
  expect output().contains(thermometer_alarm) and output().contains("a: brought down early")
}

test "a thermocouple that's left out doesn't melt the load, though it's noisy and drifts up" (
  seed: u8,
) {
  set_time_limit(120s)
  Devices.kilns[0].wrong_reading = 20.0
  ask_to_anneal("a")
  fire_during(() => {
    var rng = random.new(seed)
    for step in 0..720 { misread(20.0 + F64(step) / 100.0 + rng.float(), 5s) }
  })

  expect Devices.kilns[0].peak < 60.0 and output().contains("a: brought down early")
}

test "a reading that flickers about the temperature of a soak is found out" {
  ask_to_anneal("a")
  Devices.kilns[0].flicker = Flicker { celsius: each(0.25, 1.0), period: each(5s, 10s, 1m) }
  fire_during(() => {
    sleep(160m)
    misread(515.75, 2h)
  })

  expect Devices.kilns[0].peak < 521.0 + 22.0
  expect output().count("ALARM") == 1 and output().contains("a: brought down early")
}

type FlickerQuarters = Int where 1 <= it <= 4
type FlickerSeconds = Int where 1 <= it <= 60

test "a thermometer that sticks and flickers is found out, and is believed again" (
  sticks_at_minute: u8,
  stuck_minutes: u8,
  quarters: FlickerQuarters,
  seconds: FlickerSeconds,
) {
  set_time_limit(120s)
  Devices.kilns[0].flicker = Flicker { celsius: F64(quarters) / 4.0, period: 1s * seconds }
  stick(2m * sticks_at_minute, 1m * stuck_minutes)
}

type AnyReading = Int where 0 <= it <= 1400

test "a firing is brought down and ends, whenever and wherever its thermometer sticks for good" (
  reading: AnyReading,
  flicker: FlickerQuarters?,
  sticks_at_minute: u8?,
  stop_at_minute: u8?,
) {
  set_time_limit(120s)
  Devices.kilns[0].flicker = Flicker { celsius: F64(flicker else 0) / 4.0 }
  ask_to_anneal("a")
  if stop_at_minute is some(minute) { Signals.after(1h + 2m * minute, :term) }
  if sticks_at_minute is none { Devices.kilns[0].wrong_reading = F64(reading) }
  _ = tasks.all(
    () => fire_within(24h),
    () => {
      sleep(1m * (sticks_at_minute else 0))
      Devices.kilns[0].wrong_reading = F64(reading)
    },
  )

  expect stop_at_minute is not none or output().contains(thermometer_alarm)
  expect output().contains("a: brought down early")
}

// Fires kiln a, whose real figures are these percentages of its stated ones. Its thermometer is
// right throughout, so nothing should be reported.
fn fire_off_figures(heating: Int, heat_loss: Int) {
  Devices.kilns[0].true_heating = F64(heating) / 100.0
  Devices.kilns[0].true_loss = F64(heat_loss) / 100.0
  ask_to_anneal("a")
  expect run_worker(only_a) == Ending { heaters_on: [], was_output_lost: false }
  expect output().contains("a: finished") and not output().contains("ALARM")
  expect peaked_at(0, 516.0) and cooled_safely(0)
}

test "a kiln that's well off its figures keeps its thermometer, and finishes" {
  (heating, heat_loss) = each((60, 160), (160, 60), (60, 60), (160, 160), (100, 20))
  fire_off_figures(heating, heat_loss)
}

test "any kiln with 60% to 160% of its figures keeps its thermometer, and finishes" (
  heating: RoughPercent,
  heat_loss: RoughPercent,
) {
  set_time_limit(120s)
  fire_off_figures(heating, heat_loss)
}
