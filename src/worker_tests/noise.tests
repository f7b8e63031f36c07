// Stray readings and noise don't harm a firing.
import random
import sockets { FakeSignals }
import system { FakeStdin, FakeStdout }
import tasks
import /src/devices { Devices }
import /src/fake_kilns { FakeKiln, FakeKilns }
import /src/kiln { Kiln }
import /src/samples { Step, fuse, request_line }
import /src/units { Rate }
import ./helpers/drawn { RoughPercent, SafeCooling }
import ./helpers/judging { peaked_at, was_annealed }
import ./helpers/printed { expect_left, output, slow_alarm, thermometer_alarm }
import ./helpers/rig { ask_to_fire, fire_within, limit, run_for, sleep, trio }
import ./helpers/trouble { go_silent }

with Devices = FakeKilns.new(limit, trio),
  Stdin = FakeStdin.new(""),
  Stdout, Console = FakeStdout.new(),
  Signals = FakeSignals.new()

// Fires the fuse, with one reading that's this much too high.
fn fuse_with_stray(error: Int, after: Duration, silence: Duration = 0s) {
  ask_to_fire(fuse)
  _ = tasks.all(
    () => fire_within(24h),
    () => {
      sleep(after)
      go_silent(silence)
      Devices.kilns[0].stray = F64(error)
    },
  )

  expect not output().contains(slow_alarm) and output().contains("a: finished")
}

test "one stray reading doesn't end a fuse" {
  set_time_limit(120s)
  Devices.kilns[0].resolution = 1.0
  fuse_with_stray(each(12, 13, 30, -12, -13, -30), after: each(1m, 100m), silence: each(0s, 1m))
  expect_left("finished", 371, minute: 484)
}

test "a stray reading that gets the true ones after it refused doesn't end a fuse" {
  Devices.kilns[0].resolution = 1.0
  fuse_with_stray(-12, after: 7114s)
  expect_left("finished", 371, minute: 484)
}

// Any that's further out is simply refused.
type StrayError = Int where -25 <= it <= 25

test "no one reading gets a working kiln called slow, whenever it comes" (
  strays: [(StrayError, u8, u8); 8],
  is_coarse: Bool,
  heating: RoughPercent,
  heat_loss: RoughPercent,
  rate: SafeCooling,
) {
  set_time_limit(120s)
  Devices.kilns[0].true_heating = F64(heating) / 100.0
  Devices.kilns[0].true_loss = F64(heat_loss) / 100.0
  if is_coarse { Devices.kilns[0].resolution = 1.0 }
  Stdin.after(0s, "{request_line("a", 600, [(rate, 500, 0)])}\n")
  _ = tasks.all(
    () => fire_within(24h),
    () => {
      // Each is a quarter of an hour after the last, which has been forgotten by then.
      for (error, seconds, silent_seconds) in strays {
        sleep(1s * seconds)
        go_silent(1s * silent_seconds)
        Devices.kilns[0].stray = F64(error)
        sleep(15m)
      }
    },
  )

  expect not output().contains(slow_alarm)
}

// Strays that come closer than this are a flicker, which is refused on purpose.
type StraySeconds = Int where 60 <= it <= 120

test "a fuse keeps its thermometer and finishes, though a reading strays every minute or so" (
  seconds: StraySeconds,
) {
  set_time_limit(120s)
  Devices.kilns[0].resolution = 1.0

  // These are sometimes believed, and sometimes refused.
  error = each(12.0, 13.0, -12.0, -13.0)
  ask_to_fire(fuse)
  _ = tasks.all(
    () => fire_within(24h),
    () => while not output().contains("a: ramping to 804") and not output().contains("a: coming") {
      sleep(1s * seconds)
      Devices.kilns[0].stray = error
    },
  )

  expect not output().contains(thermometer_alarm) and not output().contains(slow_alarm)
  expect output().contains("a: finished")
}

type ShortTurn = Int where 1 <= it <= 5

// Fires kiln a for up to this long, with a thermometer whose noise has a standard deviation of 1.5.
fn fire_with_noise(program: [Step], turn_seconds: ShortTurn, seed: u8, time: Duration) {
  kiln = Kiln { ..trio[0], turn_seconds }
  Devices.kilns[0] = FakeKiln { ..Devices.kilns[0], kiln, noise: 1.5, rng: random.new(seed) }
  ask_to_fire(program)
  _ = run_for(time, [kiln])
  expect not output().contains(slow_alarm)
}

test "slight noise doesn't end a fuse, with short turns" {
  set_time_limit(120s)
  turn_seconds: ShortTurn = each(1, 2)
  fire_with_noise(fuse, turn_seconds, seed: 0, time: 12h)
  expect peaked_at(0, 804.0) and was_annealed(0) and not output().contains("brought down early")

  // With the shortest turn, noise passes the margin so often that the soak keeps being owed again.
  expect turn_seconds == 1 or output().contains("a: finished")
}

test "a kiln isn't called slow for slight noise, on any ramp" (
  rate: Rate,
  turn_seconds: ShortTurn,
  seed: u8,
) {
  set_time_limit(120s)
  fire_with_noise([(rate, 800, 0)], turn_seconds, seed, time: 30m)
}

test "noise doesn't take a load that's held ever further above its program" {
  set_time_limit(120s)
  fire_with_noise([(1, 21, 600)], turn_seconds: 1, seed: 0, time: 4h)
  expect Devices.kilns[0].peak < 40.0
}

type HeldAt = Int where 20 <= it <= 800
type GentleRate = Int where 1 <= it <= 83

test "noise doesn't overheat a load that's held at any temperature, however slowly it may cool" (
  celsius: HeldAt,
  rate: GentleRate,
  turn_seconds: ShortTurn,
  seed: u8,
) {
  set_time_limit(120s)
  Devices.kilns[0].celsius = F64(celsius)
  fire_with_noise([(rate, celsius, 600)], turn_seconds, seed, time: 1h)

  // That's the three ripples of the alarm for being too hot, and four standard deviations.
  expect Devices.kilns[0].peak < F64(celsius + turn_seconds) + 15.0
}
