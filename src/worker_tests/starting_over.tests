// A firing that has had no heat starts over if its first readings were too high.
import sockets { FakeSignals }
import system { FakeStdin, FakeStdout }
import tasks
import /src/devices { Devices }
import /src/fake_kilns { FakeKilns }
import ./helpers/judging {
  cooled_safely, expect_held, forget_history, is_unharmed, peaked_at, was_annealed,
}
import ./helpers/printed { expect_left, missed_soak, output, time_of }
import ./helpers/rig { ask_to_anneal, ask_to_fire, fire_calmly, fire_during, limit, sleep, trio }
import ./helpers/trouble { go_silent, misread }

with Devices = FakeKilns.new(limit, trio),
  Stdin = FakeStdin.new(""),
  Stdout, Console = FakeStdout.new(),
  Signals = FakeSignals.new()

test "a cold kiln that reads full scale at the start is fired from its true temperature" {
  ask_to_anneal("a")
  silence = each(0s, 1m)
  Devices.kilns[0].wrong_reading = 1372.0
  fire_during(() => {
    misread(1372.0, 2m)
    go_silent(silence)
    sleep(1h)
    expect (Devices.kilns[0].celsius - 220.0).abs() < 5.0
  })

  expect is_unharmed(0) and output().contains("a: finished")
}

// A firing that starts on a reading this high has no reason to heat its kiln.
type HighReading = Int where 516 <= it <= 2000

type TrueStart = Int where 20 <= it <= 490

test "a firing gets no heat until its thermometer is right, and then runs its whole program" (
  wrong: HighReading,
  start: TrueStart,
  wrong_minutes: u8,
  silent_minutes: u8,
  is_stopped: Bool,
) {
  set_time_limit(120s)
  Devices.kilns[0].celsius = F64(start)
  Devices.kilns[0].wrong_reading = F64(wrong)
  ask_to_anneal("a")
  if is_stopped { Signals.after(20s + 1m * wrong_minutes, :term) }
  fire_during(() => {
    misread(F64(wrong), 30s + 1m * wrong_minutes)
    go_silent(1m * silent_minutes)
    expect Devices.most_on_at_once == 0

    // After hours of silence, the load may have been given up already.
    if output().contains("left to cool") { return }

    // Nothing could have been done for a hot load until now.
    sleep(90s)
    celsius = Devices.kilns[0].celsius
    restarted = Clock.now()
    forget_history(0)

    while not output().contains("left to cool") { sleep(10m) }
    expect cooled_safely(0) and peaked_at(0, if is_stopped { celsius } else { 516.0 })
    if not is_stopped {
      expect time_of("a: finished") - restarted > 8h + 30m  // to soak, anneal and come down
    }
  })
}

test "a cold kiln that reads full scale at the start owes no soak" {
  Devices.kilns[0].wrong_reading = 1372.0
  is_stopped = each(false, true)
  ask_to_fire([(222, 300, 0)])
  if is_stopped { Signals.after(12s, :term) }
  _ = tasks.all(fire_calmly, () => misread(1372.0, 14s))
  expect output().contains("a: started at 1372 C") and not output().contains("annealing")
  expect peaked_at(0, if is_stopped { 20.0 } else { 300.0 })
}

test "a cold kiln whose wrong reading slides down faster than it could cool still starts over" {
  Devices.kilns[0].wrong_reading = 1372.0
  ask_to_fire([])
  fire_during(() => {
    for step in 0..60 { misread(1372.0 - 5.0 * F64(step), 5s) }
  })

  expect output().contains("a: starting over") and not output().contains("annealing at")
  expect Devices.most_on_at_once == 0 and output().contains("a: finished")
}

test "a hot load that starts over owes its soak again, or else is said to have missed it" {
  Devices.kilns[0].celsius = 700.0
  (silence, is_missed) = each((20m, false), (85m, true))
  ask_to_fire([])
  if each(false, true) { Signals.after(30s, :term) }
  fire_during(() => {
    sleep(1m)
    go_silent(silence)
  })

  expect was_annealed(0) == not is_missed
  expect output().count(missed_soak) == if is_missed { 1 } else { 0 }
}

test "a load that has cooled within its range misses its soak, if a short then starts it over" {
  Devices.kilns[0].celsius = 480.0
  Devices.kilns[0].is_heater_cut = true
  ask_to_fire([])
  fire_during(() => {
    sleep(10m)
    misread(20.0, 1m)
  })

  expect time_of(missed_soak) == time_of("a: starting over")
}

test "a load that has been seen to cool from above its range isn't lost to a wrong reading" {
  Devices.kilns[0].celsius = 700.0
  (after, span) = each((30m, 20s), (10m, 1m))
  ask_to_fire([])
  fire_during(() => {
    sleep(after)
    misread(20.0, span)
  })

  expect not output().contains("starting over") and not output().contains(missed_soak)
  expect_held(60, from_minute: 75)
  expect_left("finished", 371, minute: 214)
  expect cooled_safely(0)
}

test "a load that has been seen to cool is annealed, though its thermometer goes silent for good" {
  Devices.kilns[0].celsius = 700.0
  ask_to_fire([])
  fire_during(() => {
    sleep(30m)
    Devices.kilns[0].thermometer = :silent
  })

  expect was_annealed(0) and cooled_safely(0) and not output().contains(missed_soak)
}
