// A load that gets too cold, or loses a device, has its soak or an alarm about it.
import sockets { FakeSignals }
import system { FakeStdin, FakeStdout }
import tasks
import /src/devices { Devices }
import /src/fake_kilns { FakeKilns }
import /src/samples { climb, day, fuse }
import ./helpers/adding { Piece, ask_for_piece, with_pieces }
import ./helpers/drawn { Batch }
import ./helpers/judging { cooled_safely, expect_held, was_annealed, was_heated_gently }
import ./helpers/printed {
  celsius_after, expect_at, has_soak_alarm, missed_soak, output, thermometer_alarm, time_of,
}
import ./helpers/rig { ask_to_fire, fire_alone, fire_during, limit, run_within, sleep, trio }
import ./helpers/trouble {
  Mishap, break_switch, cut_heater, go_silent, let_heat_out, mend_devices, misread,
}

with Devices = FakeKilns.new(limit, trio),
  Stdin = FakeStdin.new(""),
  Stdout, Console = FakeStdout.new(),
  Signals = FakeSignals.new()

test "after a stop, a load that's too cold for half an hour misses its soak" {
  ask_to_fire(fuse)
  Signals.after(364m, :term)
  fire_during(() => {
    sleep(364m)
    cut_heater(24h)
  })

  expect_at(397, missed_soak)
  expect output().count("missed its") == 1 and output().contains("a: brought down early")
  expect output().contains("a: ALARM: the load is cooling too quickly")
}

test "after a stop, a load that gets its heat back in time has the rest of its soak" {
  ask_to_fire(fuse)
  Signals.after(364m, :term)
  fire_during(() => {
    sleep(364m)
    cut_heater(8m)
  })

  expect_held(40, from_minute: 364)
  expect was_heated_gently(0) and not output().contains(missed_soak)
}

test "with no stop, a load that's too cold to soak is warmed back gently, however long that takes" {
  // The heater is cut in a program's soak, in a hold within a program, and in one after it.
  (program, minute) = each((fuse, 364m), (climb + [(83, 371, 0)], 490m), (climb, 364m))
  ask_to_fire(program)
  fire_during(() => {
    sleep(minute)
    cut_heater(90m)
  })

  expect was_annealed(0) and was_heated_gently(0)
  expect output().contains("a: finished") and not output().contains(missed_soak)
}

test "a load that gets too cold on its way up is warmed back gently, and then climbs on" {
  ask_to_fire(climb)
  fire_during(() => {
    sleep(135m)
    cut_heater(1h)
    while Devices.kilns[0].celsius < 475.0 { sleep(5s) }
    expect was_heated_gently(0)
    sleep(30m)
    expect (Devices.kilns[0].celsius - 586.0).abs() < 5.0
  })
}

test "a load that's too cold, and has lost its thermometer, ends without a stop" {
  ask_to_fire(climb)
  fire_during(() => {
    sleep(364m)
    Devices.kilns[0].thermometer = :silent
    cut_heater(20m)
  })

  expect_at(424, missed_soak)
  expect output().contains("a: finished")
}

test "a load that's given up for want of its switch is said to have missed its soak" {
  ask_to_fire(climb)
  fire_during(() => {
    sleep(364m)
    break_switch(0, :silent, while_on: false)
  })

  expect time_of(missed_soak) == time_of("a: given up for want of its switch")
  expect output().count("missed its") == 1
}

test "a load that a welded switch takes past its annealing point is annealed on its way back" {
  ask_to_fire([(222, 300, 60)])
  fire_during(() => {
    sleep(90m)
    break_switch(0, :welded, while_on: true)
    sleep(40m)
    mend_devices()
  })

  expect output().count("annealing at") == 1 and output().contains("a: finished")
  expect was_annealed(0) and cooled_safely(0)
}

type Mishaps = List<Mishap> where 1 <= it.size <= 2

test "whatever fails, a stop ends, and a load has had its soak or an alarm says that it hasn't" (
  batch: Batch,
  mishaps: Mishaps,
  stop_at_minute: u8,
) {
  set_time_limit(120s)
  batch.ask(0)
  Signals.after(1m + 1m * stop_at_minute, :term)
  (ending, _) = tasks.all(
    () => run_within(48h),
    () => tasks.each_index(mishaps.size, at => mishaps[at].happen()),
  )

  expect ending.heaters_on == ["a"] or not Devices.kilns[0].is_on

  // The soak may be paid by the estimate, which is too high if it takes a silent heater to be on.
  if output().contains(thermometer_alarm) and output().contains("a: ALARM: the switch") { return }
  expect batch.had_soak(0) or output().contains(missed_soak)
}

const unmeasured_soak = "a: ALARM: the annealing soak wasn't measured"

test "a load is annealed by the estimate if its thermometer goes silent" {
  ask_to_fire(fuse)
  fire_during(() => {
    sleep(235m)
    Devices.kilns[0].thermometer = :silent
  })

  expect output().contains(thermometer_alarm) and output().contains(unmeasured_soak)
  expect output().count("ALARM") == 2 and was_annealed(0) and cooled_safely(0)
  expect (celsius_after("left to cool from an estimated") - 371).abs() <= 3
}

// The day has a piece at 480 minutes, just as this trouble begins, and a stop at 490.
fn fire_last_piece(trouble: concurrent fn()) {
  ask_to_fire(day)
  Signals.after(490m, :term)
  _ = tasks.all(
    () => with_pieces([Piece { at: 480m }], fire_alone),
    () => {
      sleep(480m)
      trouble()
    },
  )
}

test "a soak that's paid without a thermometer is said once not to have been measured" {
  is_silent = each(false, true)
  fire_last_piece(() => if is_silent { go_silent(24h) } else { let_heat_out(150) })
  expect output().count("wasn't measured") == 1
  expect_at(485, unmeasured_soak)
}

test "a soak is called unmeasured if the thermometer sticks as the piece goes in" {
  fire_last_piece(() => misread(481.0, 24h))
  expect output().count("wasn't measured") == 1 and Devices.kilns[0].peak < 530.0
}

test "a piece's soak is called unmeasured if it ends on a disputed estimate, however briefly" {
  Devices.kilns[0].true_heating = 0.75
  Devices.kilns[0].true_loss = 0.75
  is_stuck = each(false, true)
  fire_last_piece(() => {
    sleep(if is_stuck { 2867s } else { 57m })
    if is_stuck { misread(482.0, 24h) } else { let_heat_out(150) }
  })

  expect not was_annealed(0) and output().count(unmeasured_soak) == 1
}

test "a soak that had three minutes of silence isn't called unmeasured" {
  after = each(0m, 58m)
  fire_last_piece(() => {
    sleep(after)
    go_silent(3m)
  })

  expect was_annealed(0) and not has_soak_alarm()
}

test "silences in a soak add up, and the count starts afresh when it's all owed again" {
  ask_to_fire(day)
  for minute in [200, 300] { ask_for_piece(1m * minute) }
  start = Clock.now()
  fire_during(() => {
    // The first hour's soak has been paid by the second of these.
    for (minute, alarms) in [(90, 0), (180, 0), (210, 0), (220, 1), (230, 1), (310, 1), (320, 2)] {
      sleep(start + 1m * minute - Clock.now())
      go_silent(4m)
      expect output().count(unmeasured_soak) == alarms
    }
  })

  expect output().count("wasn't measured") == 2
}
