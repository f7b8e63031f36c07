// A load falls freely to its annealing range, and has its soak there.
import sockets { FakeSignals }
import system { FakeStdin, FakeStdout }
import tasks
import /src/devices { Devices }
import /src/fake_kilns { FakeKilns }
import /src/glass { Anneal, Glass }
import /src/kiln { Kiln }
import /src/samples { Step, climb, fuse, fusing_glass, fusing_range, request_line }
import /src/units { Rate }
import ./helpers/drawn { AnyHeating, Batch, GreedyPeak, LongTurn, RoughPercent }
import ./helpers/judging { cooled_safely, expect_held, was_annealed }
import ./helpers/printed {
  celsius_after, expect_at, expect_left, output, thermometer_alarm, time_of,
}
import ./helpers/rig {
  ask_to_fire, fire, fire_calmly, fire_within, leave_to_cool, limit, sleep, trio, unsoaked_glass,
}
import ./helpers/trouble { go_silent }

with Devices = FakeKilns.new(limit, trio),
  Stdin = FakeStdin.new(""),
  Stdout, Console = FakeStdout.new(),
  Signals = FakeSignals.new()

test "a full fuse falls freely to its range, and is let go at the end of it" {
  ask_to_fire(fuse)
  fire_calmly()
  expect_left("finished", 371, minute: 484)
  expect was_annealed(0) and not output().contains("annealing at")
}

test "a load that falls freely is slowed once it's in its range, though it has no soak" {
  Devices.kilns[0].celsius = 700.0
  has_first_ramp = each(false, true)
  program: List<Step> = if has_first_ramp { [(9999, 371, 0)] } else { [] }
  ask_to_fire(program, unsoaked_glass)
  fire_calmly()
  expect_left("finished", 371, minute: 158)
  expect not output().contains("annealing at")
}

// Waits until kiln a is being brought down from 804 degrees, and follows it to its range.
fn expect_free_fall() {
  while not output().contains("a: coming down") { sleep(1s) }
  expect (celsius_after("a: coming down from") - 804).abs() <= 3
  while Devices.kilns[0].celsius >= 495.0 {
    sleep(1s)
    expect not Devices.kilns[0].is_on
  }
}

test "a load that's brought down gets no heat above its range" {
  ask_to_fire(climb, unsoaked_glass)
  _ = tasks.all(fire_calmly, expect_free_fall)
  expect_at(240, "a: coming down")
  expect_left("finished", 371, minute: 428)
}

test "a stop on the way down to the range says where the load really is" {
  ask_to_fire(fuse, unsoaked_glass)
  Signals.after(270m, :term)
  fire_calmly()
  expect (celsius_after("a: coming down from") - 696).abs() <= 3
}

// Kiln b needs 36 of the 50 turns. Kiln a needs 22 at its peak, and 13 for annealing.
fn ask_beside_climb() -> List<Kiln> {
  Devices.kilns[1].kiln.heating = 300
  ask_to_fire(climb)
  Stdin.after(1h, "{request_line("b", 60, [(100, 660, 0)])}\n")
  [trio[0], Devices.kilns[1].kiln]
}

test "a waiting firing starts as soon as a load is brought down to its range" {
  kilns = ask_beside_climb()
  is_blind = each(false, true)
  _ = tasks.all(
    () => fire(kilns),
    () => {
      sleep(245m)
      if is_blind { go_silent(10m) }
    },
  )

  expect output().contains("b: waiting: it could starve")
  expect time_of("b: started") == time_of("a: coming down")
  expect_held(60, from_minute: 344)
  expect_left("finished", 371, minute: 483)
  expect cooled_safely(0) and cooled_safely(1)
  expect output().count("ALARM") == if is_blind { 1 } else { 0 }
}

test "a silent thermometer in a program's own free fall doesn't leave the studio short" {
  Devices.kilns[1].kiln.heating = 300
  ask_to_fire(fuse)
  Stdin.after(1h, "{request_line("b", 60, [(100, 660, 0)])}\n")
  _ = tasks.all(
    () => fire([trio[0], Devices.kilns[1].kiln]),
    () => {
      sleep(250m)
      expect output().contains("b: started")
      go_silent(10m)
    },
  )

  expect output().count("ALARM") == 1 and was_annealed(0) and cooled_safely(0)
  expect_left("finished", 371, minute: 484)
}

test "a program that soaks too briefly is held for the rest" {
  ask_to_fire(climb + [(9999, 482, 15), (83, 371, 0)])
  fire_calmly()
  expect_held(45, from_minute: 359)
  expect_left("finished", 371, minute: 484)
}

test "a program that ramps through its range is held on the way" {
  ask_to_fire(climb + [(83, 371, 0)])
  fire_calmly()
  expect_held(56, from_minute: 473)
  expect_left("finished", 371, minute: 609)
}

test "a program that ends at its peak is annealed, and let go where its glass allows" {
  cases: List<(Rate, Rate?, Int, Int)> = [
    (83, 300, 371, 483),
    (83, 90, 293, 537),
    (83, none, 272, 556),
    (300, 300, 482, 404),
  ]
  (safe_cooling, cooling_below, celsius, minute) = each(cases)
  ask_to_fire(climb, Glass { safe_cooling, anneal: Anneal { ..fusing_range, cooling_below } })
  _ = tasks.all(fire_calmly, expect_free_fall)
  expect_held(60, from_minute: 344)
  expect_left("finished", celsius, minute)
}

test "a stop doesn't skip what's left of the annealing soak" {
  (stop_minute, owed, from_minute, end_minute) = each((235, 60, 339, 478), (364, 40, 364, 484))
  ask_to_fire(fuse)
  Signals.after(1m * stop_minute, :term)
  fire_calmly()
  expect_held(owed, from_minute)
  expect_left("brought down early", 371, end_minute)
}

test "a load that's stopped before it gets that hot has no soak" {
  (stop_minute, celsius, end_minute) = each((116, 371, 172), (75, 298, 75))
  ask_to_fire(fuse)
  Signals.after(1m * stop_minute, :term)
  fire_calmly()
  expect not output().contains("annealing at")
  expect_left("brought down early", celsius, end_minute)
}

test "a load that's heated again after its soak gets another" {
  ask_to_fire([(222, 482, 60), (222, 600, 0)])
  fire_calmly()
  expect_held(60, from_minute: 260)
  expect_left("finished", 371, minute: 399)
}

test "a program may rest just below its annealing point on the way up" {
  ask_to_fire([(222, each(475, 478), 20), (222, 600, 0)])
  fire_calmly()
  expect output().count("annealing at") == 1 and was_annealed(0)
  expect time_of("a: annealing at") > time_of("a: coming down")
}

test "after a restart, a hot load gets its whole soak, even if it's stopped before it starts" {
  Devices.kilns[0].celsius = 700.0
  (safe_cooling, celsius, minute) = each((83, 371, 214), (300, 482, 135))
  is_stopped = each(false, true)
  ask_to_fire([], Glass { ..fusing_glass, safe_cooling })
  if is_stopped { Signals.after(3s, :term) }
  fire_calmly()
  expect_held(60, from_minute: 75)
  expect_left(if is_stopped { "brought down early" } else { "finished" }, celsius, minute)
}

test "any three loads that share the power are annealed, whenever the stop comes" (
  batches: [Batch; 3],
  stop_at_minute: u8?,
) {
  set_time_limit(120s)
  for kiln, batch in batches { batch.ask(kiln) }
  if stop_at_minute is some(minute) { Signals.after(3s + 2m * minute, :term) }
  fire()
  expect not output().contains("ALARM")
  expect stop_at_minute is not none or output().count(": finished") == 3
  for kiln, batch in batches { expect batch.had_soak(kiln) and cooled_safely(kiln) }
}

test "a new firing that would take every spare turn leaves a load the heat for its soak" (
  batch: Batch,
  asked_at_minute: u8,
  peak: GreedyPeak,
) {
  set_time_limit(120s)
  batch.ask(0)
  Stdin.after(2m * asked_at_minute + 1m, "{request_line("b", 600, [(600, peak, 60)])}\n")
  fire(trio[..2])
  expect output().count(": finished") == 2 and not output().contains("ALARM")
  expect batch.had_soak(0) and cooled_safely(0)
}

test "a load is annealed in any kiln with 60% to 160% of its figures" (
  batch: Batch,
  heating: RoughPercent,
  heat_loss: RoughPercent,
) {
  set_time_limit(120s)
  Devices.kilns[0].true_heating = F64(heating) / 100.0
  Devices.kilns[0].true_loss = F64(heat_loss) / 100.0
  batch.ask(0)
  fire_within(48h)

  // Above this, the weakest of these kilns cools at full power, and its thermometer isn't believed.
  if Devices.kilns[0].peak > 700.0 and output().contains(thermometer_alarm) { return }
  expect output().contains("a: finished") and not output().contains("ALARM") and batch.had_soak(0)
}

test "with longer turns and a stronger heater, a load with a range still ends with no alarm" (
  batch: Batch,
  heating: AnyHeating,
  turn_seconds: LongTurn,
) {
  set_time_limit(120s)
  kiln = Kiln { ..trio[0], heating, turn_seconds }
  Devices.kilns[0].kiln = kiln
  batch.ask(0)
  fire_within(48h, [kiln])
  leave_to_cool()
  expect output().contains("a: finished") and not output().contains("ALARM")
  expect Devices.kilns[0].worst_overcooling < 3.0 + F64(2 * heating * turn_seconds) / 3600.0
}
