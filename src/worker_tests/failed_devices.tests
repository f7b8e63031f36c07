// Switches that fail, and calls that are lost.
import random
import sockets { FakeSignals }
import system { FakeStdin, FakeStdout }
import tasks
import /src/devices { Devices }
import /src/fake_kilns { FakeKiln, FakeKilns, Fault }
import /src/kiln { Kiln }
import /src/samples { request_line, sample_kiln }
import ./helpers/drawn { Job, ask_for_jobs }
import ./helpers/judging { cooled_safely, forget_history, peaked_at }
import ./helpers/printed { celsius_after, output }
import ./helpers/rig { ask, fire_during, leave_to_cool, limit, run_within, run_worker, sleep, trio }
import ./helpers/trouble { Breakdown, break_switch, go_silent, mend_devices }

with Devices = FakeKilns.new(limit, trio),
  Stdin = FakeStdin.new(""),
  Stdout, Console = FakeStdout.new(),
  Signals = FakeSignals.new()

test "a heater whose switch fails keeps its power until it's confirmed off" {
  for name in ["a", "b", "c"] { ask(name, 520) }
  fault = each(Fault.silent, :mute, :welded)
  fire_during(() => {
    sleep(4h)
    break_switch(0, fault, while_on: true)
    sleep(20m)
    Devices.kilns[0].switch = :working
  })

  // b can't be on beside a, so nothing could have kept it from cooling. But c can.
  expect output().contains("a: ALARM: the switch")
    and output().contains("ALARM: there isn't enough")
  expect output().contains("a: alarm over: the switch") and output().count(": finished") == 3
  expect cooled_safely(0) and cooled_safely(2) and peaked_at(2, 520.0)
}

test "a switch that's silent but known to be off takes no power from the others" {
  ask("a", 520)
  fire_during(() => {
    sleep(1h)
    break_switch(1, :silent, while_on: false)
  })

  expect output().contains("b: ALARM: the switch") and output().count("ALARM") == 1
  expect output().contains("a: finished") and cooled_safely(0)
}

test "a load whose switch fails while it's off raises alarms, and is then finished" {
  for name in ["a", "c"] { ask(name, 520) }
  fire_during(() => {
    sleep(100m)
    break_switch(0, :silent, while_on: false)
    sleep(30m)
    Devices.kilns[0].switch = :working
  })

  expect output().contains("a: ALARM: the load is cooling too quickly")
  expect output().count(": finished") == 2 and peaked_at(0, 520.0) and cooled_safely(2)
}

test "the worker names a heater that it couldn't confirm off" {
  Devices.kilns[2].switch = :silent
  ask("a", 100)
  expect run_worker().heaters_on == ["c"] and output().contains("a: finished")
}

test "a load that a stuck heater overheated isn't let go for want of a thermometer" {
  ask("a", 300)
  Signals.after(1h, :term)
  fire_during(() => {
    sleep(55m)
    break_switch(0, :welded, while_on: true)
    Devices.kilns[0].thermometer = :silent
    sleep(90m)
    Devices.kilns[0].switch = :working
    go_silent(20m)

    // Nothing could have been done for it until now.
    expect Devices.kilns[0].celsius > 700.0
    sleep(1m)
    forget_history(0)
  })

  expect cooled_safely(0) and celsius_after("left to cool from") < 220
}

test "a new firing leaves room for a load that a stuck heater has overheated unseen" {
  ask("a", 520)
  ask("b", 1020, after: 3h)
  fire_during(() => {
    sleep(100m)
    break_switch(0, :welded, while_on: true)
    Devices.kilns[0].thermometer = :silent
    sleep(90m)
    Devices.kilns[0].switch = :working
    go_silent(5m)
    sleep(1m)
    forget_history(0)
  })

  expect Devices.kilns[0].peak > 1000.0 and not output().contains("there isn't enough power")
  expect output().contains("b: finished") and cooled_safely(0) and cooled_safely(1)
}

test "a load that a welded switch keeps hot isn't let go in twenty seconds of silence" {
  ask("a", 300)
  Signals.after(1h, :term)
  fire_during(() => {
    sleep(55m)
    break_switch(0, :welded, while_on: true)
    sleep(110m)
    go_silent(20s)
    mend_devices()
  })

  expect Devices.kilns[0].peak > 1000.0 and cooled_safely(0)
}

test "a load that a welded switch has only begun to heat isn't let go" {
  Stdin.after(0s, "{request_line("a", 60, [(400, 120, 0)])}\n")
  ask("c", 520)
  fire_during(() => {
    sleep(12m)
    break_switch(0, :welded, while_on: true)
    sleep(1h)
    mend_devices()
  })

  expect Devices.kilns[0].peak > 500.0 and cooled_safely(0)
}

type LowPeak = Int where 50 <= it <= 350

test "a worker that's still running brings down any load that a failed switch has heated" (
  peak: LowPeak,
  after_half_minutes: u8,
  fault: Fault,
  half_minutes: u8,
  is_blind: Bool,
) {
  set_time_limit(120s)
  Stdin.after(0s, "{request_line("a", 60, [(400, peak, 10)])}\n")

  // The input stays open until the trouble is over.
  Stdin.after(6h, "\n")
  fire_during(() => {
    sleep(1m + 30s * after_half_minutes)
    while not Devices.kilns[0].is_on {
      if output().contains("left to cool") { return }
      sleep(1s)
    }

    Devices.kilns[0].switch = fault
    if is_blind { Devices.kilns[0].thermometer = :silent }
    sleep(30s * half_minutes)
    mend_devices()
  })

  expect cooled_safely(0) and celsius_after("left to cool from") < 230
}

test "one failing device among five loads harms no other, unless power is said to be short" (
  jobs: [Job; 5],
  stop_at_minute: u8?,
  breakdown: Breakdown,
) {
  set_time_limit(120s)
  kilns = ask_for_jobs(jobs)
  if stop_at_minute is some(minute) { Signals.after(2m * minute, :term) }
  (ending, _) = tasks.all(() => run_worker(kilns), () => breakdown.happen())
  leave_to_cool()

  // The worker may have had to end before the switch came back.
  expect ending.heaters_on.all(name => name == "k0" and breakdown.device is not :thermometer)
  for fake in Devices.kilns {
    expect not fake.is_on or ending.heaters_on.has(fake.kiln.name)
  }

  was_short = output().contains("there isn't enough power")
  for at in 1..jobs.size {
    expect stop_at_minute is not none or output().contains("k{at}: finished")
    expect was_short or (cooled_safely(at) and not output().contains("k{at}: ALARM"))
  }

  if breakdown.device is :thermometer { expect not was_short and cooled_safely(0) }
}

test "whatever happens to the calls, the limit holds and the heaters end up off" {
  for name in ["a", "b", "c"] {
    Stdin.after(0s, "{request_line(name, 900, [(600, 35, 0)])}\n")
  }

  // A read of the input that's lost looks like input that's still open, so that run needs a stop.
  Signals.after(4m, :term)

  // The firings take three minutes, and an outage up to ten.
  ending = simulate(() => run_within(30m, trio))
  for fake in Devices.kilns {
    expect not fake.is_on or ending.heaters_on.has(fake.kiln.name)
  }
}

// Left alone, these would lose 600 degrees an hour at first, and 37 too many in all.
const quick_pair: List<Kiln> = [
  Kiln { ..sample_kiln("a", 6000), heating: 1800, heat_loss: 150 },
  Kiln { ..sample_kiln("b", 6000), heating: 1800, heat_loss: 150 },
]

test "hot loads that share one heater's power cool safely, whichever call is lost or late" {
  set_time_limit(120s)
  Devices.kilns = quick_pair.map(kiln => FakeKiln { kiln, celsius: 420.0, safe_cooling: 360.0 })
  for name in ["a", "b"] { Stdin.after(0s, "{request_line(name, 360, [])}\n") }

  // A read of the input that's lost looks like input that's still open, so that run needs a stop.
  // That changes nothing for a load that's coming down.
  Signals.after(1m, :term)

  // Nothing could slow a load's cooling while its switch is out of reach for minutes.
  ending = simulate(except: [:outage], () => run_worker(quick_pair))
  leave_to_cool()
  expect ending.heaters_on.is_empty()
  for fake in Devices.kilns {
    expect not fake.is_on and fake.peak < 425.0

    // If the input failed, the worker was never told of the load.
    if output().contains("{fake.kiln.name}: accepted") { expect fake.worst_overcooling < 10.0 }
  }
}

// A simulation mostly tries one fault in each run, and this has hundreds.
test "three loads anneal safely while calls and replies keep getting lost" (seed: u8) {
  set_time_limit(120s)
  for name in ["a", "b", "c"] { ask(name, 520) }
  fire_during(() => {
    var rng = random.new(seed)
    while output().count("left to cool") < 3 {
      kiln = rng.below(3)
      match rng.below(3) {
        0 => Devices.kilns[kiln].thermometer = :silent
        1 => Devices.kilns[kiln].switch = :silent
        else => Devices.kilns[kiln].switch = :mute
      }

      sleep(3s)
      Devices.kilns[kiln].thermometer = :working
      Devices.kilns[kiln].switch = :working
      sleep(5s + 1ms * rng.below(10_000))
    }
  })

  // A thermometer's very first reading can't be believed, so two lost calls there raise its alarm.
  expect output().cut_text("started at").1 is some(since_start)
    and not since_start.contains("ALARM")
  expect output().count(": finished") == 3
  for kiln in 0..3 { expect peaked_at(kiln, 520.0) and cooled_safely(kiln) }
}
