// A load follows its program to the end, though it loses heat or the room is warm.
import sockets { FakeSignals }
import system { FakeStdin, FakeStdout }
import tasks
import /src/devices { Devices }
import /src/fake_kilns { FakeKilns }
import /src/glass { Anneal, Glass }
import /src/samples { request_line }
import /src/units { Celsius }
import ./helpers/judging { forget_history, is_unharmed, peaked_at, was_heated_gently }
import ./helpers/printed { celsius_after, output }
import ./helpers/rig {
  ask, ask_to_anneal, ask_to_fire, fire, fire_during, fire_within, limit, sleep, trio,
  wait_for_fall_to,
}
import ./helpers/trouble { break_switch, mend_devices }

with Devices = FakeKilns.new(limit, trio),
  Stdin = FakeStdin.new(""),
  Stdout, Console = FakeStdout.new(),
  Signals = FakeSignals.new()

test "a tight kiln that lags behind its setpoint is watched until it's cool" {
  Devices.kilns[0].true_loss = 0.2
  ask("a", 520)
  fire()
  expect 220 < celsius_after("a: finished, and left to cool from") < 230
}

test "a kiln that leaks far more heat than it should raises alarms" {
  ask("a", 520)
  fire_during(() => {
    sleep(90m)
    Devices.kilns[0].true_loss = 8.0
    sleep(40m)
    Devices.kilns[0].true_loss = 1.0
  })

  expect output().contains("a: ALARM: the load is cooling too quickly")
  expect output().contains("a: ALARM: the kiln isn't reaching") and output().contains("a: finished")
}

test "a load that another kiln's stuck heater starved is warmed again at its program's pace" {
  Stdin.after(0s, "{request_line("b", 60, [(50, 516, 60)])}\n")
  ask("a", 300, after: 7h)
  fire_during(() => {
    sleep(8h)
    break_switch(0, :silent, while_on: true)
    sleep(1h)
    mend_devices()
  })

  expect output().contains("there isn't enough power") and output().contains("b: finished")
  expect was_heated_gently(1) and peaked_at(1, 516.0)
}

test "a load that goes without heat at any point is warmed again at its program's pace" (
  cut_at: u8,
  cut_minutes: u8,
  stop_at: u8?,
) {
  set_time_limit(120s)
  Stdin.after(0s, "{request_line("a", 60, [(50, 400, 60), (30, 370, 0)])}\n")
  if stop_at is some(at) { Signals.after(1m + 3m * at, :term) }
  _ = tasks.all(
    () => fire_within(24h),
    () => {
      sleep(3m * cut_at)
      Devices.kilns[0].is_heater_cut = true
      sleep(1m * cut_minutes)
      Devices.kilns[0].is_heater_cut = false
    },
  )

  expect was_heated_gently(0)
  expect stop_at is not none or (output().contains("a: finished") and Devices.kilns[0].peak > 393.0)
}

// The air in a kiln does this when its door is opened a crack, and the walls then warm it again.
test "a load that dips and comes back by itself carries on from where it was" {
  ask_to_anneal("a")
  fire_during(() => {
    wait_for_fall_to(500.0)
    while Devices.kilns[0].celsius > 420.0 {
      Devices.kilns[0].celsius -= 3.0
      sleep(5s)
    }

    while Devices.kilns[0].celsius < 495.0 {
      Devices.kilns[0].celsius += 3.0
      sleep(5s)
    }

    forget_history(0)
  })

  expect output().contains("a: finished") and is_unharmed(0)
}

test "a load that has to cool very slowly still finishes in a room that's warmer than stated" {
  Devices.kilns[0].kiln.room = 32
  Devices.kilns[0].celsius = 33.0
  Stdin.after(0s, "{request_line("a", 1, [])}\n")
  fire_within(12h)
  expect output().contains("a: finished") and not output().contains("ALARM")
}

// The worker is still told that the room is at 20 degrees.
fn warm_room_to(celsius: Celsius) {
  Devices.kilns[0].kiln.room = celsius
  Devices.kilns[0].celsius = F64(celsius)
}

test "a program that soaks at the stated room's temperature finishes in a warmer room" {
  warm_room_to(28)
  Stdin.after(0s, "{request_line("a", 60, [(400, 300, 0), (60, 20, 10)])}\n")
  fire_within(24h)
  expect output().contains("a: finished") and not output().contains("ALARM")
}

test "a kiln that comes to rest in a warm room keeps its thermometer" {
  warm_room_to(40)
  Stdin.after(0s, "{request_line("a", 1, [(400, 45, 0)])}\n")
  fire_within(24h)
  expect output().contains("a: finished") and not output().contains("ALARM")
}

test "a stop ends in a warm room, though a switch that's off has failed" {
  warm_room_to(30)
  Stdin.after(0s, "{request_line("a", 2, [])}\n")
  Signals.after(10m, :term)
  _ = tasks.all(
    () => fire_within(12h),
    () => {
      sleep(1m)
      break_switch(0, :silent, while_on: false)
    },
  )
}

type RealRoom = Int where 20 <= it <= 60
type SlowCooling = Int where 2 <= it <= 10

// A segment that ends near the room, as for a delayed start or the end of a thick casting.
data Rest { to: RealRoom, soak_minutes: u8 }

test "any program near the room's temperature finishes with no alarm, however warm the day" (
  room: RealRoom,
  safe_cooling: SlowCooling,
  first: Rest,
  last: Rest,
) {
  set_time_limit(120s)
  warm_room_to(room)
  line = request_line("a", safe_cooling, [
    (safe_cooling, first.to, first.soak_minutes),
    (400, 65, 0),
    (safe_cooling, last.to, last.soak_minutes),
  ])

  Stdin.after(0s, "{line}\n")

  // Its slow ramps cover at most 85 degrees, and its soaks take under nine hours.
  fire_within(85h / safe_cooling + 9h)
  expect output().contains("a: finished") and not output().contains("ALARM")
}

test "a stop ends, though the room is warmer than the annealing point" {
  warm_room_to(60)
  ask_to_fire([], Glass { safe_cooling: 83, anneal: Anneal { from: 40, soak_minutes: 60, to: 30 } })
  Signals.after(1m, :term)
  fire_within(2h)
  expect output().contains("a: annealing at 40 C for 60 min") and not output().contains("ALARM")
}
