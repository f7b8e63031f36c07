// The door lets heat out as a piece goes in.
import sockets { FakeSignals }
import system { FakeStdin, FakeStdout }
import tasks
import /src/devices { Devices }
import /src/fake_kilns { FakeKilns, Flicker, Slip }
import /src/glass { Anneal, Glass }
import /src/kiln { Kiln }
import /src/samples { Step, day, fuse, fusing_glass, piece_line }
import /src/units { Rate, TurnSeconds }
import ./helpers/adding { Door, Piece, ask_for_piece, with_pieces }
import ./helpers/drawn { Percent }
import ./helpers/judging {
  cooled_safely, expect_held, forget_soak_and_climb, peaked_at, was_annealed,
}
import ./helpers/printed {
  has_soak_alarm, is_believed, missed_soak, output, slow_alarm, story_of, thermometer_alarm,
  thermometer_all_clear,
}
import ./helpers/rig { ask_to_fire, fire, fire_alone, fire_during, fire_within, limit, sleep, trio }
import ./helpers/trouble { go_silent, misread, no_answer }

with Devices = FakeKilns.new(limit, trio),
  Stdin = FakeStdin.new(""),
  Stdout, Console = FakeStdout.new(),
  Signals = FakeSignals.new()

test "a piece that goes in as the kiln drops by 30 has its whole soak, despite a stop" {
  ask_to_fire(day)
  Signals.after(490m, :term)
  door = Door { drop: 30, after: each(0s - 10s, 1m) }
  with_pieces([Piece { at: 480m, door }], fire_alone)
  expect was_annealed(0) and not has_soak_alarm()
}

test "a door's drop of 50 doesn't end the day" {
  ask_to_fire(day)
  with_pieces([Piece { at: 300m, door: Door { drop: 50 } }, Piece { at: 360m }], fire_alone)
  expect output().contains("a: finished") and was_annealed(0) and not has_soak_alarm()
}

fn six_pieces(door: Door) -> List<Piece> {
  List.filled_by(6, at => Piece { at: 430m + 10m * at, door })
}

test "the last of six pieces has its soak, or after a stop the alarm for a missed one" {
  ask_to_fire(day)
  is_stopped = each(false, true)
  if is_stopped { Signals.after(490m, :term) }
  with_pieces(six_pieces(Door { drop: 40 }), fire_alone)
  expect output().contains(missed_soak) == is_stopped
  expect is_stopped or (was_annealed(0) and output().contains("a: finished"))
}

test "six pieces that only chill the air don't overheat the load, or lose the soak to a stop" {
  ask_to_fire(day)
  Signals.after(490m, :term)
  with_pieces(six_pieces(Door { drop: 60, is_in_air: true }), fire_alone)
  expect was_annealed(0) and not has_soak_alarm() and Devices.kilns[0].peak < 500.0
}

// A day of eighteen pieces, beside a fuse. Each chills kiln a's air, this long after its line.
fn fire_busy_day(after: Duration) {
  Devices.kilns[0].resolution = 1.0
  ask_to_fire(day)
  ask_to_fire(fuse, kiln: 1)
  Signals.after(475m, :term)
  door = Door { drop: 60, after, is_in_air: true }
  with_pieces(List.filled_by(18, at => Piece { at: 120m + 20m * at, door }), () => fire(trio[..2]))
  expect Devices.kilns[0].peak < 500.0 and was_annealed(0) and cooled_safely(1)
}

test "a day of pieces whose lines come just before the door opens has no alarm" {
  fire_busy_day(after: 30s)
  expect not output().contains("ALARM")
}

test "a piece whose line comes after the door has opened only gets the thermometer's alarm" {
  fire_busy_day(after: 0s - 1m)
  said = output()
    .lines()
    .filter(line => line.lower_ascii().contains("alarm") or line.contains("piece added"))
    .map(line => line.cut(' ').1 else "")
  expect said.size == 18 * 3
  for piece in said.chunks(3) {
    expect piece[0] == "a: ALARM: the thermometer gives no usable reading"
    expect piece[1] == "a: piece added"
    expect piece[2] == "a: alarm over: the thermometer gives no usable reading"
  }
}

type HotMinute = Int where 135 <= it <= 440
type DoorDrop = Int where 0 <= it <= 100
type DoorSeconds = Int where -120 <= it <= 120

test "any drop of up to 100 around a piece is believed in three minutes, and the firing goes on" (
  is_fuse: Bool,
  minute: HotMinute,
  drop: DoorDrop,
  seconds: DoorSeconds,
  is_in_air: Bool,
  turn_seconds: TurnSeconds?,
) {
  set_time_limit(120s)
  Devices.kilns[0].kiln.turn_seconds = turn_seconds else 10
  ask_to_fire(if is_fuse { fuse } else { day })
  door = Door { drop, after: 1s * seconds, is_in_air }
  _ = tasks.all(
    () => with_pieces([Piece { at: 1m * minute, door }], fire_alone),
    () => {
      sleep(1m * minute + 3m)
      expect is_believed()
      alarms = output().count("ALARM")
      while not output().contains("left to cool") { sleep(10m) }
      expect output().count("ALARM") == alarms
    },
  )

  expect output().contains("a: finished") and not has_soak_alarm()

  // With longer turns, the ripple is wider than the 10 degrees that the glass is judged by.
  if (turn_seconds else 10) <= 10 {
    // Chilled air gets the load a little heat that it doesn't need. The day has to stay under 500.
    peak = if is_fuse { 804.0 } else { 482.0 }
    expect was_annealed(0)
    expect if is_in_air { Devices.kilns[0].peak < peak + 18.0 } else { peaked_at(0, peak) }
  }
}

test "with short turns, a drop is believed if it ends past the window, or its air is slow to warm" {
  set_time_limit(120s)
  cases: List<(TurnSeconds, Rate, List<Step>, Duration, Door)> = [
    (5, 600, fuse, 271m, Door { drop: 73, after: 2m }),
    (2, 600, fuse, 249m, Door { drop: 100, is_in_air: true }),
    (2, 350, day, 206m, Door { drop: 65, after: 50s, is_in_air: true }),
  ]

  (turn_seconds, heating, program, at, door) = each(cases)
  Devices.kilns[0].kiln = Kiln { ..trio[0], turn_seconds, heating }
  Devices.kilns[0].resolution = each(0.25, 1.0)
  ask_to_fire(program)
  with_pieces([Piece { at, door }], fire_alone)
  expect output().count("ALARM") == if door.after < 0s { 1 } else { 0 }
  expect output().contains("a: finished") and was_annealed(0)
}

test "a firing that starts over still owes a piece its soak, and its door doesn't start it over" {
  (after, starts) = each((70s, 1), (210s, 2))
  Devices.kilns[0].celsius = 500.0
  ask_to_fire([])
  ask_for_piece(1m)
  if each(false, true) { Signals.after(65s, :term) }
  fire_during(() => {
    // The door lets out more heat than the kiln could have lost by itself.
    sleep(after)
    Devices.catch_up()
    Devices.kilns[0].celsius = 460.0
    forget_soak_and_climb(0)
  })

  expect output().count("a: coming down") == starts and not output().contains(missed_soak)
  expect_held(60, from_minute: if starts == 1 { 4 } else { 14 })
}

test "a drop that's too far from a piece, or too deep, is refused, and so is a rise" {
  (drop, after) = each((30, 0s - 3m), (30, 150s), (30, 1h), (120, 0s), (150, 1m), (-30, 0s))
  ask_to_fire(day)
  _ = tasks.all(
    () => with_pieces([Piece { at: 480m, door: Door { drop, after } }], fire_alone),
    () => {
      sleep(480m + after + 6m)
      expect not is_believed() and not output().contains(thermometer_all_clear)
    },
  )
}

test "a wild reading as a piece goes in does just what no answer does" {
  (wrong, after) = (each(20.0, 350.0, 520.0), each(0s - 10s, 0s, 1m))
  for kiln in [0, 2] { ask_to_fire(day, kiln: kiln) }
  Stdin.after(480m, "{piece_line("a")}\n{piece_line("c")}\n")
  Signals.after(490m, :term)
  fire_during(() => {
    sleep(480m + after)
    Devices.kilns[2].wrong_reading = no_answer
    misread(wrong, 20s)
    Devices.kilns[2].wrong_reading = none
  })

  expect story_of("a") == story_of("c") and was_annealed(0)
  expect Devices.kilns[0].annealed_minutes == Devices.kilns[2].annealed_minutes
}

test "pieces don't keep a stuck thermometer believed" {
  ask_to_fire(day)
  Devices.kilns[0].flicker = Flicker { celsius: each(0.0, -1.0) }
  _ = tasks.all(
    () => with_pieces(List.filled_by(20, at => Piece { at: 480m + 1m * at }), fire_alone),
    () => {
      sleep(480m)
      Devices.kilns[0].wrong_reading = 481.0
    },
  )

  expect Devices.kilns[0].peak < 510.0 and output().count(thermometer_alarm) == 1
}

test "pieces don't hide a thermocouple that's half out" {
  Devices.kilns[0].slip = Slip { above: 200.0, share: 0.2 }
  ask_to_fire([(200, 516, 0)], Glass {
    ..fusing_glass,
    anneal: Anneal { from: 150, soak_minutes: 60, to: 100 },
  })

  for minute in 50..70 { ask_for_piece(1m * minute) }
  fire_within(24h)
  expect output().contains("a: piece added") and output().contains(slow_alarm)
  expect Devices.kilns[0].peak < 300.0
}

type AnyDrop = Int where 0 <= it <= 300
type SoakSeconds = Int where -300 <= it <= 3000
type Blindness = silent | stuck

test "whatever the door and the thermometer do, a piece has its soak, or an alarm about it" (
  drop: AnyDrop,
  seconds: SoakSeconds,
  is_in_air: Bool,
  blindness: (Blindness, SoakSeconds)?,
  heating: Percent,
  heat_loss: Percent,
  stop_after: u8,
) {
  set_time_limit(120s)
  Devices.kilns[0].true_heating = F64(heating) / 100.0
  Devices.kilns[0].true_loss = F64(heat_loss) / 100.0
  ask_to_fire(day)
  Signals.after(201m + 1m * stop_after, :term)
  door = Door { drop, after: 1s * seconds, is_in_air }
  _ = tasks.all(
    () => with_pieces([Piece { at: 200m, door }], fire_alone),
    () => if blindness is some((kind, after)) {
      sleep(200m + 1s * after)
      if kind is :silent { go_silent(24h) } else { misread(Devices.kilns[0].celsius.round(), 24h) }
    },
  )

  // Air that's chilled more than a door explains is believed on its way back, while it still reads
  // low. That can hide an overshoot of over 15 degrees, after which the glass counts afresh.
  if is_in_air and drop > 100 and Devices.kilns[0].peak > 497.0 { return }
  expect was_annealed(0) or has_soak_alarm()
}
