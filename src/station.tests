import tasks
import ./fake_kilns { FakeKiln }
import ./glass { Anneal }
import ./request { Segment }
import ./samples { fusing_range, sample_kiln }
import ./units { Celsius, Rate, degree }

const soak = Segment { rate: 100, to: 520, soak_minutes: 60 }
const soaking = Request { kiln: "a", safe_cooling: 66, program: [soak] }

// Has working devices, and has just started this firing from this temperature.
fn started_station(celsius: Celsius, request: Request) -> Station {
  var station = Station.new(sample_kiln())
  station.hear_switch(Clock.monotonic(), true, :off)
  for _ in 0..2 {
    _ = station.hear_thermometer(Clock.monotonic(), celsius * degree)
  }

  station.accept(request, 1)
  station.start(Waiting { request, ticket: 1 }.firing(station.kiln, station.gauge))
  station
}

// Has just started an hour's soak at 520 degrees.
fn soaking_station() -> Station {
  var station = started_station(520, soaking)
  expect station.take_news() == [:accepted, :started(:plain(520 * degree)), :began(soak)]
  station
}

// Lets time pass in a kiln that follows the model, and is heated whenever it's below its setpoint.
fn Station.run(edit self, minutes: Int, is_blind: Bool = false) {
  for _ in 0..minutes * 6 {
    is_heated = @wants_heat()
    @hear_switch(Clock.monotonic(), true, if is_heated { :on } else { :off })
    _ = tasks.sleep(10s)
    _ = @hear_thermometer(
      Clock.monotonic(),
      if is_blind { none } else { @kiln.predict(@gauge.temperature, is_heated) },
    )
    @end_turn(is_heated)
  }
}

fn Station.setpoint(self) -> Temperature {
  :running(running) = @load else panic("the load is running")
  running.firing.setpoint
}

test "a load is done once its kiln cools safely by itself" {
  var station = soaking_station()
  station.run(330)
  expect station.take_news() == [:coming_down(:plain(520 * degree))]
  station.run(5)
  expect station.take_news() is [:ended(:completed, :plain(temperature))]
    and temperature < 222 * degree
  expect station.load is :empty
}

test "a reason for waiting is given once, and a stop drops the request" {
  var station = Station.new(sample_kiln())
  station.accept(soaking, 1)
  for _ in 0..3 { station.keep_waiting(:for_power) }
  station.stop()
  expect station.take_news() == [:accepted, :waiting(:for_power), :dropped]
}

test "a load is held through a short loss of its thermometer, and then carries on" {
  var station = soaking_station()
  station.run(1)
  station.run(25, is_blind: true)
  station.run(54)
  expect station.take_news() == [:alarm(:thermometer_failed), :all_clear(:thermometer_failed)]
  expect station.setpoint() == 520 * degree
}

test "a load is brought down after half an hour without its thermometer" {
  var station = soaking_station()
  station.run(1)
  station.run(310, is_blind: true)
  expect station.take_news()
    is [:alarm(:thermometer_failed), :coming_down(_), :ended(:cut_short, _)]
}

test "a load that a stuck heater kept hot is still brought down" {
  var station = soaking_station()
  station.stop()
  for turn in 0..6 * 600 {
    station.hear_switch(Clock.monotonic(), false, :unsure)
    _ = tasks.sleep(10s)
    _ = station.hear_thermometer(Clock.monotonic(), min(520 + turn, 700) * degree)
    station.end_turn(was_heated: true)
  }

  expect station.take_news().has(:alarm(:too_hot))
  station.run(60)
  expect (station.setpoint() - 634 * degree).abs() < degree
}

// The air in the kiln loses 30 degrees in under a minute, as when its door is opened.
fn Station.dip(edit self) {
  for _ in 0..5 {
    @hear_switch(Clock.monotonic(), true, :on)
    for _ in 0..2 {
      _ = tasks.sleep(5s)
      expect @hear_thermometer(Clock.monotonic(), @gauge.temperature - 3 * degree)
    }

    @end_turn(was_heated: true)
  }
}

test "falling behind ends a firing on a rising ramp, and not in a soak or on the way down" {
  (minutes, is_rising) = each((10, true), (40, false), (68, false), (80, true))
  program: List<Segment> = [
    Segment { rate: 60, to: 550, soak_minutes: 20 },
    Segment { rate: 60, to: 530 },
    Segment { rate: 60, to: 560 },
  ]

  var station = started_station(520, Request { ..soaking, program })
  station.run(minutes)
  station.dip()
  station.run(480)
  news = station.take_news()
  expect news.has(:alarm(:heating_too_slowly)) == is_rising
  expect news.any(it => it is :ended(outcome, _) and (outcome is :cut_short) == is_rising)
}

// The worker is held up, and its heater stays as it was. Returns the temperature that it finds.
fn Station.hold_up(edit self, minutes: Int, is_heated: Bool) -> Temperature {
  @hear_switch(Clock.monotonic(), true, if is_heated { :on } else { :off })
  _ = tasks.sleep(1m * minutes)
  var found = @gauge.temperature
  for _ in 0..minutes * 6 { found = @kiln.predict(found, is_heated) }
  for _ in 0..2 {
    @end_turn(is_heated)
    _ = @hear_thermometer(Clock.monotonic(), found)
  }

  found
}

test "a load that got too hot while the worker was held up is cooled at its safe rate" {
  var station = soaking_station()
  found = station.hold_up(30, is_heated: true)
  station.run(60)
  expect found > 700 * degree and station.gauge.temperature > found - 70 * degree
}

type HeldMinutes = Int where 0 <= it <= 60

test "after any hold-up, a load goes back to its soak no faster than its program allows" (
  minutes: HeldMinutes,
  is_heated: Bool,
) {
  var station = soaking_station()
  station.run(1)
  found = station.hold_up(minutes, is_heated)
  for seconds in 60..=1800 by 60 {
    station.run(1)
    change = station.gauge.temperature - found
    expect -66 * seconds - 15 * degree < change < 100 * seconds + 15 * degree
  }
}

// The worker resumes after this long, and has three turns. Its first turn may end before any device
// has answered. Returns the alarms that it raises.
fn Station.resume(
  edit self,
  time: Duration,
  found: Temperature,
  is_heated: Bool,
  is_turn_due: Bool,
) -> List<Alarm> {
  _ = @take_news()
  @hear_switch(Clock.monotonic(), true, if is_heated { :on } else { :off })
  _ = tasks.sleep(time)
  if is_turn_due { @end_turn(is_heated) }
  @hear_switch(Clock.monotonic(), true, :off)
  for _ in 0..3 {
    for _ in 0..2 {
      _ = @hear_thermometer(Clock.monotonic(), found)
      _ = tasks.sleep(5s)
    }

    @end_turn(was_heated: false)
  }

  @take_news().filter_map(news => if news is :alarm(alarm) { some(alarm) } else { none })
}

test "harm that's done while the worker is held up gets its alarm" {
  cases: List<(Rate, Duration, Celsius, List<Alarm>)> = [
    (15, 8m, 542, [:too_hot]),
    (15, 8m, 464, [:cooling_too_fast]),
    (15, 30s, 486, []),
    (15, 30s, 481, []),
    (300, 8m, 464, []),
  ]

  (safe_cooling, time, found, alarms) = each(cases)
  program: List<Segment> = [Segment { rate: 333, to: 482, soak_minutes: 600 }]
  var station = started_station(482, Request { kiln: "a", safe_cooling, program })
  station.run(1)
  expect station.resume(time, found * degree, is_heated: found > 482, each(false, true)) == alarms
}

type WarmCelsius = Int where 300 <= it <= 800
type SegmentRate = Int where 10 <= it <= 600
type SafeRate = Int where 10 <= it <= 300

test "any hold-up gets just the alarms that the real kiln would have, had it been watched" (
  start: WarmCelsius,
  to: WarmCelsius?,
  rate: SegmentRate,
  safe_cooling: SafeRate,
  has_range: Bool,
  minutes: u8,
  is_heated: Bool,
  is_turn_due: Bool,
) {
  anneal: Anneal? = if has_range { Anneal { ..fusing_range, soak_minutes: 0 } } else { none }
  program: List<Segment> = [Segment { rate, to: to else start, soak_minutes: 600 }]
  var station = started_station(start, Request { kiln: "a", safe_cooling, program, anneal })
  station.run(1)

  celsius = F64(station.gauge.temperature) / F64(degree)
  var fake = FakeKiln {
    kiln: sample_kiln(),
    celsius,
    safe_floor: celsius + F64(station.overcooling()) / F64(degree),
    safe_cooling: F64(safe_cooling),
    anneal,
    is_on: is_heated,
  }

  var overheating = 0.0
  for minute in 1..=Int(minutes) {
    fake.pass(1.0 / 60.0)
    program_at = min(celsius + F64(rate * minute) / 60.0, F64(to else start))
    overheating = max(overheating, fake.celsius - max(program_at, celsius))
  }

  found = (fake.celsius * F64(degree)).to_int() else panic("a kiln's heat is finite")
  alarms = station.resume(1m * minutes, found, is_heated, is_turn_due)

  // The alarms are for 12.7 and 19 degrees, give or take the ripple of taking turns.
  for (alarm, harm, threshold) in [
    (Alarm.cooling_too_fast, fake.worst_overcooling, 12.7),
    (Alarm.too_hot, overheating, 19.0),
  ] {
    if (harm - threshold).abs() > 3.0 {
      expect alarms.count(it => it == alarm) == if harm > threshold { 1 } else { 0 }
    }
  }

  expect alarms.all(alarm => alarm is :cooling_too_fast | :too_hot)
}
