// These tests take the studio's decisions one at a time.
import ./samples { day, fusing_range, piece_line, request_line, sample_kiln }
import ./units { Celsius, degree }

// Has three kilns, and power for one at a time. No device has answered yet.
fn new_studio() -> Studio {
  Studio.new(10_000, [sample_kiln("a"), sample_kiln("b"), sample_kiln("c")], 0)
}

// Has a kiln's switch obey its next order, and returns whether that was "on".
fn Studio.obey(edit self, kiln: Size) -> Bool {
  order = @next_order(kiln, Clock.monotonic())
  report = Report { number: order.number, is_on: order.is_on }
  expect @hear_switch(kiln, order, report, Clock.monotonic())
  order.is_on
}

fn Studio.read(edit self, kiln: Size, celsius: Celsius) {
  for _ in 0..2 {
    _ = @hear_thermometer(kiln, celsius * degree, Clock.monotonic())
  }
}

fn ready_studio() -> Studio {
  var studio = new_studio()
  for kiln in 0..3 {
    _ = studio.obey(kiln)
    studio.read(kiln, 20)
  }

  studio
}

// Asks for a firing. A peak of 520 degrees needs 14 of the 50 turns, and one of 1,020 needs 28.
fn Studio.ask(edit self, name: Str, peak: Celsius) {
  @submit(1, request_line(name, 60, [(600, peak, 60)]), Clock.monotonic())
}

// The lines that the studio has for its user, apart from routine ones.
fn Studio.lines(edit self) -> List<Text> {
  @take_events().filter(event => event is not :at_kiln(_, :accepted | :began(_))).map(e => e.text())
}

const starves = "waiting: it could starve another load of heat"

test "a request that can't run is refused" {
  var studio = ready_studio()
  for name in ["a", "a", "z"] { studio.ask(name, 520) }
  studio.ask("b", 1900)
  expect studio.lines() == [
    "line 1 refused: a already has a firing",
    `line 1 refused: there's no kiln named "z"`,
    "line 1 refused: segment 1 is hotter than the kiln can be sure to hold",
  ]
}

test "an unknown kiln's name is shown with its control characters escaped" {
  var studio = ready_studio()
  studio.submit(1, `{"kiln":"x\u009b2J\u202ey","safe_cooling":60,"program":[]}`, Clock.monotonic())
  studio.ask("é", 520)
  expect studio.lines() == [
    `line 1 refused: there's no kiln named "x\xc2\x9b2J\xe2\x80\xaey"`,
    `line 1 refused: there's no kiln named "é"`,
  ]
}

test "a firing waits for a clash that's hours away, and later ones wait behind it" {
  var studio = ready_studio()
  studio.ask("c", 1020)
  studio.ask("b", 1020)
  studio.ask("a", 520)
  studio.take_turn()
  expect studio.lines()
    == ["a: waiting: an earlier firing is waiting for power", "b: {starves}", "c: started at 20 C"]
}

test "a firing waits for its own devices, and holds nobody up" {
  var studio = new_studio()
  for kiln in 0..3 { _ = studio.obey(kiln) }
  studio.read(1, 20)
  for name in ["a", "b"] { studio.ask(name, 520) }
  studio.take_turn()
  expect studio.lines()
    == ["a: waiting: its thermometer or switch hasn't answered", "b: started at 20 C"]
}

test "a firing waits while a heater that may be on leaves it no power" {
  var studio = new_studio()
  for kiln in 0..2 { _ = studio.obey(kiln) }
  studio.read(0, 20)
  studio.ask("a", 520)
  studio.take_turn()
  expect studio.lines() == ["a: {starves}"]

  _ = studio.obey(2)
  studio.take_turn()
  expect studio.lines() == ["a: started at 20 C"]
}

test "kilns that all want heat take turns" {
  var studio = ready_studio(), turns = [0; 3]
  for name in ["a", "b", "c"] { studio.ask(name, 520) }
  studio.take_turn()
  for kiln in 0..3 { studio.read(kiln, 20) }
  for _ in 0..cycle {
    studio.take_turn()
    for kiln in 0..3 { _ = studio.obey(kiln) }
    for kiln in 0..3 {
      if studio.obey(kiln) { turns[kiln] += 1 }
      studio.read(kiln, 20)
    }

    expect studio.heaters_on().size == 1
  }

  expect turns.all(count => count >= 14)
}

test "a switch that won't go off keeps its power, and raises alarms" {
  var studio = ready_studio()
  studio.ask("a", 520)
  studio.take_turn()
  for _ in 0..3 {
    order = studio.next_order(1, Clock.monotonic())
    report = Report { number: order.number, is_on: true }
    expect not studio.hear_switch(1, order, report, Clock.monotonic())
  }

  studio.read(0, 20)
  studio.take_turn()
  expect not studio.obey(0) and studio.heaters_on() == ["b"]
  expect studio.lines() == [
    "a: started at 20 C",
    "b: ALARM: the switch doesn't confirm its orders",
    "ALARM: there isn't enough power for every load",
  ]

  _ = studio.obey(1)
  studio.read(0, 20)
  studio.take_turn()
  expect studio.obey(0) and studio.lines().size == 2
}

test "after a stop, nothing new starts" {
  var studio = ready_studio()
  studio.ask("a", 520)
  studio.stop()
  studio.ask("b", 520)
  studio.take_turn()
  expect studio.is_finished()
  expect studio.lines() == [
    "stopping: bringing every load down safely",
    "a: dropped without starting",
    "line 1 refused: the worker is stopping",
  ]
}

// Kiln a has just started a firing at 300 degrees, and has the turn.
fn studio_about_to_heat() -> Studio {
  var studio = ready_studio()
  studio.read(0, 300)
  studio.ask("a", 520)
  for _ in 0..2 {
    studio.read(0, 300)
    studio.take_turn()
  }

  expect studio.lines() == ["a: started at 300 C"] and studio.may_heat(0)
  studio
}

test "a firing starts over from a lower reading only if its heater can't have been on" {
  var studio = studio_about_to_heat()
  order = studio.next_order(0, Clock.monotonic())
  said_on = each(some(false), some(true), none)
  answer = said_on.map(is_on => Report { number: order.number, is_on })
  _ = studio.hear_switch(0, order, answer, Clock.monotonic())
  studio.read(0, 20)
  studio.take_turn()

  started_over: List<Text> = [
    "a: starting over: the kiln is cooler than it last read",
    "a: started at 20 C",
  ]
  expect studio.lines() == if said_on == false { started_over } else { [] }
}

test "the estimate earns a firing more heat, but not its first" {
  var studio = studio_about_to_heat()
  has_had_heat = each(false, true)
  if has_had_heat { expect studio.obey(0) }
  for _ in 0..2 { studio.take_turn() }
  expect studio.may_heat(0) == has_had_heat
}

test "after a stop, a lower reading doesn't bring a program back" {
  var studio = studio_about_to_heat()
  is_stopped_first = each(false, true)
  if is_stopped_first { studio.stop() }
  studio.read(0, 20)
  studio.stop()
  studio.take_turn()
  expect studio.lines().last() == "a: brought down early, and left to cool from 20 C"
}

// A kiln that's either cold, or too hot to be left without heat, and the firing that's asked of it.
data Arrival { hot_at: Hot?, peak: Hot }

type Hot = Int where 300 <= it <= 1200

// What's said of the hot kilns at the first turn.
fn news_of_hot_loads(arrivals: [Arrival; 3], with_cold_ones: Bool) -> List<Text> {
  var studio = ready_studio(), hot_names = List<Text>()
  for kiln, arrival in arrivals {
    name = studio.stations[kiln].kiln.name
    studio.read(kiln, arrival.hot_at else 20)
    if arrival.hot_at is not none { hot_names.push(name) }
    if arrival.hot_at is not none or with_cold_ones { studio.ask(name, arrival.peak) }
  }

  studio.take_turn()
  studio.lines().filter(line => hot_names.has(line.cut(':').0))
}

test "cold firings that have yet to start make no difference to a hot load" (
  arrivals: [Arrival; 3],
) {
  expect news_of_hot_loads(arrivals, with_cold_ones: true)
    == news_of_hot_loads(arrivals, with_cold_ones: false)
}

// Takes turns while kiln a stays at 1,020 degrees, and kiln b at this temperature.
fn Studio.wait(edit self, turns: Int, celsius: Celsius) {
  for _ in 0..turns {
    @read(0, 1020)
    @read(1, celsius)
    @take_turn()
  }
}

const left_hot = "b: ALARM: the load is at 1000 C with no heat, and will cool too quickly"

// An hour after a stop, kiln b's load is still waiting for turns that kiln a's needs.
fn studio_with_hot_load_waiting() -> Studio {
  var studio = ready_studio()
  studio.submit(1, request_line("a", 1, []), Clock.monotonic())
  studio.ask("b", 1200)
  studio.wait(2, 1000)
  expect studio.lines()
    == ["a: started at 1020 C", "a: coming down from 1020 C", "b: {starves}", left_hot]
  studio.stop()
  studio.wait(360, 1000)
  expect studio.lines() == ["stopping: bringing every load down safely"]
  studio
}

test "after a stop, a hot load starts once it can be booked for the heat that it has" {
  var studio = studio_with_hot_load_waiting()
  studio.wait(1, 800)
  expect studio.lines() == ["b: started at 800 C", "b: coming down from 800 C"]
}

test "after a stop, a hot load that cools enough while it waits is dropped with no alarm" {
  var studio = studio_with_hot_load_waiting()
  studio.wait(1, 220)
  expect studio.lines() == ["b: dropped without starting"]
}

test "a hot load that's waiting an hour after a stop is dropped with an alarm if a device fails" {
  var studio = studio_with_hot_load_waiting()
  is_blind = each(false, true)
  for _ in 0..3 {
    now = Clock.monotonic()
    if is_blind {
      _ = studio.hear_thermometer(1, none, now)
    } else {
      studio.read(1, 1000)
      order = studio.next_order(1, now)
      _ = studio.hear_switch(1, order, none, now)
    }
  }

  studio.take_turn()
  alarm = left_hot.replace("1000", if is_blind { "an estimated 999" } else { "1000" })
  expect studio.lines().last_items(2) == ["b: dropped without starting", alarm]
}

test "a stop drops a load at once if only the estimate says that it's hot" {
  var studio = new_studio()
  studio.ask("a", 520)
  for _ in 0..360 { studio.take_turn() }
  expect studio.stations[0].is_waiting_hot()
  studio.stop()
  expect studio.is_finished()
}

test "a waiting firing takes no piece, and having no soak comes before never being hot" {
  var studio = ready_studio()
  studio.ask("a", 520)
  studio.submit(2, piece_line("a"), Clock.monotonic())
  studio.take_turn()
  studio.submit(3, piece_line("a"), Clock.monotonic())
  expect studio.lines() == [
    "line 2 refused: a has no firing running",
    "a: started at 20 C",
    "line 3 refused: a has no annealing soak",
  ]
}

test "a stop that drops a load before it has started again says that its piece missed its soak" {
  var studio = ready_studio()
  studio.read(0, 500)
  studio.submit(1, request_line("a", 83, [(600, 500, 60)], fusing_range), Clock.monotonic())
  studio.take_turn()
  studio.submit(2, piece_line("a"), Clock.monotonic())
  studio.read(0, 20)
  for _ in 0..3 { _ = studio.hear_thermometer(0, none, Clock.monotonic()) }
  studio.take_turn()
  studio.submit(3, piece_line("a"), Clock.monotonic())
  studio.stop()
  expect studio.lines().last_items(6) == [
    "a: starting over: the kiln is cooler than it last read",
    "a: waiting: its thermometer or switch hasn't answered",
    "line 3 refused: a has no firing running",
    "stopping: bringing every load down safely",
    "a: ALARM: the load missed its annealing soak",
    "a: dropped without starting",
  ]
}

test "a load that's still booked for its soak takes a piece, even while power is short" {
  var studio = ready_studio()
  studio.read(0, 482)
  studio.submit(1, request_line("a", 83, day, fusing_range), Clock.monotonic())
  studio.take_turn()
  for _ in 0..3 {
    order = studio.next_order(1, Clock.monotonic())
    _ = studio.hear_switch(
      1,
      order,
      Report { number: order.number, is_on: true },
      Clock.monotonic(),
    )
  }

  studio.take_turn()
  studio.submit(2, piece_line("a"), Clock.monotonic())
  expect studio.lines().last_items(2)
    == ["ALARM: there isn't enough power for every load", "a: piece added"]
}
