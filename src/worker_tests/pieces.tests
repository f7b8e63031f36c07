// An added piece has a whole soak, and is refused if it can't.
import sockets { FakeSignals }
import system { FakeStdin, FakeStdout }
import tasks
import /src/devices { Devices }
import /src/fake_kilns { FakeKilns }
import /src/glass { Glass }
import /src/samples { Step, climb, day, fuse, fusing_glass, piece_line, request_line }
import ./helpers/adding { Piece, ask_for_piece, with_pieces }
import ./helpers/drawn { Batch, GreedyPeak, SoakMinutes, StartupSeconds }
import ./helpers/judging { cooled_safely, expect_held, was_annealed }
import ./helpers/printed {
  expect_at, expect_left, first_line_with, missed_soak, output, story_of, time_of,
}
import ./helpers/rig {
  ask_to_fire, fire, fire_calmly, fire_during, limit, run_within, sleep, trio, unsoaked_glass,
}
import ./helpers/trouble { Mishap, no_answer }

with Devices = FakeKilns.new(limit, trio),
  Stdin = FakeStdin.new(""),
  Stdout, Console = FakeStdout.new(),
  Signals = FakeSignals.new()

test "a stop ten minutes after the last piece holds the load for the other fifty" {
  ask_to_fire(day)
  Signals.after(490m, :term)
  minutes: List<Int> = if each(false, true) { [300, 470, 480] } else { [480] }
  with_pieces(minutes.map(minute => Piece { at: 1m * minute }), fire_calmly)
  expect_held(50, from_minute: 490)
  expect_left("brought down early", 371, minute: 620)
}

test "a piece that has had its soak doesn't delay a stop" {
  ask_to_fire(day)
  Signals.after(490m, :term)
  with_pieces([Piece { at: 300m }], fire_calmly)
  expect was_annealed(0) and not output().contains("annealing at")
  expect_left("brought down early", 371, minute: 570)
}

test "a late piece is held for after its program has ended on time" {
  ask_to_fire(day)
  with_pieces([Piece { at: 660m }], fire_calmly)
  expect_at(683, "a: coming down")
  expect_held(37, from_minute: 683)
  expect_left("finished", 371, minute: 800)
}

test "a load on its way down is warmed back for a piece, and then carries on" {
  (program, holds) = each((fuse, 1), (climb, 2))
  ask_to_fire(program)
  with_pieces([Piece { at: 434m }], fire_calmly)
  expect was_annealed(0) and Devices.kilns[0].worst_rush < 5.0
  lines = output().lines().filter(line => line.contains("annealing at"))
  expect lines.size == holds and lines[holds - 1].ends_with("a: annealing at 482 C for 60 min")
  expect_at(460, lines[holds - 1])
  expect_left("finished", 371, minute: 600)
}

test "a load that's resting or climbing below its range is warmed for a piece, and then resumes" {
  // The last segment begins at 400 degrees, after 259 minutes. The piece goes in an hour later.
  cases: List<(Step, Int, Int)> = [((83, 400, 240), 374, 673), ((20, 440, 120), 486, 792)]
  (last, held_minute, end_minute) = each(cases)
  ask_to_fire([(333, 482, 60), (83, 400, 57), last])
  with_pieces([Piece { at: 319m }], fire_calmly)
  expect_held(60, from_minute: held_minute)
  expect_at(end_minute, "a: coming down")
}

test "a day that's spent just below the annealing point isn't held up by a piece" {
  ask_to_fire([(333, 478, 600)])
  with_pieces([Piece { at: 300m }], fire_calmly)
  expect was_annealed(0) and not output().contains("annealing at")
  expect_at(683, "a: coming down")
}

test "a piece that goes in above the range shares the soak that's to come" {
  ask_to_fire(fuse)
  with_pieces([Piece { at: 235m }], fire_calmly)
  expect was_annealed(0)
  expect_left("finished", 371, minute: 484)
}

test "after a stop, a piece that's too cold for half an hour misses its soak" {
  ask_to_fire(fuse)
  ask_for_piece(464m)
  Signals.after(465m, :term)
  fire_during(() => {
    while not output().contains(missed_soak) { sleep(5s) }
    expect (Devices.kilns[0].celsius - 441.0).abs() < 3.0
  })

  expect_at(495, missed_soak)
  expect_left("brought down early", 371, minute: 545)
  expect output().count("ALARM") == 1 and cooled_safely(0)
}

// Follows kiln a from a piece until it's warm enough to soak. It has to be warmed at once, at 83
// degrees an hour.
fn expect_warmed_back(piece_after: Duration) {
  sleep(piece_after + 100ms)
  if not output().contains("a: piece added") { return }
  Devices.catch_up()
  var expected = Devices.kilns[0].celsius
  while expected < 472.0 {
    expect (Devices.kilns[0].celsius - expected).abs() < 5.0
    sleep(1m)
    expected += 83.0 / 60.0
  }
}

test "a load that lags behind a falling segment is warmed back from where it is" {
  ask_to_fire(fuse + [(300, 50, 0)])
  _ = tasks.all(
    () => with_pieces([Piece { at: 534m }], fire_calmly),
    () => expect_warmed_back(piece_after: 534m),
  )

  expect_held(60, from_minute: 664)
}

test "a stop doesn't cost a piece its soak, in a load that lags behind a falling segment" {
  Devices.kilns[0].kiln.heat_loss = 10
  ask_to_fire([(333, 482, 60), (83, 371, 0)])
  Signals.after(185m, :term)
  with_pieces([Piece { at: 184m }], () => fire([Devices.kilns[0].kiln]))
  expect_held(60, from_minute: 200)
  expect not output().contains("ALARM")
}

type TightLoss = Int where 5 <= it <= 30
type FallRate = Int where 83 <= it <= 300
type FallingMinute = Int where 160 <= it <= 300
type LastCelsius = Int where 50 <= it <= 371

test "any load is warmed back at once for a piece, however far it lags behind its program" (
  heat_loss: TightLoss,
  last: (FallRate, LastCelsius, SoakMinutes)?,
  minute: FallingMinute,
) {
  set_time_limit(120s)
  Devices.kilns[0].kiln.heat_loss = heat_loss
  var program: List<Step> = [(333, 482, 60), (83, 371, 0)]
  if last is some((rate, to, minutes)) { program.push((rate, to, u32(minutes))) }
  ask_to_fire(program)
  ask_for_piece(1m * minute)
  _ = tasks.all(() => fire([Devices.kilns[0].kiln]), () => expect_warmed_back(1m * minute))
  expect not output().contains("ALARM") and cooled_safely(0)
}

test "a new firing waits for the turns that a piece has taken back" {
  ask_to_fire(fuse)
  ask_for_piece(434m)
  Stdin.after(435m, "{request_line("b", 600, [(600, 1400, 60)])}\n")
  fire(trio[..2])
  expect_at(539, "b: started")
  expect_left("finished", 371, minute: 600)
  expect not output().contains("ALARM") and cooled_safely(0)
}

type Additions = List<Addition> where 1 <= it.size <= 4

// A piece goes into a kiln, in the first eight and a half hours.
data Addition { kiln: KilnNumber, at: u8, seconds: StartupSeconds }

type KilnNumber = Int where 0 <= it <= 2

fn Addition.piece(self) -> Piece { Piece { at: 1m + 2m * @at + 1s * @seconds, kiln: @kiln } }

test "any pieces in three loads that share the power are annealed, and harm no other load" (
  batches: [Batch; 3],
  additions: Additions,
  stop_at: u8?,
) {
  set_time_limit(120s)
  for kiln, batch in batches { batch.ask(kiln) }
  if stop_at is some(at) { Signals.after(3s + 2m * at, :term) }
  with_pieces(additions.map(addition => addition.piece()), () => fire(), may_be_refused: true)

  // Only a stop can leave too little time to warm a load back.
  expect output().count("ALARM") == if stop_at is none { 0 } else { output().count("missed its") }
  expect stop_at is not none or output().count(": finished") == 3
  for kiln, batch in batches {
    name = trio[kiln].name
    expect cooled_safely(kiln)
    if output().contains("{name}: piece added") {
      expect batch.had_soak(kiln) or output().contains("{name}: ALARM")
    } else {
      expect batch.had_soak(kiln) and not output().contains("{name}: ALARM")
    }
  }
}

test "a piece never starves a firing that has taken every spare turn" (
  batch: Batch,
  additions: Additions,
  peak: GreedyPeak,
) {
  set_time_limit(120s)
  batch.ask(0)
  Devices.kilns[1].safe_cooling = 300.0
  Stdin.after(1m, "{request_line("b", 300, [(600, peak, 60)])}\n")
  pieces = additions.map(addition => Piece { ..addition.piece(), kiln: 0 })
  with_pieces(pieces, () => fire(trio[..2]), may_be_refused: true)
  expect output().count(": finished") == 2 and not output().contains("ALARM")
  expect batch.had_soak(0) and cooled_safely(0) and cooled_safely(1)
}

test "whatever fails, a piece has had its soak or an alarm says that it hasn't" (
  batch: Batch,
  addition: Addition,
  mishap: Mishap,
  stop_after: u8,
) {
  set_time_limit(120s)
  batch.ask(0)
  piece = Piece { ..addition.piece(), kiln: 0 }
  Signals.after(piece.at + 1s + 1m * stop_after, :term)
  _ = tasks.all(
    () => with_pieces([piece], () => { _ = run_within(48h) }, may_be_refused: true),
    () => mishap.happen(),
  )

  if output().cut_text("a: piece added").1 is some(since) {
    expect Devices.kilns[0].annealed_minutes >= F64(batch.soak_minutes)
      or since.contains(missed_soak)
  }
}

// Fires kilns a and c alike, but for a line at this minute, which has to be refused for this reason
// and to make no difference.
fn expect_refused(line: Str, minute: Int, why: Str, program: [Step], glass: Glass = fusing_glass) {
  for kiln in [0, 2] { ask_to_fire(program, glass, kiln, after: 1s) }
  Stdin.after(1m * minute, "{line}\n")
  fire()
  number = if minute == 0 { 1 } else { 3 }
  expect first_line_with("line {number} refused: ").contains(why)
  expect story_of("a") == story_of("c") and Devices.kilns[0].peak == Devices.kilns[2].peak
  expect Devices.kilns[0].annealed_minutes == Devices.kilns[2].annealed_minutes
}

test "a piece is refused unless a running load has come to owe a soak" {
  (minute, why) = each(
    (0, "a has no firing running"),
    (75, "a hasn't reached its annealing temperature"),
    (500, "a has no firing running"),
  )

  expect_refused(piece_line("a"), minute, why, fuse)
}

test "a piece is refused if its load has no annealing soak" {
  glass = each(Glass { safe_cooling: 83 }, unsoaked_glass)
  expect_refused(piece_line("a"), 660, "a has no annealing soak", day, glass)
}

test "a piece is refused if its load is being brought down early" {
  _ = tasks.all(
    () => expect_refused(piece_line("a"), 240, "a is being brought down early", day),
    () => {
      sleep(200m)
      for kiln in [0, 2] { Devices.kilns[kiln].wrong_reading = no_answer }
    },
  )
}

test "a piece is refused after a stop" {
  Signals.after(490m, :term)
  expect_refused(piece_line("a"), 500, "the worker is stopping", day)
}

test "a line that isn't quite a piece is refused" {
  (line, why) = each(
    (`{"kiln": "a", "piece_added": false}`, "piece_added"),
    (`{"kiln": "a", "piece_added": 1}`, "piece_added"),
    (`{"kiln": "a", "piece_added": true, "program": []}`, "the name at column 36 isn't allowed"),
    (`{"kiln": "z", "piece_added": true}`, `there's no kiln named "z"`),
    (`{"kiln": "a", "safe_cooling": 83, "program": []}`, "a already has a firing"),
  )

  expect_refused(line, 660, why, day)
}

test "a piece is only refused for want of power if a new firing has taken the turns that it needs" {
  // Annealing needs 13 turns. Kiln b needs 37 or 38, and starts as soon as a leaves it those.
  (peak, is_taken) = each((1360, false), (1400, true))
  ask_to_fire(fuse)
  Stdin.after(1h, "{request_line("b", 600, [(600, peak, 60)])}\n")
  ask_for_piece(434m)
  fire(trio[..2])
  expect time_of("b: started") - time_of("a: accepted") < 434m
  expect output().contains("a: piece added") == not is_taken
  expect output().contains("line 3 refused: a can't be warmed back without starving") == is_taken

  // With only its booked turns, it's warmed back an hour later than it would be alone.
  expect_left("finished", 371, minute: if is_taken { 484 } else { 661 })
  expect output().contains("b: finished") and not output().contains("ALARM") and cooled_safely(0)
}
