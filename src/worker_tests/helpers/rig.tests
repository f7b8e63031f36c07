// Runs the whole worker, and plays its thermometers, switches, input and clock. Kiln a is the one
// that a helper means, unless it's told another.
import sockets { FakeSignals }
import system { FakeStdin, FakeStdout }
import tasks
import /src/devices { Devices }
import /src/fake_kilns { FakeKilns }
import /src/glass { Anneal, Glass }
import /src/kiln { Kiln }
import /src/samples { Step, fusing_glass, fusing_range, request_line, sample_kiln }
import /src/units { Celsius }
import /src/worker { Ending }
import ./judging { cooled_safely }
import ./printed { expect_estimates_marked, output }

with Devices = FakeKilns.new(limit, trio),
  Stdin = FakeStdin.new(""),
  Stdout, Console = FakeStdout.new(),
  Signals = FakeSignals.new()

// Only c can be on beside another.
pub const limit = 10_000

pub const trio: List<Kiln> = [
  sample_kiln("a", 6000),
  sample_kiln("b", 5000),
  sample_kiln("c", 4000),
]

pub const only_a: List<Kiln> = [trio[0]]

// The worker is told that it has these kilns, whatever the pretend ones are really like.
pub fn run_worker(kilns: [Kiln] = trio) -> Ending {
  worker.run(limit, kilns, 1s * kilns[0].turn_seconds)
}

// Returns none if the worker was still running after this long.
pub fn run_for(time: Duration, kilns: [Kiln]) -> Ending? {
  if tasks.within(time, () => run_worker(kilns)) is :whole(ending) { ending } else { none }
}

pub fn run_within(time: Duration, kilns: [Kiln] = only_a) -> Ending {
  run_for(time, kilns) else panic("the worker hadn't ended after {time}")
}

// The worker has to end by itself, with its heaters off.
pub fn fire_within(time: Duration, kilns: [Kiln] = only_a) {
  expect run_within(time, kilns).heaters_on.is_empty()
  expect_estimates_marked()
}

// Runs the worker to a clean end, and then leaves the kilns to cool.
pub fn fire(kilns: [Kiln] = trio) {
  expect run_worker(kilns) == Ending { heaters_on: [], was_output_lost: false }
  expect Devices.kilns.all(fake => not fake.is_on)
  expect_estimates_marked()
  leave_to_cool()
}

// Runs the worker while `trouble` happens to its kilns.
pub fn fire_during(trouble: concurrent fn()) { _ = tasks.all(() => fire(), trouble) }

// Fires kiln a alone, which has to cool safely with no alarm.
pub fn fire_calmly() {
  fire(only_a)
  expect cooled_safely(0) and not output().contains("ALARM")
}

// Fires kiln a alone, with the turn and the figures that its pretend kiln has.
pub fn fire_alone() { fire_within(48h, [Devices.kilns[0].kiln]) }

pub fn leave_to_cool() {
  for _ in 0..30 {
    _ = tasks.sleep(10m)
    Devices.catch_up()
  }
}

pub fn sleep(span: Duration) { _ = tasks.sleep(span) }

// Heats to a peak, soaks for half an hour, and anneals through 30 degrees.
pub fn ask(name: Str, peak: Celsius, after: Duration = 0s) {
  line = request_line(name, 60, [(400, peak, 30), (40, peak - 30, 0)])
  Stdin.after(after, "{line}\n")
}

// Soaks for an hour at 516 degrees, and anneals down to 370.
pub fn ask_to_anneal(name: Str) {
  Stdin.after(0s, "{request_line(name, 60, [(200, 516, 60), (30, 370, 0)])}\n")
}

// Waits until kiln a has annealed down to this temperature.
pub fn wait_for_fall_to(celsius: F64) {
  while not output().contains("a: ramping to 370") { sleep(1m) }
  while Devices.kilns[0].celsius > celsius { sleep(5s) }
}

// Loads a kiln with glass that has an annealing range, which it's then judged by.
pub fn ask_to_fire(
  program: [Step],
  glass: Glass = fusing_glass,
  kiln: Size = 0,
  after: Duration = 0s,
) {
  Devices.kilns[kiln].safe_cooling = F64(glass.safe_cooling)
  Devices.kilns[kiln].anneal = glass.anneal
  line = request_line(Devices.kilns[kiln].kiln.name, glass.safe_cooling, program, glass.anneal)
  Stdin.after(after, "{line}\n")
}

pub const unsoaked_glass = Glass {
  ..fusing_glass,
  anneal: Anneal { ..fusing_range, soak_minutes: 0 },
}
