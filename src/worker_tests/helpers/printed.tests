// What the worker printed.
import system { FakeStdout }
import time

with Stdout, Console = FakeStdout.new()

pub fn output() -> Text { Stdout.out.utf8_lossy() }

// Every temperature that didn't come from a request is called an estimate just while its
// thermometer's alarm is on.
pub fn expect_estimates_marked() {
  var blind = Set<Text>()
  for line in output().lines() {
    [_, kiln, ..] = line.words().list() else continue
    if line.contains("ALARM: the thermometer") { _ = blind.add(kiln) }
    if line.contains("alarm over: the thermometer") { _ = blind.swap_remove(kiln) }
    is_goal = line.contains("ramping to") or line.contains("annealing at")
    if line.words().has("C") and not is_goal {
      expect line.contains("an estimated") == blind.has(kiln)
    }
  }
}

pub fn first_line_with(words: Str) -> Text {
  output().lines().first_where(line => line.contains(words)) else panic("no {words} in {output()}")
}

pub fn time_of(words: Str) -> Moment {
  time.parse(first_line_with(words).cut(' ').0) else panic("each line begins with its time")
}

// The temperature that comes after these words in the output.
pub fn celsius_after(words: Str) -> Int {
  rest = first_line_with(words).cut_text(words).1 else ""
  rest.trim_prefix(" an estimated").trim_suffix(" C").trim().to_int()
    else panic("no temperature after {words}")
}

// What was said of one kiln, up to the end of its firing.
pub fn story_of(name: Str) -> List<Text> {
  lines = output().lines().filter(line => line.contains(" {name}: "))
  end = lines.find_where(line => line.contains("left to cool")) else panic("the firing has ended")
  lines[..end + 1].map(line => line.replace(" {name}: ", " "))
}

pub fn expect_at(minute: Int, words: Str) {
  expect (time_of(words) - time_of("a: accepted") - 1m * minute).abs() <= 3m
}

pub fn expect_left(outcome: Str, celsius: Int, minute: Int) {
  words = "a: {outcome}, and left to cool from"
  expect_at(minute, words)
  expect (celsius_after(words) - celsius).abs() <= 3
}

pub const thermometer_alarm = "a: ALARM: the thermometer"
pub const thermometer_all_clear = "a: alarm over: the thermometer"
pub const slow_alarm = "a: ALARM: the kiln is heating far too slowly"
pub const missed_soak = "a: ALARM: the load missed its annealing soak"

pub fn is_believed() -> Bool {
  output().count(thermometer_alarm) == output().count(thermometer_all_clear)
}

pub fn has_soak_alarm() -> Bool {
  output().lines().any(line => line.contains("ALARM") and line.contains("soak"))
}
