// The worker's input, and Ctrl-Z.
import sockets { FakeSignals }
import system { FakeStdin, FakeStdout }
import tasks
import /src/devices { Devices }
import /src/fake_kilns { FakeKilns }
import /src/worker
import ./helpers/printed { output, time_of }
import ./helpers/rig { ask, fire, limit, run_worker, sleep, trio }

with Devices = FakeKilns.new(limit, trio),
  Stdin = FakeStdin.new(""),
  Stdout, Console = FakeStdout.new(),
  Signals = FakeSignals.new()

test "bad lines are refused, and the rest still run" {
  Stdin.after(0s, "oops\n\n{"x".repeat(1_048_576 + 1)}\n")
  ask("a", 100, after: 1s)
  ask("a", 100, after: 2s)
  fire()
  expect output().contains("line 1 refused") and not output().contains("line 2")
  expect output().contains("line 3 refused: it's over 1048576 bytes")
  expect output().contains("line 5 refused: a already has a firing")
  expect output().contains("a: finished")
}

test "whenever the input fails, the firings so far finish, and the ending isn't clean" {
  asked = each(0..=3)
  reason = each(system.FsError.is_folder, :denied, :other)
  Stdin.stays_open = true
  for kiln in trio[..asked] { ask(kiln.name, 100) }
  Stdin.after(2m, "\n")
  (ending, _) = tasks.all(
    () => run_worker(),
    () => {
      sleep(1m)
      Stdin.read_into.answer_next(:failed(reason))
    },
  )

  expect ending.input_error is some(why) and why.starts_with("standard input: ")
  expect ending.heaters_on.is_empty()
  expect output().count(": finished") == asked and not output().contains("refused")
}

test "Ctrl-Z doesn't interrupt a firing" {
  ask("a", 100)
  Signals.after(5m, :tstp)
  fire()
  expect output().contains("a: finished")
}

test "input that the shell takes back at Ctrl-Z is given up at once, unless it had ended" {
  is_open = each(false, true)
  ask("a", 100)
  if is_open { ask("c", 100, after: 5m + 1s) }
  for time in [5m, 6m] { Signals.after(time, :tstp) }
  ending = worker.run(limit, trio, 10s, may_lose_terminal: true)
  expect output().contains("a: finished") and not output().contains("c: ")
  expect (ending.input_error is not none) == is_open
  expect output().count("no more input") == if is_open { 1 } else { 0 }
  if is_open {
    expect time_of("no more input") - time_of("a: accepted") == 5m
  }
}
