// The tasks that run a studio. Each device has its own, so a silent one delays no other, and so do
// the turns, the requests, the signals and the output. They share only the Studio.
import io
import sockets
import streams
import tasks
import ./devices { Devices, answer_time }
import ./kiln { Kiln }
import ./panel { Panel }
import ./studio { Studio }
import ./units { Watts }

const retry_pause = 500ms

// How long to keep trying a switch that won't confirm "off", once there's nothing else to do.
const last_switch_patience = 10m

// Running out of memory would end the worker with its heaters on.
const max_line_bytes = 1 << 20

shared port Control = Studio {
  submit,
  refuse,
  end_requests,
  lose_input,
  give_up_input,
  why_input_was_lost,
  stop,
  is_finished,
  heaters_on,
  hear_thermometer,
  may_heat,
  next_order,
  hear_switch,
  take_turn,
  has_events,
  take_events,
}

// Counts the times that every switch has been due to have its order repeated.
type Rounds { count: Int = 0 }

fn Rounds.begin(edit self) { @count += 1 }

fn Rounds.latest(self) -> Int { @count }

shared port Repeats = Rounds { begin, latest }

const power_changed = tasks.Notify.new()
const events_changed = tasks.Notify.new()

pub data Ending { heaters_on: List<Text>, was_output_lost: Bool, input_error: Text? = none }

// Returns once every load is down, and no more can come. `may_lose_terminal` says that the input is
// a terminal which the shell takes back at Ctrl-Z.
pub fn run(limit: Watts, kilns: [Kiln], turn: Duration, may_lose_terminal: Bool = false) -> Ending {
  claim never uses Devices.set_switch except [tend_switch]
  claim never uses Panel.hear except [Studio.hear_switch]
  claim never uses Control.hear_switch except [tend_switch]

  // It reports what the panel says once no more orders can be made or sent.
  claim last Studio.heaters_on(_) returned names and names == result.heaters_on
  claim after run_kilns(_, _, _, _) returned _ { Studio.heaters_on called }
  claim never uses tend_switch except [run_kilns]

  // Starting from the time puts this run's order numbers above an earlier run's.
  with Control = Studio.new(limit, kilns, last_order: Clock.now().ms()), Repeats = Rounds {} {
    sockets.receive_signals([:int, :term, :hup, :quit, :tstp], signals => {
      was_printed = tasks.cancel_when(
        print_events,
        () => run_kilns(kilns.size, turn, signals, may_lose_terminal),
      )
      Ending {
        heaters_on: Control.heaters_on(),
        was_output_lost: not was_printed,
        input_error: Control.why_input_was_lost(),
      }
    })
  }
}

fn run_kilns(
  kiln_count: Size,
  turn: Duration,
  signals: sockets.SignalQueue,
  may_lose_terminal: Bool,
) {
  tasks.cancel_when(
    () => take_turns(turn),
    () => {
      _ = tasks.all(
        () => tasks.each_index(kiln_count, kiln => tend_switch(kiln, turn)),
        () => tasks.each_index(kiln_count, kiln => tend_thermometer(kiln, turn)),
        () => heed_signals(signals, may_lose_terminal),
        () => tasks.cancel_when(read_requests, wait_for_lost_input),
      )
    },
  )
}

// Programs count turns and not the clock, so a busy machine can slow a ramp but never hurry it.
fn take_turns(turn: Duration) {
  while tasks.sleep(turn / 2) is :woke {
    // Orders are repeated in mid-turn, so that no switch is busy with one when power changes hands.
    Repeats.begin()
    power_changed.wake_all()
    if tasks.sleep(turn / 2) is not :woke { break }

    Control.take_turn()
    announce_power()
    if Control.is_finished() { break }
  }

  _ = power_changed.wait_until(last_switch_patience, () => Control.heaters_on().is_empty())
}

// Sends an order whenever it changes, and repeats it once a turn to check on the switch.
fn tend_switch(kiln: Size, turn: Duration) {
  // A switch only gets the panel's orders for it, and the panel only hears what that switch said.
  claim before Devices.set_switch(to, order) { last Control.next_order(to, _) returned order }
  claim before Control.hear_switch(from, _, answer, _) {
    if answer is some(report) { last Devices.set_switch(from, _) returned :reported(report) }
  }

  while not tasks.is_canceled() {
    order = Control.next_order(kiln, Clock.monotonic())
    answer = if Devices.set_switch(kiln, order) is :reported(report) { some(report) } else { none }
    if tasks.is_canceled() { return }

    went_well = Control.hear_switch(kiln, order, answer, Clock.monotonic())
    announce_power()
    if went_well {
      // The time limit keeps the repeats going once the last turn is over.
      round = Repeats.latest()
      _ = power_changed.wait_until(
        2 * turn,
        () => Control.may_heat(kiln) != order.is_on or Repeats.latest() != round,
      )
    } else {
      _ = tasks.sleep(retry_pause)
    }
  }
}

// Reads twice a turn, so that each turn has a fresh reading.
fn tend_thermometer(kiln: Size, turn: Duration) {
  while not tasks.is_canceled() {
    asked_at = Clock.monotonic()
    answer = Devices.read_thermometer(kiln)
    if tasks.is_canceled() { return }

    // If the worker was held up, the answer that it finds waiting is of a kiln that has moved on.
    now = Clock.monotonic()
    is_fresh = now - asked_at <= answer_time
    reading = if is_fresh and answer is :reading(value) { some(value) } else { none }
    is_believed = Control.hear_thermometer(kiln, reading, now)
    announce_events()
    _ = tasks.sleep(if is_believed { turn / 2 } else { retry_pause })
  }
}

// A second signal changes nothing, since giving up halfway down would crack the glass. Nor does
// Ctrl-Z suspend the worker, which would leave its heaters on. Reading a terminal that the shell
// has taken back would do that too, and can't be caught, so that input is given up.
fn heed_signals(signals: sockets.SignalQueue, may_lose_terminal: Bool) {
  while signals.next() is some(signal) {
    if signal is not :tstp { Control.stop() }
    if signal is :tstp and may_lose_terminal { Control.give_up_input() }
    announce_events()
  }
}

fn wait_for_lost_input() {
  _ = events_changed.wait_until(forever, () => Control.why_input_was_lost() is not none)
}

fn read_requests() {
  var input = io.stdin(), lines = streams.LineReader.new(max_line_bytes)

  // Waiting for the output keeps a flood of requests from piling up answers.
  while tasks.yield_now() and events_changed.wait_until(forever, () => not Control.has_events()) {
    has_line = lines.next(() => input.next()) catch e {
      if tasks.is_canceled() { return }
      match e {
        streams.LineTooLong(_) => {
          Control.refuse(lines.number, :unreadable("it's over {max_line_bytes} bytes"))
          announce_events()
          continue
        }
        io.Error(error) => {
          Control.lose_input(error.unquoted())
          false
        }
      }
    }

    if not has_line { break }
    if not lines.line().trim().is_empty() {
      Control.submit(lines.number, lines.line(), Clock.monotonic())
    }

    announce_events()
  }

  Control.end_requests()
  announce_events()
}

// Prints until it's canceled, and returns whether everything got out. The kilns carry on even if
// nobody is reading.
fn print_events() -> Bool {
  var was_printed = true
  loop {
    _ = events_changed.wait_until(forever, () => Control.has_events())
    if not Control.has_events() { return was_printed }

    now = Moment.from_seconds(Clock.now().seconds())
    text = Control.take_events().map(event => "{now} {event.text()}\n").join("")
    events_changed.wake_all()

    // As a cleanup, the last lines still get out after the cancel.
    as_cleanup(() => io.write_stdout(text) catch _ { was_printed = false })
  }
}

fn announce_power() {
  power_changed.wake_all()
  announce_events()
}

fn announce_events() {
  if Control.has_events() { events_changed.wake_all() }
}
