// A load whose firing has been accepted, and has yet to start.
must only panic explicitly

import ./events { Wait }
import ./firing { Firing }
import ./gauge { Gauge }
import ./health { Health }
import ./kiln { Kiln }
import ./request { Request }

// After a stop, how long a hot load that has yet to start waits for a failed device.
const max_stopped_seconds = 30 * 60

// The lowest ticket has waited longest.
pub data Waiting {
  request: Request,
  ticket: Int,
  reason: Wait? = none,
  stopped_turns: Size? = none,  // how many have begun since the stop, if there has been one
  has_piece: Bool = false,      // whether it came to owe a piece its soak, and then started over
}

// The firing that this would become if it started now.
pub fn Waiting.firing(self, kiln: Kiln, gauge: Gauge) -> Firing {
  var firing = Firing.new(kiln, @request.program, @request.glass(), gauge.temperature)
  if @has_piece { firing.add_piece(kiln, gauge.temperature) }
  firing
}

// Whether the load is already too hot to go without heat.
pub fn Waiting.is_hot(self, kiln: Kiln, gauge: Gauge) -> Bool {
  @request.glass().is_hot(kiln, gauge.temperature)
}

// Whether it's hot by more than the estimate, which takes a silent heater to be on.
fn Waiting.is_known_hot(self, kiln: Kiln, gauge: Gauge) -> Bool {
  was_read_hot = @request.glass().is_hot(kiln, gauge.last_believed)
  @is_hot(kiln, gauge) and (was_read_hot or gauge.is_working())
}

pub fn Waiting.stop(edit self) {
  @request.program.clear()
  if @stopped_turns is none { @stopped_turns = 0 }
}

pub fn Waiting.end_turn(edit self) {
  if edit @stopped_turns is some(turns) { turns += 1 }
}

// After a stop, only a hot load goes on waiting. It waits as long as it takes for power, but not
// for its own devices. The first turn that's counted may begin just after the stop.
pub fn Waiting.is_due_to_drop(self, kiln: Kiln, gauge: Gauge, switch: Health) -> Bool {
  turns = @stopped_turns else return false
  is_overdue = turns > max_stopped_seconds.ceil_div(kiln.turn_seconds)
  has_working_devices = gauge.is_working() and switch.is_working()
  not @is_known_hot(kiln, gauge) or (is_overdue and not has_working_devices)
}
