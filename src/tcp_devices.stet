// Reaches the devices over TCP. Each exchange is one line each way, on a connection of its own, so
// a late answer can't be taken for the next one.
import error
import net
import settings
import streams
import ./config { Wiring }
import ./devices { Devices }
import ./panel { Order, Report }
import ./units { Temperature, degree }

const max_answer_bytes = 256

// This leaves room to count on from any number that a switch reports.
const max_order_number = 1_000_000_000_000_000_000

pub data TcpDevices { wiring: List<Wiring> }

// Whatever went wrong, the worker does the same: it tries again, and then raises an alarm.
pub TcpDevices is Devices {
  fn read_thermometer(self, kiln: Size) -> Devices.read_thermometer {
    answer = exchange(@wiring[kiln].thermometer, "READ") catch _ { return :no_answer }
    if parse_reading(answer) is some(temperature) { :reading(temperature) } else { :no_answer }
  }

  fn set_switch(self, kiln: Size, order: Order) -> Devices.set_switch {
    line = "{if order.is_on { "ON" } else { "OFF" }} {order.number}"
    answer = exchange(@wiring[kiln].switch, line) catch _ { return :no_answer }
    if parse_report(answer) is some(report) { :reported(report) } else { :no_answer }
  }
}

fn exchange(device: settings.Peer, line: Str) -> Text {
  connection = net.connect(device.host, device.port)
  connection.add("{line}\n")
  var lines = streams.LineReader.new_fail_fast(max_answer_bytes)
  if not connection.next_line(edit lines) { fail error.other("the device hung up") }
  lines.line().trim().utf8_lossy()
}

fn parse_reading(answer: Str) -> Temperature? {
  celsius = try answer.to_float()
  Temperature.of(try (celsius * F64(degree)).round().to_int())
}

fn parse_report(answer: Str) -> Report? {
  (state, some(digits)) = answer.cut(' ') else return none
  number = try digits.to_int()
  if number < 0 or number > max_order_number { return none }
  match state {
    "ON" => Report { number, is_on: true }
    "OFF" => Report { number, is_on: false }
    else => none
  }
}

test parse_reading {
  "520"          => 1_872_000
  "-3.25"        => -11_700
  "2000.1"       => none
  "1e300"        => none
  "nan"          => none
  "OPEN CIRCUIT" => none
  ""             => none
}

test parse_report {
  "ON 17"                   => Report { number: 17, is_on: true }
  "OFF 0"                   => Report { number: 0, is_on: false }
  "OFF"                     => none
  "OFF -1"                  => none
  "OFF 9223372036854775807" => none
  "BUSY 17"                 => none
}
