// A request for a firing, and the reasons why one can never run.
must only panic explicitly

import json { Json }
import ./kiln { Kiln }
import ./units { Celsius, Rate, cycle, degree }

// A ramp to a temperature, and then a soak there.
pub data Segment is Json { rate: Rate, to: Celsius, soak_minutes: u32 = 0 }

pub data Request is Json { kiln: Text, safe_cooling: Rate, program: List<Segment> }

// Segments are numbered from 1.
pub type Refusal =
  | unreadable(Text)
  | no_such_kiln(Text)
  | kiln_in_use(Text)
  | below_room(segment: Int)
  | too_hot(segment: Int)
  | cools_too_fast(segment: Int)
  | stopping

pub fn Refusal.reason(self) -> Text {
  match self {
    :unreadable(why) => why
    :no_such_kiln(name) => "there's no kiln named {json.quote(name)}"
    :kiln_in_use(name) => "{name} already has a firing"
    :below_room(segment) => "segment {segment} is colder than the room"
    :too_hot(segment) => "segment {segment} is hotter than the kiln can be sure to hold"
    :cools_too_fast(segment) => "segment {segment} cools faster than safe_cooling"
    :stopping => "the worker is stopping"
  }
}

// An unknown field is refused, since a misspelled soak would otherwise be skipped.
pub fn parse(line: [u8]) -> Request {
  json.decode_strict<Request>(line) catch e { fail Refusal.unreadable("{e}") }
}

// Fails if the program couldn't run safely in this kiln, even with all the power to itself.
pub fn Request.check(self, kiln: Kiln) {
  for index, segment in @program {
    if segment.to < kiln.room { fail Refusal.below_room(index + 1) }
    if kiln.turns_to_hold(segment.to * degree) > cycle { fail Refusal.too_hot(index + 1) }

    // Which way the first ramp goes isn't known until it starts. A Firing slows it if need be.
    is_cooling = index > 0 and segment.to < @program[index - 1].to
    if is_cooling and segment.rate > @safe_cooling { fail Refusal.cools_too_fast(index + 1) }
  }
}
