// Values that several modules' tests share.
import json
import ./glass { Anneal, Glass }
import ./kiln { Kiln }
import ./request { Request, Segment }
import ./units { Celsius, Rate, Watts }

// At 520 degrees it loses 150 an hour, so it needs its heater for a quarter of the time.
pub fn sample_kiln(name: Str = "a", watts: Watts = 6000) -> Kiln {
  Kiln { name, watts, heating: 600, heat_loss: 30, room: 20, turn_seconds: 10 }
}

// A segment's rate, temperature and minutes of soak.
pub type Step = (Rate, Celsius, u32)

// An ordinary full fuse.
pub const fusing_range = Anneal { from: 482, soak_minutes: 60, to: 371, cooling_below: 300 }
pub const fusing_glass = Glass { safe_cooling: 83, anneal: fusing_range }
pub const climb: List<Step> = [(222, 677, 30), (333, 804, 10)]
pub const fuse: List<Step> = climb + [(9999, 482, 60), (83, 371, 0)]

// A glassblower's day at the annealing point.
pub const day: List<Step> = [(333, 482, 600)]

pub fn piece_line(kiln: Str) -> Text { "\{\"kiln\": {json.quote(kiln)}, \"piece_added\": true}" }

// A request, as a line of input.
pub fn request_line(
  kiln: Str,
  safe_cooling: Rate,
  segments: [Step],
  anneal: Anneal? = none,
) -> Text {
  program = segments.map(((rate, to, soak_minutes)) => Segment { rate, to, soak_minutes })
  json.encode(Request { kiln, safe_cooling, program, anneal })
}
