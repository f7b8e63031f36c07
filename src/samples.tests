// Values that several modules' tests share.
import json
import ./kiln { Kiln }
import ./request { Request, Segment }
import ./units { Celsius, Rate, Watts }

// At 520 degrees it loses 150 an hour, so it needs its heater for a quarter of the time.
pub fn sample_kiln(name: Str = "a", watts: Watts = 6000) -> Kiln {
  Kiln { name, watts, heating: 600, heat_loss: 30, room: 20, turn_seconds: 10 }
}

// A request, as a line of input. Each segment is a rate, a temperature and minutes of soak.
pub fn request_line(kiln: Str, safe_cooling: Rate, segments: [(Rate, Celsius, u32)]) -> Text {
  program = segments.map(((rate, to, soak_minutes)) => Segment { rate, to, soak_minutes })
  json.encode(Request { kiln, safe_cooling, program })
}
