// Values that several modules' tests share.
import ./kiln { Kiln }
import ./units { Watts }

// At 520 degrees it loses 150 an hour, so it needs its heater for a quarter of the time.
pub fn sample_kiln(name: Str = "a", watts: Watts = 6000) -> Kiln {
  Kiln { name, watts, heating: 600, heat_loss: 30, room: 20, turn_seconds: 10 }
}
