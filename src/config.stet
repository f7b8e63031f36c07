// The studio file, which gives the power limit and describes each kiln.
import json { Json }
import settings
import system
import ./kiln { Kiln }
import ./units { Celsius, LossRate, Rate, TurnSeconds, Watts }

pub data StudioFile is Json {
  limit_watts: Watts,
  room: Celsius = 20,
  turn_seconds: TurnSeconds = 10,
  kilns: List<KilnEntry>,
}

pub data KilnEntry is Json {
  name: Name,
  watts: Watts,
  heating: Rate,
  heat_loss: LossRate,
  thermometer: system.Setting,
  switch: system.Setting,
}

type Name = Text
  where not it.is_blank() and not it.chars.any(c => c.is_unsafe_to_print()),
    "must be printable, and not blank"

// Where to reach one kiln's devices.
pub data Wiring { thermometer: settings.Peer, switch: settings.Peer }

// A kiln is known everywhere by its position in these lists.
pub data Config { limit: Watts, turn: Duration, kilns: List<Kiln>, wiring: List<Wiring> }

pub data Invalid { reason: Text }

pub fn check(file: StudioFile) -> Config {
  if file.kilns.is_empty() { fail Invalid { reason: "there are no kilns" } }

  var kilns = List<Kiln>(), wiring = List<Wiring>()
  var names = Set<Text>(), switches = Set<Text>(), thermometers = Set<Text>()
  for entry in file.kilns {
    KilnEntry { name, watts, heating, heat_loss, thermometer, switch } = entry
    if not names.add(name) { fail Invalid { reason: "two kilns are named {name}" } }
    if watts > file.limit_watts { fail Invalid { reason: "{name} alone draws over the limit" } }
    if not switches.add(switch) { fail Invalid { reason: "{name} has another kiln's switch" } }
    if not thermometers.add(thermometer) {
      fail Invalid { reason: "{name} has another kiln's thermometer" }
    }

    kilns.push(Kiln {
      name,
      watts,
      heating,
      heat_loss,
      room: file.room,
      turn_seconds: file.turn_seconds,
    })

    wiring.push(Wiring { thermometer: address(thermometer), switch: address(switch) })
  }

  Config { limit: file.limit_watts, turn: Duration.from_seconds(file.turn_seconds), kilns, wiring }
}

fn address(setting: system.Setting) -> settings.Peer {
  settings.parse_peer(setting) else fail Invalid { reason: "{setting} isn't a HOST:PORT" }
}
