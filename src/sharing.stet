// Who is heated in one turn. Booked kilns come first, and the power that they leave is shared out.
must only panic explicitly

import ./units { Watts }

// One kiln's case for this turn.
pub data Bid {
  watts: Watts,
  wants_heat: Bool,
  is_booked: Bool = false,
  // Its heater may be on, and its switch can't be relied on to change that.
  is_stuck: Bool = false,
  overcooling: Size = 0,  // how far its load has fallen below what its safe rate allows
  last_turn: Int = 0,     // when it was last given a turn
}

// Says for each kiln whether it's to be heated.
pub fn share(limit: Watts, bids: [Bid]) -> List<Bool> {
  claim result.size == bids.size

  // Nobody can take a booked turn from a kiln that wants it.
  claim every kiln, bid in bids {
    if bid.is_booked and bid.wants_heat { result[kiln] }
  }

  claim every kiln, bid in bids {
    if result[kiln] { bid.wants_heat }
  }

  var heated = bids.map(bid => bid.wants_heat and takes_power_first(bid))
  var spare = limit - bids.sum(bid => if takes_power_first(bid) { i128(bid.watts) } else { 0 })

  // A load that's cooling too quickly goes first, and otherwise whoever has waited longest.
  var order = List.filled_by(bids.size, kiln => kiln)
  order.sort_by(kiln => (-bids[kiln].overcooling, bids[kiln].last_turn))
  for kiln in order {
    bid = bids[kiln]
    if bid.wants_heat and not heated[kiln] and bid.watts <= spare {
      heated[kiln] = true
      spare -= bid.watts
    }
  }

  heated
}

// A stuck heater's power is set aside whether or not its load wants it.
fn takes_power_first(bid: Bid) -> Bool { bid.is_stuck or (bid.is_booked and bid.wants_heat) }
