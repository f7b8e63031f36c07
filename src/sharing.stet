// Who is heated in one turn. Booked kilns come first, and the power that they leave is shared out.
must only panic explicitly

import ./units { Watts }

// One kiln's case for this turn.
pub data Bid {
  watts: Watts,
  wants_heat: Bool,
  is_booked: Bool = false,
  // Its heater may be on, and its switch can't be relied on to change that.
  is_stuck: Bool = false,
  overcooling: Size = 0,  // how far its load has fallen below what its safe rate allows
  last_turn: Int = 0,     // when it was last given a turn
}

// What the heaters draw if these ones are on, and so are any that are stuck.
pub spec fn draw(bids: [Bid], heated: [Bool]) -> Int {
  range_list(0, bids.size)
    .sum(kiln => if heated.get(kiln) == true or bids[kiln].is_stuck { bids[kiln].watts } else { 0 })
}

// What the booked and the stuck heaters draw.
pub spec fn first_draw(bids: [Bid]) -> Int {
  bids.sum(bid => if bid.is_stuck or (bid.is_booked and bid.wants_heat) { bid.watts } else { 0 })
}

// Says for each kiln whether it's to be heated.
pub fn share(limit: Watts, bids: [Bid]) -> List<Bool> {
  claim result.size == bids.size

  // Nobody can take a booked turn from a kiln that wants it.
  claim every kiln, bid in bids {
    if bid.is_booked and bid.wants_heat { result[kiln] }
  }

  claim every kiln, bid in bids {
    if result[kiln] { bid.wants_heat }
  }

  // Sharing out never overspends, so nobody's turn can keep a booked kiln waiting for room.
  claim draw(bids, result) <= max(limit, first_draw(bids))

  var heated = bids.map(bid => bid.wants_heat and takes_power_first(bid))
  var spare = limit - bids.sum(bid => if takes_power_first(bid) { i128(bid.watts) } else { 0 })

  // A load that's cooling too quickly goes first, and otherwise whoever has waited longest.
  var order = List.filled_by(bids.size, kiln => kiln)
  order.sort_by(kiln => (-bids[kiln].overcooling, bids[kiln].last_turn))
  for kiln in order {
    invariant heated.size == bids.size and draw(bids, heated) + spare == limit
    invariant spare >= min(0, limit - first_draw(bids))
    invariant every other, bid in bids {
      if bid.wants_heat and bid.is_stuck { heated[other] }
    }

    bid = bids[kiln]
    if bid.wants_heat and not heated[kiln] and bid.watts <= spare {
      heated[kiln] = true
      spare -= bid.watts
    }
  }

  heated
}

// A stuck heater's power is set aside whether or not its load wants it.
fn takes_power_first(bid: Bid) -> Bool { bid.is_stuck or (bid.is_booked and bid.wants_heat) }
