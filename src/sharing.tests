const cold = Bid { watts: 6000, wants_heat: true }
const warm = Bid { watts: 6000, wants_heat: false }

test "a booked kiln comes before a needier one" {
  expect share(10_000, [Bid { ..cold, overcooling: 9 }, Bid { ..cold, is_booked: true }])
    == [false, true]
}

test "a booked turn that isn't wanted goes to another kiln" {
  expect share(10_000, [cold, Bid { ..warm, is_booked: true }]) == [true, false]
}

test "spare power goes to a load that's cooling too quickly, and then to the longest wait" {
  recent = Bid { ..cold, last_turn: 5 }
  expect share(10_000, [recent, cold]) == [false, true]
  expect share(10_000, [cold, Bid { ..recent, overcooling: 1 }]) == [false, true]
}

test "a stuck heater's power isn't given to another" {
  stuck = Bid { ..warm, is_stuck: true }
  expect share(10_000, [stuck, cold, Bid { ..cold, watts: 4000 }]) == [false, false, true]
}

test "spare power is never overspent, nor left idle when a kiln could use it" (
  limit: Watts,
  bids: List<Bid>,
) {
  heated = share(limit, bids)
  var drawn = 0, was_shared = false
  for kiln, bid in bids {
    if heated[kiln] or bid.is_stuck { drawn += bid.watts }
    if heated[kiln] and not bid.is_stuck and not bid.is_booked { was_shared = true }
  }

  expect drawn <= limit or not was_shared
  for kiln, bid in bids {
    if bid.wants_heat and not heated[kiln] { expect drawn + bid.watts > limit }
  }
}
