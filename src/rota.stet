// The rota books each kiln enough turns in every cycle, without any one turn going over the limit.
//
// Adding up average power wouldn't do, because a heater is either on or off. Two 6 kW kilns that
// each need 60% of the time average 7.2 kW, and still can't share 10 kW.
must only panic explicitly

import ./units { Turns, Watts, cycle }

// What one kiln needs in each cycle.
pub data Need { watts: Watts, turns: Turns }

// The slots of the cycle in which one kiln has first call on power.
pub data Booking { watts: Watts, slots: [Bool; cycle] }

pub type Slot = Int where 0 <= it < cycle

pub type Rota { pub readonly limit: Watts, pub readonly bookings: List<Booking> }
  // Everyone who is booked for a slot can be heated at once.
  claim every slot in 0..cycle { booked_watts(@bookings, slot) <= @limit }

pub spec fn booked_watts(bookings: [Booking], slot: Slot) -> Int {
  bookings.sum(booking => if booking.slots[slot] { booking.watts } else { 0 })
}

pub fn Rota.empty(limit: Watts) -> Rota { Rota { limit, bookings: [] } }

pub fn Rota.is_booked(self, kiln: Size, slot: Slot) -> Bool {
  @bookings.get(kiln) is some(booking) and booking.slots[slot]
}

// Books every need, or returns none if it finds no way to. It places the largest heaters first,
// each in the emptiest slots. That can miss a tight fit, and then a firing waits longer than it had
// to.
pub fn plan(limit: Watts, needs: [Need]) -> Rota? {
  claim if result is some(rota) { rota.limit == limit and rota.covers(needs) }

  var bookings = needs.map(need => Booking { watts: need.watts, slots: [false; cycle] })
  var loads = [i128(0); cycle]
  for kiln in List.filled_by(needs.size, kiln => kiln).sorted_by(kiln => -needs[kiln].watts) {
    emptiest = List.filled_by(cycle, slot => slot).sorted_by(slot => loads[slot])
    for slot in emptiest.first_items(needs[kiln].turns) {
      bookings[kiln].slots[slot] = true
      loads[slot] += needs[kiln].watts
    }
  }

  // The packing above only proposes. These two checks decide.
  if not is_within(limit, bookings) { return none }
  rota = Rota { limit, bookings }
  if rota.covers(needs) { rota } else { none }
}

fn is_within(limit: Watts, bookings: [Booking]) -> Bool {
  claim result == every slot in 0..cycle { booked_watts(bookings, slot) <= limit }

  for slot in 0..cycle {
    watts = bookings.sum(booking => if booking.slots[slot] { i128(booking.watts) } else { 0 })
    if watts > limit { return false }
  }

  true
}

// Whether each kiln is booked, at its full draw, for at least as many turns as it needs.
pub fn Rota.covers(self, needs: [Need]) -> Bool {
  @bookings.size == needs.size and every kiln, need in needs {
    @bookings[kiln].watts == need.watts
      and @bookings[kiln].slots.count(is_booked => is_booked) >= need.turns
  }
}

// The slot whose turn comes next. Bookings tend to be runs of neighboring slots, and stepping by
// about the golden ratio scatters any run evenly over the cycle, so no load goes long without heat.
pub fn next_slot(slot: Slot) -> Slot { (slot + 21) % cycle }
