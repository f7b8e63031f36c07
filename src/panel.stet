// The electrical panel: which heaters count as on, and so which others may be switched on. Every
// order to a switch comes from here, whatever the scheduler wants.
must only panic explicitly

import ./units { Watts }

// An order to a switch. A switch ignores one whose number isn't above all that it has seen, so an
// "on" that was held up on the way can't undo a later "off".
pub type Order { pub readonly number: Int, pub readonly is_on: Bool }

// A switch's answer: its state, and the highest order number that it has seen.
pub data Report { number: Int, is_on: Bool }

pub data Heater { watts: Watts, counts_as_on: Bool, last_order: Int }

pub type Panel { pub readonly limit: Watts, pub readonly heaters: List<Heater> }

// The most that these heaters may be drawing.
pub spec fn worst_draw(heaters: [Heater]) -> Int {
  heaters.sum(heater => if heater.counts_as_on { heater.watts } else { 0 })
}

// Orders are numbered from just above `last_order`.
pub fn Panel.new(limit: Watts, draws: [Watts], last_order: Int) -> Panel {
  // An earlier run may have left any heater on.
  claim every heater in result.heaters { heater.counts_as_on }
  claim result.limit == limit and result.heaters.size == draws.size
  claim every kiln, watts in draws { result.heaters[kiln].watts == watts }

  Panel { limit, heaters: draws.map(watts => Heater { watts, counts_as_on: true, last_order }) }
}

pub fn Panel.counts_as_on(self, kiln: Size) -> Bool {
  require kiln < @heaters.size

  @heaters[kiln].counts_as_on
}

// Whether this heater fits under the limit, beside all the others that count as on.
pub fn Panel.has_room_for(self, kiln: Size) -> Bool {
  require kiln < @heaters.size

  drawn = @heaters.sum(heater => if heater.counts_as_on { i128(heater.watts) } else { 0 })
  drawn + (if @counts_as_on(kiln) { 0 } else { @heaters[kiln].watts }) <= @limit
}

// Makes the next order for a kiln's switch, which is "on" if that's wanted and there's room.
pub fn Panel.order(edit self, kiln: Size, wants_heat: Bool) -> Order {
  require kiln < @heaters.size
  claim result.is_on == (wants_heat and (old self).has_room_for(kiln))
  claim if result.is_on { worst_draw(@heaters) <= @limit }
  claim @limit == old @limit and @heaters.size == old @heaters.size

  // The heater counts as on from before the order is sent, and an order never counts one as off.
  claim @heaters[kiln] == Heater {
    watts: (old @heaters)[kiln].watts,
    counts_as_on: result.is_on or (old self).counts_as_on(kiln),
    last_order: result.number,
  }

  claim result.number > (old @heaters)[kiln].last_order
  claim every other, heater in @heaters { other == kiln or heater == (old @heaters)[other] }

  is_on = wants_heat and @has_room_for(kiln)
  edit heater = @heaters[kiln]
  heater.last_order += 1
  if is_on { heater.counts_as_on = true }
  Order { number: heater.last_order, is_on }
}

// Takes in a switch's answer.
pub fn Panel.hear(edit self, kiln: Size, report: Report) {
  require kiln < @heaters.size
  claim @limit == old @limit and @heaters.size == old @heaters.size

  // Only an "off" that no order still on its way can overturn counts.
  claim @counts_as_on(kiln)
    == (report.is_on
      or ((old self).counts_as_on(kiln) and report.number < (old @heaters)[kiln].last_order))
  claim @heaters[kiln].last_order >= (old @heaters)[kiln].last_order
  claim @heaters[kiln].watts == (old @heaters)[kiln].watts
  claim every other, heater in @heaters { other == kiln or heater == (old @heaters)[other] }

  edit heater = @heaters[kiln]
  if report.is_on { heater.counts_as_on = true }
  if report.number >= heater.last_order {
    heater.counts_as_on = report.is_on

    // A switch that has seen an earlier run's higher numbers would ignore ours until they caught
    // up.
    heater.last_order = report.number
  }
}
