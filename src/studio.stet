// All of the worker's state and decisions. It reaches no device and reads no clock: the worker's
// tasks tell it what happened, and ask it what to do. A kiln is named by its position.
must only panic explicitly

import ./events { Event, Wait }
import ./forecast
import ./kiln { Kiln, holds }
import ./panel { Order, Panel, Report, worst_draw }
import ./reach { Heat }
import ./request { Refusal, Request }
import ./rota { Need, Rota, Slot }
import ./sharing { Bid }
import ./station { Station }
import ./units { Temperature, Watts, cycle, degree }

pub type Studio {
  stations: List<Station>,
  panel: Panel,
  rota: Rota,
  slot: Slot = 0,
  turn: Int = 0,
  last_turns: Map<Size, Int> = Map(),  // the latest turn that each kiln was given
  tickets_given: Int = 0,
  is_short_of_power: Bool = false,
  is_stopping: Bool = false,
  expects_requests: Bool = true,
  input_error: Text? = none,
  events: List<Event> = [],
} where stations.size == panel.heaters.size
  // The panel counts each heater at its kiln's draw, and the rota is planned for the same limit.
  claim every kiln, station in @stations { @panel.heaters[kiln].watts == station.kiln.watts }
  claim @rota.limit == @panel.limit
  claim @rota.bookings.is_empty()
    or (@rota.bookings.size == @stations.size
      and every kiln, station in @stations { @rota.bookings[kiln].watts == station.kiln.watts })
  claim every method { @panel.limit == old @panel.limit }
  claim every _, turn in @last_turns { turn <= @turn }

  // Every running load stays provided for, unless the alarm for too little power is on.
  claim every method {
    if (old self).keeps_its_word() { @keeps_its_word() }
  }

  // After a stop, no load has a program to follow, even one that's waiting, and that can't be
  // undone.
  claim if @is_stopping {
    every station in @stations { station.is_winding_down() }
  }
  claim every method {
    if old @is_stopping { @is_stopping }
  }

pub fn Studio.new(limit: Watts, kilns: [Kiln], last_order: Int) -> Studio {
  claim result.panel.limit == limit and result.keeps_its_word()

  Studio {
    stations: kilns.map(kiln => Station.new(kiln)),
    panel: Panel.new(limit, kilns.map(kiln => kiln.watts), last_order),
    rota: Rota.empty(limit),
  }
}

// Takes one line of input. An accepted firing starts at a later turn, as soon as that's safe.
pub fn Studio.submit(edit self, line_number: Int, line: [u8], now: MonotonicTime) {
  @accept(line, now) catch refusal { @refuse(line_number, refusal) }
}

pub fn Studio.refuse(edit self, line_number: Int, take refusal: Refusal) {
  @events.push(:refused(line_number, refusal))
}

fn Studio.accept(edit self, line: [u8], now: MonotonicTime) {
  // A refused line changes nothing, and no line leaves a load without its turns.
  claim if fails { identical(self, old self) }
  claim @is_short_of_power == old @is_short_of_power
  claim if (old self).is_in_order() { @is_in_order() }

  if @is_stopping { fail Refusal.stopping }
  match request.parse(line) {
    :firing(asked) => @accept_firing(asked)
    :piece(name) => @accept_piece(name, now)
  }
}

fn Studio.kiln_named(self, name: Str) -> Size {
  @stations.find_where(station => station.kiln.name == name) else fail Refusal.no_such_kiln(name)
}

fn Studio.accept_firing(edit self, take asked: Request) {
  require not @is_stopping
  claim if (old self).is_in_order() { @is_in_order() }

  kiln = @kiln_named(asked.kiln)
  if @stations[kiln].load is not :empty { fail Refusal.kiln_in_use(asked.kiln) }
  asked.check(@stations[kiln].kiln)

  @tickets_given += 1
  @stations[kiln].accept(asked, @tickets_given)
  @collect_news(kiln)
}

fn Studio.accept_piece(edit self, name: Str, now: MonotonicTime) {
  claim if succeeds {
    any station in @stations { station.kiln.name == name and station.has_new_piece() }
  }

  claim if (old self).is_in_order() { @is_in_order() }

  kiln = @kiln_named(name)
  if @stations[kiln].piece_fault() is some(fault) { fail Refusal.bad_piece(name, fault) }
  if not @book_for_piece(kiln) { fail Refusal.bad_piece(name, :no_power) }

  @stations[kiln].add_piece(now)
  @collect_news(kiln)
}

// A load that has cooled has given up turns, and another may be relying on them by now. Returns
// false if it can't have them back.
fn Studio.book_for_piece(edit self, kiln: Size) -> Bool {
  require kiln < @stations.size
  claim identical(self, Studio { ..old self, rota: if result { @rota } else { old @rota } })
  claim if result and (old self).provides_for_all() { @provides_for_all() }
  claim if result
      and (old self).provides_for_all()
      and @stations[kiln].load is :running(running)
      and running.firing.glass.anneal is some(anneal) {
    @can_hold(kiln, anneal.from * degree)
  }

  turns = forecast.for_piece(@stations[kiln]) else return true
  var needs = @needs()
  needs[kiln].turns = max(needs[kiln].turns, turns)
  if not @rota.covers(needs) { @rota = rota.plan(@panel.limit, needs) else return false }
  true
}

// No more requests will come. Those that were accepted still run.
pub fn Studio.end_requests(edit self) { @expects_requests = false }

// The input couldn't be read to its end, which is reported when the worker exits.
pub fn Studio.lose_input(edit self, take why: Text) { @input_error = why }

// The shell has taken the terminal back. That's no loss if the input had already ended.
pub fn Studio.give_up_input(edit self) {
  if not @expects_requests { return }
  @expects_requests = false
  @input_error = "standard input: it was given up at Ctrl-Z"
  @events.push(:input_given_up)
}

pub fn Studio.why_input_was_lost(self) -> Text? { @input_error }

pub fn Studio.stop(edit self) {
  claim @is_stopping

  if not @is_stopping { @events.push(:stopping) }
  for kiln in 0..@stations.size {
    @stations[kiln].stop()
    @collect_news(kiln)
  }

  @is_stopping = true
}

// Whether every load is down, and there'll be no more.
pub fn Studio.is_finished(self) -> Bool {
  claim if result {
    every station in @stations { station.load is :empty }
  }

  @is_closing() and @stations.all(station => station.load is :empty)
}

fn Studio.is_closing(self) -> Bool { @is_stopping or not @expects_requests }

// The names of the kilns whose heaters count as on.
pub fn Studio.heaters_on(self) -> List<Text> {
  claim result.is_empty() == every heater in @panel.heaters { not heater.counts_as_on }

  var names = List<Text>()
  for kiln, station in @stations {
    if @panel.counts_as_on(kiln) { names.push(station.kiln.name) }
  }

  names
}

// Returns false if the thermometer should be tried again.
pub fn Studio.hear_thermometer(
  edit self,
  kiln: Size,
  reading: Temperature?,
  now: MonotonicTime,
) -> Bool {
  require kiln < @stations.size

  is_believed = @stations[kiln].hear_thermometer(now, reading)
  @collect_news(kiln)
  is_believed
}

// Whether this kiln has the turn, and the heaters before it have made way.
pub fn Studio.may_heat(self, kiln: Size) -> Bool {
  require kiln < @stations.size

  @has_turn(kiln) and @panel.has_room_for(kiln)
}

fn Studio.has_turn(self, kiln: Size) -> Bool { @last_turns.get(kiln) == @turn }

// The order to send to this kiln's switch now.
pub fn Studio.next_order(edit self, kiln: Size, now: MonotonicTime) -> Order {
  require kiln < @stations.size
  claim result.is_on == (old self).may_heat(kiln)
  claim if result.is_on { worst_draw(@panel.heaters) <= @panel.limit }

  // The heater counts as on before the order leaves, and no order counts any heater as off.
  claim @panel.heaters[kiln].last_order == result.number
  claim every other, heater in @panel.heaters {
    heater.counts_as_on
      == ((old @panel).heaters[other].counts_as_on or (other == kiln and result.is_on))
  }

  order = @panel.order(kiln, @has_turn(kiln))
  @stations[kiln].order_switch(now, order.is_on)
  order
}

// Takes in the switch's answer to an order, if it gave one. Returns false if it should be tried
// again.
pub fn Studio.hear_switch(
  edit self,
  kiln: Size,
  order: Order,
  answer: Report?,
  now: MonotonicTime,
) -> Bool {
  require kiln < @stations.size
  claim if answer is none { @panel == old @panel }

  // A heater only stops counting as on if its own switch says so, of its latest order.
  claim every other, heater in old @panel.heaters {
    if heater.counts_as_on and not @panel.heaters[other].counts_as_on {
      other == kiln
        and answer is some(report)
        and not report.is_on
        and report.number >= heater.last_order
    }
  }

  if answer is some(report) { @panel.hear(kiln, report) }

  // A switch that says it stayed off, as one may with its door open, can still be relied on.
  went_well =
    answer is some(report) and report.number == order.number and (order.is_on or not report.is_on)

  heat: Heat = if not @panel.counts_as_on(kiln) { :off } else if went_well { :on } else { :unsure }
  @stations[kiln].hear_switch(now, went_well, heat)
  @collect_news(kiln)
  went_well
}

// Ends one turn and begins the next.
pub fn Studio.take_turn(edit self) {
  claim @panel == old @panel
  claim @keeps_its_word()

  // Only a failed device, or a load that has drifted, can leave the studio short of power.
  claim if (old self).is_in_order()
      and every station in old @stations { not station.may_stray_into_soak() } {
    not @is_short_of_power
  }

  // The cycle moves on, its bookings are honored, and all who have the turn can be on together.
  claim @slot == rota.next_slot(old @slot)
  claim @honors_bookings() and @only_heats_loads()
  claim @is_short_of_power or @is_idle() or @turn_draw() <= @panel.limit

  for kiln in 0..@stations.size { @stations[kiln].end_turn(@panel.counts_as_on(kiln)) }
  @give_up_last_loads()
  @start_waiting_loads()
  for kiln in 0..@stations.size { @collect_news(kiln) }
  @mend_rota()
  @hand_out_turn()
}

// A switch may come back at any time, so a load is only given up if the worker can then end.
fn Studio.give_up_last_loads(edit self) {
  claim if (old self).is_in_order() { identical(self, old self) }
  claim identical(self, old self) or @is_finished()

  if @is_closing()
      and @stations.all(station => station.load is :empty or station.is_beyond_help()) {
    for kiln in 0..@stations.size {
      invariant every other, station in @stations {
        station.load is :empty or (other >= kiln and station.is_beyond_help())
      }

      @stations[kiln].give_up()
    }
  }
}

fn Studio.hand_out_turn(edit self) {
  claim identical(self, Studio { ..old self, turn: @turn, slot: @slot, last_turns: @last_turns })
  claim @slot == rota.next_slot(old @slot)
  claim @honors_bookings() and @only_heats_loads()
  claim if not @is_short_of_power and (old self).books_stuck_heaters() {
    @turn_draw() <= @panel.limit
  }

  @turn += 1
  @slot = rota.next_slot(@slot)
  bids = @bids()
  heated = sharing.share(@panel.limit, bids)
  for kiln, is_heated in heated {
    invariant every other in 0..heated.size { @has_turn(other) == (other < kiln and heated[other]) }

    if is_heated { @last_turns[kiln] = @turn }
  }

  prove @turn_draw() == sharing.draw(bids, heated)
  prove if not @is_short_of_power and (old self).books_stuck_heaters() {
    sharing.first_draw(bids) <= rota.booked_watts(@rota.bookings, @slot)
  }
}

// A load that wants heat in a turn that it's booked for has that turn, if its switch works.
spec fn Studio.honors_bookings(self) -> Bool {
  @is_short_of_power or every kiln, station in @stations {
    if @rota.is_booked(kiln, @slot) and station.wants_heat() and station.switch.is_working() {
      @has_turn(kiln)
    }
  }
}

spec fn Studio.only_heats_loads(self) -> Bool {
  every kiln, station in @stations {
    if @has_turn(kiln) { station.load is :running(_) and station.wants_heat() }
  }
}

// What's drawn if every kiln that has the turn is on, along with any that's stuck.
spec fn Studio.turn_draw(self) -> Int {
  range_list(0, @stations.size)
    .sum(kiln => if @has_turn(kiln) or @is_stuck(kiln) { @stations[kiln].kiln.watts } else { 0 })
}

spec fn Studio.is_idle(self) -> Bool {
  every station in @stations { station.load is not :running(_) }
}

spec fn Studio.books_stuck_heaters(self) -> Bool {
  @rota.bookings.size == @stations.size and every kiln, booking in @rota.bookings {
    if @is_stuck(kiln) {
      every slot in 0..cycle { booking.slots[slot] }
    }
  }
}

// Loads start in the order that they were asked for, so small ones can't hold a large one back
// forever. One that's only waiting for its own devices keeps nobody waiting. But a hot load can't
// wait, so it goes first and stands in no line.
fn Studio.start_waiting_loads(edit self) {
  claim if (old self).is_in_order() { @is_in_order() }

  var line = List<(Bool, Int, Size)>()
  for kiln, station in @stations {
    if station.load is :waiting(waiting) {
      line.push((not station.is_waiting_hot(), waiting.ticket, kiln))
    }
  }

  var is_line_held = false
  for (can_wait, _, kiln) in line.sorted() {
    invariant if (old self).is_in_order() { @is_in_order() }

    if not @stations[kiln].has_working_devices() {
      @stations[kiln].keep_waiting(:for_devices)
    } else if is_line_held and can_wait {
      @stations[kiln].keep_waiting(:in_line)
    } else if not @try_to_start(kiln) {
      @stations[kiln].keep_waiting(:for_power)
      is_line_held = true
    }
  }
}

// Starts this kiln's load if there's a rota that has room for it beside all the others.
fn Studio.try_to_start(edit self, kiln: Size) -> Bool {
  require kiln < @stations.size
  claim if result { @provides_for_all() }
  claim if result {
    every other, station in @stations {
      if station.is_overheated() and station.load is :running(running) {
        @can_hold(other, running.firing.setpoint_for(station.kiln, station.gauge.temperature))
      }
    }
  }

  claim if not result { identical(self, old self) }
  claim if (old self).is_in_order() and (old @stations)[kiln].has_working_devices() {
    @is_in_order()
  }

  :waiting(waiting) = @stations[kiln].load else return false
  firing = waiting.firing(@stations[kiln].kiln, @stations[kiln].gauge)
  var needs = @needs()
  needs[kiln].turns = forecast.for_firing(@stations[kiln].kiln, firing)
  @rota = rota.plan(@panel.limit, needs) else return false
  @stations[kiln].start(firing)
  true
}

spec fn Studio.keeps_its_word(self) -> Bool { @is_short_of_power or @provides_for_all() }

// Whether each load's booked turns can hold it at the hottest point that it has yet to see, and so
// slow its cooling as much as is needed.
spec fn Studio.provides_for_all(self) -> Bool {
  every kiln, station in @stations {
    if station.load is :running(running) {
      @can_hold(kiln, running.firing.hottest_ahead(station.kiln))
    }
  }
}

// Every load is provided for, no heater is stuck, and no load has a failed device or may have
// drifted.
spec fn Studio.is_in_order(self) -> Bool {
  @provides_for_all()
    and every kiln, station in @stations { not @is_stuck(kiln) and station.is_untroubled() }
}

// Having every turn is the most that can be asked.
spec fn Studio.can_hold(self, kiln: Size, temperature: Int) -> Bool {
  station = @stations[kiln]
  booking = @rota.bookings.get(kiln) else return false
  turns = booking.slots.count(is_booked => is_booked)
  booking.watts == station.kiln.watts
    and (turns >= cycle or holds(station.kiln, temperature, turns))
}

// Needs only grow when a device fails or a load drifts. If no rota then meets them, nobody's
// booking can be honored, and power goes to the loads that are in most danger.
fn Studio.mend_rota(edit self) {
  claim @keeps_its_word()
  claim if (old self).is_in_order() { not @is_short_of_power }
  claim @is_short_of_power or @is_idle() or @books_stuck_heaters()

  needs = @needs()
  if not @rota.covers(needs) and rota.plan(@panel.limit, needs) is some(mended) { @rota = mended }

  is_short = not @rota.covers(needs) and @stations.any(station => station.load is :running(_))
  if is_short != @is_short_of_power { @events.push(:short_of_power(is_short)) }
  @is_short_of_power = is_short
}

fn Studio.needs(self) -> List<Need> { List.filled_by(@stations.size, kiln => @need(kiln)) }

fn Studio.need(self, kiln: Size) -> Need {
  require kiln < @stations.size

  station = @stations[kiln]
  turns = if @is_stuck(kiln) { cycle } else { forecast.for_station(station) }
  Need { watts: station.kiln.watts, turns }
}

fn Studio.is_stuck(self, kiln: Size) -> Bool {
  require kiln < @stations.size

  @panel.counts_as_on(kiln) and not @stations[kiln].switch.is_working()
}

fn Studio.bids(self) -> List<Bid> {
  List.filled_by(@stations.size, kiln => {
    station = @stations[kiln]

    // Ordering a failed switch on would tie up its power for as long as it stayed silent. But if
    // that's happened already, the order costs nothing, and it may be only the answers that are
    // lost.
    can_be_heated = station.switch.is_working() or @is_stuck(kiln)

    Bid {
      watts: station.kiln.watts,
      wants_heat: can_be_heated and station.wants_heat(),
      is_booked: not @is_short_of_power and @rota.is_booked(kiln, @slot),
      is_stuck: @is_stuck(kiln),
      overcooling: station.overcooling(),
      last_turn: @last_turns.get(kiln) else 0,
    }
  })
}

fn Studio.collect_news(edit self, kiln: Size) {
  require kiln < @stations.size

  for news in @stations[kiln].take_news() {
    @events.push(:at_kiln(@stations[kiln].kiln.name, news))
  }
}

pub fn Studio.has_events(self) -> Bool { not @events.is_empty() }

// Returns what has happened since the last call.
pub fn Studio.take_events(edit self) -> List<Event> { replace(edit @events, []) }
