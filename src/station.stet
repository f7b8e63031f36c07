// One kiln, with its two devices and the load that's in it.
must only panic explicitly

import ./alarms { Alarms }
import ./events { Alarm, Figure, News, Wait }
import ./firing { Firing }
import ./gauge { Finding, Gauge, Phase }
import ./glass { Glass }
import ./health { Health }
import ./kiln { Kiln }
import ./reach { Heat }
import ./request { PieceFault, Request }
import ./running { Running }
import ./units { Temperature, degree }
import ./waiting { Waiting }

pub type Load = empty | waiting(Waiting) | running(Running)

pub type Station {
  pub readonly kiln: Kiln,
  pub readonly gauge: Gauge,
  pub readonly switch: Health = Health.new(),
  pub readonly load: Load = :empty,
  alarms: Alarms = Alarms.new(),
  news: List<News> = [],
}
  // A load is only let go once it's cool enough, unless neither of its devices works.
  claim every method {
    if old @load is :running(running) and @load is :empty {
      @can_be_left(running.firing.glass) or not (@gauge.is_working() or @switch.is_working())
    }
  }

  // One that has yet to start is only dropped if it's cool enough, or for want of a device. Unless
  // it was last known to be cool, that device has had half an hour since the stop.
  claim every method {
    if old @load is :waiting(waiting) and @load is :empty {
      waiting.request.glass().can_be_dropped(@kiln, @gauge.temperature)
        or (not @has_working_devices()
          and waiting.stopped_turns is some(turns)
          and turns * @kiln.turn_seconds >= 30 * 60)
        or (not @gauge.is_working()
          and not waiting.request.glass().is_hot(@kiln, @gauge.last_believed))
    }
  }

  // Only time at its annealing point pays off what a load owes. Letting it go doesn't, unless an
  // alarm says so.
  claim every method {
    if old @load is :running(running)
        and running.firing.glass.anneal is some(anneal)
        and running.restart is none {
      @owed_seconds() >= min(
        running.firing.soak.owed_seconds,
        running.firing.soak.due_after(@kiln, anneal, @gauge.temperature),
      ) or @missed_soaks() > (old self).missed_soaks()
    }
  }

  // Only a whole turn at its annealing point pays off any of a piece's soak. Starting over, being
  // dropped and being let go don't, unless an alarm says so.
  claim every method {
    @owed_to_piece() >= (old self).owed_to_piece() - (old self).piece_may_pay(@gauge.temperature)
      or @missed_soaks() > (old self).missed_soaks()
  }

  // A load that's being brought down for good never goes back to its program.
  claim every method {
    if old @load is :running(_) and (old self).is_winding_down() { @is_winding_down() }
  }

spec fn Station.can_be_left(self, glass: Glass) -> Bool {
  glass.can_be_left(@kiln, @gauge.temperature)
}

spec fn Station.missed_soaks(self) -> Int { @news.count(news => news is :alarm(:missed_soak)) }

spec fn Station.unmeasured_soaks(self) -> Int {
  @news.count(news => news is :alarm(:unmeasured_soak))
}

// The seconds of soak that the latest piece has yet to have.
pub spec fn Station.owed_to_piece(self) -> Int {
  match @load {
    :empty => 0
    :waiting(waiting) => if waiting.has_piece { whole_soak(waiting.request.glass()) } else { 0 }
    :running(running) => if running.firing.soak.is_for_piece { @owed_seconds() } else { 0 }
  }
}

pub spec fn whole_soak(glass: Glass) -> Int { Int(glass.anneal?.soak_minutes else 0) * 60 }

// How much of that a turn which ends at this temperature may pay off.
spec fn Station.piece_may_pay(self, temperature: Int) -> Int {
  :running(running) = @load else return 0
  anneal = running.firing.glass.anneal else return 0
  is_at_point = anneal.from * degree - @kiln.ripple()
    <= temperature
    <= max(anneal.from * degree + @kiln.ripple(), (@kiln.room + 50) * degree)
  if is_at_point and not running.firing.soak.has_new_piece { @kiln.turn_seconds } else { 0 }
}

// Whether a piece has just gone in, and is owed a whole soak from the next turn on.
pub spec fn Station.has_new_piece(self) -> Bool {
  @load is :running(running)
    and running.firing.soak.has_new_piece
    and @owed_to_piece() == whole_soak(running.firing.glass) > 0
}

pub fn Station.new(take kiln: Kiln) -> Station {
  gauge = Gauge.new(kiln)
  Station { kiln, gauge }
}

// Returns what has happened here since the last call.
pub fn Station.take_news(edit self) -> List<News> { replace(edit @news, []) }

fn Station.reported_temperature(self) -> Figure { @gauge.as_reported(@gauge.temperature) }

// Returns whether the reading was believed.
pub fn Station.hear_thermometer(edit self, now: MonotonicTime, reading: Temperature?) -> Bool {
  // A load whose believed readings have stayed too far behind on a rising ramp is brought down for
  // good. No other reading cuts a program short.
  claim if old @load is :running(earlier) {
    @load is :running(running)
      and if result and @gauge.pace.standing is :outrun {
        @is_winding_down() and running.outcome is :cut_short
      } else {
        running.firing == earlier.firing
      }
  }

  // That takes a firing that has had heat, and readings that were behind already.
  claim if result and @gauge.pace.standing is :outrun {
    (old self).phase() is :established and (old @gauge).pace.standing is not :keeping_up
  }

  // No reading gives a load more to be booked for.
  claim if @load is :running(running) {
    old @load is :running(before)
      and running.firing.hottest_ahead(@kiln) <= before.firing.hottest_ahead(@kiln)
  }

  is_rising = @load is :running(running) and running.firing.is_rising()
  finding = @gauge.hear(@kiln, now, reading, @phase(), is_rising)
  if edit @load is :running(running) { running.hear(@kiln, @gauge, finding) }
  @update_alarms()
  if finding is some(Finding { is_too_slow: true, .. }) { @end_slow_firing() }
  finding is not none
}

// A thermocouple that's half out of its kiln keeps moving, so it's believed, and it would keep the
// heater on until the load melted.
fn Station.end_slow_firing(edit self) {
  @news.push(:alarm(:heating_too_slowly))
  @stop()
  if edit @load is :running(running) { running.mark_cut_short() }
}

fn Station.phase(self) -> Phase {
  if @load is :running(running) { running.phase(@gauge) } else { :no_firing }
}

// An order that would change the heater may take effect at any moment, or never.
pub fn Station.order_switch(edit self, now: MonotonicTime, is_on: Bool) {
  ordered: Heat = if is_on { :on } else { :off }
  if @gauge.heat != ordered { @gauge.set_heat(@kiln, now, :unsure) }
}

pub fn Station.hear_switch(edit self, now: MonotonicTime, went_well: Bool, heat: Heat) {
  @gauge.set_heat(@kiln, now, heat)
  if edit @load is :running(running) and heat is not :off { running.note_heat() }
  @switch.record(went_well)
  @update_alarms()
}

pub fn Station.has_working_devices(self) -> Bool { @gauge.is_working() and @switch.is_working() }

pub fn Station.accept(edit self, take request: Request, ticket: Int) {
  require @load is :empty

  @load = :waiting(Waiting { request, ticket })
  @news.push(:accepted)
}

// Whether a load that has yet to start is already too hot to go without heat.
pub fn Station.is_waiting_hot(self) -> Bool {
  @load is :waiting(waiting) and waiting.is_hot(@kiln, @gauge)
}

// Says why the load is still waiting, unless that's been said already.
pub fn Station.keep_waiting(edit self, reason: Wait) {
  if edit @load is :waiting(waiting) and waiting.reason != reason {
    waiting.reason = reason
    @news.push(:waiting(reason))
    if @is_waiting_hot() { @news.push(:left_hot(@reported_temperature())) }
  }
}

pub fn Station.start(edit self, take firing: Firing) {
  proved require if @load is :waiting(waiting) {
    firing.glass == waiting.request.glass()
      and (not waiting.has_piece
        or (firing.soak.is_for_piece and firing.soak.owed_seconds == whole_soak(firing.glass)))
  }

  :waiting(waiting) = @load else panic("only a waiting load is started")
  @news.push(:started(@reported_temperature()))
  running = Running.new(@kiln, waiting, firing, @gauge.temperature)
  @news.push(running.stage(@kiln, @gauge))
  @load = :running(running)
}

// Why a piece can't be added to this load, if it can't.
pub fn Station.piece_fault(self) -> PieceFault? {
  if @load is :running(running) { running.piece_fault() } else { :not_running }
}

pub fn Station.add_piece(edit self, now: MonotonicTime) {
  require @piece_fault() is none
  claim @has_new_piece()

  // All that's new ahead of the load is its annealing point.
  claim old @load is :running(before)
    and before.firing.glass.anneal is some(anneal)
    and @load is :running(running)
    and running.firing.hottest_ahead(@kiln)
      == max(before.firing.hottest_ahead(@kiln), anneal.from * degree)

  :running(running) = edit @load else panic("only a running load takes a piece")
  running.add_piece(@kiln, @gauge.temperature)
  @gauge.note_piece(@kiln, now)
  @news.push(:piece_added)
}

fn Station.start_over(edit self) {
  require @load is :running(Running { restart: some(_), .. })

  :running(running) = edit @load else return
  if running.misses_soak_by_restart(@kiln, @gauge) { @news.push(:alarm(:missed_soak)) }
  if running.is_stopped {
    running.come_down_afresh(@kiln, @gauge.temperature)
    @news.push(running.stage(@kiln, @gauge))
  } else {
    @load = :waiting(running.back_in_line())
    @news.push(:starting_over)
  }
}

// Starts bringing down a load that's running. One that's waiting loses its program, and is dropped
// unless it's hot.
pub fn Station.stop(edit self) {
  claim @is_winding_down()
  claim (@load is :running(_)) == ((old self).load is :running(_))

  match edit @load {
    :empty => {}
    :waiting(waiting) => {
      waiting.stop()
      @drop_if_due()
    }
    :running(running) => {
      had_program = not running.firing.ahead.is_empty()
      running.stop(@gauge.temperature)
      if had_program { @news.push(running.stage(@kiln, @gauge)) }
    }
  }
}

fn Station.drop_if_due(edit self) {
  :waiting(waiting) = @load else return
  if not waiting.is_due_to_drop(@kiln, @gauge, @switch) { return }

  if waiting.has_piece { @news.push(:alarm(:missed_soak)) }
  @news.push(:dropped)
  if @is_waiting_hot() { @news.push(:left_hot(@reported_temperature())) }
  @load = :empty
}

// Whether nothing is left to do here, apart from bringing a load down.
pub spec fn Station.is_winding_down(self) -> Bool {
  match @load {
    :empty => true
    :waiting(waiting) => waiting.request.program.is_empty() and waiting.stopped_turns is not none
    :running(running) => running.firing.ahead.is_empty() and running.is_stopped
  }
}

pub spec fn Station.is_untroubled(self) -> Bool {
  if @load is :running(running) {
    @has_working_devices() and not running.may_have_drifted
  } else {
    true
  }
}

// Whether a load that isn't booked for its annealing point may be near it by the end of this turn,
// and over a ripple hotter than it is booked for.
pub spec fn Station.may_stray_into_soak(self) -> Bool {
  :running(running) = @load else return false
  anneal = running.firing.glass.anneal else return false
  booked_for = running.firing.hottest_ahead(@kiln)
  temperature = max(@gauge.temperature, @kiln.predict(@gauge.temperature, true))
  booked_for < anneal.from * degree
    and temperature > booked_for + @kiln.ripple()
    and temperature >= anneal.from * degree - @kiln.ripple()
}

pub fn Station.end_turn(edit self, was_heated: Bool) {
  // While its devices work, a load never comes to need more than it was booked for, unless it
  // strays into owing a soak.
  claim if (old self).is_untroubled() and @load is :running(running) {
    @is_untroubled()
      and old @load is :running(before)
      and (running.firing.hottest_ahead(@kiln) <= before.firing.hottest_ahead(@kiln)
        or (old self).may_stray_into_soak())
  }

  // Nor does its setpoint fall faster than is safe, unless the load is already well below it.
  claim if (old self).is_untroubled()
      and old @load is :running(before)
      and before.restart is none
      and @load is :running(running) {
    running.firing.setpoint >= min(
      before.firing.glass.coolest_next(@kiln, before.firing.setpoint),
      @gauge.temperature + 6 * degree,
    )
  }

  // A load is only let go if it's cool enough, and its heater is known to be off.
  claim if old @load is :running(running) and @load is :empty {
    @can_be_left(running.firing.glass) and not was_heated
  }

  // It owes just what its temperatures call for, and a load that has gone owes nothing.
  claim if old @load is :running(before)
      and before.firing.glass.anneal is some(anneal)
      and before.restart is none {
    @owed_seconds() == before.firing.soak.due_after(@kiln, anneal, @gauge.temperature)
      or @missed_soaks() > (old self).missed_soaks()
  }

  // An alarm comes with the turn that takes what's paid without a thermometer past five minutes.
  claim if old @load is :running(before)
      and before.firing.glass.anneal is some(anneal)
      and before.restart is none
      and @gauge.outage() is not none {
    soak = before.firing.soak
    paid = soak.owed_seconds - soak.due_after(@kiln, anneal, @gauge.temperature)
    if soak.unmeasured_seconds <= 5 * 60 < soak.unmeasured_seconds + paid {
      @unmeasured_soaks() > (old self).unmeasured_soaks()
    }
  }

  // A load that has yet to get that hot will still owe its soak when it does.
  claim if @load is :running(running)
      and running.firing.soak.was_incurred
      and running.firing.glass.anneal is some(anneal) {
    (old @load is :running(before) and before.firing.soak.was_incurred)
      or @gauge.temperature >= anneal.from * degree - @kiln.ripple()
  }

  @gauge.end_turn(@kiln, was_heated)
  if edit @load is :waiting(waiting) { waiting.end_turn() }
  @drop_if_due()
  if @load is :running(Running { restart: some(_), .. }) { @start_over() }
  if edit @load is :running(running) {
    running.end_turn(@kiln, @gauge, @switch, edit @news)

    // A heater that won't go off makes its load hot again.
    if running.is_done(@kiln, @gauge) and not was_heated {
      @news.push(:ended(running.outcome, @reported_temperature()))
      @load = :empty
    }
  }

  @update_alarms()
}

fn Station.owed_seconds(self) -> Size {
  if @load is :running(running) { running.firing.soak.owed_seconds } else { 0 }
}

pub fn Station.is_beyond_help(self) -> Bool {
  @load is :running(running) and running.is_beyond_help(@kiln, @gauge, @switch)
}

// Lets go of a load that's beyond help, so that the worker can end.
pub fn Station.give_up(edit self) {
  if not @is_beyond_help() { return }
  if @owed_seconds() > 0 { @news.push(:alarm(:missed_soak)) }
  @news.push(:ended(:given_up, @reported_temperature()))
  @load = :empty
}

pub fn Station.wants_heat(self) -> Bool {
  // A load that's over 3 degrees too cool asks for heat, unless it's ready to be let go. One that's
  // 3 too hot doesn't.
  claim if result {
    @load is :running(running) and @gauge.temperature < running.firing.setpoint + 3 * degree
  }

  // Nor does one that's being brought down, and is 3 above its annealing range.
  claim if result
      and @load is :running(running)
      and running.firing.ahead.is_empty()
      and running.firing.glass.anneal is some(anneal) {
    @gauge.temperature < (anneal.from + 3) * degree
  }

  claim if @load is :running(running)
      and (not running.is_provisional() or @gauge.is_freshly_read()) {
    result
      or @gauge.temperature >= running.firing.setpoint - 3 * degree
      or (running.firing.ahead.is_empty()
        and not running.firing.soak.is_owed()
        and @can_be_left(running.firing.glass))
  }

  @load is :running(running) and running.wants_heat(@kiln, @gauge)
}

pub fn Station.overcooling(self) -> Size {
  if @load is :running(running) { running.watch.overcooling } else { 0 }
}

pub fn Station.is_overheated(self) -> Bool {
  @load is :running(running)
    and running.may_have_drifted
    and @gauge.temperature > running.firing.setpoint + @kiln.ripple()
}

fn Station.update_alarms(edit self) {
  claim identical(self, Station { ..old self, alarms: @alarms, news: @news })
  claim @missed_soaks() >= (old self).missed_soaks()
  claim @unmeasured_soaks() >= (old self).unmeasured_soaks()

  of_load: List<Alarm> = if @load is :running(running) { running.watch.alarms(@kiln) } else { [] }
  @alarms.update(@gauge, @switch, of_load, edit @news)
}
