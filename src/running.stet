// A load whose firing has started, and all that's kept about it beside its program.
must only panic explicitly

import ./events { News, Outcome }
import ./fall { Fall }
import ./firing { Firing }
import ./gauge { Finding, Gauge, Phase }
import ./glass { Glass }
import ./health { Health }
import ./kiln { Kiln }
import ./request { PieceFault, Request }
import ./units { Temperature, degree }
import ./waiting { Waiting }
import ./watch { Watch }

// After this long without a thermometer, a load's program is given up, and it's brought down.
const max_blind_seconds = 30 * 60

// How long a worker with nothing else to do waits for the switch of a load that may still need it.
const max_stranded_seconds = 30 * 60

// Whether the readings that a firing started on are known to be right. Until it has had heat or
// been seen to cool, they may have been too high. Only a load that started above its annealing
// range is watched for a fall.
type Footing = provisional(Fall?) | heated | seen_to_cool

// Why a firing has to start over from a lower temperature.
pub type Restart = was_misread | may_have_cooled

pub type Running {
  request: Request,  // what it would start over as
  ticket: Int,
  pub readonly firing: Firing,
  pub readonly watch: Watch,
  started_at: Temperature,
  footing: Footing,
  pub readonly restart: Restart? = none,  // if it has to start over at the end of this turn
  pub readonly is_stopped: Bool,          // by the user, or for heating far too slowly
  pub readonly outcome: Outcome,
  pub readonly may_have_drifted: Bool = false,
  blind_turns: Int = 0,
  stranded_turns: Int = 0,
}
  // A firing starts over with the same glass.
  claim @request.glass() == @firing.glass

pub fn Running.new(
  kiln: Kiln,
  waiting: Waiting,
  take firing: Firing,
  start: Temperature,
) -> Running {
  proved require firing.glass == waiting.request.glass()

  is_stopped = waiting.stopped_turns is not none
  Running {
    request: waiting.request,
    ticket: waiting.ticket,
    watch: Watch.new(start),
    started_at: start,
    footing: first_footing(kiln, firing.glass, start),
    is_stopped,
    outcome: if is_stopped { :cut_short } else { :completed },
    firing,
  }
}

// A load that starts above its range may get no heat for hours, and has a soak to lose meanwhile.
fn first_footing(kiln: Kiln, glass: Glass, start: Temperature) -> Footing {
  is_above_range = glass.anneal is some(anneal) and start > anneal.point()
  :provisional(if is_above_range { Fall.new(kiln, start) } else { none })
}

pub fn Running.is_provisional(self) -> Bool { @footing is :provisional(_) }

// A heater may be on from the moment of its order, and so before its switch has answered.
pub fn Running.phase(self, gauge: Gauge) -> Phase {
  if @is_provisional() and gauge.heat is :off { :provisional } else { :established }
}

// Is told that the heater may have been on.
pub fn Running.note_heat(edit self) { @footing = :heated }

// Takes in a try at reading the thermometer, whether or not that was believed. No step here reads
// what another writes, so their order doesn't matter.
pub fn Running.hear(edit self, kiln: Kiln, gauge: Gauge, finding: Finding?) {
  if gauge.is_disturbed_by_door(kiln) or @firing.has_rebounded(kiln, gauge.temperature) {
    @may_have_drifted = true
  }

  found = finding else return
  if found.has_moved_unwatched { @may_have_drifted = true }

  // This can't wait for the turn's end, when a load that has drifted is watched afresh.
  @watch.replay_missed_turns(kiln, @firing, found.missed_turns, found.before, gauge.temperature)

  if @phase(gauge) is :provisional and found.plunge is some(plunge) {
    may_have_cooled = plunge.was_in_reach or plunge.from < @started_at - kiln.margin()
    @restart = if may_have_cooled { :may_have_cooled } else { :was_misread }
  }
}

// Starting over forgets a soak, since it may have been owed on a wrong reading. That's less likely
// if the kiln may really have cooled this far. A piece's soak is still owed.
pub fn Running.misses_soak_by_restart(self, kiln: Kiln, gauge: Gauge) -> Bool {
  @restart is some(:may_have_cooled)
    and @firing.soak.is_owed()
    and not @firing.soak.is_for_piece
    and @firing.glass.anneal is some(anneal)
    and anneal.is_too_cold(kiln, gauge.temperature)
}

// Starts over at its old place in line, so that its whole program is booked afresh.
pub fn Running.back_in_line(self) -> Waiting {
  Waiting { request: copy @request, ticket: @ticket, has_piece: @firing.soak.is_for_piece }
}

// Starts over after a stop, when it only comes down from where it really is.
pub fn Running.come_down_afresh(edit self, kiln: Kiln, temperature: Temperature) {
  @restart = none
  if not @firing.soak.is_for_piece { @firing.forget_soak() }
  @firing.bring_down(temperature)
  @watch = Watch.new(temperature)
  if @is_provisional() { @footing = first_footing(kiln, @firing.glass, temperature) }
}

// Why a piece can't be added to this load, if it can't.
pub fn Running.piece_fault(self) -> PieceFault? {
  if (@firing.glass.anneal?.soak_minutes else 0) == 0 { return :no_soak }
  if @outcome is :cut_short { return :cut_short }
  if not @firing.soak.was_incurred { return :never_hot }
  none
}

pub fn Running.add_piece(edit self, kiln: Kiln, temperature: Temperature) {
  @firing.add_piece(kiln, temperature)
}

pub fn Running.stop(edit self, temperature: Temperature) {
  @is_stopped = true
  @drop_program(temperature)
}

// A load whose program is already over still counts as having completed it.
fn Running.drop_program(edit self, temperature: Temperature) {
  if @firing.ahead.is_empty() { return }
  @firing.bring_down(temperature)
  @outcome = :cut_short
}

pub fn Running.mark_cut_short(edit self) { @outcome = :cut_short }

pub fn Running.end_turn(
  edit self,
  kiln: Kiln,
  gauge: Gauge,
  switch: Health,
  edit news: List<News>,
) {
  segments_ahead = @firing.ahead.size
  was_unmeasured = @firing.soak.is_unmeasured()
  soak_news = @advance(kiln, gauge, switch)
  if @firing.ahead.size != segments_ahead { news.push(@stage(kiln, gauge)) }
  if soak_news is some(said) { news.push(said) }
  if @firing.soak.is_unmeasured() and not was_unmeasured { news.push(:alarm(:unmeasured_soak)) }
}

// Moves on by one turn, and returns anything that's to be said of the annealing soak.
fn Running.advance(edit self, kiln: Kiln, gauge: Gauge, switch: Health) -> News? {
  // However a load fell behind, it's never so far below its setpoint that it would be rushed back.
  claim @firing.setpoint <= gauge.temperature + 6 * degree + 4 * kiln.heating * kiln.turn_seconds
  claim @firing.glass == old @firing.glass
  claim if @firing.glass.anneal is some(anneal) and result is not some(:alarm(:missed_soak)) {
    @firing.soak.owed_seconds == (old @firing.soak).due_after(kiln, anneal, gauge.temperature)
  }

  // What's paid without a thermometer is added up, until it's past five minutes.
  claim if @firing.glass.anneal is some(anneal) and gauge.outage() is not none {
    soak = old @firing.soak
    paid = soak.owed_seconds - soak.due_after(kiln, anneal, gauge.temperature)
    paid <= 0
      or soak.unmeasured_seconds > 5 * 60
      or @firing.soak.unmeasured_seconds == soak.unmeasured_seconds + paid
  }

  if gauge.may_be_a_ripple_off(kiln) or not switch.is_working() {
    @may_have_drifted = true
  } else if @may_have_drifted and gauge.is_working() {
    @may_have_drifted = false
    @watch = Watch.new(gauge.temperature)

    // A door's drop is followed down like any loss of heat, since it may come back by itself.
    is_door_drop = gauge.is_disturbed_by_door(kiln) and gauge.temperature < @firing.setpoint
    if not is_door_drop { @firing.resume_from(kiln, gauge.temperature) }
  }

  if edit @footing is :provisional(some(fall)) {
    reading = if gauge.is_freshly_read() { some(gauge.temperature) } else { none }
    if fall.pass_turn(kiln, reading) { @footing = :seen_to_cool }
  }

  if gauge.is_working() { @blind_turns = 0 } else { @blind_turns += 1 }
  is_long_blind = @blind_turns >= max_blind_seconds / kiln.turn_seconds
  if is_long_blind and not @firing.ahead.is_empty() {
    @firing.bring_down(gauge.temperature)
    @outcome = :cut_short
  }

  // The kiln is judged by the setpoint that it was given, and not by the next one.
  @watch.observe(kiln, @firing.glass, @firing.setpoint, gauge.temperature)

  // Without its thermometer, even a load whose program is over can't be warmed back.
  must_end = @outcome is :cut_short or @is_stopped or is_long_blind
  soak_news = @firing.count_soak(kiln, gauge.temperature, must_end, gauge.outage())
  @firing.advance(kiln, gauge.temperature, has_thermometer: gauge.is_working())
  @firing.stay_with(kiln, gauge.temperature)
  if @is_stranded(kiln, gauge, switch) { @stranded_turns += 1 } else { @stranded_turns = 0 }
  soak_news
}

// Whether the load needs no more heat. Its setpoint can be far below it, so both have to be down.
pub fn Running.is_done(self, kiln: Kiln, gauge: Gauge) -> Bool {
  @firing.is_down(kiln) and @firing.glass.is_cool_enough(kiln, gauge.temperature)
}

// Whether the load is only waiting for a failed switch, and isn't seen to be hot.
fn Running.is_stranded(self, kiln: Kiln, gauge: Gauge, switch: Health) -> Bool {
  if switch.is_working() or not @firing.ahead.is_empty() { return false }
  is_owing = @firing.soak.is_owed()
  if gauge.is_working() {
    return @is_done(kiln, gauge) or (is_owing and not @firing.glass.is_hot(kiln, gauge.temperature))
  }

  // An estimate that takes the heater to be on will never come down to the annealing range.
  is_kept_up = is_owing or @firing.awaits_load(kiln, gauge.temperature)
  @firing.is_down(kiln) or (is_kept_up and gauge.heat is not :off)
}

pub fn Running.is_beyond_help(self, kiln: Kiln, gauge: Gauge, switch: Health) -> Bool {
  @is_stranded(kiln, gauge, switch) and @stranded_turns >= max_stranded_seconds / kiln.turn_seconds
}

// An estimate never earns a firing its first heat, since it may come from a wrong first reading.
pub fn Running.wants_heat(self, kiln: Kiln, gauge: Gauge) -> Bool {
  gauge.temperature < @firing.setpoint + gauge.nudge(kiln)
    and (not @is_provisional() or gauge.is_freshly_read())
    and not @is_done(kiln, gauge)
}

// The news of where the load has got to in its program.
pub fn Running.stage(self, kiln: Kiln, gauge: Gauge) -> News {
  if @firing.ahead.first() is some(segment) {
    :began(segment)
  } else if @firing.awaits_load(kiln, gauge.temperature) {
    :coming_down(gauge.as_reported(gauge.temperature))
  } else {
    :coming_down(gauge.as_reported(@firing.setpoint))
  }
}
