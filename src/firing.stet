// One load on its way through its program. A Firing moves a setpoint, a turn at a time, and the
// kiln wants heat whenever it's below that.
must only panic explicitly

import ./events { News }
import ./gauge { Outage }
import ./glass { Glass }
import ./kiln { Kiln }
import ./request { Segment }
import ./soak { Soak }
import ./units { Temperature, degree }

// No load can regain more than a thermometer's whole range.
const max_ceded = units.hottest - units.coldest
type Ceded = Int where 0 <= it <= max_ceded

// `ahead` is what's left of the program. Once it's empty, the load comes down at its safe rate.
pub type Firing {
  pub readonly ahead: List<Segment>,
  pub readonly glass: Glass,
  pub readonly setpoint: Temperature,
  pub readonly soak: Soak,  // the annealing soak, which is no part of the program
  ramp_start: Temperature,  // the setpoint when the present segment began
  soaked_seconds: Int = 0,
  ceded: Ceded = 0,  // how far the setpoint has followed the load down, and not yet back up
}
  // A load that's being brought down is never kept above its annealing range.
  claim if @ahead.is_empty() and @glass.anneal is some(anneal) { @setpoint <= anneal.from * degree }
  claim @soak.owed_seconds <= Int(@glass.anneal?.soak_minutes else 0) * 60

pub fn Firing.new(
  kiln: Kiln,
  take program: List<Segment>,
  glass: Glass,
  start: Temperature,
) -> Firing {
  claim if glass.anneal is some(anneal) and start >= anneal.from * degree - kiln.ripple() {
    result.soak.owed_seconds == anneal.soak_minutes * 60
  } else {
    not result.soak.was_incurred
  }

  setpoint = if program.is_empty() { glass.first_at_risk(start) } else { start }
  var soak = Soak.new()
  if glass.anneal is some(anneal) { soak.incur(kiln, anneal, start) }
  Firing { ahead: program, glass, setpoint, soak, ramp_start: start }
}

// The setpoint from which a load at this temperature would carry on. Above its annealing range, it
// needn't rise for a load that would get no heat there anyway.
pub fn Firing.setpoint_for(self, kiln: Kiln, temperature: Temperature) -> Temperature {
  claim result == temperature
    or (@glass.anneal is some(anneal)
      and max(@setpoint, anneal.from * degree) == result < temperature)

  if @ahead.first() is some(segment)
      and (@setpoint < segment.to * degree or temperature > kiln.coasting_point(segment.rate)) {
    return temperature
  }

  min(temperature, max(@setpoint, @glass.first_at_risk(temperature)))
}

// The highest setpoint that this load has yet to see, the present one included.
pub fn Firing.hottest_ahead(self, kiln: Kiln) -> Temperature {
  claim result >= @setpoint
  claim every segment in @ahead { result >= segment.to * degree }
  claim if @soak.is_owed() and @glass.anneal is some(anneal) { result >= anneal.from * degree }
  claim result == @program_peak()
    or (@glass.anneal is some(anneal) and result == anneal.from * degree)

  // A load that's being brought down needs no turns for anything above its annealing range.
  claim if @ahead.is_empty() and @glass.anneal is some(anneal) { result <= anneal.from * degree }

  peak = @program_peak()
  if @glass.anneal is some(anneal) and @soak.lies_ahead(kiln, anneal, peak) {
    max(peak, anneal.point())
  } else {
    peak
  }
}

// The same, leaving out the annealing soak.
fn Firing.program_peak(self) -> Temperature {
  claim result >= @setpoint
  claim every segment in @ahead { result >= segment.to * degree }
  claim result == @setpoint or any segment in @ahead { result == segment.to * degree }

  var hottest = @setpoint
  for segment in @ahead { hottest = max(hottest, segment.to * degree) }
  hottest
}

// Whether the program is on a rising ramp. Regaining lost heat in a soak or on the way down isn't
// one.
pub fn Firing.is_rising(self) -> Bool {
  segment = @ahead.first() else return false
  goal = segment.to * degree
  @ramp_start < goal and @setpoint <= goal and @soaked_seconds == 0
}

// Counts a turn for or against the annealing soak, and returns anything that's to be said of it.
pub fn Firing.count_soak(
  edit self,
  kiln: Kiln,
  temperature: Temperature,
  must_end: Bool,
  outage: Outage?,
) -> News? {
  anneal = try @glass.anneal
  @soak.incur(kiln, anneal, temperature)
  is_held = @held_at(kiln) is not none
  @soak.pass_turn(kiln, anneal, temperature, is_held, must_end, outage)
}

pub fn Firing.add_piece(edit self, kiln: Kiln, temperature: Temperature) {
  // The load isn't left to cool to a setpoint that's too cold for its soak.
  claim @glass.anneal is some(anneal)
    and @setpoint >= min(temperature, anneal.from * degree - kiln.ripple())

  anneal = @glass.anneal else panic("only a load with an annealing soak takes a piece")
  @soak = Soak.for_piece(anneal)

  // A falling segment can take the setpoint far below its load.
  if anneal.is_too_cold(kiln, @setpoint) {
    @setpoint = max(@setpoint, @glass.first_at_risk(temperature))
  }
}

pub fn Firing.forget_soak(edit self) {
  if @soak.is_owed() { @soak = Soak.new() }
}

// Where the load is held for its annealing soak, if it would otherwise be taken lower or let go.
fn Firing.held_at(self, kiln: Kiln) -> Temperature? {
  anneal = try @glass.anneal
  point = anneal.point()
  if not @soak.is_owed() or @setpoint > point { return none }
  segment = @ahead.first() else return point
  goal = segment.to * degree
  is_falling = goal < point and goal < max(@setpoint, @ramp_start)

  // A piece can't wait for a level or rising segment that's too cold for it.
  if is_falling or (@soak.is_for_piece and anneal.is_too_cold(kiln, goal)) { point } else { none }
}

// Moves on by one turn. Without a working thermometer, the setpoint can only fall, and a segment's
// soak doesn't count.
pub fn Firing.advance(edit self, kiln: Kiln, temperature: Temperature, has_thermometer: Bool) {
  // The load is never asked to cool faster than is safe, whatever its program says.
  claim @setpoint >= @glass.coolest_next(kiln, old @setpoint)
  claim @glass == old @glass

  // The forecast never rises, so the turns that a load was given at its start are always enough.
  claim @hottest_ahead(kiln) <= (old self).hottest_ahead(kiln)
  claim if not has_thermometer { @setpoint <= old @setpoint }

  // A load that owes its soak isn't taken below it, nor rushed back to it.
  claim @soak == old @soak
  claim if @soak.is_owed() and @glass.anneal is some(anneal) {
    @setpoint >= min(old @setpoint, anneal.from * degree)
      and (temperature >= anneal.from * degree - kiln.ripple()
        or @setpoint <= old @setpoint + @glass.safe_cooling * kiln.turn_seconds)
  }

  // The program waits for a kiln that has fallen behind it.
  is_keeping_up = has_thermometer and temperature >= @setpoint - kiln.ripple()
  if @held_at(kiln) is some(point) {
    if is_keeping_up {
      @setpoint = min(@setpoint + @climb(kiln, temperature), point)
    }

    return
  }

  coolest = if @awaits_load(kiln, temperature) {
    @setpoint
  } else {
    @glass.coolest_next(kiln, @setpoint)
  }

  segment = @ahead.first() else {
    @setpoint = max(coolest, min(@setpoint, @glass.coasting_point(kiln)))
    return
  }

  goal = segment.to * degree
  if @setpoint > goal {
    @setpoint = max(max(@setpoint - segment.rate * kiln.turn_seconds, coolest), goal)
    return
  }

  // With nothing to come after it, a ramp needn't wait for a kiln that's slow to cool.
  is_final_ramp = @ahead.size == 1 and segment.soak_minutes == 0

  if not is_keeping_up { return }
  if @setpoint < goal {
    @setpoint = min(@setpoint + @climb(kiln, temperature), goal)
  } else if temperature <= max(goal + kiln.ripple(), kiln.warmest_room()) or is_final_ramp {
    if @soaked_seconds < Int(segment.soak_minutes) * 60 {
      @soaked_seconds += kiln.turn_seconds
    } else {
      @ahead.remove(0)
      @ramp_start = goal
      @soaked_seconds = 0
      if @ahead.is_empty() { @setpoint = @glass.first_at_risk(@setpoint) }
    }
  }
}

// Where a setpoint would be a turn later, if it's still climbing and the kiln keeps up.
pub fn Firing.raised(
  self,
  kiln: Kiln,
  setpoint: Temperature,
  temperature: Temperature,
) -> Temperature {
  goal = @held_at(kiln) else @ahead.first().map(segment => segment.to * degree) else setpoint
  max(setpoint, min(setpoint + @climb(kiln, temperature), goal))
}

// How far the setpoint may rise in one turn.
fn Firing.climb(self, kiln: Kiln, temperature: Temperature) -> Int {
  var rate = @ahead.first()?.rate else @glass.safe_cooling
  if @is_warming_back(kiln, temperature) { rate = min(rate, @glass.safe_cooling) }
  min(rate, kiln.heating) * kiln.turn_seconds
}

// Whether any climb is to get the load back to a soak that it owes. A rising ramp takes over again
// as soon as the load is warm enough to soak.
fn Firing.is_warming_back(self, kiln: Kiln, temperature: Temperature) -> Bool {
  anneal = @glass.anneal else return false
  is_regaining = @setpoint < anneal.point() and not @is_rising()
  @soak.is_owed() and (is_regaining or anneal.is_too_cold(kiln, temperature))
}

// Above the range, a setpoint can fall far faster than its kiln. If it didn't wait at the top, the
// load would follow it through the range with no heat.
pub fn Firing.awaits_load(self, kiln: Kiln, temperature: Temperature) -> Bool {
  @glass.anneal is some(anneal)
    and @setpoint == anneal.point()
    and temperature > max(@setpoint, kiln.warmest_room())
}

// Drops the rest of the program, so that the load comes down from where it is.
pub fn Firing.bring_down(edit self, temperature: Temperature) {
  claim @ahead.is_empty() and @glass == old @glass
  claim @setpoint == @glass.first_at_risk(min(old @setpoint, temperature))

  @setpoint = @glass.first_at_risk(min(@setpoint, temperature))
  @ahead.clear()
}

// Carries on from where the load really is, after a device let it drift. Otherwise it would be
// rushed back to the setpoint, at full power or with none.
pub fn Firing.resume_from(edit self, kiln: Kiln, temperature: Temperature) {
  claim @ahead == old @ahead and @glass == old @glass
  claim (@setpoint - temperature).abs() <= kiln.ripple()
    or @setpoint == @setpoint_for(kiln, temperature)

  // The forecast only rises for a load that's over a ripple above its setpoint. It rises to where
  // the load is, or to an annealing point that's within the margin of that.
  claim if @hottest_ahead(kiln) > (old self).hottest_ahead(kiln) {
    temperature > old @setpoint + kiln.ripple()
      and (@hottest_ahead(kiln) == @setpoint_for(kiln, temperature)
        or (@glass.anneal is some(anneal)
          and @hottest_ahead(kiln) == anneal.from * degree
          and temperature >= anneal.from * degree - 2 * kiln.ripple()))
  }

  if (temperature - @setpoint).abs() <= kiln.ripple() { return }
  if temperature > @setpoint { @ceded -= min(@ceded, temperature - @setpoint) }
  @setpoint = @setpoint_for(kiln, temperature)
}

// Follows a load that's losing heat down, so that it's warmed again at its program's pace. The
// setpoint stays far enough above it for the load to count as behind.
pub fn Firing.stay_with(edit self, kiln: Kiln, temperature: Temperature) {
  claim @ahead == old @ahead and @glass == old @glass
  claim @hottest_ahead(kiln) <= (old self).hottest_ahead(kiln)

  lowered = min(@setpoint, temperature + kiln.margin())
  @ceded = min(@ceded + @setpoint - lowered, max_ceded)
  @setpoint = lowered
}

// Whether a load that was followed down has come back by itself, as when a door is shut.
pub fn Firing.has_rebounded(self, kiln: Kiln, temperature: Temperature) -> Bool {
  @ceded > 0 and temperature > @setpoint + kiln.ripple()
}

// Whether the program is over, no soak is owed, and the setpoint is so low that the kiln cools
// safely by itself.
pub fn Firing.is_down(self, kiln: Kiln) -> Bool {
  spec is_past_range = @glass.anneal is some(anneal) and @setpoint <= anneal.to * degree
  spec safe_rate = if is_past_range {
    max(@glass.safe_cooling, @glass.cooling_below())
  } else {
    @glass.safe_cooling
  }

  claim if result {
    kiln.heat_loss * (@setpoint - kiln.room * degree) <= safe_rate * 100 * degree
  }

  @ahead.is_empty() and not @soak.is_owed() and @setpoint <= @glass.coasting_point(kiln)
}
