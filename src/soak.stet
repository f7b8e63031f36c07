// The annealing soak, and how much of it a load still owes.
must only panic explicitly

import ./events { News }
import ./gauge { Outage }
import ./glass { Anneal }
import ./kiln { Kiln }
import ./units { Temperature, degree }

// How long in all a load may be too cold for its soak, once its firing has to end.
const max_cold_seconds = 30 * 60

// How much of a soak may be paid by the estimate before that's reported.
const max_unmeasured_seconds = 5 * 60

pub type Soak {
  pub readonly was_incurred: Bool = false,  // whether the load has been hot enough to owe it
  pub readonly owed_seconds: Size = 0,
  pub readonly is_for_piece: Bool = false,    // whether an added piece has yet to have it
  pub readonly has_new_piece: Bool = false,   // whether one has been added in this turn
  pub readonly unmeasured_seconds: Size = 0,  // how many were paid with the thermometer's alarm on
  has_ended_disputed: Bool = false,
  was_announced: Bool = false,
  cold_turns: Int = 0,
}
  claim @owed_seconds == 0 or (@was_incurred and not @has_ended_disputed)

pub fn Soak.new() -> Soak { Soak {} }

pub fn Soak.is_owed(self) -> Bool { @owed_seconds > 0 }

pub fn Soak.is_unmeasured(self) -> Bool {
  @unmeasured_seconds > max_unmeasured_seconds or @has_ended_disputed
}

// Whether a load whose setpoint will get this high has to be booked for the soak. It may run a
// ripple above its setpoint.
pub fn Soak.lies_ahead(self, kiln: Kiln, anneal: Anneal, peak: Temperature) -> Bool {
  @is_owed() or (not @was_incurred and anneal.calls_for_soak(kiln, peak + kiln.ripple()))
}

// What's owed after one more turn at this temperature, unless the soak is missed.
pub spec fn Soak.due_after(self, kiln: Kiln, anneal: Anneal, temperature: Int) -> Int {
  low = anneal.from * degree - kiln.ripple()
  high = max(anneal.from * degree + kiln.ripple(), (kiln.room + 50) * degree)
  owes_all = temperature > high + kiln.ripple() or (temperature >= low and not @was_incurred)
  owed = if owes_all { anneal.soak_minutes * 60 } else { @owed_seconds }
  is_paying = low <= temperature <= high and not @has_new_piece
  if is_paying { max(owed - kiln.turn_seconds, 0) } else { owed }
}

// The whole soak is owed on first getting hot enough, and again on getting well above that.
pub fn Soak.incur(edit self, kiln: Kiln, anneal: Anneal, temperature: Temperature) {
  is_well_above = temperature > hottest_to_soak(kiln, anneal) + kiln.ripple()
  if anneal.calls_for_soak(kiln, temperature) and (is_well_above or not @was_incurred) {
    @was_incurred = true
    @owed_seconds = Int(anneal.soak_minutes) * 60
    @unmeasured_seconds = 0
    @has_ended_disputed = false
    @was_announced = false
  }
}

// A piece that has just gone in has had none of the soak, whatever the rest of the load has had.
pub fn Soak.for_piece(anneal: Anneal) -> Soak {
  Soak {
    was_incurred: true,
    owed_seconds: Int(anneal.soak_minutes) * 60,
    is_for_piece: true,
    has_new_piece: true,
  }
}

// Counts a turn at this temperature, and returns anything that's to be said of it.
pub fn Soak.pass_turn(
  edit self,
  kiln: Kiln,
  anneal: Anneal,
  temperature: Temperature,
  is_held: Bool,
  must_end: Bool,
  outage: Outage?,
) -> News? {
  // A piece wasn't there for the whole of its first turn.
  if replace(edit @has_new_piece, false) { return none }
  if not @is_owed() or temperature > hottest_to_soak(kiln, anneal) { return none }
  if anneal.is_too_cold(kiln, temperature) {
    if not must_end { return none }
    @cold_turns += 1
    if @cold_turns < max_cold_seconds.ceil_div(kiln.turn_seconds) { return none }
    @owed_seconds = 0
    @is_for_piece = false
    return :alarm(:missed_soak)
  }

  minutes = @owed_seconds.ceil_div(60)
  paid = min(@owed_seconds, kiln.turn_seconds)
  @owed_seconds -= paid
  if outage is not none and not @is_unmeasured() { @unmeasured_seconds += paid }
  if not @is_owed() {
    // A stuck thermometer takes minutes to find out, so the count may have begun too late.
    @has_ended_disputed = @is_for_piece and outage is some(:disputed)
    @is_for_piece = false
  }

  if not is_held or @was_announced { return none }
  @was_announced = true
  :annealing(anneal.from, minutes)
}

// A kiln may never get cooler than a warm room, and a stop still has to end.
fn hottest_to_soak(kiln: Kiln, anneal: Anneal) -> Int {
  max(anneal.point() + kiln.ripple(), kiln.warmest_room())
}
