// A kiln's temperature: what its thermometer says, or failing that, what the model predicts.
//
// A thermometer is lost by stages, and each caller asks about the one that matters to it:
// - After one turn with no believed reading, the temperature no longer `is_freshly_read`.
// - After three failed tries, there's an `outage`, and the thermometer no longer `is_working`.
// - After some minutes of that, the estimate `may_be_a_ripple_off`.
must only panic explicitly

import ./door { Door, Excuse }
import ./events { Figure }
import ./health { Health }
import ./kiln { Kiln }
import ./pace { Pace }
import ./reach { Heat, Reach }
import ./units { Temperature, degree }
import ./waver { Span, Waver }

// Enough to make a working thermometer move, even if it reads in whole degrees.
pub const max_nudge = 3 * degree

// Why a thermometer's alarm is on. It disputes the estimate if its readings are being refused.
pub type Outage = silent | disputed

// How far a kiln's firing has got, which decides what its thermometer may say. It's established
// once it may have had heat, or has been seen to cool.
pub type Phase = no_firing | provisional | established

// What a believed reading shows, beside the one before.
pub data Finding {
  before: Temperature,  // what the temperature was taken to be until now
  missed_turns: Int,    // how long the worker was held up for meanwhile
  plunge: Plunge?,
  has_moved_unwatched: Bool,
  is_too_slow: Bool,
}

// A drop of over the margin from one believed reading to the next, which no door explains.
pub data Plunge { from: Temperature, was_in_reach: Bool }

pub type Gauge {
  pub readonly temperature: Temperature,  // the latest believed reading, or else the estimate
  pub readonly last_believed: Temperature,
  health: Health = Health.new(),
  last_reading: Temperature? = none,
  was_read_last_turn: Bool = false,
  was_read_this_turn: Bool = false,
  uncounted: Duration = 0s,  // the time since the last believed reading, less the turns since then

  // Where the kiln could have got to, as of `updated`, from the last reading that showed the
  // thermometer to be working. It goes by the clock and not by turns, since a kiln doesn't wait for
  // a busy machine.
  reach: Reach,
  pub readonly heat: Heat = :unsure,
  updated: MonotonicTime? = none,

  // What the readings have to keep up with, also as of `updated`.
  pub readonly pace: Pace,

  // What a piece's door may have done to the readings, also as of `updated`.
  door: Door,

  // Readings that were believed, though either they're stuck or the kiln is off its figures.
  doubted: Waver? = none,

  // The latest readings that were out of reach, unless one has been believed since.
  refused: Span? = none,
}

pub fn Gauge.new(kiln: Kiln) -> Gauge {
  room = kiln.room * degree
  Gauge {
    temperature: room,
    last_believed: room,
    reach: Reach.new(kiln, room),
    pace: Pace.new(room),
    door: Door.new(room),
  }
}

// Takes in the outcome of one try at reading the thermometer. Returns none unless it's believed.
pub fn Gauge.hear(
  edit self,
  kiln: Kiln,
  now: MonotonicTime,
  answer: Temperature?,
  phase: Phase,
  is_rising: Bool,
) -> Finding? {
  @advance_to(kiln, now)

  // A believed reading that has since been refused was stuck, and the kiln may have cooled behind
  // it.
  if @was_refused(@last_believed) { @pace = Pace.new(units.coldest) }

  (before, earlier_reading, earlier_reach) = (@temperature, @last_believed, @reach)
  if not @judge(kiln, answer, phase) { return none }

  @keep_pace(kiln, phase, is_rising)
  missed_turns = @take_missed_turns(kiln)
  Finding {
    before,
    missed_turns,
    plunge: @plunge_from(kiln, earlier_reading, earlier_reach),
    has_moved_unwatched: @has_moved_unwatched(kiln, earlier_reading),
    is_too_slow: @pace.standing is :outrun,
  }
}

// Returns whether the answer is believed.
fn Gauge.judge(edit self, kiln: Kiln, answer: Temperature?, phase: Phase) -> Bool {
  reading = answer else {
    @health.record(false)
    return false
  }

  if not @was_refused(reading) { @door.note_reading(kiln, @reach, reading) }
  is_in_reach = @is_in_reach(kiln, reading)
  excuse = @door.excuse(kiln, @reach, reading, is_in_reach)
  match verdict(excuse, @needs_no_reach(kiln, reading, phase), is_in_reach) {
    :too_soon => return false
    :out_of_reach => {
      @refused = @refused_with(kiln, reading)
      @health.record(false)
      return false
    }
    :in_reach => {
      if not @confirm(kiln, reading) { return false }
      @follow(kiln, reading)
    }
    :fresh_start => {
      if not @confirm(kiln, reading) { return false }
      @restart_reach(kiln, reading)
    }
  }

  @believe(reading)
  true
}

// A reading with one of the last two is believed, if it agrees with the one before.
type Verdict = too_soon | out_of_reach | in_reach | fresh_start

table verdict(excuse: Excuse, needs_no_reach: Bool, is_in_reach: Bool) -> Verdict {
  :unfinished_drop   | _     | _     => :too_soon
  :drop or :recovery | _     | _     => :fresh_start
  :nothing           | true  | _     => :fresh_start
  :nothing           | false | true  => :in_reach
  :nothing           | false | false => :out_of_reach
}

// Returns whether a reading agrees with the one before. One wild value could otherwise become a
// firing's starting point.
fn Gauge.confirm(edit self, kiln: Kiln, reading: Temperature) -> Bool {
  agrees = @last_reading is some(last) and (reading - last).abs() <= 3 * kiln.ripple()
  @last_reading = reading
  @health.record(agrees)
  agrees
}

fn Gauge.believe(edit self, reading: Temperature) {
  @temperature = reading
  @last_believed = reading
  @was_read_this_turn = true
  @refused = none
  @door.note_believed(reading)
}

// If every reading began the reach again, a stuck thermometer would always be within the margin. So
// that takes a new reading that needs none of the margin, or else readings that are really moving.
fn Gauge.follow(edit self, kiln: Kiln, reading: Temperature) {
  if reading != @last_believed and @reach.has(reading) {
    @restart_reach(kiln, reading)
  } else if edit @doubted is some(doubted) {
    doubted.add(reading)

    // A jump may be one stray reading, and the true ones would be out of reach from there.
    may_be_stray = (reading - @last_believed).abs() > kiln.ripple()
    if doubted.has_moved() and not may_be_stray { @restart_reach(kiln, reading) }
  } else if @reach.farthest_from(reading) > kiln.ripple() / 2 {
    @doubted = Waver.new(reading)
  }
}

fn Gauge.restart_reach(edit self, kiln: Kiln, reading: Temperature) {
  @reach = Reach.new(kiln, reading)
  @doubted = none
  @door.settle()
}

// A wrong reading is refused along with the others that it flickers to.
fn Gauge.refused_with(self, kiln: Kiln, reading: Temperature) -> Span {
  if @refused is some(span) and @is_near_refused(kiln, reading) {
    span.including(reading)
  } else if @doubted is some(doubted) and doubted.span.has(reading) {
    doubted.span
  } else {
    Span.new(reading)
  }
}

fn Gauge.was_refused(self, reading: Temperature) -> Bool {
  @refused is some(span) and span.has(reading)
}

fn Gauge.is_near_refused(self, kiln: Kiln, reading: Temperature) -> Bool {
  @refused is some(span) and span.including(reading).width() <= kiln.margin()
}

// Whether a reading needs no support from earlier ones. Before any heat, those may have been too
// high from the start.
fn Gauge.needs_no_reach(self, kiln: Kiln, reading: Temperature, phase: Phase) -> Bool {
  match phase {
    :no_firing => true
    :provisional => reading < max(@reach.low, @last_believed - kiln.margin())
    :established => false
  }
}

// The reach widens with time, and that mustn't let in a thermometer that's still stuck. Nor does
// the margin let in one that has drifted a little, unless it has gone back from a stray reading.
fn Gauge.is_in_reach(self, kiln: Kiln, reading: Temperature) -> Bool {
  if @was_refused(reading) { return false }
  is_suspect = @is_near_refused(kiln, reading) and not @has_gone_back(reading)
  if is_suspect { @reach.has(reading) } else { @reach.allows(kiln, reading) }
}

// Whether a reading is nearer to the last believed one than to any that have been refused since.
fn Gauge.has_gone_back(self, reading: Temperature) -> Bool {
  @refused is some(span)
    and (reading - @last_believed).abs() < max(span.low - reading, reading - span.high)
}

// Until a firing has had heat, a fall only shows that the earlier readings were too high. A climb
// whose readings are behind is judged even if its ramp ends meanwhile, but not across a door's
// drop. Outside a climb, the earlier readings no longer count.
fn Gauge.keep_pace(edit self, kiln: Kiln, phase: Phase, is_rising: Bool) {
  is_climbing = phase is :established
    and (is_rising or @pace.standing is :behind(_))
    and not @is_disturbed_by_door(kiln)
  @pace = if is_climbing { @pace.including(kiln, @last_believed) } else { Pace.new(@last_believed) }
}

// Returns how many turns the worker was held up for since the last call. A single one may only be
// about to end.
fn Gauge.take_missed_turns(edit self, kiln: Kiln) -> Int {
  turns = replace(edit @uncounted, 0s).seconds() / kiln.turn_seconds
  if turns > 1 { turns } else { 0 }
}

// A hot kiln reads a little lower each time until it's heated, and that's no plunge.
fn Gauge.plunge_from(self, kiln: Kiln, from: Temperature, earlier_reach: Reach) -> Plunge? {
  if @last_believed >= from - kiln.margin() or @door.allows(kiln, @last_believed) { return none }
  Plunge { from, was_in_reach: earlier_reach.allows(kiln, @last_believed) }
}

// A kiln can only really move this far between readings if it went unwatched, as it does while the
// worker is held up, or if its door was opened.
fn Gauge.has_moved_unwatched(self, kiln: Kiln, from: Temperature) -> Bool {
  (@last_believed - from).abs() > kiln.margin() and @reach.has(@last_believed)
}

// Whether the readings have dropped as a piece went in, and may still be recovering.
pub fn Gauge.is_disturbed_by_door(self, kiln: Kiln) -> Bool { @door.has_let_heat_out(kiln) }

// Is told that a piece's line has come.
pub fn Gauge.note_piece(edit self, kiln: Kiln, now: MonotonicTime) {
  @advance_to(kiln, now)
  @door.note_piece(kiln, @reach)
}

// Is told what the heater is doing from now on.
pub fn Gauge.set_heat(edit self, kiln: Kiln, now: MonotonicTime, heat: Heat) {
  @advance_to(kiln, now)
  @heat = heat
}

// Brings the reach, the pace and the door up to the present.
fn Gauge.advance_to(edit self, kiln: Kiln, now: MonotonicTime) {
  time = now - (@updated else now)

  // Orders are repeated every turn, and a switch may turn itself off when they stop.
  is_neglected = @heat is :on and time > 2s * kiln.turn_seconds
  heat: Heat = if is_neglected { :unsure } else { @heat }
  @reach.pass(kiln, heat, time)
  @pace.pass(kiln, heat, time)
  @door.pass(kiln, heat, time)
  @uncounted += time
  @updated = now
}

// Fills in for a turn in which there was no reading.
pub fn Gauge.end_turn(edit self, kiln: Kiln, was_heated: Bool) {
  if not @was_read_this_turn { @temperature = kiln.predict(@temperature, was_heated) }
  @was_read_last_turn = replace(edit @was_read_this_turn, false)
  @uncounted -= 1s * kiln.turn_seconds
}

// Whether `temperature` is itself a reading. One turn without any is enough to end that, even if
// the thermometer still counts as working.
pub fn Gauge.is_freshly_read(self) -> Bool { @was_read_this_turn or @was_read_last_turn }

// Whether the thermometer has been believed at some time, and its alarm is off.
pub fn Gauge.is_working(self) -> Bool { @health.is_working() }

// Why the thermometer's alarm is on, if it is. One that has yet to answer has no outage, though it
// isn't working either.
pub fn Gauge.outage(self) -> Outage? {
  claim (result is not none) == @health.has_failed()

  if not @health.has_failed() { return none }
  if @refused is none { :silent } else { :disputed }
}

// Whether the thermometer has been out for so long that the estimate may be a ripple wrong. Until
// then, a reading that comes back further off than that is likelier to be noise.
pub fn Gauge.may_be_a_ripple_off(self, kiln: Kiln) -> Bool {
  not @is_working() and @reach.high - @reach.low > kiln.margin()
}

// The user is told that a temperature is an estimate just while the thermometer's alarm is on.
pub fn Gauge.as_reported(self, temperature: Temperature) -> Figure {
  if @outage() is none { :plain(temperature) } else { :estimated(temperature) }
}

// How far above its setpoint to aim the kiln. In a soak, a kiln that's off its figures reads just
// like one whose thermometer is stuck. So a doubted reading is pushed the way that the reach has
// gone. A true one then moves, and a stuck one soon falls out of reach.
pub fn Gauge.nudge(self, kiln: Kiln) -> Int {
  claim -max_nudge <= result <= max_nudge

  // Most true readings move by themselves before long.
  is_overdue = @doubted is not none and @reach.farthest_from(@temperature) > kiln.ripple()
  if not is_overdue or not @is_freshly_read() { return 0 }
  if @temperature < @reach.low {
    max_nudge
  } else if @temperature > @reach.high {
    -max_nudge
  } else {
    0
  }
}

// Once a firing has had heat, a reading that's out of reach leaves the gauge as no answer would. So
// does one that has been refused, however far the reach has widened since. Both leave out what a
// piece's door may explain.
pub proof fn out_of_reach_is_no_answer(gauge: Gauge, kiln: Kiln, reading: Temperature) {
  require reading < gauge.reach.low - 2 * kiln.ripple()
    or reading > gauge.reach.high + 2 * kiln.ripple()
    or gauge.was_refused(reading)
  require gauge.door.rules_out(kiln, reading)
  claim identical(gauge.after(kiln, reading, :established), Gauge {
    ..gauge.after(kiln, none, :established),
    refused: gauge.after(kiln, reading, :established).refused,
    door: gauge.after(kiln, reading, :established).door,
  })

  claim gauge.after(kiln, reading, :established).was_refused(reading)
  claim gauge.after(kiln, reading, :established).door.has_no_piece() == gauge.door.has_no_piece()
}

// A reading that's in reach is believed if it's given twice, unless it's among those refused.
pub proof fn in_reach_is_believed(gauge: Gauge, kiln: Kiln, reading: Temperature, phase: Phase) {
  require gauge.reach.low <= reading <= gauge.reach.high and not gauge.was_refused(reading)
  claim gauge.after(kiln, reading, phase).after(kiln, reading, phase).reads(reading)
}

// A thermometer that flickers between two readings can't hold back a reach that has left them
// behind, whatever they are and in whatever order they come, unless a piece has just gone in.
pub proof fn flicker_keeps_reach(
  gauge: Gauge,
  kiln: Kiln,
  reading: Temperature,
  other: Temperature,
) {
  require reading < gauge.reach.low or reading > gauge.reach.high
  require gauge.has_only_doubted(reading, other) and gauge.door.has_no_piece()
  claim gauge.after(kiln, reading, :established).reach == gauge.reach
  claim gauge.after(kiln, reading, :established).has_only_doubted(reading, other)
  claim gauge.after(kiln, reading, :established).has_only_doubted(other, reading)
}

spec fn Gauge.reads(self, reading: Int) -> Bool { @is_working() and @temperature == reading }

spec fn Gauge.has_only_doubted(self, a: Int, b: Int) -> Bool {
  if @doubted is some(doubted) { doubted.is_flicker(a, b) } else { true }
}

fn Gauge.after(self, kiln: Kiln, reading: Temperature?, phase: Phase) -> Gauge {
  var gauge = copy self
  _ = gauge.judge(kiln, reading, phase)
  gauge
}
