// The lines of input, and the reasons why one is refused.
must only panic explicitly

import json { Json }
import ./glass { Anneal, Glass }
import ./kiln { Kiln }
import ./units { Celsius, Rate, cycle, degree }

// A ramp to a temperature, and then a soak there.
pub data Segment is Json { rate: Rate, to: Celsius, soak_minutes: u32 = 0 }

pub data Request is Json {
  kiln: Text,
  safe_cooling: Rate,
  program: List<Segment>,
  anneal: Anneal? = none,
}

pub fn Request.glass(self) -> Glass { Glass { safe_cooling: @safe_cooling, anneal: @anneal } }

// Says that a piece has just gone into a kiln whose firing is running.
data Piece is Json { kiln: Text, piece_added: Bool }

pub type Line = firing(Request) | piece(kiln: Text)

// Segments are numbered from 1.
pub type Refusal =
  | unreadable(Text)
  | no_such_kiln(Text)
  | kiln_in_use(Text)
  | below_room(segment: Int)
  | too_hot(segment: Int)
  | cools_too_fast(segment: Int)
  | cools_too_fast_below(segment: Int)
  | bad_anneal(AnnealFault)
  | bad_piece(kiln: Text, PieceFault)
  | stopping

pub table AnnealFault | text: Str {
  below_room          | "ends colder than the room"
  no_range            | "doesn't end below where it begins"
  too_hot             | "begins hotter than the kiln can be sure to hold"
  slower_below        | "has a cooling_below that's less than safe_cooling"
}

pub table PieceFault | text: Str {
  not_running        | "has no firing running"
  no_soak            | "has no annealing soak"
  cut_short          | "is being brought down early"
  never_hot          | "hasn't reached its annealing temperature"
  no_power           | "can't be warmed back without starving another load of heat"
}

pub fn Refusal.reason(self) -> Text {
  match self {
    :unreadable(why) => why
    :no_such_kiln(name) => "there's no kiln named {json.quote(name)}"
    :kiln_in_use(name) => "{name} already has a firing"
    :below_room(segment) => "segment {segment} is colder than the room"
    :too_hot(segment) => "segment {segment} is hotter than the kiln can be sure to hold"
    :cools_too_fast(segment) => "segment {segment} cools faster than safe_cooling"
    :cools_too_fast_below(segment) => "segment {segment} cools faster than cooling_below"
    :bad_anneal(fault) => "anneal {fault.text}"
    :bad_piece(name, fault) => "{name} {fault.text}"
    :stopping => "the worker is stopping"
  }
}

// An unknown field is refused, since a misspelled soak would otherwise be skipped.
pub fn parse(line: [u8]) -> Line {
  request = json.decode_strict<Request>(line) catch e {
    if is_about_piece(line) { return parse_piece(line) }
    fail Refusal.unreadable("{e}")
  }

  :firing(request)
}

fn is_about_piece(line: [u8]) -> Bool {
  doc = json.parse(line) catch _ { return false }
  doc.root().get("piece_added") is not none
}

fn parse_piece(line: [u8]) -> Line {
  piece = json.decode_strict<Piece>(line) catch e { fail Refusal.unreadable("{e}") }
  if not piece.piece_added { fail Refusal.unreadable("piece_added can only be true") }
  :piece(piece.kiln)
}

// Fails if the program couldn't run safely in this kiln, even with all the power to itself.
pub fn Request.check(self, kiln: Kiln) {
  if @anneal_fault(kiln) is some(fault) { fail Refusal.bad_anneal(fault) }

  for index, segment in @program {
    if segment.to < kiln.room { fail Refusal.below_room(index + 1) }
    if kiln.turns_to_hold(segment.to * degree) > cycle { fail Refusal.too_hot(index + 1) }

    // Which way the first ramp goes isn't known until it starts. A Firing slows it if need be.
    if index == 0 { continue }
    start = @program[index - 1].to
    if segment.to >= start { continue }

    is_in_range = if @anneal is some(anneal) {
      segment.to < anneal.from and start > anneal.to
    } else {
      true
    }

    is_below_range = @anneal is some(anneal) and segment.to < anneal.to
    if is_in_range and segment.rate > @safe_cooling { fail Refusal.cools_too_fast(index + 1) }
    if is_below_range and segment.rate > @glass().cooling_below() {
      fail Refusal.cools_too_fast_below(index + 1)
    }
  }
}

fn Request.anneal_fault(self, kiln: Kiln) -> AnnealFault? {
  anneal = try @anneal
  if anneal.to < kiln.room { return :below_room }
  if anneal.to >= anneal.from { return :no_range }
  if kiln.turns_to_hold(anneal.point()) > cycle { return :too_hot }
  if @glass().cooling_below() < @safe_cooling { return :slower_below }
  none
}
