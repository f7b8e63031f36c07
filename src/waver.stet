// Tells a reading that's really moving from one that only flickers.
must only panic explicitly

import ./units { Temperature, degree }

// From the lowest of some readings to the highest.
pub data Span { low: Temperature, high: Temperature }

pub fn Span.new(reading: Temperature) -> Span { Span { low: reading, high: reading } }

pub fn Span.has(self, reading: Temperature) -> Bool { @low <= reading <= @high }

pub fn Span.width(self) -> Int { @high - @low }

pub fn Span.including(self, reading: Temperature) -> Span {
  Span { low: min(@low, reading), high: max(@high, reading) }
}

// A run of readings from one thermometer.
pub type Waver { pub readonly span: Span, latest: Temperature, widest_step: Size = 0 }

pub fn Waver.new(reading: Temperature) -> Waver {
  Waver { span: Span.new(reading), latest: reading }
}

// Whether this run has only gone back and forth between these two readings.
pub spec fn Waver.is_flicker(self, a: Int, b: Int) -> Bool {
  [@span.low, @span.high, @latest].all(reading => reading == a or reading == b)
    and @span.has(@latest)
    and @span.width() <= @widest_step
}

pub fn Waver.add(edit self, reading: Temperature) {
  @span = @span.including(reading)
  @widest_step = max(@widest_step, (reading - @latest).abs())
  @latest = reading
}

// A flicker, however large, gets no further in all than it does in one step. The degree allows for
// a last digit that takes more than two values.
pub fn Waver.has_moved(self) -> Bool { @span.width() > @widest_step + degree }
