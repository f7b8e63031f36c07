// Whether a device can be relied on, going by its latest answers.
must only panic explicitly

const tries_before_alarm = 3

pub type Health { has_answered: Bool = false, failures_in_a_row: Int = 0 }

pub fn Health.new() -> Health { Health {} }

pub fn Health.record(edit self, went_well: Bool) {
  if went_well {
    @has_answered = true
    @failures_in_a_row = 0
  } else {
    @failures_in_a_row += 1
  }
}

pub fn Health.has_failed(self) -> Bool { @failures_in_a_row >= tries_before_alarm }

// A device that hasn't been heard from yet has neither failed nor is it working.
pub fn Health.is_working(self) -> Bool { @has_answered and not @has_failed() }

test "a device works from its first answer until it fails three times in a row" {
  var health = Health.new()
  expect not health.is_working() and not health.has_failed()
  for went_well in [true, false, false, true, false, false] {
    health.record(went_well)
    expect health.is_working()
  }

  health.record(false)
  expect health.has_failed() and not health.is_working()
  health.record(true)
  expect health.is_working()
}
