// What the glass in the pretend kilns really went through.
import /src/devices { Devices }
import /src/fake_kilns { FakeKiln, FakeKilns }
import ./printed { expect_at, first_line_with, output }
import ./rig { limit, trio }

with Devices = FakeKilns.new(limit, trio)

// No stretch of cooling took off more than the safe rate allows, plus five degrees of ripple.
pub fn cooled_safely(kiln: Size) -> Bool { Devices.kilns[kiln].worst_overcooling < 5.0 }

pub fn peaked_at(kiln: Size, celsius: F64) -> Bool {
  (Devices.kilns[kiln].peak - celsius).abs() < 5.0
}

pub fn is_unharmed(kiln: Size) -> Bool { Devices.kilns[kiln].peak < 521.0 and cooled_safely(kiln) }

// No stretch of heating added more than 50 degrees an hour, plus the margin and some ripple.
pub fn was_heated_gently(kiln: Size) -> Bool { Devices.kilns[kiln].worst_rush < 17.0 }

pub fn was_annealed(kiln: Size) -> Bool { Devices.kilns[kiln].annealed_minutes >= 60.0 }

// Kiln a's load was held once, from this time, and so had its whole soak.
pub fn expect_held(minutes: Int, from_minute: Int) {
  expect output().count("annealing at") == 1 and was_annealed(0)
  expect_at(from_minute, "a: annealing at 482 C for ")
  said = first_line_with("annealing at").cut_text(" for ").1 else ""
  expect said.strip_suffix(" min")?.to_int() is some(owed) and (owed - minutes).abs() <= 1
}

// From now on, a load is judged only by what's yet to happen to it.
pub fn forget_history(kiln: Size) {
  edit fake = Devices.kilns[kiln]
  fake = FakeKiln { ..fake, peak: fake.celsius, safe_floor: fake.celsius, worst_overcooling: 0.0 }
}

// From now on, a load is judged by whether it's warmed faster than its safe_cooling.
pub fn forget_climb(kiln: Size) {
  Devices.catch_up()
  edit fake = Devices.kilns[kiln]
  fake = FakeKiln {
    ..fake,
    ramp_rate: fake.safe_cooling,
    ramp_ceiling: fake.celsius,
    worst_rush: 0.0,
  }
}

pub fn forget_soak_and_climb(kiln: Size) {
  forget_climb(kiln)
  Devices.kilns[kiln].annealed_minutes = 0.0
}
