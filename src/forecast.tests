import ./glass { Glass }
import ./request { Segment }
import ./samples { fusing_glass, sample_kiln }

test "the forecast is for the hottest point ahead" {
  kiln = sample_kiln()
  glass = Glass { safe_cooling: 66 }
  soak = Segment { rate: 100, to: 520, soak_minutes: 60 }
  expect for_firing(kiln, Firing.new(kiln, [soak], glass, 20 * degree)) == 14
  expect for_firing(kiln, Firing.new(kiln, [soak], glass, 820 * degree)) == 22
  expect for_firing(kiln, Firing.new(kiln, [], glass, 2000 * degree)) == cycle
  expect for_firing(kiln, Firing.new(kiln, [], fusing_glass, 2000 * degree)) == 13
}

test "a load is booked for its annealing soak if its program comes within the margin of it" {
  kiln = sample_kiln()
  (to, booked_for) = each((469, 469), (470, 482))
  firing = Firing.new(kiln, [Segment { rate: 100, to }], fusing_glass, 20 * degree)
  expect firing.hottest_ahead(kiln) == booked_for * degree
}
