import ./samples { sample_kiln }

test "a hotter kiln needs more turns, and a cold one none" {
  kiln = sample_kiln()
  expect kiln.turns_to_hold(5 * degree) == 0
  expect kiln.turns_to_hold(20 * degree) == 0
  expect kiln.turns_to_hold(520 * degree) == 14
  expect kiln.turns_to_hold(820 * degree) == 22
  expect kiln.turns_to_hold(1900 * degree) > cycle
}

test "a kiln can be left alone once it loses less than the safe rate" {
  expect sample_kiln().coasting_point(66) == 220 * degree
  expect sample_kiln().coasting_point(100_000) == hottest
}

test "a prediction adds the heater's gain, and takes off the loss" {
  expect sample_kiln().predict(520 * degree, false) == 520 * degree - 150 * 10
  expect sample_kiln().predict(520 * degree, true) == 520 * degree + 450 * 10
}
