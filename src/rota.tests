fn fits(limit: Watts, needs: List<(Watts, Turns)>) -> Bool {
  plan(limit, needs.map(((watts, turns)) => Need { watts, turns })) is not none
}

test "heaters that can't be on together share the cycle" {
  expect fits(10_000, [(6000, 25), (6000, 25)])
  expect not fits(10_000, [(6000, 25), (6000, 26)])
}

test "heaters that fit side by side can all be booked throughout" {
  expect fits(10_000, [(6000, 50), (4000, 50)])
  expect not fits(10_000, [(6000, 50), (4001, 1)])
}

test "three kilns can share two heaters' worth of power" {
  expect fits(10_000, [(5000, 33), (5000, 33), (5000, 34)])
  expect not fits(10_000, [(5000, 33), (5000, 34), (5000, 34)])
}

test "small kilns fit in a large one's gaps, whatever order they're listed in" {
  expect fits(7000, [(3000, 25), (3000, 25), (6000, 25)])
}

test "kilns that could simply take turns are always booked" (
  draws: List<Watts>,
  turns: List<Turns>,
) {
  var needs = List<Need>(), left = cycle
  for kiln, watts in draws {
    share = min(turns.get(kiln) else 0, left)
    needs.push(Need { watts, turns: share })
    left -= share
  }

  expect plan(draws.max() else 1, needs) is not none
}

test "a cycle visits every slot once" {
  var slot: Slot = 0, seen = Set<Int>()
  for _ in 0..cycle {
    expect seen.add(slot)
    slot = next_slot(slot)
  }
}

test "a run of slots is spread evenly over the cycle" {
  turns = each(1..=cycle)
  var slot: Slot = 0, unheated = 0
  for _ in 0..2 * cycle {
    slot = next_slot(slot)
    unheated = if slot < turns { 0 } else { unheated + 1 }
    expect unheated * turns <= 2 * cycle
  }
}
