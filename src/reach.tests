import ./samples { sample_kiln }
import ./units { Celsius }

const annealer = sample_kiln()

// The lowest and the highest whole degree that are allowed, this long after a reading.
fn allowed_after(celsius: Celsius, heat: Heat, time: Duration) -> (Int, Int) {
  var reach = Reach.new(annealer, celsius * degree)
  reach.pass(annealer, heat, time)
  allowed = List.filled_by(2101, at => at - 100).filter(it => reach.allows(annealer, it * degree))
  (allowed[0], allowed[allowed.size - 1])
}

// An hour without heat takes this kiln from 520 down to between 364 and 419. An hour of heat adds
// between 375 and 672 to that. After days, it may be resting in a room that's 50 degrees warmer
// than stated.
test allowed_after {
  520, :off, 0s    => (508, 532)
  520, :off, 1h    => (351, 432)
  520, :on, 1h     => (726, 1104)
  520, :unsure, 1h => (351, 1104)
  520, :off, 100h  => (8, 70)
  0, :off, 0s      => (-12, 32)
}

type RealPercent = Int where 75 <= it <= 125
data Stretch { is_on: Bool, is_known: Bool, ms: u16, minutes: u8 }
type Stretches = List<Stretch> where it.size <= 6

test "any real kiln within a quarter of its figures stays in reach" (
  kiln: Kiln,
  heating: RealPercent,
  heat_loss: RealPercent,
  start: Celsius,
  stretches: Stretches,
) {
  first = max(start, kiln.room)
  var reach = Reach.new(kiln, first * degree), celsius = F64(first)
  for stretch in stretches {
    time = 1ms * stretch.ms + 1m * stretch.minutes
    heat: Heat = if not stretch.is_known { :unsure } else if stretch.is_on { :on } else { :off }
    reach.pass(kiln, heat, time)

    loss = F64(kiln.heat_loss * heat_loss) / 10_000.0
    gain = if stretch.is_on { F64(kiln.heating * heating) / 100.0 } else { 0.0 }
    resting = F64(kiln.room) + gain / loss
    celsius = resting + (celsius - resting) * (-loss * time.float_seconds() / 3600.0).exp()

    // No thermometer could follow a kiln off the top of its range.
    reading =
      Temperature.of((celsius * F64(degree)).round().to_int() else panic("it's finite")) else return
    expect reach.allows(kiln, reading)
  }
}
