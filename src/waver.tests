// Whether these readings, in quarters of a degree, count as moving.
fn moves(quarters: List<Int>) -> Bool {
  var waver = Waver.new(quarters[0] * degree / 4)
  for reading in quarters { waver.add(reading * degree / 4) }
  waver.has_moved()
}

test moves {
  [80, 80, 80]         => false
  [80, 81, 80, 81]     => false
  [80, 120, 80, 120]   => false
  [80, 84, 88, 84, 80] => false
  [80, 82, 84, 86]     => false
  [80, 82, 84, 86, 87] => true
  [80, 72, 64]         => true
}
