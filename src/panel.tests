fn Panel.confirm(edit self, kiln: Size, order: Order) {
  @hear(kiln, Report { number: order.number, is_on: order.is_on })
}

fn Panel.switch_off(edit self, kiln: Size) {
  order = @order(kiln, false)
  @confirm(kiln, order)
}

fn Panel.is_all_off(self) -> Bool { @heaters.all(heater => not heater.counts_as_on) }

// Has three heaters, which have all been confirmed off.
fn idle_panel() -> Panel {
  var panel = Panel.new(10_000, [6000, 5000, 4000], 0)
  for kiln in 0..3 { panel.switch_off(kiln) }
  panel
}

test "at first, every heater counts as on" {
  var panel = Panel.new(10_000, [6000, 5000], 0)
  expect not panel.is_all_off() and not panel.order(0, true).is_on
  panel.switch_off(1)
  expect panel.order(0, true).is_on
}

test "heaters may add up to exactly the limit" {
  var panel = idle_panel()
  expect panel.is_all_off()
  expect panel.order(0, true).is_on
  expect not panel.order(1, true).is_on
  expect panel.order(2, true).is_on
}

test "power is only handed over once the switch has confirmed that it's off" {
  var panel = idle_panel()
  on = panel.order(0, true)
  off = panel.order(0, false)
  expect not panel.has_room_for(1)

  // This is from before the "on", which may still arrive.
  panel.hear(0, Report { number: on.number - 1, is_on: false })
  expect not panel.has_room_for(1)

  panel.confirm(0, off)
  expect panel.has_room_for(1)
}

test "a heater that turns out to be on is counted" {
  var panel = idle_panel()
  panel.hear(0, Report { number: 0, is_on: true })
  expect not panel.has_room_for(1)
}

test "numbers catch up with a switch that has seen higher ones" {
  var panel = idle_panel()
  panel.hear(0, Report { number: 900, is_on: true })
  expect panel.order(0, false).number == 901
}

type KilnNumber = Int where 0 <= it <= 2
type Step = send(KilnNumber, Bool) | arrive(u8) | answer(u8)

test "the real draw is within the limit, however orders and answers are lost or held up" (
  steps: List<Step>,
) {
  var panel = idle_panel(), switches = List.filled(3, Report { number: 1, is_on: false })
  var orders = List<(Size, Order)>(), answers = List<(Size, Report)>()
  for step in steps {
    match step {
      :send(kiln, is_on) => orders.push((kiln, panel.order(kiln, is_on)))
      :arrive(pick) => if not orders.is_empty() {
        (kiln, order) = orders.remove(Int(pick) % orders.size)
        if order.number > switches[kiln].number {
          switches[kiln] = Report { number: order.number, is_on: order.is_on }
        }

        answers.push((kiln, switches[kiln]))
      }
      :answer(pick) => if not answers.is_empty() {
        (kiln, report) = answers.remove(Int(pick) % answers.size)
        panel.hear(kiln, report)
      }
    }

    expect not (switches[1].is_on and switches[0].is_on)
    for kiln, switch in switches { expect panel.counts_as_on(kiln) or not switch.is_on }
  }
}
