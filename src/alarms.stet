// The alarms that stay on at a kiln for as long as their cause lasts. The others are only news, and
// never end.
must only panic explicitly

import ./events { Alarm, News }
import ./gauge { Gauge }
import ./health { Health }

pub type Alarms { raised: List<Alarm> = [] }

pub fn Alarms.new() -> Alarms { Alarms {} }

// Reports each alarm once as it begins, and once as it ends.
pub fn Alarms.update(
  edit self,
  gauge: Gauge,
  switch: Health,
  take of_load: List<Alarm>,
  edit news: List<News>,
) {
  var present = List<Alarm>()
  if gauge.outage() is not none { present.push(:thermometer_failed) }
  if switch.has_failed() { present.push(:switch_failed) }
  present.append(of_load)

  for alarm in @raised {
    if not present.has(alarm) { news.push(:all_clear(alarm)) }
  }

  for alarm in present {
    if not @raised.has(alarm) { news.push(:alarm(alarm)) }
  }

  @raised = present
}
