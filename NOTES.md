# Notes

README.md explains the words that are used here, such as the ripple, the margin and the reach.

## Rules that must always hold
README.md's known limits say where the program falls short of these.

1. The heaters together never draw more than the limit, and a heater counts as on until its switch confirms that it's off.
2. A new firing never takes the heat that another load will need, now or later, for its annealing soak or to slow its cooling. It waits instead.
3. While its devices work, no load cools faster than the safe rate for its temperature, beyond the ripple of taking turns.
4. A silent device is timed out, retried and reported, and the other kilns' devices don't wait for it.
5. Once I ask it to stop, nothing new starts, no load follows its program, every load comes down safely, and the worker ends with every heater switched off. A hot load is only dropped for want of a device.
6. Once a firing has been given heat, a reading that its kiln couldn't have reached does no more to the load than silence would. Around a piece, the kiln could also have dropped by 100°, and recovered.
7. A working thermometer, in a kiln that's close to its stated figures, is never given up on. Where that clashes with rule 6, rule 6 wins.
8. A working kiln, with 60% to 160% of its figures, is never said to heat far too slowly, even because of one wrong reading.
9. A running load that has reached its annealing temperature is never let go without its whole soak, unless an alarm says that the soak was missed or wasn't measured. Once I've been told "piece added", that means a whole soak after that line, even if the door lets heat out.
10. A refused line changes nothing.
11. Started as README.md says, the worker is never frozen by Ctrl-Z, or by my typing afterward.

## Other rules
**Requests**
- A request is refused if its kiln already has a firing, if it has an unknown field or is over 1 MiB, or if a segment is colder than the room or too hot for the kiln to hold with a tenth to spare. A refusal doesn't change the exit code.
- A segment that's only too fast below `to` is said to break `cooling_below`, even if that was left out. A first ramp that turns out to go down is slowed to the safe rate.
- An `anneal` is checked before the program. It's refused if `to` is colder than the room or isn't below `from`, or if the kiln can't be sure to hold `from`.
- While the output isn't being read, no more requests are, but the kilns carry on. Input that can't be read counts as ended.

**Waiting and turns**
- Firings start in the order that they were asked for, but one that's waiting for its own devices holds nobody up. A hot load goes ahead of the rest, and starts as soon as it can be booked.
- A waiting load is hot if it can't be left without heat, or would owe a soak. It raises an alarm with each reason for waiting, and if it's dropped. No "alarm over" follows that.
- The forecast assumes that every load may be at its hottest at once, so a firing may wait though the timings would have missed each other.
- A load is booked for `from` while it owes a soak, even one that it strayed into, and beforehand if its program comes within the margin of `from`. One that has cooled below `from` gives up turns, and doesn't take them back from a new firing for a piece.
- Turns that aren't booked or wanted go first to any load that's cooling too quickly, and then round in order. While the studio is short, they all do.

**Programs**
- A rising ramp waits for a kiln that's over a ripple behind, and a soak only counts within a ripple of its temperature. So a firing can take longer than its program says.
- A load that loses heat, as when power is short or its door is open, only regains the margin at full power. From there it goes on at its program's pace. What it regains by itself, it keeps.
- Nothing waits for a kiln to cool once it's within 50° of the stated room, since the real room may be that warm. So if `from` is lower than that, the soak is paid, and isn't owed again, anywhere between the two.
- A load that's being brought down from above `from` gets no new turn until it's within the margin of it. It's booked only for `from`, even if a device fails. "coming down from" gives its own temperature, and not its setpoint's.
- A setpoint that has fallen to `from` waits there for its load, even if no soak is owed.
- There are alarms for cooling by two ripples more than the safe rate allows, being three ripples too hot, and making no headway for 30 minutes. None of them ends a firing.
- After a hold-up, the first two are judged as if the kiln had changed smoothly meanwhile, and a rising ramp had kept climbing as far as its end. The third doesn't count that time.

**The annealing soak**
- A running load owes it once it's within a ripple of `from`, or hotter, and owes it all again whenever it's over the margin above. Time within a ripple pays it off. All of that goes by the temperature at each turn's end, or by the estimate if need be.
- Its program waits while it's held, and "annealing at" is printed once each time that the whole soak is owed. A program that climbs to within a ripple below `from` may soak there, or climb on, without being held.
- A load that gets too cold while it owes is warmed back at its segment's rate or `safe_cooling`, whichever is slower. A rising ramp has its own rate back once the load is within a ripple of `from`.
- Its 30 minutes of being too cold count once it's being brought down early or there has been a stop. If its program is over, they also count once its thermometer has been out for 30 minutes, and it still ends "finished". It then gets the alarm for a missed soak and comes down without. A load that's given up while it owes gets that alarm too.
- The alarm for an unmeasured soak comes once, with no "alarm over", and its count starts afresh when the whole soak is owed again. It also comes if a piece's soak ends while the thermometer's alarm is on for readings that are refused.

**Pieces**
- Any line with a `piece_added` field is taken to be about a piece. It's refused after a stop, if that field isn't `true`, or if it has any other field but `kiln`.
- Otherwise it gets the first refusal that fits: there's no such kiln, it has no firing running (even if one is waiting), it has no annealing soak (or one of 0 minutes), it's being brought down early, it hasn't reached its annealing temperature, or it can't be booked for `from` again beside the other loads and any stuck heater. A load that's still booked for `from` takes a piece even while the studio is short.
- The turn in which a piece goes in doesn't count toward its soak. Its 30 minutes of being too cold also start afresh.
- A load is warmed back for a piece from where it is, in any segment that ends over a ripple below `from`, even a level or a rising one. It then goes back at that segment's rate, or the safe rate if that's slower. A ramp that's rising to `from` or above carries on.
- A door's drop is believed ten seconds after the readings stop falling, or once the line comes, and so by three minutes after the line. Its recovery is believed for four minutes after the later of the drop and the line.
- A door's drop doesn't start a firing over, unless that has happened before the line comes. Nor is it blamed for cooling too quickly, or for heating far too slowly.

**Devices**
- A failed call is tried again after half a second, without end. Three failures in a row raise an alarm.
- Without its thermometer, a load is heated by the estimate, but it doesn't climb, and its program's soak doesn't count.
- When a failed device comes back, or a kiln has moved by more than the margin while the worker was held up, the program carries on from the load's real temperature. That leaves out a thermometer that was gone so briefly that the reach is no wider than the margin, unless its reading has jumped by more.
- If the load is then hotter than it was booked for, it's booked for more, and by the estimate until then. Above `from`, its setpoint isn't raised if it would fall freely from there anyway.

**Readings**
- Two readings agree if they're within three ripples. One that was refused doesn't count as the one before. With no firing running, any two that agree are believed.
- The reach allows for anything that a heater may have done while its switch didn't confirm. It only starts afresh from a new reading that needs none of the margin, or from readings that are really moving: a degree further in all than in their largest step, and not just by a jump of over a ripple.
- A refused reading stays refused for as long as it's repeated, and so do those that it flickers to. One that's within the margin of them has to be in reach without the margin, unless it's nearer to the last believed reading than to them.
- In a soak, a kiln that's well off its figures can look stuck. So the worker first aims it up to 3° higher or lower, until its reading moves.
- A kiln whose reading hardly moves under heat, as with a dead element, looks like a shorted thermocouple. It gets the thermometer's alarm, and is brought down.

**Starting over**
- A firing has had heat once its heater may have been on. A switch that answers that it stayed off has given none.
- A load that starts above `from` has been seen to cool once its readings have fallen by more than the margin, and its kiln has had the time to cool that far. That takes about four minutes for README.md's kiln, at 700°. A fall that outruns the reach by more than the margin begins that count again.
- Until one of those, the firing only gets heat on a believed reading, and two readings that agree are also believed if they're below its reach. So are two that have dropped by more than the margin in one step, as after a silence, and those start it over. A stuck one is refused as at any other time, unless it's within 50° of the room.
- A firing that starts over is booked afresh, at its old place in line, even if it had been given up for want of a thermometer. After a stop it only comes down.
- It forgets its soak. If it's then too cold to owe it again, it gets the alarm for a missed soak, so long as the kiln could really have cooled that far, or its readings had already fallen by more than the margin.
- It still owes a piece's soak, however cold it turns out to be. If a stop drops it before it has started again, it gets the alarm for a missed soak.

**Heating far too slowly**
- The slow kiln has half the stated heating and 160% of the stated heat loss, and gets the heat that the switch has confirmed. Readings may fall behind it over any stretch of a rising ramp. The load then comes down as at a stop, and ends "brought down early", with no "alarm over". The other kilns carry on.
- A stretch runs on through a silence, and from one rising ramp into the next unless there's a soak between them. None starts before the last reading ahead of a firing's first heat, or reaches back past a believed reading that was then refused as stuck.
- Regaining lost heat in a soak or on the way down isn't a rising ramp. Opening the door on a rising ramp can raise the alarm, unless a piece goes in.
- Readings that have fallen behind are still judged if the ramp then ends, or there's a stop. If they're refused as stuck meanwhile, only the thermometer's alarm comes.

**Stopping**
- A stop skips any soak of the program's, and brings the load down from where it is. A second signal changes nothing.
- A hot load that's waiting starts as soon as its devices work and it can be booked, only comes down, and ends "brought down early". It's dropped if it cools enough first, or if a device of its own is failing 30 minutes or more after the stop. Without its thermometer, it stays hot until the estimate has cooled.
- Ctrl-Z changes nothing, unless the worker is still reading a terminal and isn't the first process of its job. It then prints `no more input is read after Ctrl-Z, but the firings carry on`, and `fg` doesn't bring that input back.
- A load whose switch has failed is only given up when the worker has nothing else to wait for, and no sooner than 30 minutes after its setpoint has come down. A setpoint that's kept up for annealing counts as down if the load reads too cool to be hot, or if it has no thermometer and its heater counts as on. One that's seen to be hot is never given up.
- Once every load is down or given up, a switch gets ten more minutes to confirm "off".
