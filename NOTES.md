# Notes

## Open questions
- **Should a piece's soak be trusted if five minutes or less of it went unmeasured?** The ticket's alarm only comes after more than five, but rule 11 asks for the whole soak. So it also comes if a piece's soak ends while readings are being refused. The glass can still be a few minutes short with no such alarm, if the kiln strays during a short silence, or its thermometer sticks too late to be found out.
- **Should the margin allow for noise?** It shrinks with the turn, and the ticket keeps how readings are judged. Noise of 1.5° no longer ends a firing as too slow, but with turns of 1 second it keeps making the annealing soak owed again, so even a stop can take a day or more. README.md says to use turns of 5 seconds or more.

## Rules that must always hold
1. The heaters together never draw more than the limit.
2. A heater counts as on until its switch confirms that it's off.
3. A new firing never takes the heat that another load will need, now or later, for its annealing soak or to slow its cooling. It waits instead.
4. While its devices work, no load cools faster than the safe rate for its temperature, beyond the ripple of taking turns.
5. A silent device is timed out, retried and reported, and the other kilns' devices don't wait for it.
6. Once I ask it to stop, nothing new starts, no load follows its program, every load comes down safely, and the worker ends with every heater switched off. A hot load is only dropped for want of a device.
7. Once a firing has been given heat, a reading that its kiln couldn't have reached does no more to the load than silence would. Around a piece, the kiln could also have dropped by 100°, and recovered.
8. A working thermometer, in a kiln that's close to its stated figures, is never given up on. Where that clashes with rule 7, rule 7 wins.
9. A working kiln, with 60% to 160% of its figures, is never said to heat far too slowly, even because of one wrong reading.
10. A running load that has reached its annealing temperature is never let go without its whole soak, unless an alarm says so.
11. Once I've been told "piece added", that load is never let go without a whole soak after that line, even if the door lets heat out, unless an alarm says that the soak was missed or wasn't measured.
12. A refused line changes nothing.
13. Started as README.md says, the worker is never frozen by Ctrl-Z, or by my typing afterward.

## Other rules
**Requests**
- A request is refused if a segment is colder than the room, cools faster than the safe rate, or is too hot for the kiln to hold with a tenth to spare. So is one with an unknown field, or on a line of over 1 MiB. A refusal doesn't change the exit code, and shows any control characters escaped.
- Without `anneal`, one safe rate applies at every temperature. With it, there's none above `from`, it's `safe_cooling` down to `to`, and `cooling_below` under that.
- A falling segment is refused if it's too fast anywhere along its way. One that's only too fast below `to` is said to break `cooling_below`, even if that was left out.
- An `anneal` is refused if `to` is colder than the room or isn't below `from`, if the kiln can't be sure to hold `from`, or if `cooling_below` is less than `safe_cooling`. It's checked before the program.
- A kiln that has a firing refuses a second request.
- A first ramp that turns out to go down is slowed to the safe rate.
- Firings start in the order that they were asked for. One that's waiting for its own devices holds nobody up. A load that's already too hot to be left without heat goes ahead of the rest, and starts as soon as it can be booked.
- The forecast assumes that every load may be at its hottest at once, so a firing may wait though the timings would have missed each other.
- A waiting load gets no heat, even in a hot kiln. A hot one raises an alarm with each reason for waiting, and if it's dropped. No "alarm over" follows that.
- While the output isn't being read, no more requests are, but the kilns carry on.

**Programs**
- A kiln is at its temperature when it's within its ripple: 3°, plus what its heater adds in two turns. Nothing waits for a kiln to cool once it's within 50° of the stated room, since the real room may be that warm.
- A rising ramp waits for a kiln that's behind, and a soak only counts while the kiln is at its temperature. So a firing can take longer than its program says.
- A load that loses heat, as when power is short or its door is open, only regains two ripples at full power. From there it goes on at its program's pace. What it regains by itself, it keeps.
- A load isn't let go until its own temperature, read or estimated, is within a ripple of where the kiln cools safely by itself, or within 50° of the room. Its heater also has to be confirmed off.
- The alarms are for cooling by two ripples more than the safe rate allows, being three ripples too hot, and making no headway for 30 minutes. None of them ends a firing. After a hold-up, the first two are judged as if a rising ramp had kept climbing meanwhile, as far as its end, and the third doesn't count that time.
- The alarm for heating far too slowly does end one, and no "alarm over" follows it. A stretch runs on through a silence, and from one rising ramp into the next unless there's a soak between them. Opening the door on a rising ramp can raise it, unless a piece goes in. Readings that have fallen behind are still judged if the ramp then ends, or there's a stop. If they're refused as stuck meanwhile, only the thermometer's alarm comes.
- No such stretch starts before the last reading ahead of a firing's first heat, or reaches back past a believed reading that was then refused as stuck.

**The annealing soak**
- A running load owes it once it's within its ripple of `from`, or hotter, and owes it all again whenever it's over the margin above. Time within its ripple pays it off. All of that goes by the estimate if need be, even one that takes a silent heater to be on.
- The soak goes by the temperature at each turn's end. A load that strays into owing it is booked for `from` from then on.
- A load that owes any is held at `from` before it's taken lower or let go, and its program waits. A program that climbs to within a ripple below `from` may soak there, or climb on, without being held.
- "annealing at" is printed once, and again only if the whole soak comes to be owed again.
- A load that gets too cold while it owes is warmed back at its segment's rate or `safe_cooling`, whichever is slower. A rising ramp has its own rate back once the load is within its ripple of `from`. Without its thermometer it doesn't climb, nor get its first heat unless it has been seen to cool.
- It gets 30 minutes of being too cold in all, counted once it's being brought down early or there has been a stop. Then it gets the alarm for a missed soak, as it does if it's given up while it owes. If its program is already over, they also count once its thermometer has been out for 30 minutes, and it still ends "finished".
- A load is booked for `from` while it owes, and beforehand if its program comes within the margin of `from`.
- A load that's being brought down from above `from` gets no new turn until it's within the margin of it. It's booked only for `from`, even if a device fails. "coming down from" gives its own temperature, and not its setpoint's.
- A setpoint that has fallen to `from` waits there for its load, even if no soak is owed.
- A waiting load that would owe a soak is hot.

**Pieces**
- Any line with a `piece_added` field is taken to be about a piece, so its mistakes are reported as a piece's.
- A load that has cooled below `from` gives up turns, and doesn't take them back from a new firing for a piece.
- A load that's still booked for `from` takes a piece even while power is short.
- The turn in which a piece goes in doesn't count toward its soak. Its 30 minutes of being too cold also start afresh.
- A load is warmed back for a piece at once, from any segment that ends over a ripple below `from`, even a level or a rising one. It then goes back at that segment's rate, or the safe rate if that's slower. A ramp that's rising to `from` or above carries on.
- A door's drop doesn't start a firing over, unless that has happened before the line comes. Nor is it blamed for cooling too quickly, since the whole soak is owed again.
- A firing that starts over still owes a piece's soak, however cold it turns out to be. If a stop drops it before it has started again, it gets the alarm for a missed soak.

**Devices**
- A failed call is tried again after half a second, without end. Three failures in a row raise an alarm.
- A reading is only believed if it's within three ripples of the one before. One that was refused as out of reach doesn't count as the one before.
- After a refusal, a reading that's within the margin of the refused ones has to be in reach without the margin, unless it's nearer to the last believed one than to them.
- A kiln whose reading hardly moves under heat, as with a dead element, looks like a shorted thermocouple. It gets the thermometer's alarm, and is brought down.
- Without its thermometer, a load that has had heat is heated by the model's estimate. It doesn't climb, and its soak doesn't count. After 30 minutes it's brought down.
- A failed switch whose heater counts as on keeps its power, even if that starves another load. The limit comes first. If the rest can't be booked around it, turns go to the loads that are cooling fastest.
- A firing that starts over is booked afresh, at its old place in line. Until its first heat it starts over even if it had been given up for want of a thermometer, but after a stop it only comes down.
- A firing has had heat once its heater may have been on. A switch that answers that it stayed off has given none.
- A load that starts above `from` also counts as having had heat once its readings have fallen by more than the margin, and its kiln has had the time to cool that far. A fall that outruns the reach by more than the margin begins that count again. A reading that drops by more than the margin in one step, as after a silence, starts the firing over.
- When a failed device comes back, or a kiln has moved by more than the margin while the worker was held up, the program carries on from the load's real temperature. That leaves out a thermometer that was gone so briefly that the reach is still within the margin, unless its reading has jumped by more. If the load is hotter than it was booked for, it's booked for more, and by the estimate until then. Above `from`, its setpoint isn't raised if it would fall freely from there anyway.

**Stopping**
- A stop skips any soak of the program's, but not the annealing soak, and brings the load down from where it is.
- A waiting load's readings aren't checked against its reach. So after a stop, two wrong low ones drop it, and a stuck high one keeps it waiting for as long as there's no power.
- A second signal changes nothing. Nor does Ctrl-Z, unless the worker is still reading a terminal and isn't the first process of its job. `fg` doesn't bring back input that was given up then.
- A load whose switch has failed is only given up when the worker has nothing else to wait for, and no sooner than 30 minutes after its setpoint has come down. A setpoint that's kept up for annealing counts as down if the load reads too cool to be hot, or if it has no thermometer and its heater counts as on. One that's seen to be hot is never given up.
- Once every load is down or given up, a switch gets ten more minutes to confirm "off".
