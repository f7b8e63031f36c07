# Notes

## Open questions
- **Does a load's fastest safe cooling apply at every temperature?** The spec gives one figure for each load, so it does. A program that crash-cools from a fusing temperature is refused, unless that figure allows it.
- **Should a stop still hold the annealing soak?** It doesn't. "Down safely" is taken to mean no faster than the load's safe cooling, from wherever the load is.
- **May a firing queue behind another in the same kiln?** No. Nobody would have changed the glass in between, so the request is refused.
- **Should firings outlive a crash?** The spec doesn't ask for that, so nothing is saved.

## Rules that must always hold
1. The heaters together never draw more than the limit.
2. A heater counts as on until its switch confirms that it's off.
3. A new firing never takes the heat that another load will need, now or later, to slow its cooling. It waits instead.
4. While its devices work, no load cools faster than its safe rate, beyond the ripple of taking turns.
5. A silent device is timed out, retried and reported, and the other kilns' devices don't wait for it.
6. Once I ask it to stop, nothing new starts, every load comes down safely, and every heater is switched off.

## Other rules
**Requests**
- A request is refused if a segment is colder than the room, cools faster than the safe rate, or is too hot for the kiln to hold with a tenth to spare. So is one with an unknown field, or on a line of over 1 MiB. A refusal doesn't change the exit code.
- A first ramp that turns out to go down is slowed to the safe rate.
- Firings start in the order that they were asked for. One that's waiting for its own devices holds nobody up.
- The forecast assumes that every load may be at its hottest at once, so a firing may wait though the timings would have missed each other.
- A waiting load gets no heat, even in a hot kiln.
- While the output isn't being read, no more requests are, but the kilns carry on.

**Programs**
- A kiln is at its temperature when it's within its ripple: 3°, plus what its heater adds in two turns.
- A rising ramp waits for a kiln that's behind, and a soak only counts while the kiln is at its temperature. So a firing can take longer than its program says.
- The alarms are for cooling by two ripples more than the safe rate allows, being three ripples too hot, and making no headway for 30 minutes. None of them ends a firing.

**Devices**
- A failed call is tried again after half a second, without end. Three failures in a row raise an alarm.
- A reading is only believed if it's within three ripples of the one before.
- Without its thermometer, a load is heated by the model's estimate. It doesn't climb, and its soak doesn't count. After 30 minutes it's brought down.
- A failed switch whose heater counts as on keeps its power, even if that starves another load. The limit comes first. If the rest can't be booked around it, turns go to the loads that are cooling fastest.
- When a failed device comes back, the program carries on from the load's real temperature.

**Stopping**
- A second signal, or Ctrl-Z, changes nothing.
- Once every load is down, a switch gets ten more minutes to confirm "off". A load that a stuck heater is seen to keep hot isn't down.
